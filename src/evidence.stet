// Works out which folds the profile and the neighbors back, and how strongly.
part proofs/votes, proofs/witnesses

import ./ballot { Choice, Evidence, Link, Reach, Vote, no_link }
import ./beam { Aim, Beam, Cell, Confidence, Limit, Number, Speed, folded }
import ./history { Trace }
import ./neighbor { Neighbor, is_in_other_wind, line_up }
import ./profile { Profile }

// The profile is rough, and is wrong in the same way for many cells in a row. So it places a
// stretch that nothing else does, but it takes a great many cells of it to break one smooth link.
const profile_weight = 1
const link_weight = 800

// A stretch that runs smoothly into the wind at both its ends keeps to that wind against three
// earlier beams, unless it's dozens of cells long. That is what preserves a small rotation.
const beam_weight = 16

// A witness backs the fold that brings `speed` nearest to it, more strongly the nearer that is. It
// has no say once the next fold is only twice as far, which is at two thirds of the limit.
fn vote(speed: Speed, witness: Number, limit: Limit, weight: Size) -> Vote {
  claim every fold: Int {
    (result.fold == fold and result.weight > 0)
      == (weight > 0 and backs(witness.units, folded(speed, fold, limit), limit))
  }

  span = 2 * limit.units
  difference = witness.units - speed.units
  fold = (difference + limit.units).floor_div(span)
  distance = (difference - fold * span).abs()
  nearness = 1000 * max(span - 3 * distance, 0) / span
  Vote { fold, weight: weight * nearness }
}

expect vote(-20, 30, 25, 1) == Vote { fold: 1, weight: 1000 }
expect vote(20, -85, 25, 2) == Vote { fold: -2, weight: 1400 }
expect vote(0, 17, 25, 1).weight == 0

// Returns the evidence about each cell that isn't empty, in order.
pub fn gather(beam: Beam, profile: Profile, neighbors: [Neighbor]) -> List<Evidence> {
  claim is_row(result, beam.measured(), beam, profile, neighbors)

  var row = List<Evidence>(), previous: (Int, Speed, Speed)? = none
  for at, cell in beam.speeds {
    invariant is_row(row, beam.measured_before(at), beam, profile, neighbors)
    invariant if previous is some((before, sent, was_predicted)) {
      0 <= before < at
        and beam.measured_before(at).last() == some(before)
        and beam.speeds[before] == some(sent)
        and was_predicted == profile.speed_at(beam.aim, before)
    } else {
      row.is_empty()
    }

    speed = cell else continue
    predicted = profile.speed_at(beam.aim, at)
    var votes = beam_votes(beam, at, speed, profile, neighbors)
    votes.push(vote(speed, predicted, beam.limit, profile_weight))

    // The wind is expected to depart from the profile as much as it did at the last measured cell.
    // That fades across a gap, but it helps to place a new echo where the profile is far off.
    var link = no_link
    if previous is some((before, sent, was_predicted)) {
      link =
        link_to(speed, sent, predicted - was_predicted, beam.limit, link_weight / (at - before))
    }

    prove is_evidence(
      Evidence { votes, link },
      beam,
      beam.measured_before(at).last() else -1,
      at,
      profile,
      neighbors,
    )
    row.push(Evidence { votes, link })
    previous = (at, speed, predicted)
  }

  row
}

// The profile may have a shear that the wind doesn't. So the cell before has no say if it's only
// the profile's `change` that makes it back one reading and not another.
fn link_to(speed: Speed, before: Speed, change: Number, limit: Limit, weight: Size) -> Link {
  claim every shift: Int {
    (result.shift == shift and result.weight > 0)
      == (weight > 0 and leads_to(before, change.units, speed, shift, limit))
  }

  sheared = vote(speed, before + change, limit, weight)
  steady = vote(speed, before, limit, weight)
  prove steady.weight == 0 or backs(before.units, folded(speed, steady.fold, limit), limit)
  if steady.weight > 0 and steady.fold != sheared.fold { return no_link }
  Link { shift: sheared.fold, weight: sheared.weight }
}

fn beam_votes(
  beam: Beam,
  at: Size,
  speed: Speed,
  profile: Profile,
  neighbors: [Neighbor],
) -> List<Vote> {
  proved require at < beam.speeds.size and beam.speeds[at] == some(speed)

  spec predicted = profile.speed_at(beam.aim, at)
  claim every fold: Int {
    has_vote_for(result, fold)
      == an_earlier_beam_backs(folded(speed, fold, beam.limit), beam, at, predicted, neighbors)
  }

  var votes = List<Vote>()
  for k, earlier in neighbors {
    invariant every fold: Int {
      has_vote_for(votes, fold) == any done in 0..k {
        has_a_say(done, folded(speed, fold, beam.limit), beam, at, predicted, neighbors)
      }
    }

    wind = earlier.winds[at] else continue
    cast = vote(speed, wind, beam.limit, beam_weight)
    latest = neighbors.size - 1
    if k < latest and overrules(neighbors[latest], cast.fold, beam, at, speed, profile) { continue }
    votes.push(cast)
  }

  votes
}

// In a rotation, the wind can swing so far in three beams that the older ones take it for a wrap.
fn overrules(
  latest: Neighbor,
  fold: Int,
  beam: Beam,
  at: Size,
  speed: Speed,
  profile: Profile,
) -> Bool {
  claim result == is_overruled(
    folded(speed, fold, beam.limit),
    latest,
    beam,
    at,
    profile.speed_at(beam.aim, at),
  )

  own = latest.speeds[at] else return false
  reading = speed.units + fold * 2 * beam.limit.units
  if (reading - own.units).abs() <= beam.limit.units { return false }

  by_profile = vote(speed, profile.speed_at(beam.aim, at), beam.limit, profile_weight)
  by_profile.fold != fold or by_profile.weight == 0
}

// Confidence is high if an earlier beam backs the fold, and none backs another.
pub fn confidence(
  beam: Beam,
  at: Size,
  speed: Speed,
  fold: Int,
  profile: Profile,
  neighbors: [Neighbor],
) -> Confidence {
  proved require at < beam.speeds.size and beam.speeds[at] == some(speed)

  claim every real: Speed {
    if real.units == folded(speed, fold, beam.limit) {
      (result is :high) == is_confirmed(real, beam, at, profile, neighbors)
    }
  }

  votes = beam_votes(beam, at, speed, profile, neighbors).filter(cast => cast.weight > 0)

  prove every real: Speed {
    if real.units == folded(speed, fold, beam.limit) {
      is_confirmed(real, beam, at, profile, neighbors)
        == (votes.size > 0 and votes.all(cast => cast.fold == fold))
    }
  } by {
    confirmed_by_votes(real, speed, fold, votes, beam, at, profile, neighbors)
  }

  if votes.size > 0 and votes.all(cast => cast.fold == fold) { :high } else { :low }
}

// The rest of this file defines the terms that the claims use.

// A wind backs a reading that's within 0.666 of the limit of it. Both are in a Number's units.
pub spec fn backs(wind: Int, reading: Int, limit: Limit) -> Bool {
  1000 * (wind - reading).abs() <= 666 * limit.units
}

// `predicted` is the profile's wind at the cell.
pub spec fn an_earlier_beam_backs(
  reading: Int,
  beam: Beam,
  at: Size,
  predicted: Speed,
  neighbors: [Neighbor],
) -> Bool {
  opaque

  claim if result { reading.abs() <= 300_000_000 }

  any k in 0..neighbors.size { has_a_say(k, reading, beam, at, predicted, neighbors) }
}

spec fn has_a_say(
  k: Int,
  reading: Int,
  beam: Beam,
  at: Size,
  predicted: Speed,
  neighbors: [Neighbor],
) -> Bool {
  0 <= k < neighbors.size
    and neighbors[k].winds.get(at) is some(some(wind))
    and backs(wind.units, reading, beam.limit)
    and (k == neighbors.size - 1
      or not is_overruled(reading, neighbors[neighbors.size - 1], beam, at, predicted))
}

// No older beam backs a reading that's more than the limit from the latest neighbor's trusted
// speed, unless the profile backs it too.
spec fn is_overruled(
  reading: Int,
  latest: Neighbor,
  beam: Beam,
  at: Size,
  predicted: Speed,
) -> Bool {
  latest.speeds.get(at) is some(some(own))
    and (reading - own.units).abs() > beam.limit.units
    and not backs(predicted.units, reading, beam.limit)
}

// What `H` promises: an earlier beam backs this speed, and none backs another reading of the cell.
pub spec fn is_confirmed(
  speed: Speed,
  beam: Beam,
  at: Size,
  profile: Profile,
  neighbors: [Neighbor],
) -> Bool {
  an_earlier_beam_backs(speed.units, beam, at, profile.speed_at(beam.aim, at), neighbors)
    and every fold: Int {
      fold == 0
        or not an_earlier_beam_backs(
          folded(speed, fold, beam.limit),
          beam,
          at,
          profile.speed_at(beam.aim, at),
          neighbors,
        )
    }
}

spec fn has_vote_for(votes: [Vote], fold: Int) -> Bool {
  any cast in votes { cast.fold == fold and cast.weight > 0 }
}

// The profile or an earlier beam backs this fold of a measured cell.
pub spec fn is_witnessed(
  fold: Int,
  beam: Beam,
  at: Int,
  profile: Profile,
  neighbors: [Neighbor],
) -> Bool {
  opaque

  if not 0 <= at < beam.speeds.size { return false }
  sent = beam.speeds[at] else return false
  reading = folded(sent, fold, beam.limit)
  backs(profile.speed_at(beam.aim, at).units, reading, beam.limit)
    or an_earlier_beam_backs(reading, beam, at, profile.speed_at(beam.aim, at), neighbors)
}

// The cell `before`, allowing for the profile's change, backs the fold of `at` being `shift` more
// than its own.
pub spec fn is_linked(shift: Int, beam: Beam, before: Int, at: Int, profile: Profile) -> Bool {
  opaque

  if not (0 <= before < at < beam.speeds.size and at - before <= 800) { return false }
  from = beam.speeds[before] else return false
  to = beam.speeds[at] else return false
  change = profile.speed_at(beam.aim, at).units - profile.speed_at(beam.aim, before).units
  leads_to(from, change, to, shift, beam.limit)
}

// With the change, `from` backs this fold of `to`. Without it, it backs no other.
spec fn leads_to(from: Speed, change: Int, to: Speed, shift: Int, limit: Limit) -> Bool {
  opaque

  backs(from.units + change, folded(to, shift, limit), limit) and every other: Int {
    other == shift or not backs(from.units, folded(to, other, limit), limit)
  }
}

// The votes and the link that have any weight are just those of the cell's witnesses.
pub spec fn is_evidence(
  cell: Evidence,
  beam: Beam,
  before: Int,
  at: Int,
  profile: Profile,
  neighbors: [Neighbor],
) -> Bool {
  (every fold: Int {
    has_vote_for(cell.votes, fold) == is_witnessed(fold, beam, at, profile, neighbors)
  })
    and every shift: Int {
      (cell.link.shift == shift and cell.link.weight > 0)
        == is_linked(shift, beam, before, at, profile)
    }
}

pub spec fn is_row(
  row: [Evidence],
  places: [Int],
  beam: Beam,
  profile: Profile,
  neighbors: [Neighbor],
) -> Bool {
  row.size == places.size and every k, at in places {
    is_evidence(row[k], beam, places.get(k - 1) else -1, at, profile, neighbors)
  }
}

// Each measured cell's fold is backed by the profile, an earlier beam or the measured cell before
// it, and none of those backs another fold.
pub spec fn all_agrees(folds: [Int], beam: Beam, profile: Profile, neighbors: [Neighbor]) -> Bool {
  places = beam.measured()
  folds.size == beam.speeds.size and every k, at in places {
    agrees_at(folds, beam, places.get(k - 1) else -1, at, profile, neighbors)
  }
}

spec fn agrees_at(
  folds: [Int],
  beam: Beam,
  before: Int,
  at: Int,
  profile: Profile,
  neighbors: [Neighbor],
) -> Bool {
  own = folds.get(at) else return false
  shift = own - (folds.get(before) else 0)
  (is_witnessed(own, beam, at, profile, neighbors) or is_linked(shift, beam, before, at, profile))
    and (every other: Int {
      other == own or not is_witnessed(other, beam, at, profile, neighbors)
    })
    and every other: Int {
      other == shift or not is_linked(other, beam, before, at, profile)
    }
}
