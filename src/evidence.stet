// Works out which folds the profile and the neighbors back, and how strongly.
part proofs/votes

import ./ballot { Choice, Evidence, Link, Reach, Vote, no_link }
import ./beam { Beam, Confidence, Limit, Number, Speed, backs, folded }
import ./neighbor { an_earlier_beam_backs, has_a_say, latest_overrules }
import ./scene { Scene }
import ./wrapping

// The profile is rough, and is wrong in the same way for many cells in a row. So it places a
// stretch that nothing else does, but it takes a great many cells of it to break one smooth link.
const profile_weight = 1
const link_weight = 800

// A stretch that runs smoothly into the wind at both its ends keeps to that wind against three
// earlier beams, unless it's dozens of cells long. That is what preserves a small rotation.
const beam_weight = 16

// A witness backs the fold that brings `speed` nearest to it, more strongly the nearer that is. It
// has no say once they aren't close, as `wrapping.is_close` has it, since its nearness rounds to 0.
fn vote(speed: Speed, witness: Number, limit: Limit, weight: Size) -> Vote {
  claim every fold: Int {
    (result.fold == fold and result.weight > 0)
      == (weight > 0 and backs(witness.units, folded(speed, fold, limit), limit))
  }

  span = 2 * limit.units
  difference = witness.units - speed.units
  fold = (difference + limit.units).floor_div(span)
  distance = (difference - fold * span).abs()
  nearness = 1000 * max(span - 3 * distance, 0) / span
  Vote { fold, weight: weight * nearness }
}

expect vote(-20, 30, 25, 1) == Vote { fold: 1, weight: 1000 }
expect vote(20, -85, 25, 2) == Vote { fold: -2, weight: 1400 }
expect vote(0, 17, 25, 1).weight == 0

// Returns the evidence about each cell that isn't empty, in order.
pub fn gather(scene: Scene) -> List<Evidence> {
  claim is_row(result, scene, scene.beam.measured())

  beam = scene.beam
  var row = List<Evidence>(), previous: (Int, Speed, Speed)? = none
  for at, cell in beam.speeds {
    invariant is_row(row, scene, beam.measured_before(at))
    invariant if previous is some((before, sent, was_predicted)) {
      0 <= before < at
        and beam.measured_before(at).last() == some(before)
        and beam.speeds[before] == some(sent)
        and was_predicted == scene.predicted(before)
    } else {
      row.is_empty()
    }

    speed = cell else continue
    predicted = scene.predicted(at)
    var votes = beam_votes(scene, at, speed)
    votes.push(vote(speed, predicted, beam.limit, profile_weight))

    // The wind is expected to depart from the profile as much as it did at the last measured cell.
    // That fades across a gap, but it helps to place a new echo where the profile is far off.
    var link = no_link
    if previous is some((before, sent, was_predicted)) {
      link =
        link_to(speed, sent, predicted - was_predicted, beam.limit, link_weight / (at - before))
    }

    prove is_evidence(Evidence { votes, link }, scene, beam.measured_before(at).last() else -1, at)
    row.push(Evidence { votes, link })
    previous = (at, speed, predicted)
  }

  row
}

// The profile may have a shear that the wind doesn't. So the cell before has no say if it's only
// the profile's `change` that makes it back one reading and not another.
fn link_to(speed: Speed, before: Speed, change: Number, limit: Limit, weight: Size) -> Link {
  claim every shift: Int {
    (result.shift == shift and result.weight > 0)
      == (weight > 0 and leads_to(before, change.units, speed, shift, limit))
  }

  sheared = vote(speed, before + change, limit, weight)
  steady = vote(speed, before, limit, weight)
  prove steady.weight == 0 or backs(before.units, folded(speed, steady.fold, limit), limit)
  if steady.weight > 0 and steady.fold != sheared.fold { return no_link }
  Link { shift: sheared.fold, weight: sheared.weight }
}

// Returns the earlier beams' votes on a cell whose measured speed is `speed`.
fn beam_votes(scene: Scene, at: Size, speed: Speed) -> List<Vote> {
  proved require at < scene.beam.speeds.size and scene.beam.speeds[at] == some(speed)

  claim every fold: Int {
    has_vote_for(result, fold)
      == an_earlier_beam_backs(scene, at, folded(speed, fold, scene.beam.limit))
  }

  limit = scene.beam.limit
  var votes = List<Vote>()
  for k, earlier in scene.neighbors {
    // The votes so far are for just the readings that the neighbors so far back.
    invariant every fold: Int {
      has_vote_for(votes, fold)
        == any done in 0..k { has_a_say(scene, done, at, folded(speed, fold, limit)) }
    }

    wind = earlier.winds[at] else continue
    cast = vote(speed, wind, limit, beam_weight)
    if latest_overrules(scene, k, at, wrapping.reading(speed, cast.fold, limit)) { continue }
    votes.push(cast)
  }

  votes
}

// Confidence is high if an earlier beam backs the fold, and none backs another.
pub fn confidence(scene: Scene, at: Size, speed: Speed, fold: Int) -> Confidence {
  proved require at < scene.beam.speeds.size and scene.beam.speeds[at] == some(speed)

  claim every real: Speed {
    if real.units == folded(speed, fold, scene.beam.limit) {
      (result is :high) == is_confirmed(scene, at, real)
    }
  }

  votes = beam_votes(scene, at, speed).filter(cast => cast.weight > 0)

  prove every real: Speed {
    if real.units == folded(speed, fold, scene.beam.limit) {
      is_confirmed(scene, at, real) == (votes.size > 0 and votes.all(cast => cast.fold == fold))
    }
  } by {
    confirmed_by_votes(scene, at, real, speed, fold, votes)
  }

  if votes.size > 0 and votes.all(cast => cast.fold == fold) { :high } else { :low }
}

// The rest of this file defines the terms that the claims use.

// What `H` promises: an earlier beam backs this speed, and none backs another reading of the cell.
pub spec fn is_confirmed(scene: Scene, at: Size, speed: Speed) -> Bool {
  an_earlier_beam_backs(scene, at, speed.units) and every fold: Int {
    fold == 0 or not an_earlier_beam_backs(scene, at, folded(speed, fold, scene.beam.limit))
  }
}

spec fn has_vote_for(votes: [Vote], fold: Int) -> Bool {
  any cast in votes { cast.fold == fold and cast.weight > 0 }
}

// The profile or an earlier beam backs this fold of a measured cell.
pub spec fn is_witnessed(scene: Scene, at: Int, fold: Int) -> Bool {
  opaque

  beam = scene.beam
  if not 0 <= at < beam.speeds.size { return false }
  sent = beam.speeds[at] else return false
  reading = folded(sent, fold, beam.limit)
  backs(scene.predicted(at).units, reading, beam.limit) or an_earlier_beam_backs(scene, at, reading)
}

// The cell `before`, allowing for the profile's change, backs the fold of `at` being `shift` more
// than its own.
pub spec fn is_linked(scene: Scene, before: Int, at: Int, shift: Int) -> Bool {
  opaque

  beam = scene.beam
  if not (0 <= before < at < beam.speeds.size and at - before <= 800) { return false }
  from = beam.speeds[before] else return false
  to = beam.speeds[at] else return false
  change = scene.predicted(at).units - scene.predicted(before).units
  leads_to(from, change, to, shift, beam.limit)
}

// With the change, `from` backs this fold of `to`. Without it, it backs no other.
spec fn leads_to(from: Speed, change: Int, to: Speed, shift: Int, limit: Limit) -> Bool {
  opaque

  backs(from.units + change, folded(to, shift, limit), limit) and every other: Int {
    other == shift or not backs(from.units, folded(to, other, limit), limit)
  }
}

// The votes and the link that have any weight are just those of the cell's witnesses.
pub spec fn is_evidence(cell: Evidence, scene: Scene, before: Int, at: Int) -> Bool {
  (every fold: Int {
    has_vote_for(cell.votes, fold) == is_witnessed(scene, at, fold)
  })
    and every shift: Int {
      (cell.link.shift == shift and cell.link.weight > 0) == is_linked(scene, before, at, shift)
    }
}

pub spec fn is_row(row: [Evidence], scene: Scene, places: [Int]) -> Bool {
  row.size == places.size
    and every k, at in places { is_evidence(row[k], scene, places.get(k - 1) else -1, at) }
}

// Each measured cell's fold is backed by the profile, an earlier beam or the measured cell before
// it, and none of those backs another fold.
pub spec fn all_agrees(scene: Scene, folds: [Int]) -> Bool {
  places = scene.beam.measured()
  folds.size == scene.beam.speeds.size
    and every k, at in places { agrees_at(scene, folds, places.get(k - 1) else -1, at) }
}

spec fn agrees_at(scene: Scene, folds: [Int], before: Int, at: Int) -> Bool {
  own = folds.get(at) else return false
  shift = own - (folds.get(before) else 0)
  (is_witnessed(scene, at, own) or is_linked(scene, before, at, shift))
    and (every other: Int { other == own or not is_witnessed(scene, at, other) })
    and every other: Int { other == shift or not is_linked(scene, before, at, other) }
}
