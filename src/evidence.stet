// Works out which folds the profile and the neighbors back, and how strongly.
import ./ballot { Evidence, Link, Vote, no_link }
import ./beam { Beam, Confidence, Limit, Number, Speed }
import ./history { Trace }
import ./profile { Profile }

// The profile is rough, and is wrong in the same way for many cells in a row. So it places a
// stretch that nothing else does, but it takes a great many cells of it to break one smooth link.
const profile_weight = 1
const link_weight = 800

// A stretch that runs smoothly into the wind at both its ends keeps to that wind against three
// earlier beams, unless it's dozens of cells long. That is what preserves a small rotation.
const beam_weight = 16

// Returns the evidence about each cell that isn't empty, in order.
pub fn gather(beam: Beam, profile: Profile, neighbors: [Trace]) -> List<Evidence> {
  var row = List<Evidence>(), previous: (Int, Number)? = none
  for at, cell in beam.speeds {
    speed = cell else continue
    predicted = profile.speed_at(beam.aim, at)
    var votes = beam_votes(beam, at, speed, neighbors)
    votes.push(vote(speed, predicted, beam.limit, profile_weight))

    // The wind is expected to depart from the profile as much as it did at the last measured cell.
    // That fades across a gap, but it helps to place a new echo where the profile is far off.
    var link = no_link
    if previous is some((before, departure)) {
      backed = vote(speed, predicted + departure, beam.limit, link_weight / (at - before))
      link = Link { shift: backed.fold, weight: backed.weight }
    }

    row.push(Evidence { votes, link })
    previous = (at, speed - predicted)
  }

  row
}

// Confidence is high if an earlier beam backs the fold, and none backs another.
pub fn confidence(beam: Beam, at: Size, speed: Speed, fold: Int, neighbors: [Trace]) -> Confidence {
  votes = beam_votes(beam, at, speed, neighbors).filter(cast => cast.weight > 0)
  if votes.size > 0 and votes.all(cast => cast.fold == fold) { :high } else { :low }
}

fn beam_votes(beam: Beam, at: Size, speed: Speed, neighbors: [Trace]) -> List<Vote> {
  range = beam.aim.range_of(at)
  neighbors.filter_map(trace => vote(speed, try trace.wind_at(range), beam.limit, beam_weight))
}

// A witness backs the fold that brings `speed` nearest to it, more strongly the nearer that is. It
// has no say once the next fold is only twice as far, which is at two thirds of the limit.
fn vote(speed: Speed, witness: Number, limit: Limit, weight: Size) -> Vote {
  span = 2 * limit.units
  difference = witness.units - speed.units
  fold = (difference + limit.units).floor_div(span)
  distance = (difference - fold * span).abs()
  nearness = 1000 * max(span - 3 * distance, 0) / span
  Vote { fold, weight: weight * nearness }
}

expect vote(-20, 30, 25, 1) == Vote { fold: 1, weight: 1000 }
expect vote(20, -85, 25, 2) == Vote { fold: -2, weight: 1400 }
expect vote(0, 17, 25, 1).weight == 0
