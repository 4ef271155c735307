// Works out which folds the profile and the neighbors back, and how strongly.
import ./ballot { Evidence, Link, Vote, no_link }
import ./beam { Beam, Limit, Speed }
import ./profile { Profile }

// The profile is rough, and is wrong in the same way for many cells in a row. So it places a
// stretch that nothing else does, but it takes a great many cells of it to break one smooth link.
const profile_weight = 1
const link_weight = 800

// How many empty cells a link can cross.
const max_gap = 8

// Returns the evidence about each cell that isn't empty, in order.
pub fn gather(beam: Beam, profile: Profile) -> List<Evidence> {
  var row = List<Evidence>(), previous: (Int, Speed)? = none
  for at, cell in beam.speeds {
    speed = cell else continue
    votes: List<Vote> = [vote(speed, profile.speed_at(beam.aim, at), beam.limit, profile_weight)]

    var link = no_link
    if previous is some((before, neighbor)) and at - before - 1 <= max_gap {
      backed = vote(speed, neighbor, beam.limit, link_weight / (at - before))
      link = Link { shift: backed.fold, weight: backed.weight }
    }

    row.push(Evidence { votes, link })
    previous = (at, speed)
  }

  row
}

// A witness backs the fold that brings `speed` nearest to it, more strongly the nearer that is. It
// has no say once the next fold is only twice as far, which is at two thirds of the limit.
fn vote(speed: Speed, witness: Speed, limit: Limit, weight: Size) -> Vote {
  span = 2 * limit.units
  difference = witness.units - speed.units
  fold = (difference + limit.units).floor_div(span)
  distance = (difference - fold * span).abs()
  nearness = 1000 * max(span - 3 * distance, 0) / span
  Vote { fold, weight: weight * nearness }
}

expect vote(-20, 30, 25, 1) == Vote { fold: 1, weight: 1000 }
expect vote(20, -85, 25, 2) == Vote { fold: -2, weight: 1400 }
expect vote(0, 17, 25, 1).weight == 0
