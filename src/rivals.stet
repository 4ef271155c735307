// Finds the pairs that have no better rival.
//
// A sweep can have a billion pairs, so they aren't listed. Arcs end at beams, so two that share an
// azimuth share a beam. If a pair has a better rival, then a leader of one of its beams is one too.
import ./pairs { Pair, Search }

// Returns them best first.
pub fn unbeaten_pairs(search: Search) -> List<Pair> {
  longest = search.beams.map(beam => beam.speeds.size).max() else 0
  leaders = List.filled_by(longest, at => search.leaders(u16(at)))
  var found = List<Pair>()
  for ring in leaders {
    for beam, leader in ring {
      if leader is some(pair) and pair.left == beam and not is_beaten(search, leaders, pair) {
        found.push(pair)
      }
    }
  }

  found.sort_by(pair => search.rank(pair))
  found
}

// This looks at the nearest distances first, since few pairs can outlast many of those.
fn is_beaten(search: Search, leaders: [List<Pair?>], pair: Pair) -> Bool {
  at = Int(pair.at)
  reach = search.query.max_width.units / search.aim.step.units
  for gap in 0..min(reach + 1, leaders.size) {
    if at - gap >= 0 and is_beaten_in(search, leaders[at - gap], pair) { return true }
    if at + gap < leaders.size and is_beaten_in(search, leaders[at + gap], pair) { return true }
  }

  false
}

// A ring has the leaders at one distance.
fn is_beaten_in(search: Search, ring: [Pair?], pair: Pair) -> Bool {
  rank = search.rank(pair)
  for steps in 0..search.steps(pair.left, pair.right) + 1 {
    leader = ring[search.beam_after(pair.left, steps)] else continue
    if search.rank(leader) < rank { return true }
  }

  false
}
