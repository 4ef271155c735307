// Finds the pairs that have no better rival.
//
// A sweep can have a billion pairs, so they aren't listed. Arcs end at beams, so two that share an
// azimuth share a beam. If a pair has a better rival, then a leader of one of its beams is one too.
import ./arcs
import ./pairs { Pair, Search }

spec fn spans(search: Search, pair: Pair, azimuth: Int) -> Bool {
  arcs.turn(search.azimuth(pair.left), azimuth) <= search.arc_of(pair)
}

spec fn overlap(search: Search, a: Pair, b: Pair) -> Bool {
  any azimuth in 0..360_000_000 { spans(search, a, azimuth) and spans(search, b, azimuth) }
}

// It would be a better rival, if it were near enough.
spec fn beats(search: Search, other: Pair, pair: Pair) -> Bool {
  search.is_pair(other) and overlap(search, other, pair) and search.is_better(other, pair)
}

spec fn is_near(search: Search, a: Pair, b: Pair) -> Bool {
  (search.range_of(a) - search.range_of(b)).abs() <= search.query.max_width.units
}

spec fn is_rotation(search: Search, pair: Pair) -> Bool {
  search.is_pair(pair) and every other: Pair {
    not (beats(search, other, pair) and is_near(search, other, pair))
  }
}

spec fn is_best_first(found: [Pair], search: Search) -> Bool {
  every later in 0..found.size {
    every earlier in 0..later { search.is_better(found[earlier], found[later]) }
  }
}

pub fn unbeaten_pairs(search: Search) -> List<Pair> {
  // Every rotation is found once, and nothing else is. The best come first.
  claim every pair: Pair { result.has(pair) == is_rotation(search, pair) }
  claim is_best_first(result, search)

  longest = search.beams.map(beam => beam.speeds.size).max() else 0
  leaders = List.filled_by(longest, at => search.leaders(u16(at)))
  var found = List<Pair>()
  for at, ring in leaders {
    for beam, leader in ring {
      invariant has_rotations_before(found, search, at, beam)

      proof rotations_lead(search, ring, at, beam)
      if leader is some(pair) and pair.left == beam and not is_beaten(search, leaders, pair) {
        found.push(pair)
      }
    }
  }

  sort_best_first(edit found, search)
  found
}

fn sort_best_first(edit found: [Pair], search: Search) {
  proved require has_no_repeats(found), every pair in found { search.is_pair(pair) }
  claim every pair: Pair { found.has(pair) == (old found).has(pair) }
  claim is_best_first(found, search)

  found.sort_by(pair => search.rank(pair))
  prove has_no_repeats(found)
  prove every pair in found { search.is_pair(pair) }
  prove every later in 0..found.size {
    every earlier in 0..later { search.is_better(found[earlier], found[later]) }
  } by {
    prove found[earlier] != found[later]
    prove search.rank(found[earlier]) <= search.rank(found[later])
  }
}

spec fn has_no_repeats(found: [Pair]) -> Bool {
  every later in 0..found.size {
    every earlier in 0..later { found[earlier] != found[later] }
  }
}

spec fn has_rotations_before(found: [Pair], search: Search, at: Int, beam: Int) -> Bool {
  every pair: Pair {
    found.has(pair)
      == (is_rotation(search, pair) and (pair.at < at or (pair.at == at and pair.left < beam)))
  } and has_no_repeats(found)
}

// This looks at the nearest distances first, since few pairs can outlast many of those.
fn is_beaten(search: Search, leaders: [List<Pair?>], pair: Pair) -> Bool {
  proved require search.is_pair(pair)
  proved require every at, ring in leaders { search.are_leaders(ring, at) }
  proved require every other: Pair {
    if search.is_pair(other) { other.at < leaders.size }
  }

  claim result == not is_rotation(search, pair)

  at = Int(pair.at)
  reach = search.query.max_width.units / search.aim.step.units
  prove every other: Pair {
    is_near(search, other, pair) == ((other.at - at).abs() <= reach)
  }

  for gap in 0..min(reach + 1, leaders.size) {
    invariant every other: Pair {
      if (other.at - at).abs() < gap { not beats(search, other, pair) }
    }

    if at - gap >= 0 and is_beaten_at(search, leaders, at - gap, pair) { return true }
    if at + gap < leaders.size and is_beaten_at(search, leaders, at + gap, pair) { return true }
  }

  false
}

fn is_beaten_at(search: Search, leaders: [List<Pair?>], at: Int, pair: Pair) -> Bool {
  proved require search.is_pair(pair), 0 <= at < leaders.size, search.are_leaders(leaders[at], at)
  claim result == any other: Pair { other.at == at and beats(search, other, pair) }

  rank = search.rank(pair)
  for steps in 0..search.steps(pair.left, pair.right) + 1 {
    invariant every beam in 0..search.beams.size {
      every other: Pair {
        if search.steps(pair.left, beam) < steps and search.covers(other, at, beam) {
          not search.is_better(other, pair)
        }
      }
    }

    beam = search.beam_after(pair.left, steps)
    leader = leaders[at][beam] else continue
    if search.rank(leader) < rank {
      prove spans(search, leader, search.azimuth(beam))
        and spans(search, pair, search.azimuth(beam))
      return true
    }
  }

  prove every other: Pair {
    if other.at == at { not beats(search, other, pair) }
  } by {
    overlapping_pairs_share_a_beam(search, other, pair)
  }

  false
}

proof fn overlapping_pairs_share_a_beam(search: Search, a: Pair, b: Pair) {
  claim if search.is_pair(a) and search.is_pair(b) and overlap(search, a, b) {
    search.covers(a, a.at, b.left) or search.covers(b, b.at, a.left)
  }
}

// A rotation leads its own left beam, so no other pair has to be tried.
proof fn rotations_lead(search: Search, ring: [Pair?], at: Int, beam: Int) {
  require search.are_leaders(ring, at), 0 <= beam < ring.size
  claim every pair: Pair {
    if is_rotation(search, pair) and pair.at == at and pair.left == beam {
      ring[beam] == some(pair)
    }
  } by {
    if ring[beam] is some(leader) {
      prove spans(search, leader, search.azimuth(beam))
        and spans(search, pair, search.azimuth(beam))
    }
  }
}
