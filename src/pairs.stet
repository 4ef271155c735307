// Finds the best pairs at one distance from the radar. README.md says what a pair is.
import ./arcs { Arc, Width }
import ./beam { Aim, Number, Speed }
import ./sweep { KeptBeam }

pub type Delta = Number where 1 <= it <= 400  // m/s

pub data Query { min_delta: Delta, max_width: Width }

// The beams are in order, clockwise from north, and all have their cells where `aim` does.
pub data Search { beams: [KeptBeam], aim: Aim, query: Query }

// Cell `at` of two of those beams. A search holds millions of these, so they're small.
pub data Pair { at: u16, left: u16, right: u16 }

pub fn Search.speed(self, beam: Int, at: Int) -> Speed? { try @beams[beam].speeds.get(at) }

pub fn Search.arc(self, left: Int, right: Int) -> Arc {
  arcs.between(@beams[left].azimuth, @beams[right].azimuth)
}

// Returns the beam that's some steps clockwise from another, within one turn.
pub fn Search.beam_after(self, beam: Int, steps: Int) -> Int {
  if beam + steps < @beams.size { beam + steps } else { beam + steps - @beams.size }
}

pub fn Search.steps(self, left: Int, right: Int) -> Int {
  if left <= right { right - left } else { right - left + @beams.size }
}

// The better of two pairs has the lower rank.
pub fn Search.rank(self, pair: Pair) -> (Int, Int, Int) {
  Pair { at, left, right } = pair
  delta = rise(@speed(left, at), @speed(right, at)).abs()
  (-score(delta, @arc(left, right)), at, left)
}

// A greater delta always scores higher, and a smaller arc breaks a tie. Any pair scores above 0.
fn score(delta: Number, arc: Arc) -> Int { delta.units * 360_000_000 - arc.units }

// Without two speeds this is 0, which is less than any query asks for.
fn rise(left: Speed?, right: Speed?) -> Number {
  if left is some(from) and right is some(to) { to - from } else { 0 }
}

// A beam's trusted speeds at one distance, and on each side of it.
data Triple { nearer: Speed?, here: Speed?, further: Speed? }

fn Search.triple(self, beam: Int, at: Int) -> Triple {
  Triple { nearer: @speed(beam, at - 1), here: @speed(beam, at), further: @speed(beam, at + 1) }
}

fn differ_enough(left: Triple, right: Triple, min_delta: Delta) -> Bool {
  here = rise(left.here, right.here)
  if here.abs() < min_delta { return false }
  (nearer, further) = (rise(left.nearer, right.nearer), rise(left.further, right.further))
  if here > 0 { max(nearer, further) >= min_delta } else { min(nearer, further) <= -min_delta }
}

// Returns how many steps clockwise from a beam are within an arc.
fn Search.reach(self, left: Int, arc: Arc) -> Int {
  var steps = 0
  while steps + 1 < @beams.size and @arc(left, @beam_after(left, steps + 1)) <= arc { steps += 1 }

  steps
}

data Leader { score: Int = 0, pair: Pair? = none }

// Returns each beam's leader, which is the best pair at this distance whose arc covers the beam.
pub fn Search.leaders(self, at: u16) -> List<Pair?> {
  triples = List.filled_by(@beams.size, beam => @triple(beam, at))
  widest = arcs.widest(@aim.range_of(at), @query.max_width)
  var leaders = List.filled(@beams.size, Leader {})
  for left, triple in triples {
    if triple.here is none { continue }

    // The widest arcs come first, so all those so far cover the beam `right`.
    var best = Leader {}
    for steps in reverse 0..@reach(left, widest) + 1 {
      right = @beam_after(left, steps)
      scored = score(rise(triple.here, triples[right].here).abs(), @arc(left, right))
      if scored > best.score and differ_enough(triple, triples[right], @query.min_delta) {
        best = Leader { score: scored, pair: Pair { at, left: u16(left), right: u16(right) } }
      }

      if best.score > leaders[right].score { leaders[right] = best }
    }
  }

  leaders.map(leader => leader.pair)
}
