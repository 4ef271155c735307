// Finds the best pairs at one distance from the radar. README.md says what a pair is.
import ./arcs { Arc, Width }
import ./beam { Aim, Number, Speed }
import ./sweep { KeptBeam, Sweep, is_clockwise }

pub type Delta = Number where 1 <= it <= 400  // m/s

pub data Query { min_delta: Delta, max_width: Width }

// All the beams have their cells where `aim` does.
pub type Search { pub readonly beams: [KeptBeam], pub readonly aim: Aim, pub readonly query: Query }
  claim is_clockwise(@beams)

// Returns none if the sweep has no beams.
pub fn Search.of(sweep: Sweep, query: Query) -> Search? {
  claim if result is some(search) {
    search.beams == sweep.beams and sweep.first == some(search.aim) and search.query == query
  } else {
    sweep.beams.is_empty()
  }

  Search { beams: sweep.beams, aim: try sweep.first, query }
}

// Cell `at` of two of those beams. A search holds millions of these, so they're small.
pub data Pair { at: u16, left: u16, right: u16 }

// The spec functions give speeds, angles and distances in a Number's units.
pub spec fn Search.trusted(self, beam: Int, at: Int) -> Int? {
  if 0 <= beam < @beams.size
      and 0 <= at < @beams[beam].speeds.size
      and @beams[beam].speeds[at] is some(speed) {
    speed.units
  } else {
    none
  }
}

pub spec fn Search.azimuth(self, beam: Int) -> Int {
  if 0 <= beam < @beams.size { @beams[beam].azimuth.units } else { 0 }
}

pub spec fn Search.arc_of(self, pair: Pair) -> Int {
  arcs.turn(@azimuth(pair.left), @azimuth(pair.right))
}

pub spec fn Search.range_of(self, pair: Pair) -> Int {
  @aim.start.units + @aim.step.units * pair.at
}

pub spec fn Search.delta_of(self, pair: Pair) -> Int {
  if @trusted(pair.left, pair.at) is some(left) and @trusted(pair.right, pair.at) is some(right) {
    (right - left).abs()
  } else {
    0
  }
}

spec fn Search.exceeds(self, high: Int, low: Int, at: Int) -> Bool {
  @trusted(high, at) is some(greater)
    and @trusted(low, at) is some(lesser)
    and greater - lesser >= @query.min_delta.units
}

spec fn Search.exceeds_twice(self, high: Int, low: Int, at: Int) -> Bool {
  @exceeds(high, low, at) and (@exceeds(high, low, at - 1) or @exceeds(high, low, at + 1))
}

spec fn Search.is_narrow(self, pair: Pair) -> Bool {
  @arc_of(pair) <= 30_000_000
    and arcs.meters(@arc_of(pair), @range_of(pair)) * 1_000_000 <= @query.max_width.units
}

pub spec fn Search.is_pair(self, pair: Pair) -> Bool {
  @is_narrow(pair)
    and (@exceeds_twice(pair.left, pair.right, pair.at)
      or @exceeds_twice(pair.right, pair.left, pair.at))
}

pub spec fn Search.is_better(self, a: Pair, b: Pair) -> Bool {
  if @delta_of(a) != @delta_of(b) { return @delta_of(a) > @delta_of(b) }
  if @arc_of(a) != @arc_of(b) { return @arc_of(a) < @arc_of(b) }
  if a.at != b.at { return a.at < b.at }
  @azimuth(a.left) < @azimuth(b.left)
}

// It's a pair at this distance, and its arc covers this beam.
pub spec fn Search.covers(self, pair: Pair, at: Int, beam: Int) -> Bool {
  @is_pair(pair)
    and pair.at == at
    and 0 <= beam < @beams.size
    and if pair.left <= pair.right {
      pair.left <= beam <= pair.right
    } else {
      beam >= pair.left or beam <= pair.right
    }
}

pub spec fn Search.are_leaders(self, ring: [Pair?], at: Int) -> Bool {
  ring.size == @beams.size
    and every beam in 0..ring.size {
      if ring[beam] is some(leader) { @covers(leader, at, beam) }
    }
    and every beam in 0..ring.size {
      every pair: Pair {
        if @covers(pair, at, beam) { ring[beam] is some(leader) and not @is_better(pair, leader) }
      }
    }
}

pub spec fn Search.score_of(self, pair: Pair) -> Int {
  @delta_of(pair) * 360_000_000 - @arc_of(pair)
}

pub fn Search.speed(self, beam: Int, at: Int) -> Speed? { try @beams[beam].speeds.get(at) }

pub fn Search.arc(self, left: Int, right: Int) -> Arc {
  arcs.between(@beams[left].azimuth, @beams[right].azimuth)
}

// Returns the beam that's some steps clockwise from another, within one turn.
pub fn Search.beam_after(self, beam: Int, steps: Int) -> Int {
  if beam + steps < @beams.size { beam + steps } else { beam + steps - @beams.size }
}

pub fn Search.steps(self, left: Int, right: Int) -> Int {
  if left <= right { right - left } else { right - left + @beams.size }
}

// The better of two pairs has the lower rank.
pub fn Search.rank(self, pair: Pair) -> (Int, Int, Int) {
  claim result.0 == -@score_of(pair) and result.1 == pair.at and result.2 == pair.left

  Pair { at, left, right } = pair
  delta = rise(@speed(left, at), @speed(right, at)).abs()
  (-score(delta, @arc(left, right)), at, left)
}

// A greater delta always scores higher, and a smaller arc breaks a tie. Any pair scores above 0.
fn score(delta: Number, arc: Arc) -> Int { delta.units * 360_000_000 - arc.units }

// Without two speeds this is 0, which is less than any query asks for.
fn rise(left: Speed?, right: Speed?) -> Number {
  if left is some(from) and right is some(to) { to - from } else { 0 }
}

// A beam's trusted speeds at one distance, and on each side of it.
data Triple { nearer: Speed?, here: Speed?, further: Speed? }

spec fn Search.has_triple(self, triple: Triple, beam: Int, at: Int) -> Bool {
  triple.nearer?.units == @trusted(beam, at - 1)
    and triple.here?.units == @trusted(beam, at)
    and triple.further?.units == @trusted(beam, at + 1)
}

fn Search.triple(self, beam: Int, at: Int) -> Triple {
  claim @has_triple(result, beam, at)

  Triple { nearer: @speed(beam, at - 1), here: @speed(beam, at), further: @speed(beam, at + 1) }
}

fn differ_enough(left: Triple, right: Triple, min_delta: Delta) -> Bool {
  here = rise(left.here, right.here)
  if here.abs() < min_delta { return false }
  (nearer, further) = (rise(left.nearer, right.nearer), rise(left.further, right.further))
  if here > 0 { max(nearer, further) >= min_delta } else { min(nearer, further) <= -min_delta }
}

// Returns how many steps clockwise from a beam are within an arc.
fn Search.reach(self, left: Int, arc: Arc) -> Int {
  require 0 <= left < @beams.size
  claim 0 <= result < @beams.size
  claim every right in 0..@beams.size {
    (@steps(left, right) <= result) == (arcs.turn(@azimuth(left), @azimuth(right)) <= arc.units)
  }

  var steps = 0
  while steps + 1 < @beams.size and @arc(left, @beam_after(left, steps + 1)) <= arc { steps += 1 }

  steps
}

data Leader { score: Int = 0, pair: Pair? = none }

// Returns each beam's leader, which is the best pair at this distance whose arc covers the beam.
pub fn Search.leaders(self, at: u16) -> List<Pair?> {
  claim @are_leaders(result, at)

  triples = List.filled_by(@beams.size, beam => @triple(beam, at))
  widest = arcs.widest(@aim.range_of(at), @query.max_width)
  var leaders = List.filled(@beams.size, Leader {})
  for left, triple in triples {
    invariant every beam, leader in leaders {
      @may_lead(leader, at, beam) and if leader.pair is some(pair) { pair.left < left }
    }

    invariant every beam, leader in leaders {
      every pair: Pair {
        if @covers(pair, at, beam) and pair.left < left {
          leader.pair is some(best) and not @is_better(pair, best)
        }
      }
    }

    if triple.here is none { continue }
    @offer_pairs(edit leaders, triples, at, u16(left), @reach(left, widest))
  }

  leaders.map(leader => leader.pair)
}

spec fn Search.may_lead(self, leader: Leader, at: Int, beam: Int) -> Bool {
  if leader.pair is some(pair) {
    @covers(pair, at, beam) and leader.score == @score_of(pair)
  } else {
    leader.score == 0
  }
}

// Each pair that begins at `left` takes the lead of any beam in its arc where it scores higher.
fn Search.offer_pairs(
  self,
  edit leaders: [Leader],
  triples: [Triple],
  at: u16,
  left: u16,
  reach: Int,
) {
  require leaders.size == triples.size == @beams.size, left < @beams.size, 0 <= reach < @beams.size
  proved require every beam, triple in triples { @has_triple(triple, beam, at) }
  proved require every pair: Pair {
    if pair.at == at and pair.left == left and pair.right < @beams.size {
      @is_narrow(pair) == (@steps(left, pair.right) <= reach)
    }
  }

  claim every beam, leader in leaders {
    @keeps_or_takes(leader, (old leaders)[beam], at, beam, left)
  }

  claim every beam, leader in leaders {
    every pair: Pair {
      if @covers(pair, at, beam) and pair.left == left { @score_of(pair) <= leader.score }
    }
  }

  // The widest arcs come first, so all those so far cover the beam `right`.
  var best = Leader {}
  for steps in reverse 0..reach + 1 {
    invariant if best.pair is some(pair) {
      @is_pair(pair)
        and pair.at == at
        and pair.left == left
        and @steps(left, pair.right) >= steps
        and best.score == @score_of(pair)
    } else {
      best.score == 0
    }

    invariant every pair: Pair {
      if @is_pair(pair)
          and pair.at == at
          and pair.left == left
          and @steps(left, pair.right) >= steps {
        @score_of(pair) <= best.score
      }
    }

    invariant every beam, leader in leaders {
      @keeps_or_takes(leader, (old leaders)[beam], at, beam, left)
    }

    invariant every beam, leader in leaders {
      every pair: Pair {
        if @covers(pair, at, beam) and pair.left == left and @steps(left, beam) >= steps {
          @score_of(pair) <= leader.score
        }
      }
    }

    right = @beam_after(left, steps)
    scored = score(rise(triples[left].here, triples[right].here).abs(), @arc(left, right))
    if scored > best.score and differ_enough(triples[left], triples[right], @query.min_delta) {
      best = Leader { score: scored, pair: Pair { at, left, right: u16(right) } }
    }

    if best.score > leaders[right].score { leaders[right] = best }
  }
}

spec fn Search.keeps_or_takes(
  self,
  leader: Leader,
  before: Leader,
  at: Int,
  beam: Int,
  left: Int,
) -> Bool {
  leader == before
    or (leader.score > before.score
      and @may_lead(leader, at, beam)
      and if leader.pair is some(pair) { pair.left == left })
}
