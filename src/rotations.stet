// Lists a sweep's rotations, with their place, width and strength.
import ./arcs
import ./beam { Number, Speed }
import ./pairs { Pair, Query, Search }
import ./rivals
import ./sweep { Azimuth, Sweep }

const max_listed = 100
const max_sure_gap: Number = 5  // degrees to the next beam

pub data Rotation {
  azimuth: Azimuth,
  range: Number,
  width: Int,
  left: Speed,
  right: Speed,
  is_sure: Bool,
}

// `found` counts all the rotations, and `best` lists the best of them in order.
pub data Report { beams: Size, skipped: Int, found: Size = 0, best: List<Rotation> = [] }

spec fn lists(report: Report, search: Search, found: [Pair]) -> Bool {
  report.best.size <= report.found == found.size
    and every at, rotation in report.best { describes(rotation, search, found[at]) }
}

spec fn describes(rotation: Rotation, search: Search, pair: Pair) -> Bool {
  search.trusted(pair.left, pair.at) == some(rotation.left.units)
    and search.trusted(pair.right, pair.at) == some(rotation.right.units)
    and arcs.turn(search.azimuth(pair.left), rotation.azimuth.units) == search.arc_of(pair) / 2
    and rotation.range.units == search.range_of(pair)
    and rotation.width == arcs.meters(search.arc_of(pair), search.range_of(pair))
}

pub fn find(sweep: Sweep, query: Query) -> Report {
  claim result.beams == sweep.beams.size and result.skipped == sweep.skipped
  claim result.best.size == min(result.found, 100)
  claim if Search.of(sweep, query) is some(search) {
    lists(result, search, rivals.unbeaten_pairs(search))
  } else {
    result.found == 0
  }

  counts = Report { beams: sweep.beams.size, skipped: sweep.skipped }
  search = Search.of(sweep, query) else return counts
  found = rivals.unbeaten_pairs(search)
  best = found.first_items(max_listed).map(pair => describe(search, pair))
  Report { ..counts, found: found.size, best }
}

fn describe(search: Search, pair: Pair) -> Rotation {
  claim describes(result, search, pair)

  Pair { at, left, right } = pair
  range = search.aim.range_of(at)
  Rotation {
    azimuth: arcs.middle(search.beams[left].azimuth, search.beams[right].azimuth),
    range,
    width: arcs.width(search.arc(left, right), range),
    left: search.speed(left, at) else panic("a pair's cells are trusted"),
    right: search.speed(right, at) else panic("a pair's cells are trusted"),
    is_sure: is_sure(search, left, at) and is_sure(search, right, at),
  }
}

fn is_sure(search: Search, beam: Int, at: Int) -> Bool {
  (before, after) = (search.beam_after(beam, search.beams.size - 1), search.beam_after(beam, 1))
  is_gentle_step(search, beam, at - 1)
    and is_gentle_step(search, beam, at)
    and search.arc(before, beam) <= max_sure_gap
    and search.arc(beam, after) <= max_sure_gap
    and search.speed(before, at) is not none
    and search.speed(after, at) is not none
}

// A cell and the next are both trusted, and within half their beam's limit of each other.
fn is_gentle_step(search: Search, beam: Int, at: Int) -> Bool {
  search.speed(beam, at) is some(from)
    and search.speed(beam, at + 1) is some(to)
    and (to - from).abs() * 2 <= search.beams[beam].limit
}
