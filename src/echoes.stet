// Holds each echo to the profile.
//
// Earlier beams outweigh the profile, so one wrong guess could carry an echo a whole fold away for
// as long as it lasts. If all of an echo is far from the profile, nothing says which is right.
import ./beam { Beam, Cell }
import ./profile { Profile }

const max_hole = 8  // More empty or flagged cells in a row than this part two echoes.
const max_small_span = 16

spec fn is_trusted(cells: [Cell], at: Int) -> Bool {
  0 <= at < cells.size and cells[at] is :trusted(_, _)
}

// The 9 cells from `start` on are empty, flagged or outside the beam.
spec fn is_gap(cells: [Cell], start: Int) -> Bool {
  every at in start..start + 9 { not is_trusted(cells, at) }
}

// An echo runs from one trusted cell to another, with a gap on each side and none inside.
spec fn is_echo(cells: [Cell], first: Int, last: Int) -> Bool {
  first <= last
    and is_trusted(cells, first)
    and is_trusted(cells, last)
    and is_gap(cells, first - 9)
    and is_gap(cells, last + 1)
    and every start in first..last { not is_gap(cells, start) }
}

// All of an echo's speeds are more than 4/3 of the limit from the profile's wind. If it spans at
// most 16 cells, more than the limit is enough.
spec fn is_adrift(cells: [Cell], first: Int, last: Int, beam: Beam, profile: Profile) -> Bool {
  is_echo(cells, first, last) and every at in first..=last {
    if cells[at] is :trusted(speed, _) {
      distance = (speed.units - profile.speed_at(beam.aim, at).units).abs()
      3 * distance > 4 * beam.limit.units or (last - first < 16 and distance > beam.limit.units)
    }
  }
}

pub spec fn has_echo_adrift(cells: [Cell], beam: Beam, profile: Profile) -> Bool {
  any first in 0..cells.size, last in 0..cells.size { is_adrift(cells, first, last, beam, profile) }
}

// No cell of an echo that's adrift in `cells` is still trusted in `checked`.
pub spec fn drops_echoes_adrift(
  checked: [Cell],
  cells: [Cell],
  beam: Beam,
  profile: Profile,
) -> Bool {
  every first in 0..cells.size, last in 0..cells.size {
    if is_adrift(cells, first, last, beam, profile) {
      every at in first..=last { not is_trusted(checked, at) }
    }
  }
}

// Each cell is the same, or else was trusted and is now flagged as it was sent.
spec fn only_flags(checked: [Cell], cells: [Cell], beam: Beam) -> Bool {
  checked.size == cells.size == beam.speeds.size and every at in 0..cells.size {
    checked[at] == cells[at]
      or (is_trusted(cells, at) and checked[at] is :flagged(sent) and beam.speeds[at] == some(sent))
  }
}

// Flags the cells of each echo that's adrift, as they were sent.
pub fn flag_adrift(beam: Beam, cells: [Cell], profile: Profile) -> List<Cell> {
  require cells.size == beam.speeds.size

  claim only_flags(result, cells, beam)
  claim drops_echoes_adrift(result, cells, beam, profile)
  claim (result == cells) == not has_echo_adrift(cells, beam, profile)

  var checked = copy cells
  for first in 0..cells.size {
    last = end_of_echo(cells, first) else continue
    if is_anchored(cells, first, last, beam, profile) { continue }
    spec before = checked
    for at in first..last + 1 {
      invariant only_flags(checked, cells, beam)
      invariant every cell in 0..cells.size {
        is_trusted(checked, cell) == (is_trusted(before, cell) and not first <= cell < at)
      }

      if cells[at] is :trusted(_, _) {
        checked[at] = :flagged(beam.speeds[at] else panic("a trusted cell was measured"))
      }
    }
  }

  checked
}

// Returns the last cell of the echo that starts at `first`, or none if no echo starts there.
fn end_of_echo(cells: [Cell], first: Size) -> Size? {
  claim if result is some(last) { is_echo(cells, first, last) }
  claim every end in 0..cells.size {
    if is_echo(cells, first, end) { result == some(end) }
  }

  if cells[first] is not :trusted(_, _) { return none }
  for at in reverse max(first - max_hole - 1, 0)..first {
    if cells[at] is :trusted(_, _) { return none }
  }

  var last = first
  for at in first + 1..cells.size {
    if at - last - 1 > max_hole { break }
    if cells[at] is :trusted(_, _) { last = at }
  }

  last
}

// One speed that's near enough to the profile's wind keeps the whole echo.
fn is_anchored(cells: [Cell], first: Size, last: Size, beam: Beam, profile: Profile) -> Bool {
  claim if is_echo(cells, first, last) {
    result == not is_adrift(cells, first, last, beam, profile)
  }

  thirds = if last - first + 1 <= max_small_span { 3 } else { 4 }
  for at in first..last + 1 {
    speed = cells[at].trusted_speed() else continue
    distance = (speed.units - profile.speed_at(beam.aim, at).units).abs()
    if 3 * distance <= thirds * beam.limit.units { return true }
  }

  false
}
