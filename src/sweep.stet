// The beams that are kept to be searched for rotations. Flagged values never get in here.
import ./beam { Aim, Beam, Cell, Limit, Number, Speed }

const max_beams = 1500
const max_total_cells = 1_500_000
const max_tilt: Number = 0.3  // degrees from the first beam

// A bearing in which north is only ever 0.
pub type Azimuth = Number where 0 <= it < 360

// `speeds` are the trusted ones.
pub data KeptBeam { azimuth: Azimuth, limit: Limit, speeds: List<Speed?> }

fn KeptBeam.of(beam: Beam, cells: [Cell]) -> KeptBeam {
  KeptBeam {
    azimuth: if beam.aim.azimuth == 360 { 0 } else { beam.aim.azimuth },
    limit: beam.limit,
    speeds: cells.map(cell => cell.trusted_speed()),
  }
}

pub type Sweep {
  pub readonly first: Aim? = none,          // of the first beam that was kept
  pub readonly beams: List<KeptBeam> = [],  // clockwise from north
  pub readonly skipped: Int = 0,
  total_cells: Int = 0,
}
  claim is_clockwise(@beams)
  claim (@first is none) == @beams.is_empty()
  claim @total_cells == @beams.sum(kept => kept.speeds.size)
  claim @beams.size <= 1500 and @total_cells <= 1_500_000

pub spec fn is_clockwise(beams: [KeptBeam]) -> Bool {
  every right in 0..beams.size {
    every left in 0..right { beams[left].azimuth < beams[right].azimuth }
  }
}

pub fn Sweep.new() -> Sweep { Sweep {} }

spec fn Sweep.skips(self, aim: Aim, size: Int) -> Bool {
  if @first is some(first)
      and (aim.start != first.start
        or aim.step != first.step
        or (aim.elevation.units - first.elevation.units).abs() > 300_000) {
    return true
  }

  @beams.any(kept => kept.azimuth.units == aim.azimuth.units % 360_000_000)
    or @beams.size + 1 > 1500
    or @beams.sum(kept => kept.speeds.size) + size > 1_500_000
}

spec fn KeptBeam.is_of(self, beam: Beam, cells: [Cell]) -> Bool {
  @azimuth.units == beam.aim.azimuth.units % 360_000_000
    and @limit == beam.limit
    and @speeds.size == cells.size
    and every at, cell in cells {
      if cell is :trusted(speed, _) { @speeds[at] == some(speed) } else { @speeds[at] is none }
    }
}

// The beam is either counted as skipped, or is kept among the others.
pub spec fn is_added(before: Sweep, after: Sweep, beam: Beam, cells: [Cell]) -> Bool {
  if before.skips(beam.aim, cells.size) {
    return after.skipped == before.skipped + 1
      and after.first == before.first
      and after.beams == before.beams
  }

  after.skipped == before.skipped
    and after.first == some(before.first else beam.aim)
    and any place in 0..after.beams.size {
      after.beams[place].is_of(beam, cells)
        and after.beams[..place] + after.beams[place + 1..] == before.beams
    }
}

// Keeps a beam with the cells of its reply, or counts it as skipped.
pub fn Sweep.add(edit self, beam: Beam, cells: [Cell]) {
  claim is_added(old self, self, beam, cells)

  kept = KeptBeam.of(beam, cells)
  place = @beams.partition_point(other => other.azimuth < kept.azimuth)
  is_repeat = place < @beams.size and @beams[place].azimuth == kept.azimuth
  if is_repeat or not @lines_up_with(beam.aim) or not @has_room_for(cells.size) {
    @skipped += 1
    return
  }

  if @first is none { @first = beam.aim }
  @total_cells += cells.size
  @beams.insert(place, kept)
}

fn Sweep.lines_up_with(self, aim: Aim) -> Bool {
  first = @first else return true
  aim.start == first.start
    and aim.step == first.step
    and (aim.elevation - first.elevation).abs() <= max_tilt
}

fn Sweep.has_room_for(self, cells: Size) -> Bool {
  @beams.size < max_beams and @total_cells + cells <= max_total_cells
}
