// The trusted winds of the last few beams. Flagged values never get in here.
import ./beam { Aim, Cell, Number, Speed }

const max_beams = 3

// A beam is remembered by the median of this many cells on each side. So a small rotation or a
// speck of noise doesn't speak for the next beam, where the wind may really be the opposite.
pub const window = 8

// `speeds` are the trusted ones, and `medians` has the median of those around each cell.
pub data Trace { aim: Aim, speeds: List<Speed?>, medians: List<Speed?> }

// The median is the middle one of the speeds within 8 cells of `at`, or none if there are none.
spec fn is_median(median: Speed?, speeds: [Speed?], at: Int) -> Bool {
  if not 0 <= at < speeds.size { return false }
  around = speeds[max(at - 8, 0)..min(at + 9, speeds.size)].filter_map(speed => speed)
  median == around.sorted().get(around.size / 2)
}

pub fn Trace.of(aim: Aim, cells: [Cell]) -> Trace {
  claim result.aim == aim and result.medians.size == cells.size
  claim result.speeds == cells.map(cell => cell.trusted_speed())
  claim every at, median in result.medians { is_median(median, result.speeds, at) }

  speeds = cells.map(cell => cell.trusted_speed())
  Trace { aim, medians: medians_of(speeds), speeds }
}

// A beam is remembered just as it would be if its flagged cells were empty.
pub proof fn flagged_values_leave_no_trace(aim: Aim, cells: [Cell], blanked: [Cell]) {
  require blanked.size == cells.size
  require every at, cell in cells {
    blanked[at] == if cell is :flagged(_) { :empty } else { cell }
  }

  claim Trace.of(aim, cells) == Trace.of(aim, blanked)
}

pub type History { pub readonly traces: List<Trace> = [] }
  claim @traces.size <= max_beams

pub fn History.new() -> History { History {} }

pub fn History.remember(edit self, aim: Aim, cells: [Cell]) {
  claim @traces == (old @traces).last_items(max_beams - 1) + [Trace.of(aim, cells)]

  if @traces.size == max_beams { _ = @traces.remove(0) }
  @traces.push(Trace.of(aim, cells))
}

// Returns the remembered beams that point close to `aim`.
pub fn History.near(self, aim: Aim) -> List<Trace> {
  @traces.filter(trace => aim.is_near(trace.aim))
}

// Returns the trusted speed of the one cell at a distance from the radar.
pub fn Trace.speed_at(self, range: Number) -> Speed? {
  @speeds[try @aim.cell_at(range, @speeds.size)]
}

fn medians_of(speeds: [Speed?]) -> List<Speed?> {
  claim result.size == speeds.size
  claim every at, median in result { is_median(median, speeds, at) }

  var around = List<Speed>(), medians = List<Speed?>()
  for at in 0..speeds.size {
    around.clear()
    nearby = speeds[max(at - window, 0)..min(at + window + 1, speeds.size)]
    for seen, cell in nearby {
      invariant around == nearby[..seen].filter_map(speed => speed)

      if cell is some(speed) { around.push(speed) }
    }

    around.sort()
    medians.push(around.get(around.size / 2))
  }

  medians
}
