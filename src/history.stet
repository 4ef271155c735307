// The trusted winds of the last few beams. Flagged values never get in here.
import ./beam { Aim, Cell, Number, Speed }

const max_beams = 3

// A beam is remembered by the median of this many cells on each side. So a small rotation or a
// speck of noise doesn't speak for the next beam, where the wind may really be the opposite.
const window = 8

pub data Trace { aim: Aim, winds: List<Speed?> }

pub type History { traces: List<Trace> = [] }
  claim @traces.size <= max_beams

pub fn History.new() -> History { History {} }

pub fn History.remember(edit self, aim: Aim, cells: [Cell]) {
  trace = Trace { aim, winds: medians(cells.map(cell => cell.trusted_speed())) }
  if @traces.size == max_beams { _ = @traces.remove(0) }
  @traces.push(trace)
}

// Returns the remembered beams that point close to `aim`.
pub fn History.near(self, aim: Aim) -> List<Trace> {
  @traces.filter(trace => aim.is_near(trace.aim))
}

// Returns the trusted wind around a distance from the radar, if there was any.
pub fn Trace.wind_at(self, range: Number) -> Speed? { @winds[try @aim.cell_at(range, @winds.size)] }

fn medians(speeds: [Speed?]) -> List<Speed?> {
  var around = List<Speed>(), winds = List<Speed?>()
  for at in 0..speeds.size {
    around.clear()
    for cell in speeds[max(at - window, 0)..min(at + window + 1, speeds.size)] {
      if cell is some(speed) { around.push(speed) }
    }

    around.sort()
    winds.push(around.get(around.size / 2))
  }

  winds
}
