// What a radar measures, and what the server says about each value.

// Numbers are exact decimals, so that a speed comes back exactly as it was sent.
pub type Number = Decimal(6)

pub const max_speed: Number = 200  // No wind on Earth has been measured near this.

// In m/s, and positive away from the radar.
pub type Speed = Number where -max_speed <= it <= max_speed

// The fastest speed that the radar can measure, or its Nyquist velocity.
pub type Limit = Number where 1 <= it <= 150

pub type Bearing = Number where 0 <= it <= 360      // degrees clockwise from north
pub type Elevation = Number where -90 <= it <= 90   // degrees above the horizon
pub type Start = Number where 0 <= it <= 1_000_000  // meters to the middle of the first cell
pub type Step = Number where 0 < it <= 10_000       // meters from one cell to the next

pub const max_cells = 4096

// Where a beam's cells are.
pub data Aim { azimuth: Bearing, elevation: Elevation, start: Start, step: Step }

pub fn Aim.range_of(self, cell: Size) -> Number { @start + @step * cell }

// Returns which of a beam's `size` cells covers a distance from the radar.
pub fn Aim.cell_at(self, range: Number, size: Size) -> Size? {
  claim if result is some(cell) { cell < size }
  claim every cell in 0..size {
    (result == some(cell))
      == (-@step.units <= 2 * (range.units - @start.units - cell * @step.units) < @step.units)
  }

  cell = (2 * (range - @start).units + @step.units).floor_div(2 * @step.units)
  if 0 <= cell < size { cell } else { none }
}

// Returns the shorter turn from another beam to this one, in degrees clockwise.
pub fn Aim.turn_from(self, other: Aim) -> Number {
  turn = @azimuth - other.azimuth
  if turn > 180 { turn - 360 } else if turn < -180 { turn + 360 } else { turn }
}

// How far apart two beams may point, in degrees, and still be neighbors.
const max_turn: Number = 5
const max_tilt: Number = 2

pub fn Aim.is_near(self, other: Aim) -> Bool {
  @turn_from(other).abs() <= max_turn and (@elevation - other.elevation).abs() <= max_tilt
}

// An empty cell's speed is none.
pub data Beam { aim: Aim, limit: Limit, speeds: List<Speed?> }

// Where the cells that aren't empty are, in order, among the first `size`.
pub spec fn Beam.measured_before(self, size: Int) -> [Int] {
  decreases max(size, 0)

  claim every at in result {
    0 <= at < min(size, @speeds.size) and @speeds[at] is not none
  }

  claim every at in 0..min(size, @speeds.size) { @speeds[at] is none or result.has(at) }

  if size <= 0 { return [] }
  last = size - 1
  @measured_before(last) + if @speeds.get(last) is some(some(_)) { [last] } else { [] }
}

pub spec fn Beam.measured(self) -> [Int] { @measured_before(@speeds.size) }

// A speed moved by some folds, in a Number's units.
pub spec fn folded(speed: Speed, fold: Int, limit: Limit) -> Int {
  speed.units + fold * 2 * limit.units
}

// A wind backs a reading that's within 0.666 of the limit of it. Both are in a Number's units.
pub spec fn backs(wind: Int, reading: Int, limit: Limit) -> Bool {
  1000 * (wind - reading).abs() <= 666 * limit.units
}

// Read with these folds, touching cells differ by at most 0.3 of the limit.
pub spec fn Beam.is_smooth(self, folds: [Int]) -> Bool {
  folds.size == @speeds.size and every at in 1..folds.size {
    if @speeds[at - 1] is some(from) and @speeds[at] is some(to) {
      10 * (folded(to, folds[at], @limit) - folded(from, folds[at - 1], @limit)).abs()
        <= 3 * @limit.units
    }
  }
}

pub type Confidence = high | low

pub type Cell = empty | flagged(Speed) | trusted(Speed, Confidence)

pub fn Cell.speed(self) -> Speed? {
  match self {
    :empty => none
    :flagged(speed) | :trusted(speed, _) => speed
  }
}

pub fn Cell.trusted_speed(self) -> Speed? {
  if self is :trusted(speed, _) { speed } else { none }
}

// Every measured cell is trusted, with these folds.
pub spec fn is_restored(cells: [Cell], beam: Beam, folds: [Int]) -> Bool {
  cells.size == beam.speeds.size == folds.size and every at in 0..cells.size {
    if beam.speeds[at] is some(sent) {
      cells[at] is :trusted(speed, _) and speed.units == folded(sent, folds[at], beam.limit)
    } else {
      cells[at] is :empty
    }
  }
}
