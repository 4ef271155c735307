// Arcs around the radar, in degrees clockwise, and how wide they are at a distance.
import ./beam { Number }
import ./sweep { Azimuth }

pub type Arc = Number where 0 <= it < 360
pub type Range = Number where 0 <= it <= 42_000_000  // meters, past the last cell of any beam
pub type Width = Number where 1 <= it <= 20_000      // meters

const max_arc: Number = 30

// A range times an arc, both in a Number's units, is this fraction of a meter. It has pi to 24
// digits, which rounds every width of up to 20 km correctly. A float wouldn't.
const numerator: i128 = 1_783_366_216_531
const denominator: i128 = 567_663_097_408 * 180 * 1_000_000 * 1_000_000

// These two take a Number's units.
pub spec fn turn(from: Int, to: Int) -> Int { (to - from).floor_mod(360_000_000) }

pub spec fn meters(arc: Int, range: Int) -> Int {
  (2 * 1_783_366_216_531 * range * arc + 567_663_097_408 * 180_000_000_000_000).floor_div(
    2 * 567_663_097_408 * 180_000_000_000_000
  )
}

pub fn between(left: Azimuth, right: Azimuth) -> Arc {
  claim result.units == turn(left.units, right.units)

  if left <= right { right - left } else { right - left + 360 }
}

// Rounds down.
pub fn middle(left: Azimuth, right: Azimuth) -> Azimuth {
  claim turn(left.units, result.units) == turn(left.units, right.units) / 2

  azimuth = left + Number.units(between(left, right).units / 2)
  if azimuth < 360 { azimuth } else { azimuth - 360 }
}

// Rounds to the nearest meter.
pub fn width(arc: Arc, range: Range) -> Int {
  claim result == meters(arc.units, range.units)

  Int((2 * numerator * i128(range.units) * i128(arc.units) + denominator) / (2 * denominator))
}

// Returns the largest arc that a pair may span at this distance.
pub fn widest(range: Range, max_width: Width) -> Arc {
  claim every arc in 0..360_000_000 {
    (arc <= result.units)
      == (arc <= 30_000_000 and meters(arc, range.units) * 1_000_000 <= max_width.units)
  }

  whole = max_width.units / 1_000_000
  if width(max_arc, range) <= whole { return max_arc }
  Number.units(Int((denominator * i128(2 * whole + 1) - 1) / (2 * numerator * i128(range.units))))
}
