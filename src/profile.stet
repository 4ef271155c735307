// The rough wind profile, and the speed that it predicts for a cell.
import ./beam { Aim, Bearing, Number, Speed }

pub type Height = Number where -100_000 <= it <= 100_000  // meters above the radar
pub type Strength = Number where 0 <= it <= 150           // m/s

// The wind at one height. As in a forecast, `from` is where it blows from.
pub data Level { height: Height, from: Bearing, strength: Strength }

pub fn is_rising(levels: [Level]) -> Bool {
  for at in 1..levels.size {
    if levels[at - 1].height >= levels[at].height { return false }
  }

  true
}

pub data Profile { levels: List<Level> } where levels.size > 0 and is_rising(levels)

// The air bends a beam, which is modeled as a straight beam over an Earth that is 4/3 as large.
const effective_radius = 6_371_000.0 * 4.0 / 3.0

// Returns the part of the wind that blows along the beam at a cell.
pub fn Profile.speed_at(self, aim: Aim, cell: Size) -> Speed {
  @speed_along(aim, aim.range_of(cell))
}

// The same at any distance from the radar, whether or not the beam has a cell there.
pub fn Profile.speed_along(self, aim: Aim, distance: Number) -> Speed {
  range = F64(distance)
  elevation = F64(aim.elevation).to_radians()
  out = range * elevation.cos()
  up = effective_radius + range * elevation.sin()
  height = (out * out + up * up).sqrt() - effective_radius

  speed = @outward_wind(height, aim.azimuth) * elevation.cos()
  Number.from_float(speed, :half_even) else panic("it's no more than the strongest level")
}

// The wind changes evenly between two levels, and is that of the nearest level beyond them.
fn Profile.outward_wind(self, height: F64, azimuth: Bearing) -> F64 {
  next = @levels.partition_point(level => F64(level.height) < height)
  if next == 0 { return @levels[0].outward(azimuth) }
  below = @levels[next - 1]
  above = @levels.get(next) else return below.outward(azimuth)

  share = (height - F64(below.height)) / (F64(above.height) - F64(below.height))
  below.outward(azimuth) * (1.0 - share) + above.outward(azimuth) * share
}

fn Level.outward(self, azimuth: Bearing) -> F64 {
  -F64(@strength) * (F64(azimuth) - F64(@from)).to_radians().cos()
}
