// Whole scans of a vortex in a steady wind.
import random
import ../beam { Limit, Number, Speed }
import ../helpers { aim_at, measure, west_wind }
import ./scan { Scan }

// A Rankine vortex `center` meters east of the radar and `north` meters north, in a west wind of
// 30 m/s. It's counterclockwise unless `peak` is negative. Behind a front at 50 km, the wind drops
// by `front`. `junk` is the share of cells that are random, and `seed` draws them and the jitter.
data Storm {
  radius: F64,
  peak: F64,
  center: F64 = 30_050.0,
  north: F64 = 130.0,
  front: F64 = 0.0,
  jitter: F64 = 0.0,
  junk: F64 = 0.0,
  seed: u32 = 7,
}

fn Storm.speed(self, azimuth: F64, range: F64) -> F64 {
  (east, north) = (azimuth.to_radians().sin(), azimuth.to_radians().cos())
  (x, y) = (range * east - @center, range * north - @north)
  distance = (x * x + y * y).sqrt()
  spin = @peak * if distance < @radius { distance / @radius } else { @radius / distance }
  wind = if range * east > 50_000.0 { 30.0 - @front } else { 30.0 }
  wind * east + spin * (x * north - y * east) / distance
}

// Scans 30° of the storm, with a profile that is 5 m/s too weak. Junk has no true speed.
fn Storm.scan(self, limit: Limit, is_empty: fn(Int, Int) -> Bool) -> Scan {
  var scan = Scan { profile: west_wind(25) }, rng = random.new(@seed)
  for turn in 0..60 {
    aim = aim_at(75 + Number.units(500_000 * turn))
    var winds = List<Speed?>(), truth = List<Speed?>()
    for at in 0..300 {
      is_junk = rng.chance(@junk)
      noise = if is_junk { 100.0 * rng.float() } else { @jitter * rng.normal() }
      exact = @speed(F64(aim.azimuth), F64(aim.range_of(at))) + noise
      speed: Speed = Number.from_float(exact, :half_even) else panic("it's a wind")
      winds.push(if is_empty(turn, at) { none } else { speed })
      truth.push(if is_junk { none } else { speed })
    }

    scan.add(measure(aim, limit, winds), truth)
  }

  scan
}

test "a clean storm is restored exactly, from a tornado to a mesocyclone" {
  (radius, peak, limit) = each<(F64, F64, Limit)>(
    (300.0, 35.0, 25),
    (500.0, 45.0, 25),
    (2500.0, 40.0, 25),
    (1000.0, 25.0, 12),
    (2500.0, 25.0, 8),
  )
  score = Storm { radius, peak }.scan(limit, (_, _) => false).score()
  expect (score.right, score.flagged, score.wrong) == (18_000, 0, 0)
}

test "a tornado is noted where it is, and an even wind has no notes" {
  peak = each(35.0, 0.0)
  notes = Storm { radius: 300.0, peak }.scan(25, (_, _) => false).score().notes
  rotations = notes.filter(note => note.is_sure and note.kind is :counterclockwise)
  expect rotations.is_empty() == (peak == 0.0)
  expect rotations.all(note => 113 <= note.first and note.last <= 119)
}

test "a violent tornado is never trusted with a wrong speed, wherever it is" {
  var flagged = 0
  for place in 0..30 {
    storm = Storm { radius: 300.0, peak: 60.0, center: 10_000.0 + 1030.0 * F64(place) }
    score = storm.scan(32, (_, _) => false).score()
    expect score.wrong == 0
    flagged += score.flagged
  }

  expect flagged < 30  // Most of the cores are restored.
}

// Draws a tornado of any size, strength, sense and place, with up to 2 m/s of noise, and a limit.
fn draw_tornado(seed: u32) -> (Storm, Limit) {
  var rng = random.new(seed)
  storm = Storm {
    radius: F64(rng.between(150, 1000)),
    peak: F64(rng.between(20, 70)) * if rng.chance(0.5) { 1.0 } else { -1.0 },
    center: F64(rng.between(10_000, 45_000)),
    north: F64(rng.between(-250, 250)) + 0.5,
    jitter: F64(rng.between(0, 2)),
    seed,
  }

  (storm, Number.units(rng.between(12_000_000, 35_000_000)))
}

// A true step of the limit or more can't be told from a wrap, so such a core may be a guess. The
// wind around it still has to be right.
test "tornadoes of all kinds survive, at any limit and in noise" {
  set_time_limit(120s)
  var readable = 0, whole = 0, flagged = 0
  for seed in 0..200 {
    (storm, limit) = draw_tornado(u32(seed))
    score = storm.scan(limit, (_, _) => false).score()
    expect score.spoiled.all(range => (F64(range) - storm.center).abs() < 1000.0)
    if score.steepest >= limit { continue }
    expect score.wrong == 0
    readable += 1
    flagged += score.flagged
    if score.kept == score.real { whole += 1 }
  }

  // Flagging a core hides it too. Today 130 keep both their peaks, and 739 cells are flagged.
  expect readable == 165
  expect whole >= 115
  expect flagged <= 900
}

test "a noisy, patchy storm is restored, with few flags" {
  storm = Storm { radius: 1500.0, peak: 30.0, front: 8.0, jitter: 1.5, junk: 0.03 }
  limit = each<Limit>(15, 25)
  score = storm.scan(limit, (turn, at) => (at + turn) % 50 < 12 or at * turn % 11 == 3).score()
  expect score.wrong == 0
  expect 100 * score.flagged < score.right
}
