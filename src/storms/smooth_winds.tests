// Smooth winds, through gaps, tilts, swings and rough profiles.
import random
import ../beam { Aim, Cell, Limit, Number, Speed }
import ../helpers { aim_at, measure, west_wind }
import ../profile { Level, Profile, Strength }
import ./scan { Scan, answers_to }

// The claim about agreeing evidence is for calls that return, and this shows that they do.
test "a smooth wind near the profile is all trusted, at any limit and through gaps" (
  limit: Limit,
  wind: Strength,
  seed: u32,
) {
  var rng = random.new(seed), scan = Scan { profile: west_wind(wind) }
  leeway = min(limit.units * 6 / 10, (200 - wind).units)
  for _ in 0..4 {
    var truth = List<Speed?>(), departure = 0
    for _ in 0..30 {
      departure = (departure + rng.between(-leeway / 2, leeway / 2)).clamp(-leeway, leeway)
      speed: Speed = wind + Number.units(departure)
      truth.push(if rng.chance(0.1) { none } else { speed })
    }

    scan.add(measure(aim_at(90), limit, truth), truth)
  }

  score = scan.score()
  expect score.flagged == 0 and score.wrong == 0
}

// Levels of any direction and strength, far enough apart that the wind changes smoothly.
fn draw_profile(edit rng: random.Rng) -> Profile {
  var levels = List<Level>(), height = 0
  for _ in 0..rng.between(2, 6) {
    height += rng.between(1000, 2500)
    (from, strength) = (Number(rng.below(360)), Number(rng.between(0, 50)))
    levels.push(Level { height: Number(height), from, strength })
  }

  Profile { levels }
}

test "a wind that the profile has exactly is all trusted, however the radar tilts" (seed: u32) {
  var rng = random.new(seed), tenths = rng.between(0, 80)
  (profile, azimuth) = (draw_profile(edit rng), rng.below(350))
  var scan = Scan { profile }
  for turn in 0..8 {
    if rng.chance(0.5) { tenths = (tenths + rng.between(-20, 20)).clamp(0, 80) }
    aim = Aim {
      azimuth: Number(azimuth + turn),
      elevation: Number.units(100_000 * tenths),
      start: Number(rng.between(50_000, 55_000)),
      step: Number(rng.between(50, 100)),
    }

    truth = List<Speed?>.filled_by(100, at => profile.speed_at(aim, at))
    scan.add(measure(aim, Number(rng.between(8, 35)), truth), truth)
  }

  expect scan.score().right == 800
}

// The echo is wide, and stays near enough to the profile that it's never adrift.
test "a wind that changes gently from beam to beam is all confirmed, however far it swings" (
  seed: u32,
) {
  var rng = random.new(seed), departure = 0
  (wind, limit, size) = (rng.between(0, 40), rng.between(8, 35), rng.between(17, 30))
  (max_step, leeway) = (666_000 * limit, 1_333_000 * limit)
  var speeds: List<Speed> = [Number(wind)]
  for _ in 0..40 {
    departure = (departure + rng.between(-max_step, max_step)).clamp(-leeway, leeway)
    speeds.push(Number(wind) + Number.units(departure))
  }

  beams = speeds.map(speed => measure(aim_at(90), Number(limit), List<Speed?>.filled(size, speed)))
  answers = answers_to(west_wind(Number(wind)), beams)
  for turn in 1..speeds.size {
    expect answers[turn].cells == List.filled(size, Cell.trusted(speeds[turn], :high))
  }
}

// Between any two cells, the profile may go from 1.3 of the limit too low to as much too high.
test "a steady wind is never trusted a fold wrong, whatever shears a rough profile has" (
  seed: u32,
) {
  var rng = random.new(seed), levels = List<Level>(), height = 0
  (wind, limit) = (rng.between(-40, 40), rng.between(8, 35))
  for _ in 0..rng.between(2, 8) {
    height += rng.between(1, 1000)
    outward = Number(wind) + Number.units(rng.between(-1_300_000 * limit, 1_300_000 * limit))
    levels.push(Level {
      height: Number(height),
      from: if outward < 0 { 90 } else { 270 },
      strength: outward.abs(),
    })
  }

  aim = Aim { azimuth: 90, elevation: 5, start: 250, step: 500 }
  speed: Speed = Number(wind)
  var scan = Scan { profile: Profile { levels } }
  for _ in 0..3 {
    var truth = List<Speed?>()
    while truth.size < 100 {
      truth.grow_by(rng.between(1, 20), speed)
      truth.grow_by(rng.below(20), none)
    }

    scan.add(measure(aim, Number(limit), truth), truth)
  }

  expect scan.score().wrong == 0
}
