import ./beam { Elevation, Start }

fn speed(profile: Profile, azimuth: Bearing, elevation: Elevation, start: Start) -> Int {
  profile.speed_at(Aim { azimuth, elevation, start, step: 250 }, 0).to_int(:half_even)
}

test "a west wind comes toward a beam that points west" {
  west = Profile { levels: [Level { height: 0, from: 270, strength: 30 }] }
  expect speed(west, 270, 0, 1000) == -30
  expect speed(west, 90, 0, 1000) == 30
  expect speed(west, each(0, 180, 360), 0, 1000) == 0
  expect speed(west, 90, 60, 1000) == 15
}

test "the wind is blended by the height of a beam over the curved Earth" {
  levels: List<Level> = [
    Level { height: 100, from: 180, strength: 10 },
    Level { height: 1100, from: 0, strength: 90 },
  ]
  profile = Profile { levels }
  expect speed(profile, 0, 0, 1000) == 10
  expect speed(profile, 0, 0, 100_000) == -39  // A level beam is 589 m up after 100 km.
  expect speed(profile, 0, 30, 1200) == -35    // This is 600 m up, and 40 times cos 30° is 35.
  expect speed(profile, 0, 0, 200_000) == -90
}

test "no cell gets more than the strongest level" (low: Level, high: Level, aim: Aim, cell: u8) {
  if low.height >= high.height { return }
  predicted = Profile { levels: [low, high] }.speed_at(aim, cell)
  expect max(predicted, -predicted) <= max(low.strength, high.strength)
}
