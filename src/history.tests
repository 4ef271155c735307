import ./beam { Bearing, Elevation }

fn aim(azimuth: Bearing, elevation: Elevation = 0) -> Aim {
  Aim { azimuth, elevation, start: 1000, step: 250 }
}

test "only the last three beams are kept" {
  var history = History()
  for azimuth in 0..5 { history.remember(aim(Number(azimuth)), [:empty]) }
  expect history.near(aim(3)).map(trace => trace.aim) == [aim(2), aim(3), aim(4)]
}

test "beams are neighbors across north, but not when they point far apart" {
  var history = History()
  history.remember(aim(358), [:empty])
  expect history.near(each(aim(3), aim(353), aim(360, 2), aim(0, -2))).size == 1
  expect history.near(each(aim(3.1), aim(352.9), aim(178), aim(358, 2.1))).is_empty()
}

test "flagged values aren't remembered" {
  var history = History()
  history.remember(aim(0), [:flagged(5), :empty, :flagged(5)])
  expect history.near(aim(0))[0].medians == [none, none, none]
}
