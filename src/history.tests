import ./beam { Bearing, Elevation }

fn aim(azimuth: Bearing, elevation: Elevation = 0) -> Aim {
  Aim { azimuth, elevation, start: 1000, step: 250 }
}

test "only the last three beams are kept" {
  var history = History()
  for azimuth in 0..5 { history.remember(aim(Number(azimuth)), [:empty]) }
  expect history.near(aim(3)).map(trace => trace.aim) == [aim(2), aim(3), aim(4)]
}

test "beams are neighbors across north, but not when they point far apart" {
  var history = History()
  history.remember(aim(358), [:empty])
  expect history.near(each(aim(3), aim(353), aim(360, 2), aim(0, -2))).size == 1
  expect history.near(each(aim(3.1), aim(352.9), aim(178), aim(358, 2.1))).is_empty()
}

test "a wind is looked up by distance, and a small feature doesn't show in it" {
  var cells = List.filled(40, Cell.trusted(5, :low)), history = History()
  for at in 20..40 { cells[at] = :trusted(9, :high) }
  for at in 4..7 { cells[at] = :trusted(30, :high) }
  history.remember(aim(0), cells)

  trace = history.near(aim(0))[0]
  expect trace.wind_at(each(875, 2250, 5874), 0, 40) == some(5)
  expect trace.wind_at(each(5875, 10_874), 0, 40) == some(9)
  expect trace.wind_at(each(874, 10_875), 0, 40) is none
}

test "flagged values aren't remembered" {
  var history = History()
  history.remember(aim(0), [:flagged(5), :empty, :flagged(5)])
  expect history.near(aim(0))[0].winds == [none, none, none]
}

test "a local speed that's far from the median speaks, but only for a value as it was sent" {
  cells = [Cell.trusted(-16.65, :low), :empty, :empty, :flagged(-20)]
    + List.filled(5, Cell.trusted(0, :low))
  trace = Trace.of(aim(0), cells)
  range = each<Number>(1000, 1250, 1500)
  expect trace.wind_at(range, -20, 25) == some(0)
  expect trace.wind_at(range, -20, 24.999999) == some(-16.65)
  expect trace.wind_at(range, 24, 24.999999) is none
  expect trace.wind_at(1750, -20, 24.999999) == some(0)
}
