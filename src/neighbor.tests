import ./helpers { aim_at }
import ./history { History }

test "a wind is looked up by distance, and a small feature doesn't show in it" {
  var cells = List.filled(40, Cell.trusted(5, :low)), history = History()
  for at in 20..40 { cells[at] = :trusted(9, :high) }
  for at in 4..7 { cells[at] = :trusted(30, :high) }
  history.remember(aim_at(0), cells)

  trace = history.near(aim_at(0))[0]
  expect wind_at(trace, each(875, 2250, 5874), 0, 40) == some(5)
  expect wind_at(trace, each(5875, 10_874), 0, 40) == some(9)
  expect wind_at(trace, each(874, 10_875), 0, 40) is none
}

test "a local speed that's far from the median speaks, but only for a value as it was sent" {
  cells = [Cell.trusted(-16.65, :low), :empty, :empty, :flagged(-20)]
    + List.filled(5, Cell.trusted(0, :low))
  trace = Trace.of(aim_at(0), cells)
  range = each<Number>(1000, 1250, 1500)
  expect wind_at(trace, range, -20, 25) == some(0)
  expect wind_at(trace, range, -20, 24.999999) == some(-16.65)
  expect wind_at(trace, range, 24, 24.999999) is none
  expect wind_at(trace, 1750, -20, 24.999999) == some(0)
}
