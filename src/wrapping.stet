// The arithmetic of speeds that wrap. A fold is twice the limit, and a reading is a speed that has
// been moved by some folds. Each Int here is in a Number's units, since a reading may be no Speed.
import ./beam { Limit, Speed, backs, folded }

// Returns the reading of a speed with this many folds added.
pub fn reading(speed: Speed, fold: Int, limit: Limit) -> Int {
  claim result == folded(speed, fold, limit)

  speed.units + fold * 2 * limit.units
}

// A wind backs a reading that it's close to. The bound is just under two thirds of the limit, where
// the next reading would be only twice as far away.
pub fn is_close(wind: Int, reading: Int, limit: Limit) -> Bool {
  claim result == backs(wind, reading, limit)

  1000 * (wind - reading).abs() <= 666 * limit.units
}

// Returns the change from one speed to the nearest reading of another. If two readings are equally
// near, it's the step down, of just the limit.
pub fn shortest_step(from: Speed, to: Speed, limit: Limit) -> Int {
  claim never panics
  claim -limit.units <= result < limit.units

  (to.units - from.units + limit.units).floor_mod(2 * limit.units) - limit.units
}

test "the shortest step goes through the wrap if that's nearer" {
  expect shortest_step(5, 20, 25) == 15_000_000
  expect shortest_step(20, -20, 25) == 10_000_000
  expect shortest_step(-20, 20, 25) == -10_000_000
  expect shortest_step(0, each(-25, 25), 25) == -25_000_000
}
