import semaphore
import sim
import ./beam { Number }
import ./helpers { beam_of, judged, west_wind }

with SlowLane = semaphore.Semaphore.new(1),
  SearchLane = semaphore.Semaphore.new(1),
  ExpressLane = semaphore.Semaphore.new(1)

test "a beam that takes too long is refused, and changes nothing" {
  sim.allow_panics(4)  // Each limit stops the helper thread, and then the task that waits for it.
  var stream = Stream(), sweep: Sweep? = Sweep()
  stream.set_profile(west_wind(0))
  before = stream

  // These speeds are on the edge of being noise, so the flags spread slowly from the beam's end.
  cells = "0 0.43 -0.12 0.01 0.14 -0.21 -0.15 -0.18 0.02 -0.3 ".repeat(409) + "0 0.43 -0.12 0.01"
  slow = beam_of(90, cells, limit: 1)
  expect answer_beam(edit stream, edit sweep, slow, max_cpu: 50ms)
    == "error the beam took too long\n"
  expect stream == before and sweep == Sweep()
  expect answer_beam(edit stream, edit sweep, beam_of(90, "1")).starts_with("beam ")
}

test "a search that takes too long is refused" {
  set_time_limit(120s)
  sim.allow_panics(6)

  // These beams are so close together that any two might be a pair.
  (beam, cells) = judged("0 ".repeat(1000))
  var sweep = Sweep(), turned = copy beam
  for turn in 0..1500 {
    turned.aim.azimuth = Number.units(turn)
    sweep.add(turned, cells)
  }

  query = Query { min_delta: 1, max_width: 20_000 }
  expect answer_rotations(sweep, query, max_cpu: 50ms) == "error the search took too long\n"
  expect answer_rotations(Sweep(), query).starts_with("rotations ")
}
