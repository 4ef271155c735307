import sim
import ./beam { Number }
import ./helpers { beam_of, judged, west_wind }

with SlowLane = semaphore.Semaphore.new(1),
  SearchLane = semaphore.Semaphore.new(1),
  ExpressLane = semaphore.Semaphore.new(1)

test "a beam that takes too long is refused, and changes nothing" {
  sim.allow_panics(4)  // Each limit stops the helper thread, and then the task that waits for it.
  var stream = Stream(), sweep: Sweep? = Sweep()
  stream.set_profile(west_wind(0))
  before = stream

  // These speeds are on the edge of being noise, so the flags spread slowly from the beam's end.
  cells = "0 0.43 -0.12 0.01 0.14 -0.21 -0.15 -0.18 0.02 -0.3 ".repeat(409) + "0 0.43 -0.12 0.01"
  slow = beam_of(90, cells, limit: 1)
  expect answer_beam(edit stream, edit sweep, slow, max_cpu: 50ms)
    == "error the beam took too long\n"
  expect stream == before and sweep == Sweep()
  expect answer_beam(edit stream, edit sweep, beam_of(90, "1")).starts_with("beam ")
}

test "a search that takes too long is refused" {
  set_time_limit(120s)
  sim.allow_panics(6)

  // These beams are so close together that any two might be a pair.
  (beam, cells) = judged("0 ".repeat(1000))
  var sweep = Sweep(), turned = copy beam
  for turn in 0..1500 {
    turned.aim.azimuth = Number.units(turn)
    sweep.add(turned, cells)
  }

  query = Query { min_delta: 1, max_width: 20_000 }
  expect answer_rotations(sweep, query, max_cpu: 50ms) == "error the search took too long\n"
  expect answer_rotations(Sweep(), query).starts_with("rotations ")
}

// Stands in for a search that needs this much processor time, on a core of its own.
fn pretend_to_search(need: Duration, cpu: Duration) -> Bool? {
  _ = tasks.sleep(min(need, cpu))
  if need <= cpu { true } else { none }
}

type Millis = Int where 0 <= it <= 4000
data Asked { at: Millis, need: Millis }
type Crowd = List<Asked> where it.size <= 6

// Returns how long after it was asked each search ends, while a slow beam has the slow lane for an
// hour.
fn search_times(crowd: [Asked]) -> List<Duration> {
  (_, times) = tasks.all(
    () => in_turn(SlowLane, () => tasks.sleep(1h)),
    () => tasks.map(crowd, asked => {
      _ = tasks.sleep(Duration.from_ms(asked.at))
      start = Clock.monotonic()
      need = Duration.from_ms(asked.need)
      expect in_search_lanes(10s, cpu => pretend_to_search(need, cpu)) is not none
      Clock.monotonic() - start
    }),
  )

  times
}

test "a short search waits a second at most for each other, and an ordinary one not for slow beams" (
  crowd: Crowd,
) {
  sim.set_max_delay(0s)
  for k, time in search_times(crowd) {
    need = Duration.from_ms(crowd[k].need)
    if need < 1s { expect time <= 100ms + need + 1s * (crowd.size - 1) }
    if need < 2s { expect time < 1m }
  }
}

test "a search that's alone loses only its first 100 ms, unless it needs over 2 seconds" (
  need: Millis,
) {
  sim.set_max_delay(0s)
  if need <= 2000 {
    expect search_times([Asked { at: 0, need }])[0] <= 100ms + Duration.from_ms(need)
  }
}
