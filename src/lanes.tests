import sim

with SlowLane = semaphore.Semaphore.new(1),
  SearchLane = semaphore.Semaphore.new(1),
  ExpressLane = semaphore.Semaphore.new(1)

// Stands in for a search that needs this much processor time, on a core of its own.
fn pretend_to_search(need: Duration, cpu: Duration) -> Bool? {
  _ = tasks.sleep(min(need, cpu))
  if need <= cpu { true } else { none }
}

type Millis = Int where 0 <= it <= 4000
data Asked { at: Millis, need: Millis }
type Crowd = List<Asked> where it.size <= 6

// Returns how long after it was asked each search ends, while a slow beam has the slow lane for an
// hour.
fn search_times(crowd: [Asked]) -> List<Duration> {
  (_, times) = tasks.all(
    () => in_turn(SlowLane, () => tasks.sleep(1h)),
    () => tasks.map(crowd, asked => {
      _ = tasks.sleep(Duration.from_ms(asked.at))
      start = Clock.monotonic()
      need = Duration.from_ms(asked.need)
      expect in_search_lanes(10s, cpu => pretend_to_search(need, cpu)) is not none
      Clock.monotonic() - start
    }),
  )

  times
}

test "a short search waits a second at most for each other, and an ordinary one not for slow beams" (
  crowd: Crowd,
) {
  sim.set_max_delay(0s)
  for k, time in search_times(crowd) {
    need = Duration.from_ms(crowd[k].need)
    if need < 1s { expect time <= 100ms + need + 1s * (crowd.size - 1) }
    if need < 2s { expect time < 1m }
  }
}

test "a search that's alone loses only its first 100 ms, unless it needs over 2 seconds" (
  need: Millis,
) {
  sim.set_max_delay(0s)
  if need <= 2000 {
    expect search_times([Asked { at: 0, need }])[0] <= 100ms + Duration.from_ms(need)
  }
}
