// Runs beams and searches on helper threads, so that a slow one holds up only other slow ones.
// Work that runs out of processor time starts again in a lane, where it has more but takes turns.
import cores
import semaphore
import tasks
import server/listener

// Beams that need more processor time than this take turns, so that they can't fill the helper
// threads. The largest ordinary beam takes about 30 ms.
const quick_cpu = 100ms

pub shared port SlowLane = semaphore.Semaphore

// Searching an ordinary sweep takes up to 1.1 s on a slow machine, so those searches take turns
// too. They have a lane of their own, or they'd wait behind all the slow beams.
const ordinary_search_cpu = 2s

pub shared port SearchLane = semaphore.Semaphore

// While that lane is busy, a search first gets a shorter turn in this one. So one that needs no
// more than this waits no longer for each search ahead of it.
const short_search_cpu = 1s

pub shared port ExpressLane = semaphore.Semaphore

// A beam usually takes milliseconds, but one whose flags spread a few cells in each round can take
// seconds. Returns none if `max_cpu` isn't enough.
pub fn run_beam<R: Copy + Owned>(max_cpu: Duration, work: pure fn() -> R) -> R? {
  compute_within(quick_cpu, () => work())
    else in_turn(SlowLane, () => compute_within(max_cpu, () => work()))
}

// Returns none if `max_cpu` isn't enough.
pub fn run_search<R: Copy + Owned>(max_cpu: Duration, work: pure fn() -> R) -> R? {
  in_search_lanes(max_cpu, cpu => compute_within(cpu, () => work()))
}

// Starts a search again with more processor time, until it gives a result.
fn in_search_lanes<R: Any>(
  max_cpu: Duration,
  search: fn(Duration) -> R? fails listener.EndReason,
) -> R? {
  var found = search(quick_cpu)
  if found is none and not SearchLane.is_idle() {
    found = in_turn(ExpressLane, () => search(min(short_search_cpu, max_cpu)))
  }

  found
    else in_turn(SearchLane, () => search(min(ordinary_search_cpu, max_cpu)))
    else in_turn(SlowLane, () => search(max_cpu))
}

fn in_turn<R: Any>(lane: port semaphore.Semaphore, work: fn() -> R fails listener.EndReason) -> R {
  semaphore.with_permit(lane, () => work()) catch tasks.CancelReason(_) {
    fail listener.EndReason.aborted
  }
}

// Works on a helper thread, and returns none if time runs out. The listener's limit on each time
// slice doesn't reach that thread, so the work has its own.
fn compute_within<R: Copy + Owned>(cpu: Duration, work: pure fn() -> R) -> R? {
  outcome = tasks.isolated(
    limits: tasks.Limits { cpu: :total(cpu) },
    () => cores.compute(() => work()),
  ) catch stop {
    if stop.reason is :cpu { return none }
    fail listener.EndReason.stopped(stop.reason)
  }

  if outcome is none { fail listener.EndReason.aborted }  // The connection was canceled.
  outcome
}
