// Helpers for the tests that send several requests at once.
import sql
import tasks
import ./lab

// A request takes 25 to 80 ms here, so the head starts put each one's commit inside the other.
pub fn race<A: Owned, B: Owned>(
  first: concurrent fn() -> A,
  second: concurrent fn() -> B,
) -> (A, B) {
  head_start = each(-30ms, -15ms, 0ms, 15ms, 30ms)
  simulate(
    only: [],
    () => tasks.all(() => after(-head_start, first), () => after(head_start, second)),
  )
}

pub fn after<T>(delay: Duration, work: concurrent fn() -> T) -> T {
  if delay > 0ms { _ = tasks.sleep(delay) }
  work()
}

// Holds a lock for a second, to keep a gap open that's too short for a head start to find.
pub fn hold(lock: sql.Statement) { _ = lab.execute(lock, held_for: 1s) }
