// Waiting for someone else's lock. The runtime has no lock that blocks, so waiters poll.
import tasks

// The runtime's own polling is so frequent that a few hundred waiters would take a whole core from
// the jobs that are running.
const longest_pause = 100ms

// The deadline passed before the job's turn came.
pub data GaveUp {}

pub type Polling { deadline: MonotonicTime, next_pause: Duration = 1ms }

pub fn Polling.until(deadline: MonotonicTime) -> Polling { Polling { deadline } }

// Sleeps a little longer each time, and fails once the deadline has passed.
pub fn Polling.pause(edit self) {
  time_left = @deadline - Clock.monotonic()
  if time_left <= 0s { fail GaveUp {} }
  _ = tasks.sleep(min(@next_pause, time_left))
  @next_pause = min(@next_pause + @next_pause / 4, longest_pause)
}
