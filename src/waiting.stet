// The run's own use of the clock, in a form that claims can ask about.
import tasks
import ./deadline { Deadline, TimeUp }

// The HTTP client reads the clock too. This lets a claim speak of just the run's own readings.
pub fn now() -> MonotonicTime { Clock.monotonic() }

// A claim can't name tasks.sleep. Nothing cancels a run, so this only ends early by failing.
pub fn sleep(time: Duration, cutoff: Deadline) {
  left = if cutoff.at is none { time } else { cutoff.left() }
  _ = tasks.sleep(min(time, left))
  if time > left { fail TimeUp {} }
}

pub fn sleep_until(time: MonotonicTime) {
  claim succeeds and last now() returned ended and ended >= time

  while now() < time { sleep(time - now(), Deadline {}) }
}

pub spec fn has_slept(wait: Duration) -> Bool {
  any sleep(time, _) returned _ { time >= wait }
}

pub spec fn has_waited(time: Duration) -> Bool {
  any now() returned began { last now() returned ended and ended >= began + time }
}
