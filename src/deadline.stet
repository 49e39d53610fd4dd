// A time at which waiting has to end. The one that --time-limit sets is always called `time_limit`.
// Code that takes a `cutoff` may instead be given the later one that overtime.stet makes.
import system
import tasks

// This lets a line be printed even when it's late, so long as something is reading it.
const time_for_late_io = 250ms

// With no time limit, `at` is none.
pub data Deadline { at: MonotonicTime? = none }

pub fn Deadline.after(limit: Duration?) -> Deadline {
  claim if limit is some(time) {
    last Clock.monotonic() returned began and result == Deadline { at: began + time }
  } else {
    result == Deadline {}
  }

  time = limit else return Deadline {}
  Deadline { at: Clock.monotonic() + time }
}

pub fn Deadline.no_sooner_than(self, time: MonotonicTime) -> Deadline {
  at = @at else return self
  Deadline { at: max(at, time) }
}

pub fn Deadline.left(self) -> Duration {
  claim result >= 0s
  claim if @at is some(at) and result > 0s {
    last Clock.monotonic() returned now and now + result == at
  }

  at = @at else return forever
  max(at - Clock.monotonic(), 0s)
}

pub fn Deadline.is_up(self) -> Bool { @left() == 0s }

pub fn Deadline.falls_within(self, wait: Duration) -> Bool {
  @at is some(at) and wait > 0s and Clock.monotonic() + wait > at
}

// Returns none if there's time to go on, after the wait that the firewall has asked for.
pub fn Deadline.reason_to_stop(self, asked_wait: Duration) -> TimeUp? {
  if @falls_within(asked_wait) { return TimeUp { asked_wait } }
  if @is_up() { TimeUp {} } else { none }
}

pub fn Deadline.check(self, asked_wait: Duration = 0s) {
  claim if succeeds and @at is some(at) { last Clock.monotonic() returned now and now < at }

  if @reason_to_stop(asked_wait) is some(up) { fail up }
}

// Ends any wait of `f`'s for a file or for the output's reader, soon after the time is up.
pub inline fn Deadline.limit_io<R: Any, E>(self, f: fn() -> R fails E) -> R fails E | TimeUp {
  tasks.limit_waits(@left() + time_for_late_io, () => f() catch e {
    if tasks.is_canceled() { fail TimeUp {} }
    fail e
  })
}

// The same, for output that the run can do without.
pub inline fn Deadline.limit_note(self, print: fn()) {
  tasks.limit_waits(@left() + time_for_late_io, print)
}

// Why the limit stops a run.
pub data TimeUp { asked_wait: Duration? = none }

pub TimeUp is Shown {
  fn text(self) -> LogLine {
    wait = @asked_wait else return "the --time-limit is up"
    "the firewall asked for a wait of {wait}, which would end after the --time-limit"
  }
}

pub fn TimeUp.with_steps_left(self, count: Int) -> LogLine {
  "{self}, with {system.unquoted_line(count.with_noun("step", "steps"))} to go"
}
