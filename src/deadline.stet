// The time by which a run has to stop.
import system

// With no time limit, `at` is none.
pub data Deadline { at: MonotonicTime? = none }

pub fn Deadline.after(limit: Duration?) -> Deadline {
  time = limit else return Deadline {}
  Deadline { at: Clock.monotonic() + time }
}

pub fn Deadline.left(self) -> Duration {
  at = @at else return forever
  max(at - Clock.monotonic(), 0s)
}

pub fn Deadline.is_up(self) -> Bool { @left() == 0s }

// Why the limit stops a run.
pub data TimeUp {}

pub TimeUp is Shown {
  fn text(self) -> LogLine { "the --time-limit is up" }
}

pub fn TimeUp.with_steps_left(self, count: Int) -> LogLine {
  "{self}, with {system.unquoted_line(count.with_noun("step", "steps"))} to go"
}
