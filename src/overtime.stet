// The one wait that may outlast --time-limit. A step with no ETag could land on top of the next
// run's, and hit the wrong rule. So the run can't end until that step shows or can no longer land.
import tasks
import ./deadline { Deadline, TimeUp }
import ./firewall { Firewall, Listing, longest_call }
import ./output
import ./rereading { Attempt }
import ./waiting { has_waited, now, sleep_until }

const time_for_last_read = 1s

// A call that ends this near the time limit counts as cut off, in case its timer was early.
const timer_slack = 10ms

type Overtime {
  lands_within: Duration,     // the settle time, and the rest of a call that the limit cut off
  settled_at: MonotonicTime,  // the end of that, which counts from the end of any Retry-After
  cutoff: Deadline,           // when the rereading has to end, in place of the limit
}

// `seen` is the list that the step was sent for.
pub fn is_needed(seen: Listing, attempt: Attempt, time_limit: Deadline) -> Bool {
  time_limit.at is not none and seen.etag is none and attempt.outcome.may_land()
}

// This is `rereading.read_back`, except that the time limit doesn't cut it short.
pub fn read_back(
  api: Firewall,
  attempt: Attempt,
  is_last_step: Bool,
  settle: Duration,
  time_limit: Deadline,
  edit latest: Listing?,
) -> Listing {
  claim if fails TimeUp(_) {
    has_waited(if attempt.outcome is :unknown(_, wait) { wait + settle } else { settle })
  }

  overtime = Overtime.new(attempt, settle, time_limit)
  tasks.cancel_when(
    () => rereading.read_back(api, attempt, overtime.lands_within, overtime.cutoff, edit latest),
    // This task is only here to print a line while the rereading goes on. If it returned, it would
    // cancel the rereading, so it sleeps until the rereading cancels it.
    () => {
      // After its last step the run may yet finish, so it prints what it would with no limit.
      if not is_last_step and tasks.sleep(time_limit.left()) is :woke { overtime.announce() }
      while tasks.sleep(forever) is :woke {}
    },
  ) catch TimeUp(up) {
    // A reread's long Retry-After ends the rereading early, while the step may still land.
    overtime.announce()
    sleep_until(overtime.settled_at)
    fail up
  }
}

fn Overtime.new(attempt: Attempt, settle: Duration, time_limit: Deadline) -> Overtime {
  lands_within = settle + time_cut_off(attempt.sent_at, time_limit)
  asked_wait = if attempt.outcome is :unknown(_, wait) { wait } else { 0s }
  settled_at = now() + (asked_wait + lands_within)
  cutoff = time_limit.no_sooner_than(settled_at + time_for_last_read)
  Overtime { lands_within, settled_at, cutoff }
}

// How much longer a step's call might have gone on, but for the time limit.
fn time_cut_off(sent_at: MonotonicTime, time_limit: Deadline) -> Duration {
  if time_limit.left() > timer_slack { return 0s }
  max(sent_at + longest_call - now(), 0s).round_up(100ms)
}

fn Overtime.announce(self) {
  left = (@settled_at - Clock.monotonic()).round_up(100ms)
  if left <= 0s { return }
  action = "the run waits up to {left} more, despite --time-limit"
  output.note_by(@cutoff, "The step has no ETag and may still land, so {action}.")
}
