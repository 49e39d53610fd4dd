// Takes a plan's steps on the live firewall. It reads the list back after each one, and replans
// whenever a reply is lost or the list isn't what it expected. A run that has a base makes no new
// plan, and stops at a list that's off its own.
import error
import ./deadline { Deadline, TimeUp }
import ./differences
import ./failure { Failure, says_nothing_changed }
import ./firewall { Firewall, Listing }
import ./output
import ./overtime
import ./planner
import ./policy { Rule, has_unique_names, treatment }
import ./progress { is_next_step, is_rest_of }
import ./rereading { Attempt, is_latest_list }
import ./safety {
  Goal, Step, after_step, fits, is_harmless, is_harmless_plan, is_safe, is_safe_plan,
}
import ./waiting { now }

// These keep a run from going on forever, with a broken firewall or against another editor.
const max_tries_per_step = 10
const max_outside_edits = 10

const no_etag_reason: LogLine = "the firewall sent no strong ETag, so a step needs --allow-no-etag"

type Setbacks { failed_tries: Int = 0, outside_edits: Int = 0 }

// Every step that was sent was turned away, and every list that was read has `start`'s rules.
pub spec fn shows_no_change(start: Listing) -> Bool {
  (every Firewall.change(_, _, _, _) returned outcome { outcome is :refused(_) | :not_now(_, _) })
    and every Firewall.read(_) returned seen { seen.rules == start.rules }
}

spec fn is_each_step_waited_for() -> Bool {
  rereading.read_when_settled.calls.size
    == Firewall.change.calls.count(call => call.result is some(:accepted | :unknown(_, _)))
}

spec fn is_wait_cut_short() -> Bool { rereading.read_back failed TimeUp(_) }

// A time limit may add to the settle time, but never takes from it.
spec fn is_settle_time(time: Duration, settle: Duration, time_limit: Deadline) -> Bool {
  if time_limit.at is none { time == settle } else { time >= settle }
}

// With no ETag, nothing stops a position from shifting between the read and the step.
pub fn may_step_from(seen: Listing, allow_no_etag: Bool) -> Bool {
  seen.etag is not none or allow_no_etag
}

// `settle` is the longest that a change may take to show in the list, once its call has ended.
pub fn carry_out(
  api: Firewall,
  goal: Goal,
  start: Listing,
  planned: [Step],
  settle: Duration,
  allow_no_etag: Bool,
  keep_to_plan: Bool,
  time_limit: Deadline,
) {
  proved require has_unique_names(goal.desired)
  proved require is_safe_plan(goal, start.rules, planned)

  // A step is only sent if it's safe for the list that it was planned for.
  claim before Firewall.change(_, seen, step, _) {
    fits(goal, seen.rules, step) and is_safe(goal, after_step(seen.rules, step))
  }

  claim before Firewall.change(_, seen, _, _) { seen.etag is not none or allow_no_etag }

  // With a base, each step is the plan's next one for its list, and there's never another plan.
  claim before Firewall.change(_, seen, step, _) {
    if keep_to_plan {
      is_next_step(start.rules, planned, seen.rules, step) and planner.plan never called
    }
  }

  // If the first plan harms no connection, then nor does any step, until a new plan warns of that.
  claim before Firewall.change(_, seen, step, _) {
    if is_harmless_plan(goal, start.rules, planned) and not (output.warn_short_of_room returned _) {
      is_harmless(goal, seen.rules, step)
    }
  }

  // A step's list is the latest one read, and no two steps are sent without a read between them.
  claim before Firewall.change(_, seen, _, _) {
    (Firewall.change never called and seen == start) or last Firewall.read returned seen
  }

  claim before Firewall.change(_, _, _, _) {
    rereading.read_back.calls.size == Firewall.change.calls.size
  }

  claim before Firewall.change(_, _, step, _) { last output.print_step(_, step) returned _ }

  // A step is only sent if, once it had been printed, the clock showed time left.
  claim before Firewall.change(_, _, _, given) {
    given == time_limit
      and if time_limit.at is some(at) {
        after output.print_step(_, _) returned _ {
          any Clock.monotonic() returned time { time < at }
        }
      }
  }

  // A step that may have been taken is waited for, before another is sent or the run ends.
  claim before Firewall.change(_, _, _, _) { is_each_step_waited_for() and not is_wait_cut_short() }
  claim is_each_step_waited_for() or is_wait_cut_short()

  // Only a time limit cuts that wait short, and a step with no ETag still gets its settle time.
  claim time_limit.at is not none or not is_wait_cut_short()
  claim not is_wait_cut_short()
    or overtime.read_back failed TimeUp(_)
    or (last Firewall.change(_, seen, _, _) returned outcome
      and (seen.etag is not none or outcome is :not_now(_, _)))
  claim before overtime.read_back(_, _, _, time, _, _) { time == settle }

  claim before rereading.read_when_settled(_, expected, time, _, _) {
    is_settle_time(time, settle, time_limit)
      and last Firewall.change(_, seen, step, _) returned _
      and expected == after_step(seen.rules, step)
  }

  // Each step's reply goes to `read_back`, which leaves the firewall alone for as long as it asks.
  claim before rereading.read_back(_, attempt, _, _, _) {
    last Firewall.change returned attempt.outcome
  }

  claim never uses Firewall.read except [rereading.read_back]

  // It only succeeds once it has seen the desired list.
  claim if succeeds {
    (Firewall.change never called and Firewall.read never called and start.rules == goal.desired)
      or (last Firewall.read returned seen and seen.rules == goal.desired)
      or (time_limit.at is not none and is_latest_list(goal.desired))
  }

  // It only says that nothing was changed if both the replies and the lists that it read say so.
  claim if fails Failure(failure) and says_nothing_changed(failure.cause) { shows_no_change(start) }

  var live = start, steps = copy planned, setbacks = Setbacks {}, may_have_changed = false
  while not steps.is_empty() {
    invariant is_safe_plan(goal, live.rules, steps)
    invariant if keep_to_plan { is_rest_of(start.rules, planned, live.rules, steps) }
    invariant if is_harmless_plan(goal, start.rules, planned) {
      output.warn_short_of_room returned _ or is_harmless_plan(goal, live.rules, steps)
    }

    invariant (Firewall.change never called and Firewall.read never called and live == start)
      or last Firewall.read returned live
    invariant may_have_changed or shows_no_change(start)
    invariant is_each_step_waited_for() and not is_wait_cut_short()

    if not may_step_from(live, allow_no_etag) { fail stopped(no_etag_reason, may_have_changed) }

    step = steps[0]
    var expected = copy live.rules
    step.apply(edit expected)

    announce(goal, step, time_limit) catch e {
      TimeUp(up) = e else fail stopped("{e}", may_have_changed)
      fail stopped(up.with_steps_left(steps.size), may_have_changed)
    }

    sent_at = now()
    outcome = api.change(live, step, time_limit)
    if outcome.may_land() { may_have_changed = true }

    attempt = Attempt { expected, sent_at, outcome }
    var latest: Listing? = none
    seen = (if overtime.is_needed(live, attempt, time_limit) {
      overtime.read_back(api, attempt, steps.size == 1, settle, time_limit, edit latest)
    } else {
      rereading.read_back(api, attempt, settle, time_limit, edit latest)
    }) catch e {
      TimeUp(up) = e else fail stopped("{e}", may_have_changed)
      if latest is some(listing) and is_finished(goal, live, listing) { return }
      done = if outcome is :accepted and latest is none { 1 } else { 0 }
      fail stopped(up.with_steps_left(steps.size - done), may_have_changed)
    }

    if seen.rules != start.rules { may_have_changed = true }

    // Someone else may have taken some of the steps, as another run of the same command would.
    is_edited = seen.rules != expected and seen.rules != live.rules
    var overtaken: Size? = none
    if keep_to_plan and is_edited {
      overtaken = progress.steps_done(live.rules, steps, seen.rules)
      if overtaken is none {
        fail Failure { cause: :edited_with_base, reason: report_edit(step, live.rules, seen.rules) }
      }
    }

    {
      if seen.default != goal.default { fail error.other("someone changed the default action") }

      // The firewall has promised this change, so it could still land on top of any other step.
      if outcome is :accepted
          and seen.rules != goal.desired
          and overtaken is none
          and is_missing(step, live.rules, seen.rules) {
        fail error.other("the firewall accepted the step, but it isn't in the list after {settle}")
      }

      if seen.rules == expected {
        _ = steps.remove(0)
        setbacks.failed_tries = 0
        if outcome is not :accepted {
          output.note_replan(time_limit, "The step took effect", steps)
        }
      } else if seen.rules == live.rules {
        setbacks.count_failed_try()
        output.note_replan(time_limit, "The step didn't take effect", steps)
      } else if overtaken is some(done) {
        proof progress.rest_is_as_safe(goal, live.rules, steps, done)
        proof progress.goes_on(start.rules, planned, live.rules, steps, done)
        steps.remove_range(0, done)
        setbacks.failed_tries = 0
        output.note_replan(time_limit, "The list is further along the plan", steps)
      } else {
        setbacks.count_outside_edit()
        plan =
          planner.plan(goal, seen.rules) else fail error.other("no safe plan was found from there")
        steps = copy plan.steps
        time_limit.limit_io(() => output.print_new_plan(plan))
        setbacks.failed_tries = 0
      }

      live = seen
    } catch e {
      TimeUp(up) = e else {
        if keep_to_plan or not is_edited { fail stopped("{e}", may_have_changed) }

        // Nothing will keep the next run from undoing this edit, so the user has to hear of it.
        found = report_edit(step, live.rules, seen.rules)
        reason: LogLine = "{found}, and {e}{disturbed_sample(goal, seen)}"
        fail Failure { cause: :edited_without_base, reason }
      }

      if steps.is_empty() { return }
      fail stopped(up.with_steps_left(steps.size), may_have_changed)
    }
  }
}

fn stopped(reason: LogLine, may_have_changed: Bool) -> Failure {
  Failure { cause: if may_have_changed { :stopped_partway } else { :stopped_unchanged }, reason }
}

// Someone else may finish the job while a step from `before` is waited for. Only an ETag rules out
// that step's landing after `latest` was read.
fn is_finished(goal: Goal, before: Listing, latest: Listing) -> Bool {
  before.etag is not none and latest.rules == goal.desired and latest.default == goal.default
}

// Printing can take any time, if the output's reader is slow. So the time is checked after it too.
fn announce(goal: Goal, step: Step, time_limit: Deadline) {
  time_limit.check()
  time_limit.limit_io(() => output.print_step(goal, step))
  time_limit.check()
}

// The step's own rule is left out, since the step may or may not have been taken.
fn report_edit(step: Step, before: [Rule], after: [Rule]) -> LogLine {
  name = step.rule.name
  lines = differences.describe(
    before.filter(rule => rule.name != name),
    after.filter(rule => rule.name != name),
  )
  output.note_differences(lines)

  changed: LogLine = if lines.is_empty() { "rule {name}" } else { "the list" }
  "someone else changed {changed}"
}

// A sentence to add to an error, if `seen` has changed a protected sample's treatment.
fn disturbed_sample(goal: Goal, seen: Listing) -> LogLine {
  for sample in goal.samples {
    was = treatment(goal.original, goal.default, sample)
    is_now = treatment(seen.rules, seen.default, sample)
    if is_now != was and was == treatment(goal.desired, goal.default, sample) {
      return ". Sample {sample.name} changed from {was.name} to {is_now.name}"
    }
  }

  ""
}

// This goes by the step's own rule, since someone else may have changed the others.
fn is_missing(step: Step, before: [Rule], after: [Rule]) -> Bool {
  after.count(rule => rule == step.rule) == before.count(rule => rule == step.rule)
}

fn Setbacks.count_failed_try(edit self) {
  @failed_tries += 1
  if @failed_tries == max_tries_per_step {
    fail error.other("the step didn't take effect in {max_tries_per_step} tries")
  }
}

// Its failure is worded to follow "someone else changed the list, and".
fn Setbacks.count_outside_edit(edit self) {
  @outside_edits += 1
  if @outside_edits == max_outside_edits { fail error.other("keeps changing it") }
}
