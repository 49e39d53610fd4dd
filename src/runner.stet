// Takes a plan's steps on the live firewall. It reads the list back after each one, and replans
// whenever a reply is lost or the list isn't what it expected. A run that has a base makes no new
// plan, and stops at a list that's off its own.
import error
import ./deadline { Deadline, TimeUp }
import ./edits { Obstacle }
import ./failure { Failure, says_nothing_changed }
import ./firewall { Firewall, Listing, Outcome }
import ./output
import ./overtime
import ./planner
import ./policy { Rule, has_unique_names }
import ./progress { is_next_step, is_rest_of }
import ./rereading { Attempt, is_latest_list }
import ./safety {
  Goal, Step, after_step, fits, is_harmless, is_harmless_plan, is_safe, is_safe_plan,
}
import ./waiting { now }

// These keep a run from going on forever, with a broken firewall or against another editor.
const max_tries_per_step = 10
const max_outside_edits = 10

const no_etag_reason: LogLine = "the firewall sent no strong ETag, so a step needs --allow-no-etag"

// How the user wants the steps taken. `settle` is the longest that a change may take to show in
// the list, once its call has ended.
pub data Settings { settle: Duration, allow_no_etag: Bool, has_base: Bool, time_limit: Deadline }

type Run {
  api: Firewall,
  goal: Goal,
  start: Listing,
  planned: List<Step>,
  settings: Settings,
  live: Listing,      // the list that the next step is for
  steps: List<Step>,  // what's left of the plan, with any step that's being waited for
  pending: Pending = Pending {},
  may_have_changed: Bool = false,
  failed_tries: Int = 0,
  outside_edits: Int = 0,
}

// What's known of a step while it's waited for, in case the time limit ends that wait. `latest` is
// the last list that has been read since it was sent.
type Pending { is_accepted: Bool = false, latest: Listing? = none }

// What the list shows after a step. `further_along` has the number of steps that lead to it.
type Finding = took_effect | no_effect | further_along(Size) | edited

// ## What the claims ask about

// Every step that was sent was turned away, and every list that was read has `start`'s rules.
pub spec fn shows_no_change(start: Listing) -> Bool {
  (every Firewall.change(_, _, _, _) returned outcome { outcome is :refused(_) | :not_now(_, _) })
    and every Firewall.read(_) returned seen { seen.rules == start.rules }
}

spec fn is_each_step_waited_for() -> Bool {
  rereading.read_when_settled.calls.size
    == Firewall.change.calls.count(call => call.result is some(:accepted | :unknown(_, _)))
}

spec fn is_wait_cut_short() -> Bool { rereading.read_back failed TimeUp(_) }

// A time limit may add to the settle time, but never takes from it.
spec fn is_settle_time(time: Duration, settle: Duration, time_limit: Deadline) -> Bool {
  if time_limit.at is none { time == settle } else { time >= settle }
}

// The steps that are left are a safe plan, and with a base they're the rest of the first one.
spec fn Run.is_on_course(self) -> Bool {
  has_unique_names(@goal.desired)
    and is_safe_plan(@goal, @live.rules, @steps)
    and if @settings.has_base { is_rest_of(@start.rules, @planned, @live.rules, @steps) }
}

// ## Taking the steps

pub fn carry_out(api: Firewall, goal: Goal, start: Listing, planned: [Step], settings: Settings) {
  proved require has_unique_names(goal.desired)
  proved require is_safe_plan(goal, start.rules, planned)

  // A step is only sent if it's safe for the list that it was planned for.
  claim before Firewall.change(_, seen, step, _) {
    fits(goal, seen.rules, step) and is_safe(goal, after_step(seen.rules, step))
  }

  claim before Firewall.change(_, seen, _, _) { seen.etag is not none or settings.allow_no_etag }

  // With a base, each step is the plan's next one for its list, and there's never another plan.
  claim before Firewall.change(_, seen, step, _) {
    if settings.has_base {
      is_next_step(start.rules, planned, seen.rules, step) and planner.plan never called
    }
  }

  // If the first plan harms no connection, then nor does any step, until a new plan warns of that.
  claim before Firewall.change(_, seen, step, _) {
    if is_harmless_plan(goal, start.rules, planned) and not (output.warn_short_of_room returned _) {
      is_harmless(goal, seen.rules, step)
    }
  }

  // A step's list is the latest one read, and no two steps are sent without a read between them.
  claim before Firewall.change(_, seen, _, _) {
    (Firewall.change never called and seen == start) or last Firewall.read returned seen
  }

  claim before Firewall.change(_, _, _, _) {
    rereading.read_back.calls.size == Firewall.change.calls.size
  }

  claim before Firewall.change(_, _, step, _) { last output.print_step(_, step) returned _ }

  // A step is only sent if, once it had been printed, the clock showed time left.
  claim before Firewall.change(_, _, _, given) {
    given == settings.time_limit
      and if settings.time_limit.at is some(at) {
        after output.print_step(_, _) returned _ {
          any Clock.monotonic() returned time { time < at }
        }
      }
  }

  // A step that may have been taken is waited for, before another is sent or the run ends.
  claim before Firewall.change(_, _, _, _) { is_each_step_waited_for() and not is_wait_cut_short() }
  claim is_each_step_waited_for() or is_wait_cut_short()

  // Only a time limit cuts that wait short, and a step with no ETag still gets its settle time.
  claim settings.time_limit.at is not none or not is_wait_cut_short()
  claim not is_wait_cut_short()
    or overtime.read_back failed TimeUp(_)
    or (last Firewall.change(_, seen, _, _) returned outcome
      and (seen.etag is not none or outcome is :not_now(_, _)))
  claim before overtime.read_back(_, _, _, time, _, _) { time == settings.settle }

  claim before rereading.read_when_settled(_, expected, time, _, _) {
    is_settle_time(time, settings.settle, settings.time_limit)
      and last Firewall.change(_, seen, step, _) returned _
      and expected == after_step(seen.rules, step)
  }

  // Each step's reply goes to `read_back`, which leaves the firewall alone for as long as it asks.
  claim before rereading.read_back(_, attempt, _, _, _) {
    last Firewall.change returned attempt.outcome
  }

  claim never uses Firewall.read except [rereading.read_back]

  // It only succeeds once it has seen the desired list.
  claim if succeeds {
    (Firewall.change never called and Firewall.read never called and start.rules == goal.desired)
      or (last Firewall.read returned seen and seen.rules == goal.desired)
      or (settings.time_limit.at is not none and is_latest_list(goal.desired))
  }

  // It never blames the first plan or the input, since those were accepted before it began.
  claim if fails Failure(failure) { failure.cause is not :no_plan | :bad_input }

  // It only says that nothing was changed if both the replies and the lists that it read say so.
  claim if fails Failure(failure) and says_nothing_changed(failure.cause) { shows_no_change(start) }

  var run = Run { api, goal, start, planned, settings, live: start, steps: planned }
  while not run.steps.is_empty() {
    invariant run.is_on_course()
    invariant if is_harmless_plan(goal, start.rules, planned) {
      output.warn_short_of_room returned _ or is_harmless_plan(goal, run.live.rules, run.steps)
    }

    invariant (Firewall.change never called and Firewall.read never called and run.live == start)
      or last Firewall.read returned run.live
    invariant run.may_have_changed or shows_no_change(start)
    invariant is_each_step_waited_for() and not is_wait_cut_short()
    invariant run.pending.latest is none

    run.try_next_step() catch e {
      match e {
        Failure(failure) => fail failure
        TimeUp(_) if run.is_finished() => return
        TimeUp(up) => fail run.stopped(up.with_steps_left(run.steps_to_go()))
        else => fail run.stopped("{e}")
      }
    }
  }
}

fn Run.try_next_step(edit self) {
  proved require @is_on_course() and @steps.size > 0

  attempt = @send_next_step()
  seen = @read_back(attempt)
  @go_on_from(seen, attempt)
}

// With no ETag, nothing stops a position from shifting between the read and the step.
pub fn may_step_from(seen: Listing, allow_no_etag: Bool) -> Bool {
  seen.etag is not none or allow_no_etag
}

fn Run.send_next_step(edit self) -> Attempt {
  if not may_step_from(@live, @settings.allow_no_etag) { fail @stopped(no_etag_reason) }

  step = @steps[0]
  var expected = copy @live.rules
  step.apply(edit expected)
  announce(@goal, step, @settings.time_limit)

  sent_at = now()
  outcome = @api.change(@live, step, @settings.time_limit)
  if outcome.may_land() { @may_have_changed = true }
  Attempt { expected, sent_at, outcome }
}

// Printing can take any time, if the output's reader is slow. So the time is checked after it too.
fn announce(goal: Goal, step: Step, time_limit: Deadline) {
  time_limit.check()
  time_limit.limit_io(() => output.print_step(goal, step))
  time_limit.check()
}

// Returns the list once the step can no longer change it.
fn Run.read_back(edit self, attempt: Attempt) -> Listing {
  (settle, time_limit) = (@settings.settle, @settings.time_limit)
  @pending = Pending { is_accepted: attempt.outcome is :accepted }
  seen = if overtime.is_needed(@live, attempt, time_limit) {
    is_last_step = @steps.size == 1
    overtime.read_back(@api, attempt, is_last_step, settle, time_limit, edit @pending.latest)
  } else {
    rereading.read_back(@api, attempt, settle, time_limit, edit @pending.latest)
  }

  @pending = Pending {}
  if seen.rules != @start.rules { @may_have_changed = true }
  seen
}

// ## Judging the list

// Makes `seen` the live list, with the steps that are left from there, or stops the run.
fn Run.go_on_from(edit self, take seen: Listing, attempt: Attempt) {
  proved require @is_on_course()
    and @steps.size > 0
    and attempt.expected == after_step(@live.rules, @steps[0])
  claim if succeeds { @live == old seen and @is_on_course() }
  claim if fails Failure(failure) { failure.cause is not :no_plan | :bad_input }

  step = @steps[0]
  finding = @judge(seen.rules, attempt.expected)
  problem = @problem_with(seen, attempt.outcome, finding)
  if finding is not :edited and problem is some(reason) { fail @stopped(reason) }

  match finding {
    :took_effect => {
      _ = @steps.remove(0)
      if attempt.outcome is not :accepted { @note_replan("The step took effect") }
    }
    :no_effect => {
      @count_failed_try()
      @note_replan("The step didn't take effect")
    }
    :further_along(done) => {
      proof progress.rest_is_as_safe(@goal, @live.rules, @steps, done)
      proof progress.goes_on(@start.rules, @planned, @live.rules, @steps, done)
      @steps.remove_range(0, done)
      @note_replan("The list is further along the plan")
    }
    :edited => if @replan(seen.rules, problem) is some(obstacle) {
      fail edits.report(@goal, @live.rules, step, seen, obstacle)
    }
  }

  if finding is not :no_effect { @failed_tries = 0 }
  @live = seen
}

fn Run.judge(self, seen: [Rule], expected: [Rule]) -> Finding {
  if seen == expected { return :took_effect }
  if seen == @live.rules { return :no_effect }

  // Someone else may have taken some of the steps, as another run of the same command would.
  if @settings.has_base and progress.steps_done(@live.rules, @steps, seen) is some(done) {
    return :further_along(done)
  }

  :edited
}

// Says why no step may follow from this list, whatever the plan.
fn Run.problem_with(self, seen: Listing, outcome: Outcome, finding: Finding) -> LogLine? {
  if seen.default != @goal.default { return "someone changed the default action" }

  // The firewall has promised this change, so it could still land on top of any other step.
  if outcome is :accepted
      and finding is not :further_along(_)
      and seen.rules != @goal.desired
      and is_missing(@steps[0], @live.rules, seen.rules) {
    return "the firewall accepted the step, but it isn't in the list after {@settings.settle}"
  }

  none
}

// This goes by the step's own rule, since someone else may have changed the others.
fn is_missing(step: Step, before: [Rule], after: [Rule]) -> Bool {
  after.count(rule => rule == step.rule) == before.count(rule => rule == step.rule)
}

fn Run.count_failed_try(edit self) {
  @failed_tries += 1
  if @failed_tries == max_tries_per_step {
    fail @stopped("the step didn't take effect in {max_tries_per_step} tries")
  }
}

fn Run.note_replan(self, finding: Str) { output.note_replan(@settings.time_limit, finding, @steps) }

// Plans again from a list that someone else has edited, or returns what keeps the run from that.
fn Run.replan(edit self, edited: [Rule], problem: LogLine?) -> Obstacle? {
  proved require has_unique_names(@goal.desired)

  if @settings.has_base { return :has_base }
  if problem is some(reason) { return :other(reason) }

  @outside_edits += 1
  if @outside_edits == max_outside_edits { return :too_many_edits }

  plan = planner.plan(@goal, edited) else return :other("no safe plan was found from there")
  @steps = plan.steps
  @settings.time_limit.limit_io(() => output.print_new_plan(plan)) catch error.Error(lost) {
    return :other("{lost}")
  }

  none
}

// ## Stopping

fn Run.stopped(self, reason: LogLine) -> Failure {
  Failure { cause: if @may_have_changed { :stopped_partway } else { :stopped_unchanged }, reason }
}

// Someone else may finish the job while a step is waited for. Only an ETag rules out that step's
// landing after their list was read.
fn Run.is_finished(self) -> Bool {
  latest = @pending.latest else return @steps.is_empty()
  @live.etag is not none and latest.rules == @goal.desired and latest.default == @goal.default
}

// A step that was accepted counts as taken, unless a list has been read that doesn't show it.
fn Run.steps_to_go(self) -> Int {
  @steps.size - if @pending.is_accepted and @pending.latest is none { 1 } else { 0 }
}
