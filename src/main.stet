// reorder RULES SAMPLES [--base BASE] [--dry-run] [--settle TIME] [--time-limit TIME]
//   [--allow-no-etag]
// reorder --export
//
// Changes a live firewall's list to the one in RULES, a rule at a time, without
// disturbing the connections in SAMPLES. FIREWALL_URL and FIREWALL_TOKEN say how to reach it.
import cli
import io
import ./deadline { Deadline, TimeUp }
import ./differences
import ./export
import ./failure { Failure, says_nothing_changed }
import ./firewall { Firewall, Listing }
import ./inputs
import ./output
import ./planner { Plan }
import ./policy { Rule, has_unique_names }
import ./progress { is_next_step, is_on_plan, is_rest_of, list_after }
import ./rereading { is_latest_list }
import ./runner
import ./safety { Goal, is_harmless_plan, is_safe_plan }

// There's no way to the firewall but those that the claims on `run` and `carry_out` are about.
claim never uses network except [Firewall.read, Firewall.change]
claim never uses Firewall.change except [runner.carry_out]

const default_settle = 60s

// Changes a live firewall's list one rule at a time, keeping the samples' treatment at every step.
data Options {
  rules: cli.File?,    // the desired list, in JSON
  samples: cli.File?,  // the connections that matter, in JSON
  base: cli.File?,     // the list that RULES was written for; stop at anyone else's change
  dry_run: Bool,       // print the plan, and change nothing
  // the longest that a change may take to show, if its reply is lost (60s by default)
  settle: Time?,
  time_limit: Time?,    // send no step after this long, and stop
  allow_no_etag: Bool,  // send steps with no strong ETag, though one may then hit the wrong rule
  export: Bool,         // print the live list as a rules file; takes no files or other options
}
  where export or samples is not none, "too few arguments for RULES SAMPLES: expected 2",
    not export
      or (rules is none
        and base is none
        and not dry_run
        and settle is none
        and time_limit is none
        and not allow_no_etag), "--export takes no files or other options"

type Time = Duration where it > 0s, "must be more than 0s"

Options is cli.Cli {
  rules as "RULES",
  samples as "SAMPLES",
  base as "--base BASE",
  settle as "--settle TIME",
  time_limit as "--time-limit TIME"
}

fn why_no_plan(goal: Goal) -> LogLine {
  limit = goal.max_rules else return "no safe plan was found"
  if goal.desired.size > limit {
    "the file has {goal.desired.size} rules, and the firewall holds at most {limit}"
  } else {
    "no safe plan was found within the firewall's limit of {limit} rules"
  }
}

// Returns what's left of the plan for the old list. With no base, that's `live`, so it's all left.
fn remaining_plan(goal: Goal, live: [Rule]) -> Plan {
  proved require has_unique_names(goal.desired)
  claim if succeeds { is_safe_plan(goal, live, result.steps) }
  claim if succeeds and result.protects is :every_connection {
    is_harmless_plan(goal, live, result.steps)
  }

  claim if succeeds and not result.steps.is_empty() {
    last planner.plan(goal, goal.original) returned some(whole)
      and is_rest_of(goal.original, whole.steps, live, result.steps)
      and every done, step in result.steps {
        is_next_step(goal.original, whole.steps, list_after(live, result.steps, done), step)
      }
  }

  // A list that's on the plan is never refused, so a run that stopped can be gone on with.
  claim if fails {
    live != goal.desired
      and last planner.plan(goal, goal.original) returned found
      and if found is some(whole) { not is_on_plan(goal.original, whole.steps, live) }
  }

  if live == goal.desired { return Plan { steps: [], protects: :every_connection } }
  if live == goal.original {
    return planner.plan(goal, live) else fail Failure { cause: :no_plan, reason: why_no_plan(goal) }
  }

  if planner.plan(goal, goal.original) is some(whole)
      and progress.steps_done(goal.original, whole.steps, live) is some(done) {
    proof progress.rest_is_as_safe(goal, goal.original, whole.steps, done)
    proof progress.has_same_next_steps(goal.original, whole.steps, live, whole.steps[done..])
    return Plan { steps: whole.steps[done..], protects: whole.protects }
  }

  output.note_differences(differences.describe(goal.original, live))
  fail Failure {
    cause: :started_off_plan,
    reason: "the firewall's list isn't the base or on the plan from it, so take a fresh export",
  }
}

fn print_plan(goal: Goal, plan: Plan, live: Listing, options: Options) {
  output.print_changing_samples(goal)
  output.print_plan_summary(plan)
  if not options.dry_run { return }

  for step in plan.steps { output.print_step(goal, step) }
  if not plan.steps.is_empty() and not runner.may_step_from(live, options.allow_no_etag) {
    output.print("The firewall sent no strong ETag, so a real run needs --allow-no-etag.")
  }

  output.print("This was a dry run, so nothing was changed.")
}

fn run(rules_file: Path, samples_file: Path, options: Options) {
  // Nothing is changed without a safe plan, or in a dry run.
  claim before Firewall.change(_, _, _, _) { not options.dry_run and planner.plan returned some(_) }

  // Only a strong ETag keeps a step from landing on another list than it was checked against.
  claim before Firewall.change(_, seen, _, _) { seen.etag is not none or options.allow_no_etag }

  // With a base, each step is the next one, for its list, of the plan that was made for the base.
  claim before Firewall.change(_, seen, step, _) {
    if options.base is not none {
      any planner.plan(_, base) returned found {
        inputs.read_base returned base
          and found is some(whole)
          and is_next_step(base, whole.steps, seen.rules, step)
      }
    }
  }

  // The goal is made of the files and the list that was read.
  claim before runner.carry_out(_, goal, start, _, settings) {
    last Firewall.read returned start
      and (if options.base is none {
        goal.original == start.rules
      } else {
        inputs.read_base returned goal.original
      })
      and goal.default == start.default
      and goal.max_rules == start.max_rules
      and inputs.read_rules returned goal.desired
      and inputs.read_samples returned goal.samples
      and settings.settle == (options.settle else default_settle)
  }

  // The time limit counts from before anything is read, and is the one that the steps are held to.
  claim before inputs.read_rules(_) { Deadline.after(options.time_limit) returned _ }
  claim before runner.carry_out(_, _, _, _, settings) {
    Deadline.after.calls.size == 1
      and Deadline.after(options.time_limit) returned settings.time_limit
  }

  // Unless the user has been warned, the plan protects every connection.
  claim before runner.carry_out(_, goal, start, steps, _) {
    output.warn_short_of_room returned _ or is_harmless_plan(goal, start.rules, steps)
  }

  // Only a lack of room can leave a run with no plan.
  claim if fails Failure(failure) and failure.cause is :no_plan {
    last Firewall.read returned start
      and last inputs.read_rules returned rules
      and start.max_rules is some(limit)
      and limit <= start.rules.size + rules.size
  }

  claim if fails Failure(failure) and says_nothing_changed(failure.cause) {
    Firewall.change never called
      or any Firewall.read(_, _, _) returned start { runner.shows_no_change(start) }
  }

  claim if succeeds and not options.dry_run {
    (last Firewall.read returned seen and inputs.read_rules returned seen.rules)
      or (options.time_limit is not none
        and any inputs.read_rules(_) returned rules { is_latest_list(rules) })
  }

  // Any other way to print can lose a line unnoticed, or end the run while a step is on its way.
  claim never uses Console.print except [io.write_stdout]

  time_limit = Deadline.after(options.time_limit)
  (desired, samples, base, api) = time_limit.limit_io(() => {
    (
      inputs.read_rules(rules_file),
      inputs.read_samples(samples_file),
      if options.base is some(file) { inputs.read_base(file.path()) } else { none },
      firewall.from_env(),
    )
  }) catch e {
    fail Failure {
      cause: if e is TimeUp(_) { :stopped_unchanged } else { :bad_input },
      reason: "{e}",
    }
  }

  live = api.read(firewall.max_tries_per_read, time_limit) catch e {
    if time_limit.reason_to_stop(e.wait) is some(up) {
      fail Failure { cause: :stopped_unchanged, reason: "{up}" }
    }

    fail Failure { cause: :stopped_unchanged, reason: "{e}" }
  }

  goal = Goal {
    original: base else live.rules,
    desired,
    samples,
    default: live.default,
    max_rules: live.max_rules,
  }

  plan = remaining_plan(goal, live.rules)

  {
    if plan.steps.is_empty() {
      print_plan(goal, plan, live, options)  // The list matches, so this succeeds however late.
    } else {
      time_limit.check()
      time_limit.limit_io(() => print_plan(goal, plan, live, options))
    }
  } catch e {
    TimeUp(up) = e else fail Failure { cause: :stopped_unchanged, reason: "{e}" }
    fail Failure { cause: :stopped_unchanged, reason: up.with_steps_left(plan.steps.size) }
  }

  if options.dry_run { return }

  settings = runner.Settings {
    settle: options.settle else default_settle,
    allow_no_etag: options.allow_no_etag,
    has_base: base is not none,
    time_limit,
  }

  runner.carry_out(api, goal, live, plan.steps, settings)
  output.note_by(time_limit, "The firewall's list matches the file.")
}

fn export_list() {
  claim Firewall.change never called

  // Nothing is printed until the list has been read, and then it's that list.
  claim before export.print(rules) { last Firewall.read returned live and rules == live.rules }
  claim never uses io.write_stdout except [export.print]
  claim if succeeds { export.print returned _ }

  api = firewall.from_env() catch e { fail Failure { cause: :bad_input, reason: "{e}" } }
  export.print(api.read(firewall.max_tries_per_read, Deadline {}).rules) catch e {
    fail Failure { cause: :stopped_unchanged, reason: "{e}" }
  }
}

fn main() -> u8 {
  options = cli.read<Options>("reorder") catch e { return cli.report(e) }
  {
    if options.rules is some(rules) and options.samples is some(samples) {
      run(rules.path(), samples.path(), options)
    } else {
      export_list()
    }
  } catch e {
    return io.report(e.cause.exit_code, "reorder: {e.reason}. {e.cause.outcome}")
  }

  0
}
