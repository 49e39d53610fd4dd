// The lines that a run prints.
import error
import io
import ./deadline { Deadline }
import ./planner { Plan }
import ./policy { printable, treatment }
import ./safety { Goal, Step }
import ./temporary { is_temporary }

// Prints a line that the run mustn't go on without.
pub fn print(line: Str) {
  io.write_stdout("{line}\n") catch e { fail error.other("output was lost: {e}") }
}

// Prints a line that the run can do without. Losing it mustn't cut short the wait for a step, or
// hide that the list matches.
pub fn note(line: Str) {
  print(line) catch _ {}
}

// The same, but it doesn't wait for a slow reader much past the cutoff.
pub fn note_by(cutoff: Deadline, line: Str) { cutoff.limit_note(() => note(line)) }

// Positions count from 1, as the firewall's do.
pub fn print_step(goal: Goal, step: Step) {
  claim if succeeds { io.write_stdout returned _ }

  mark = if is_temporary(step.rule, goal.desired) { " (temporary)" } else { "" }
  print("{step.kind.name} {step.at + 1} {step.rule.describe()}{mark}")
}

pub fn print_changing_samples(goal: Goal) {
  for sample in goal.samples {
    before = treatment(goal.original, goal.default, sample)
    after = treatment(goal.desired, goal.default, sample)
    if before != after {
      print("Sample {printable(sample.name)} changes from {before.name} to {after.name}.")
    }
  }
}

pub fn print_plan_summary(plan: Plan) {
  print("Planned {plan.steps.size.with_noun("step", "steps")}.")
  if plan.protects is :samples_only { warn_short_of_room() }
}

pub fn warn_short_of_room() {
  claim if succeeds { io.write_stdout returned _ }

  print("The firewall is short of room, so only the samples are protected on the way.")
}

pub fn note_replan(cutoff: Deadline, finding: Str, steps: [Step]) {
  note_by(cutoff, "{finding}. Replanned, with {steps.size.with_noun("step", "steps")} to go.")
}

pub fn print_new_plan(plan: Plan) {
  print("Someone else changed the list.")
  print_plan_summary(plan)
}

// The run is about to stop, and losing these lines mustn't hide why.
pub fn note_differences(lines: [Text]) {
  for line in lines { note(line) }
}
