// The lines that a run prints.
import io
import ./layout
import ./planner { Plan }
import ./policy { printable, treatment }
import ./safety { Goal, Step }

// Positions count from 1, as the firewall's do.
pub fn print_step(goal: Goal, step: Step) {
  claim if succeeds { io.write_stdout returned _ }

  note = if layout.is_temporary(step.rule, goal.desired) { " (temporary)" } else { "" }
  Console.print("{step.kind.name} {step.at + 1} {step.rule.describe()}{note}")
}

pub fn print_changing_samples(goal: Goal) {
  for sample in goal.samples {
    before = treatment(goal.original, goal.default, sample)
    after = treatment(goal.desired, goal.default, sample)
    if before != after {
      Console.print("Sample {printable(sample.name)} changes from {before.name} to {after.name}.")
    }
  }
}

pub fn print_plan_summary(plan: Plan) {
  Console.print("Planned {plan.steps.size.with_noun("step", "steps")}.")
  if plan.protects is :samples_only { warn_short_of_room() }
}

pub fn warn_short_of_room() {
  claim if succeeds { io.write_stdout returned _ }

  Console.print("The firewall is short of room, so only the samples are protected on the way.")
}

pub fn print_replan(finding: Str, steps: [Step]) {
  Console.print("{finding}. Replanned, with {steps.size.with_noun("step", "steps")} to go.")
}

pub fn print_new_plan(plan: Plan) {
  Console.print("Someone else changed the list.")
  print_plan_summary(plan)
}
