// Tells the user about someone else's edit that stops a run.
import ./differences
import ./failure { Failure, says_nothing_changed }
import ./firewall { Listing }
import ./output
import ./policy { Rule, treatment }
import ./safety { Goal, Step }

// Why a run can't go on after an edit. One that has a base never does.
pub type Obstacle = has_base | too_many_edits | other(LogLine)

// Prints how `seen` differs from the list `before` the step, and returns the error to stop with.
pub fn report(
  goal: Goal,
  before: [Rule],
  step: Step,
  seen: Listing,
  obstacle: Obstacle,
) -> Failure {
  claim not says_nothing_changed(result.cause)

  // The step's own rule is left out, since the step may or may not have been taken.
  name = step.rule.name
  lines = differences.describe(
    before.filter(rule => rule.name != name),
    seen.rules.filter(rule => rule.name != name),
  )
  output.note_differences(lines)

  changed: LogLine = if lines.is_empty() { "rule {name}" } else { "the list" }
  reason: LogLine = match obstacle {
    :has_base => return Failure {
      cause: :edited_with_base,
      reason: "someone else changed {changed}",
    }
    :too_many_edits => "someone else changed {changed}, and keeps changing it"
    :other(problem) => "someone else changed {changed}, and {problem}"
  }

  Failure { cause: :edited_without_base, reason: "{reason}{disturbed_sample(goal, seen)}" }
}

// A sentence to add to an error, if `seen` has changed a protected sample's treatment.
fn disturbed_sample(goal: Goal, seen: Listing) -> LogLine {
  for sample in goal.samples {
    was = treatment(goal.original, goal.default, sample)
    is_now = treatment(seen.rules, seen.default, sample)
    if is_now != was and was == treatment(goal.desired, goal.default, sample) {
      return ". Sample {sample.name} changed from {was.name} to {is_now.name}"
    }
  }

  ""
}
