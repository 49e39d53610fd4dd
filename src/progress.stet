// Finds how far along a plan a list is.
import ./policy { Rule }
import ./safety { Step, after_step }

// The list after the first `done` of the steps.
pub spec fn list_after(start: [Rule], steps: [Step], done: Int) -> [Rule] {
  decreases done

  if done <= 0 or done > steps.size { return start }
  after_step(list_after(start, steps, done - 1), steps[done - 1])
}

// Returns how many of the steps lead from `start` to `live`, or none if `live` is off the plan. If
// the plan passes through it twice, this gives the later place.
pub fn steps_done(start: [Rule], steps: [Step], live: [Rule]) -> Size? {
  claim if result is some(done) {
    done <= steps.size and list_after(start, steps, done) == live
  }

  claim every done in 0..=steps.size {
    if list_after(start, steps, done) == live { result is some(latest) and done <= latest }
  }

  var rules = copy start, found: Size? = if start == live { 0 } else { none }
  for at, step in steps {
    invariant rules == list_after(start, steps, at)

    step.apply(edit rules)
    if rules == live { found = at + 1 }
  }

  found
}
