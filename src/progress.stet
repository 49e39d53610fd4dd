// Finds how far along a plan a list is.
import ./policy { Rule }
import ./safety { Goal, Step, after_step, is_harmless_plan, is_safe_plan }

// The list after the first `done` of the steps.
pub spec fn list_after(start: [Rule], steps: [Step], done: Int) -> [Rule] {
  decreases done

  if done <= 0 or done > steps.size { return start }
  after_step(list_after(start, steps, done - 1), steps[done - 1])
}

pub spec fn is_on_plan(start: [Rule], steps: [Step], live: [Rule]) -> Bool {
  any done in 0..=steps.size { list_after(start, steps, done) == live }
}

// Some of the steps lead from `start` to `live`, and `rest` is all the others.
pub spec fn is_rest_of(start: [Rule], steps: [Step], live: [Rule], rest: [Step]) -> Bool {
  done = steps.size - rest.size
  done >= 0 and list_after(start, steps, done) == live and rest == steps[done..]
}

pub spec fn is_next_step(start: [Rule], steps: [Step], live: [Rule], step: Step) -> Bool {
  any done, next in steps { list_after(start, steps, done) == live and next == step }
}

// Returns how many of the steps lead from `start` to `live`, or none if `live` is off the plan. If
// the plan passes through it twice, this gives the later place.
pub fn steps_done(start: [Rule], steps: [Step], live: [Rule]) -> Size? {
  claim if result is some(done) {
    done <= steps.size and list_after(start, steps, done) == live
  }

  claim every done in 0..=steps.size {
    if list_after(start, steps, done) == live { result is some(latest) and done <= latest }
  }

  var rules = copy start, found: Size? = if start == live { 0 } else { none }
  for at, step in steps {
    invariant rules == list_after(start, steps, at)

    step.apply(edit rules)
    if rules == live { found = at + 1 }
  }

  found
}

// What's left of a plan is as safe as the whole.
pub proof fn rest_is_as_safe(goal: Goal, start: [Rule], steps: [Step], done: Int) {
  require 0 <= done <= steps.size

  spec live = list_after(start, steps, done)
  claim if is_safe_plan(goal, start, steps) { is_safe_plan(goal, live, steps[done..]) }
  claim if is_harmless_plan(goal, start, steps) { is_harmless_plan(goal, live, steps[done..]) }

  if done > 0 { rest_is_as_safe(goal, start, steps, done - 1) }
}

// Going on from partway passes through the whole plan's own lists.
pub proof fn goes_on(start: [Rule], steps: [Step], live: [Rule], rest: [Step], more: Int) {
  require is_rest_of(start, steps, live, rest), 0 <= more <= rest.size
  claim is_rest_of(start, steps, list_after(live, rest, more), rest[more..])

  if more > 0 { goes_on(start, steps, live, rest, more - 1) }
}

// So the next step of what's left is the next step of the whole.
pub proof fn has_same_next_steps(start: [Rule], steps: [Step], live: [Rule], rest: [Step]) {
  require is_rest_of(start, steps, live, rest)
  claim every more, step in rest {
    is_next_step(start, steps, list_after(live, rest, more), step)
  }

  prove every more, step in rest {
    is_next_step(start, steps, list_after(live, rest, more), step)
  } by {
    goes_on(start, steps, live, rest, more)
  }
}
