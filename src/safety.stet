// What a step does to a list, and the check that decides whether a plan is safe.
import ./policy { Action, Rule, Sample, first_match, treatment }

pub type StepKind = insert | remove

// One call to the firewall. `at` counts from 0, and is where `rule` will be or was.
pub data Step { kind: StepKind, at: Size, rule: Rule }

// What a run has to achieve. It stays the same when the run replans, so `original` is always the
// base, or else the list that the run first read.
pub data Goal {
  original: List<Rule>,
  desired: List<Rule>,
  samples: List<Sample>,
  default: Action,
  max_rules: Size? = none,
}

// ## What a safe plan is

// A sample that the old and new lists treat alike gets that treatment from `rules`.
pub spec fn is_kept(goal: Goal, rules: [Rule], sample: Sample) -> Bool {
  wanted = first_match(goal.desired, goal.default, sample)
  first_match(goal.original, goal.default, sample) != wanted
    or first_match(rules, goal.default, sample) == wanted
}

pub spec fn is_safe(goal: Goal, rules: [Rule]) -> Bool {
  every sample in goal.samples { is_kept(goal, rules, sample) }
}

// The firewall would accept the step, and a removal takes out the rule that it names.
pub spec fn fits(goal: Goal, rules: [Rule], step: Step) -> Bool {
  match step.kind {
    :insert => step.at <= rules.size
      and (if goal.max_rules is some(limit) { rules.size < limit } else { true })
      and every rule in rules { rule.name != step.rule.name }
    :remove => step.at < rules.size and rules[step.at] == step.rule
  }
}

pub spec fn after_step(rules: [Rule], step: Step) -> [Rule] {
  match step.kind {
    :insert if step.at <= rules.size => rules[..step.at] + [step.rule] + rules[step.at..]
    :remove if step.at < rules.size => rules[..step.at] + rules[step.at + 1..]
    else => rules
  }
}

// Every list on the way is safe, and the last is the desired one.
pub spec fn is_safe_plan(goal: Goal, rules: [Rule], steps: [Step]) -> Bool {
  decreases steps.size

  if not is_safe(goal, rules) { return false }
  if steps.size == 0 { return rules == goal.desired }
  fits(goal, rules, steps[0]) and is_safe_plan(goal, after_step(rules, steps[0]), steps[1..])
}

// The step leaves the connection's treatment as it is, or gives it the desired list's.
pub spec fn spares(goal: Goal, rules: [Rule], step: Step, connection: Sample) -> Bool {
  after = first_match(after_step(rules, step), goal.default, connection)
  after == first_match(rules, goal.default, connection)
    or after == first_match(goal.desired, goal.default, connection)
}

// It does so for every connection that there could be, sampled or not.
pub spec fn is_harmless(goal: Goal, rules: [Rule], step: Step) -> Bool {
  every connection: Sample { spares(goal, rules, step, connection) }
}

pub spec fn is_harmless_plan(goal: Goal, rules: [Rule], steps: [Step]) -> Bool {
  decreases steps.size

  if steps.size == 0 { return true }
  is_harmless(goal, rules, steps[0])
    and is_harmless_plan(goal, after_step(rules, steps[0]), steps[1..])
}

// ## Checking a plan

pub fn Goal.keeps(self, rules: [Rule], sample: Sample) -> Bool {
  claim result == is_kept(self, rules, sample)

  wanted = treatment(@desired, @default, sample)
  treatment(rules, @default, sample) == wanted or treatment(@original, @default, sample) != wanted
}

pub fn Goal.has_room(self, rule_count: Size) -> Bool {
  if @max_rules is some(limit) { rule_count < limit } else { true }
}

fn Goal.admits(self, rules: [Rule], step: Step) -> Bool {
  claim result == fits(self, rules, step)

  match step.kind {
    :insert => step.at <= rules.size
      and @has_room(rules.size)
      and rules.all(rule => rule.name != step.rule.name)
    :remove => step.at < rules.size and rules[step.at] == step.rule
  }
}

pub fn Step.apply(self, edit rules: List<Rule>) {
  claim rules == after_step(old rules, self)

  match @kind {
    :insert => rules.insert(@at, @rule)
    :remove => _ = rules.remove(@at)
  }
}

// Tests the list after each step against the samples.
pub fn Goal.approves(self, start: [Rule], steps: [Step]) -> Bool {
  claim result == is_safe_plan(self, start, steps)

  if not @samples.all(sample => @keeps(start, sample)) { return false }

  var rules = copy start
  for at, step in steps {
    invariant is_safe(self, rules)
    invariant is_safe_plan(self, start, steps) == is_safe_plan(self, rules, steps[at..])

    if not @admits(rules, step) { return false }
    spec previous = rules
    step.apply(edit rules)

    // A step can only affect the samples that its rule matches, so the others aren't tested again.
    prove every sample in @samples {
      step.rule.matches(sample) or is_kept(self, rules, sample)
    } by {
      unmatched_is_unaffected(self, previous, step, sample)
    }

    if not @samples.all(sample => not step.rule.matches(sample) or @keeps(rules, sample)) {
      return false
    }
  }

  rules == @desired
}

proof fn unmatched_is_unaffected(goal: Goal, rules: [Rule], step: Step, sample: Sample) {
  require fits(goal, rules, step)
  claim step.rule.matches(sample)
    or first_match(after_step(rules, step), goal.default, sample)
      == first_match(rules, goal.default, sample)

  if step.kind is :insert {
    skips_unmatched(rules[..step.at], step.rule, rules[step.at..], goal.default, sample)
  } else {
    skips_unmatched(rules[..step.at], step.rule, rules[step.at + 1..], goal.default, sample)
  }
}

proof fn skips_unmatched(
  above: [Rule],
  rule: Rule,
  below: [Rule],
  default: Action,
  sample: Sample,
) {
  claim rule.matches(sample)
    or first_match(above + [rule] + below, default, sample)
      == first_match(above + below, default, sample)

  if above.size > 0 { skips_unmatched(above[1..], rule, below, default, sample) }
}
