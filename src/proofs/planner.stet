// Why `add_then_remove` gives a plan that harms no connection. Its loops show that each flip is
// good, which is a matter of rows alone. The lemmas show what a good flip means for a connection.
part of planner

// ## Good flips

spec fn starters(rows: [Row]) -> Int { rows.count(row => row.starts_live) }

spec fn live_count(is_live: [Bool]) -> Int { is_live.count(is_in => is_in) }

// Each desired rule above `end` is in the list, itself or by its stand-in.
spec fn is_covered_above(rows: [Row], is_live: [Bool], end: Int) -> Bool {
  is_live.size == rows.size and every at, row in rows {
    if at < end and is_wanted(row) { is_live[at] or (has_stand_in(rows, at) and is_live[at + 1]) }
  }
}

spec fn may_insert(rows: [Row], is_live: [Bool], row: Int) -> Bool {
  0 <= row < rows.size
    and rows[row].role is not :leaving
    and is_covered_above(rows, is_live, if rows[row].role is :stand_in { row - 1 } else { row })
    and live_count(is_live) <= starters(rows) + arrivals(rows)
    and every at, other in rows { not is_live[at] or other.rule.name != rows[row].rule.name }
}

// Whatever the row decided falls through to the desired rules, and to no old one.
spec fn may_remove(rows: [Row], is_live: [Bool], row: Int) -> Bool {
  is_covered_above(rows, flipped(is_live, row), rows.size) and every at, other in rows {
    if at > row and other.role is :leaving { not is_live[at] }
  }
}

spec fn is_good_flip(rows: [Row], is_live: [Bool], row: Int) -> Bool {
  0 <= row < is_live.size
    and if is_live[row] { may_remove(rows, is_live, row) } else { may_insert(rows, is_live, row) }
}

spec fn is_good_order(rows: [Row], flips: [Size]) -> Bool {
  last = flips.last() else return true
  earlier = flips[..flips.size - 1]
  is_good_order(rows, earlier) and is_good_flip(rows, live_after(rows, earlier), last)
}

proof fn appends(rows: [Row], flips: [Size], row: Size) {
  spec is_live = live_after(rows, flips)
  claim live_after(rows, flips + [row]) == flipped(is_live, row)
  claim is_good_order(rows, flips + [row])
    == (is_good_order(rows, flips) and is_good_flip(rows, is_live, row))
}

proof fn has_good_flip(rows: [Row], flips: [Size], done: Int) {
  require is_good_order(rows, flips), 0 <= done < flips.size
  claim is_good_flip(rows, live_after(rows, flips[..done]), flips[done])

  if done < flips.size - 1 { has_good_flip(rows, flips[..flips.size - 1], done) }
}

// ## Which rows are live when each of the three loops has reached `next`

spec fn is_adding(rows: [Row], is_live: [Bool], next: Int) -> Bool {
  is_live.size == rows.size and every at, row in rows {
    is_live[at] == match row.role {
      :staying | :leaving => true
      :arriving => at < next and not has_stand_in(rows, at)
      :stand_in => at <= next or row.starts_live
    }
  }
}

spec fn is_removing(rows: [Row], is_live: [Bool], next: Int) -> Bool {
  is_live.size == rows.size and every at, row in rows {
    is_live[at] == if row.role is :leaving { at < next } else { not has_stand_in(rows, at) }
  }
}

spec fn is_replacing(rows: [Row], is_live: [Bool], next: Int) -> Bool {
  is_live.size == rows.size and every at, row in rows {
    is_live[at] == match row.role {
      :staying => true
      :leaving => false
      :arriving => at + 1 < next or not has_stand_in(rows, at)
      :stand_in => at >= next
    }
  }
}

// ## What a good flip means for a connection

// The first live row that matches, or `rows.size` if none does.
spec fn decider(rows: [Row], is_live: [Bool], connection: Sample) -> Int {
  if rows.size == 0 or is_live.size == 0 { return 0 }
  if is_live[0] and rows[0].rule.matches(connection) { return 0 }
  1 + decider(rows[1..], is_live[1..], connection)
}

proof fn decides(rows: [Row], is_live: [Bool], default: Action, connection: Sample) {
  require is_live.size == rows.size

  spec first = decider(rows, is_live, connection)
  claim 0 <= first <= rows.size
  claim if first < rows.size { is_live[first] and rows[first].rule.matches(connection) }
  claim every at in 0..first { not (is_live[at] and rows[at].rule.matches(connection)) }
  claim first_match(rules_in(rows, is_live), default, connection)
    == if first < rows.size { rows[first].rule.action } else { default }

  if rows.size > 0 { decides(rows[1..], is_live[1..], default, connection) }
}

// If no old rule decides, and no desired rule is missing above the one that does, the connection
// gets its desired treatment.
proof fn decides_as_desired(
  goal: Goal,
  live: [Rule],
  rows: [Row],
  is_live: [Bool],
  connection: Sample,
) {
  require is_layout(rows, live, goal.desired), is_live.size == rows.size

  spec first = decider(rows, is_live, connection)
  claim if is_covered_above(rows, is_live, first) and rows.get(first)?.role != :leaving {
    first_match(rules_in(rows, is_live), goal.default, connection)
      == first_match(goal.desired, goal.default, connection)
  }

  at_the_end = rows.map(row => is_wanted(row))
  layout.is_a_filter(rows, at_the_end, row => is_wanted(row))
  decides(rows, is_live, goal.default, connection)
  decides(rows, at_the_end, goal.default, connection)
  acts_as_its_rule(rows, first - 1, connection)
}

proof fn acts_as_its_rule(rows: [Row], at: Int, connection: Sample) {
  require layout.has_sound_roles(rows)
  claim if has_stand_in(rows, at) {
    rows[at + 1].rule.action == rows[at].rule.action
      and rows[at + 1].rule.matches(connection) == rows[at].rule.matches(connection)
  }
}

proof fn good_flip_spares(
  goal: Goal,
  live: [Rule],
  rows: [Row],
  is_live: [Bool],
  row: Int,
  step: Step,
  connection: Sample,
) {
  require is_layout(rows, live, goal.desired)
  require is_good_flip(rows, is_live, row), is_step_for(rows, is_live, row, step)
  claim safety.spares(goal, rules_in(rows, is_live), step, connection)

  after = flipped(is_live, row)
  layout.step_flips_its_row(rows, is_live, row, step)
  decides(rows, is_live, goal.default, connection)
  decides(rows, after, goal.default, connection)
  first = decider(rows, after, connection)
  if first != decider(rows, is_live, connection) {
    prove is_covered_above(rows, after, first)
    decides_as_desired(goal, live, rows, after, connection)
  }
}

// ## From flips to a plan

proof fn good_flip_is_a_step(
  goal: Goal,
  live: [Rule],
  rows: [Row],
  is_live: [Bool],
  row: Int,
  step: Step,
) {
  require is_layout(rows, live, goal.desired)
  require is_good_flip(rows, is_live, row), is_step_for(rows, is_live, row, step)

  spec rules = rules_in(rows, is_live)
  claim is_harmless(goal, rules, step)
  claim if is_safe(goal, rules) { is_safe(goal, after_step(rules, step)) }
  claim if has_room_beyond(goal, live, arrivals(rows)) { fits(goal, rules, step) }

  prove every connection: Sample { safety.spares(goal, rules, step, connection) } by {
    good_flip_spares(goal, live, rows, is_live, row, step, connection)
  }

  layout.step_flips_its_row(rows, is_live, row, step)
  layout.has_a_rule_per_live_row(rows, is_live)
  if not is_live[row] { layout.lacks_name(rows, is_live, step.rule.name) }
}

spec fn are_good_steps(rows: [Row], flips: [Size], steps: [Step]) -> Bool {
  is_good_order(rows, flips)
    and (every at, is_in in live_after(rows, flips) { is_in == is_wanted(rows[at]) })
    and steps.size == flips.size
    and every done, step in steps {
      is_step_for(rows, live_after(rows, flips[..done]), flips[done], step)
    }
}

proof fn rest_is_a_plan(
  goal: Goal,
  live: [Rule],
  rows: [Row],
  flips: [Size],
  steps: [Step],
  done: Int,
) {
  require is_layout(rows, live, goal.desired), are_good_steps(rows, flips, steps)
  require 0 <= done <= flips.size
  decreases flips.size - done

  spec is_live = live_after(rows, flips[..done])
  spec rules = rules_in(rows, is_live)
  claim is_harmless_plan(goal, rules, steps[done..])
  claim if is_safe(goal, rules) and has_room_beyond(goal, live, arrivals(rows)) {
    is_safe_plan(goal, rules, steps[done..])
  }

  if done == flips.size {
    layout.is_a_filter(rows, is_live, row => is_wanted(row))
  } else {
    has_good_flip(rows, flips, done)
    good_flip_is_a_step(goal, live, rows, is_live, flips[done], steps[done])
    layout.step_flips_its_row(rows, is_live, flips[done], steps[done])
    rest_is_a_plan(goal, live, rows, flips, steps, done + 1)
  }
}

proof fn good_order_is_a_plan(goal: Goal, live: [Rule], rows: [Row], flips: [Size], steps: [Step]) {
  require is_layout(rows, live, goal.desired), are_good_steps(rows, flips, steps)
  claim is_harmless_plan(goal, live, steps)
  claim arrivals(rows) <= goal.desired.size
  claim if is_safe(goal, live) and has_room_beyond(goal, live, arrivals(rows)) {
    is_safe_plan(goal, live, steps)
  }

  layout.is_a_filter(rows, live_after(rows, flips[..0]), row => row.starts_live)
  rest_is_a_plan(goal, live, rows, flips, steps, 0)
}

proof fn grows_by_arrivals(rows: [Row]) {
  require every row in rows { row.role is not :staying or row.starts_live }
  claim rows.count(row => is_wanted(row)) <= rows.count(row => row.starts_live) + arrivals(rows)

  if rows.size > 0 { grows_by_arrivals(rows[1..]) }
}
