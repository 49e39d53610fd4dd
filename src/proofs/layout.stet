// Lemmas that tie the live rows to the firewall's list.
part of layout

// A step does to the list what its flip does to the rows.
pub proof fn step_flips_its_row(rows: [Row], is_live: [Bool], row: Int, step: Step) {
  require is_step_for(rows, is_live, row, step)
  claim after_step(rules_in(rows, is_live), step) == rules_in(rows, flipped(is_live, row))
  claim step.at <= rules_in(rows, is_live).size
  claim if is_live[row] { rules_in(rows, is_live).get(step.at) == step.rule }

  after = flipped(is_live, row)
  splits_at(rows, is_live, row)
  splits_at(rows, after, row)
  has_a_rule_per_live_row(rows[..row], is_live[..row])
}

proof fn splits_at(rows: [Row], is_live: [Bool], row: Int) {
  require is_live.size == rows.size, 0 <= row < rows.size

  spec above = rules_in(rows[..row], is_live[..row])
  spec below = rules_in(rows[row + 1..], is_live[row + 1..])
  claim rules_in(rows, is_live)
    == if is_live[row] { above + [rows[row].rule] + below } else { above + below }

  if row > 0 { splits_at(rows[1..], is_live[1..], row - 1) }
}

pub proof fn has_a_rule_per_live_row(rows: [Row], is_live: [Bool]) {
  require is_live.size == rows.size
  claim rules_in(rows, is_live).size == is_live.count(is_in => is_in)

  if rows.size > 0 { has_a_rule_per_live_row(rows[1..], is_live[1..]) }
}

pub proof fn lacks_name(rows: [Row], is_live: [Bool], name: policy.Name) {
  require is_live.size == rows.size
  require every at, row in rows { not is_live[at] or row.rule.name != name }
  claim every rule in rules_in(rows, is_live) { rule.name != name }

  if rows.size > 0 { lacks_name(rows[1..], is_live[1..], name) }
}

pub proof fn is_a_filter(rows: [Row], is_live: [Bool], is_chosen: fn(Row) -> Bool) {
  require is_live.size == rows.size, every at, row in rows { is_live[at] == is_chosen(row) }
  claim rules_in(rows, is_live) == rows.filter(is_chosen).map(row => row.rule)

  if rows.size > 0 { is_a_filter(rows[1..], is_live[1..], is_chosen) }
}
