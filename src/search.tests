import ./examples { SmallPort, SmallRule, small_rules, to_port }

// The row that would decide the sample, worked out afresh.
fn deciding_row(search: Search, sample: Watched, flipped: Size?) -> Row? {
  sample.rows
    .first_where(row => search.is_live[row] != (row == flipped))
    .map(row => search.rows[row])
}

fn is_as_wanted(search: Search, sample: Watched, flipped: Size?) -> Bool {
  sample.wanted == (deciding_row(search, sample, flipped)?.rule.action else search.goal.default)
}

test "after any flips, each row's counts are what a look at every sample gives" (
  old_rules: List<SmallRule>,
  new_rules: List<SmallRule>,
  sampled: List<SmallPort>,
  default: Action,
  flips: List<u8>,
) {
  (original, desired) = (small_rules(old_rules), small_rules(new_rules))
  goal = Goal { original, desired, samples: sampled.map(port => to_port(port)), default }
  rows = layout.merge(original, desired)
  if rows.is_empty() { return }

  var search = Search.new(goal, rows)
  for flip in flips {
    search.flip(flip % rows.size)
    for row in 0..rows.size {
      content = search.watched.filter(one => one.rows.has(row) and is_as_wanted(search, one, none))
      expect search.objections[row] == content.count(one => not is_as_wanted(search, one, row))
      expect search.dependents[row]
        == content.count(one => deciding_row(search, one, none)?.role == :leaving)
    }
  }
}
