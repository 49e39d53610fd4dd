// Merges the live and desired lists into one list of rows. Every list on the way from one to the
// other is some of these rows, in this order, so planning only has to choose when each is flipped
// in or out.
import diff
import ./policy { Rule }
import ./safety { Step }

const temporary_prefix = "reorder-tmp-"

// A stand-in is a temporary copy of the arriving row just above it, under another name. It does
// that row's work while a leaving rule still has the name.
pub type Role = staying | leaving | arriving | stand_in

pub data Row { rule: Rule, role: Role, starts_live: Bool }

pub fn is_temporary(rule: Rule, desired: [Rule]) -> Bool {
  rule.name.starts_with(temporary_prefix) and desired.all(wanted => wanted.name != rule.name)
}

pub fn merge(live: [Rule], desired: [Rule]) -> List<Row> {
  live_names = Set.of(live.map(rule => rule.name))
  var used_names = live_names.union(Set.of(desired.map(rule => rule.name)))
  var rows = List<Row>()

  for change in diff.items(with_real_names(live, desired), desired) {
    match change {
      :removed(from) => rows.push(Row { rule: live[from], role: :leaving, starts_live: true })
      :same(from, to) if live[from] == desired[to] => {
        rows.push(Row { rule: live[from], role: :staying, starts_live: true })
      }
      :same(from, to) => {
        rows.push(Row { rule: desired[to], role: :arriving, starts_live: false })
        rows.push(Row { rule: live[from], role: :stand_in, starts_live: true })
      }
      :added(to) => {
        rows.push(Row { rule: desired[to], role: :arriving, starts_live: false })
        if live_names.has(desired[to].name) {
          rule = Rule { ..desired[to], name: reserve_temporary_name(edit used_names) }
          rows.push(Row { rule, role: :stand_in, starts_live: false })
        }
      }
    }
  }

  rows
}

// Shows each stand-in that an earlier run left as the rule that it stands for, so that the merge
// uses it again. One whose rule is already above it has done its job, and is left to be removed.
fn with_real_names(live: [Rule], desired: [Rule]) -> List<Rule> {
  var renamed = copy live
  for at, rule in live {
    if not is_temporary(rule, desired) { continue }
    real = desired.first_where(wanted => wanted == Rule { ..rule, name: wanted.name }) else continue
    if at == 0 or live[at - 1] != real { renamed[at] = real }
  }

  renamed
}

fn reserve_temporary_name(edit used_names: Set<policy.Name>) -> policy.Name {
  var number = 1
  while used_names.has("{temporary_prefix}{number}") { number += 1 }
  name = "{temporary_prefix}{number}"
  used_names.add(name)
  name
}

// Returns the row of an arriving rule's stand-in, if it has one.
pub fn stand_in_of(rows: [Row], at: Size) -> Size? {
  if at + 1 < rows.size and rows[at + 1].role is :stand_in { at + 1 } else { none }
}

// Turns the rows to flip, in order, into steps with the positions that they have at that moment.
pub fn steps_for(rows: [Row], flips: [Size]) -> List<Step> {
  var is_live = rows.map(row => row.starts_live), steps = List<Step>()
  for row in flips {
    steps.push(Step {
      kind: if is_live[row] { :remove } else { :insert },
      at: is_live[..row].count(is_in => is_in),
      rule: rows[row].rule,
    })

    is_live[row] = not is_live[row]
  }

  steps
}
