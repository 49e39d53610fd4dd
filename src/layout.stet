// Merges the live and desired lists into one list of rows. Every list on the way from one to the
// other is some of these rows, in this order, so planning only has to choose when each is flipped
// in or out.
part proofs/layout

import ./pairing
import ./policy { Rule, has_unique_names, names_of }
import ./safety { Step, after_step }
import ./temporary { is_copy, is_temporary, reserve_temporary_name }

// A stand-in is a temporary copy of the arriving row just above it, under another name. It does
// that row's work while a leaving rule still has the name.
pub type Role = staying | leaving | arriving | stand_in

pub data Row { rule: Rule, role: Role, starts_live: Bool }

// ## What a layout is

// The rows hold both lists in order, and each stand-in is a copy of the row above it.
pub spec fn is_layout(rows: [Row], live: [Rule], desired: [Rule]) -> Bool {
  rows.filter(row => row.starts_live).map(row => row.rule) == live
    and rows.filter(row => is_wanted(row)).map(row => row.rule) == desired
    and has_sound_roles(rows)
    and has_free_names(rows)
}

pub spec fn is_wanted(row: Row) -> Bool { row.role is :staying | :arriving }

pub spec fn has_stand_in(rows: [Row], at: Int) -> Bool {
  0 <= at < rows.size - 1 and rows[at + 1].role is :stand_in
}

pub spec fn has_sound_roles(rows: [Row]) -> Bool {
  every at, row in rows {
    match row.role {
      :staying | :leaving => row.starts_live
      :arriving => not row.starts_live
      :stand_in =>
        at > 0 and rows[at - 1].role is :arriving and is_copy(row.rule, rows[at - 1].rule)
    }
  }
}

// A row that has to go in only shares its name with leaving rows, and then it has a stand-in.
pub spec fn has_free_names(rows: [Row]) -> Bool {
  every at, row in rows {
    every other_at, other in rows {
      if other_at != at and other.rule.name == row.rule.name and not row.starts_live {
        other.role is :leaving and has_stand_in(rows, at)
      }
    }
  }
}

// ## Merging

pub fn merge(live: [Rule], desired: [Rule]) -> List<Row> {
  proved require has_unique_names(desired)
  claim is_layout(result, live, desired)

  partners = pairing.pair_up(live, desired)
  live_names = names_of(live)
  var used_names = live_names.union(names_of(desired))
  var rows = List<Row>(), from: Size = 0, to: Size = 0

  while from < live.size or to < desired.size {
    invariant from <= live.size and to <= desired.size
    invariant rows.filter(row => row.starts_live).map(row => row.rule) == live[..from]
    invariant rows.filter(row => is_wanted(row)).map(row => row.rule) == desired[..to]
    invariant has_sound_roles(rows)
    invariant every rule in live { used_names.has(rule.name) }
    invariant every rule in desired { used_names.has(rule.name) }
    invariant every row in rows { used_names.has(row.rule.name) }
    invariant every at, row in rows {
      has_stand_in(rows, at) or row.starts_live == live_names.has(row.rule.name)
    }

    invariant every row in rows {
      if row.role is :arriving { desired.has(row.rule) }
    }

    invariant every row in rows {
      row.role is :leaving or every at in to..desired.size { desired[at].name != row.rule.name }
    }

    invariant has_free_names(rows)

    match next_role(live, from, desired, to, partners.get(from)) {
      :leaving => {
        rows.push(Row { rule: live[from], role: :leaving, starts_live: true })
        from += 1
      }
      :staying => {
        rows.push(Row { rule: live[from], role: :staying, starts_live: true })
        from += 1
        to += 1
      }
      :stand_in => {
        rows.push(Row { rule: desired[to], role: :arriving, starts_live: false })
        rows.push(Row { rule: live[from], role: :stand_in, starts_live: true })
        from += 1
        to += 1
      }
      :arriving => {
        rows.push(Row { rule: desired[to], role: :arriving, starts_live: false })
        if live_names.has(desired[to].name) {
          rule = Rule { ..desired[to], name: reserve_temporary_name(edit used_names) }
          rows.push(Row { rule, role: :stand_in, starts_live: false })
        }

        to += 1
      }
    }
  }

  rows
}

// Returns the role of `live[from]`, or :arriving if `desired[to]` goes above it. Neither way of
// pairing is proved, so `partner` is only a hint. A wrong one could make a plan longer, but not
// unsafe.
fn next_role(live: [Rule], from: Size, desired: [Rule], to: Size, partner: Size?) -> Role {
  if from == live.size { return :arriving }
  if to == desired.size or partner is none { return :leaving }
  if partner != to { return :arriving }
  if live[from] == desired[to] { return :staying }
  if is_temporary(live[from], desired) and is_copy(live[from], desired[to]) { return :stand_in }

  :leaving
}

// Returns the row of an arriving rule's stand-in, if it has one.
pub fn stand_in_of(rows: [Row], at: Size) -> Size? {
  if at + 1 < rows.size and rows[at + 1].role is :stand_in { at + 1 } else { none }
}

// ## Flipping rows

pub spec fn rules_in(rows: [Row], is_live: [Bool]) -> [Rule] {
  if rows.size == 0 or is_live.size == 0 { return [] }
  below = rules_in(rows[1..], is_live[1..])
  if is_live[0] { [rows[0].rule] + below } else { below }
}

pub spec fn flipped(is_live: [Bool], row: Int) -> [Bool] {
  if 0 <= row < is_live.size { is_live.with_item_at(row, not is_live[row]) } else { is_live }
}

pub spec fn live_after(rows: [Row], flips: [Size]) -> [Bool] {
  claim result.size == rows.size

  last = flips.last() else return rows.map(row => row.starts_live)
  flipped(live_after(rows, flips[..flips.size - 1]), last)
}

pub spec fn is_step_for(rows: [Row], is_live: [Bool], row: Int, step: Step) -> Bool {
  0 <= row < rows.size
    and is_live.size == rows.size
    and (step.kind is :remove) == is_live[row]
    and step.at == is_live[..row].count(is_in => is_in)
    and step.rule == rows[row].rule
}

// Turns the rows to flip, in order, into steps with the positions that they have at that moment.
pub fn steps_for(rows: [Row], flips: [Size]) -> List<Step> {
  claim result.size == flips.size
  claim every done, step in result {
    is_step_for(rows, live_after(rows, flips[..done]), flips[done], step)
  }

  var is_live = rows.map(row => row.starts_live), steps = List<Step>()
  for at, row in flips {
    invariant steps.size == at and is_live == live_after(rows, flips[..at])

    steps.push(Step {
      kind: if is_live[row] { :remove } else { :insert },
      at: is_live[..row].count(is_in => is_in),
      rule: rows[row].rule,
    })

    is_live[row] = not is_live[row]
  }

  steps
}
