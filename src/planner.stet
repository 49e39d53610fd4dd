// Proposes the steps from the live list to the desired one. The check in safety.stet decides.
part proofs/planner

import ./layout {
  Row, flipped, has_stand_in, is_layout, is_step_for, is_wanted, live_after, rules_in,
}
import ./policy { Action, Rule, Sample, first_match, has_unique_names }
import ./safety {
  Goal, Step, after_step, fits, is_harmless, is_harmless_plan, is_safe, is_safe_plan,
}
import ./search

pub type Protection = every_connection | samples_only

pub data Plan { steps: List<Step>, protects: Protection }

// The firewall has more than `count` free places.
pub spec fn has_room_beyond(goal: Goal, live: [Rule], count: Int) -> Bool {
  if goal.max_rules is some(limit) { limit - live.size > count }
}

spec fn arrivals(rows: [Row]) -> Int { rows.count(row => row.role is :arriving) }

pub fn plan(goal: Goal, live: [Rule]) -> Plan? {
  proved require has_unique_names(goal.desired)
  claim if result is some(found) { is_safe_plan(goal, live, found.steps) }
  claim if result is some(found) and found.protects is :every_connection {
    is_harmless_plan(goal, live, found.steps)
  }

  // With room, there's always such a plan, unless someone has already disturbed a sample.
  claim if is_safe(goal, live) and has_room_beyond(goal, live, goal.desired.size) {
    result is some(found) and found.protects is :every_connection
  }

  // It only needs room for the rules that are new, edited or moved.
  claim if is_safe(goal, live)
      and has_room_beyond(goal, live, arrivals(layout.merge(live, goal.desired))) {
    result is some(found) and found.protects is :every_connection
  }

  rows = layout.merge(live, goal.desired)

  // No insertion takes the list over the limit, so only removals can lead to a list that's over it.
  proof grows_by_arrivals(rows)
  if goal.max_rules is some(limit)
      and goal.desired.size > limit
      and rows.any(row => row.role is :arriving) {
    return none
  }

  flips = add_then_remove(rows)
  roomy = layout.steps_for(rows, flips)
  proof good_order_is_a_plan(goal, live, rows, flips, roomy)
  if goal.approves(live, roomy) { return Plan { steps: roomy, protects: :every_connection } }

  tight = layout.steps_for(rows, try search.find_order(goal, rows))
  if goal.approves(live, tight) { Plan { steps: tight, protects: :samples_only } } else { none }
}

// Adds the new rules from the top down, and then removes the old ones from the bottom up. In the
// first half, a new rule only decides a connection once every desired rule above it is there, and
// an old rule only while they're all still there. The second half is the mirror image. So every
// connection, sampled or not, gets its old treatment or its new one. The price is room for both.
fn add_then_remove(rows: [Row]) -> List<Size> {
  proved require layout.has_sound_roles(rows) and layout.has_free_names(rows)
  claim is_good_order(rows, result)
  claim every at, is_in in live_after(rows, result) { is_in == is_wanted(rows[at]) }

  var flips = List<Size>()
  for at, row in rows {
    invariant is_adding(rows, live_after(rows, flips), at)
    invariant live_count(live_after(rows, flips)) <= starters(rows) + arrivals(rows[..at])
    invariant is_good_order(rows, flips)

    if row.role is not :arriving { continue }
    first_in = layout.stand_in_of(rows, at) else at
    if not rows[first_in].starts_live {
      proof appends(rows, flips, first_in)
      prove is_good_flip(rows, live_after(rows, flips), first_in)
      flips.push(first_in)
    }
  }

  for at, row in reverse rows {
    invariant is_removing(rows, live_after(rows, flips), at)
    invariant live_count(live_after(rows, flips)) <= starters(rows) + arrivals(rows)
    invariant is_good_order(rows, flips)

    if row.role is :leaving {
      proof appends(rows, flips, at)
      prove is_good_flip(rows, live_after(rows, flips), at)
      flips.push(at)
    }
  }

  // The names are free now, so each real rule goes in above its stand-in, which then comes out.
  for at, row in rows {
    invariant is_replacing(rows, live_after(rows, flips), at)
    invariant live_count(live_after(rows, flips)) <= starters(rows) + arrivals(rows)
    invariant is_good_order(rows, flips)

    if row.role is :stand_in {
      proof appends(rows, flips, at - 1)
      prove is_good_flip(rows, live_after(rows, flips), at - 1)
      flips.push(at - 1)
      proof appends(rows, flips, at)
      prove is_good_flip(rows, live_after(rows, flips), at)
      flips.push(at)
    }
  }

  flips
}
