// Proposes the steps from the live list to the desired one. The check in safety.stet decides.
import ./layout { Row }
import ./policy { Rule, has_unique_names }
import ./safety { Goal, Step, is_safe_plan }
import ./search

pub type Protection = every_connection | samples_only

pub data Plan { steps: List<Step>, protects: Protection }

pub fn plan(goal: Goal, live: [Rule]) -> Plan? {
  proved require has_unique_names(goal.desired)
  claim if result is some(found) { is_safe_plan(goal, live, found.steps) }

  rows = layout.merge(live, goal.desired)
  roomy = layout.steps_for(rows, add_then_remove(rows))
  if goal.approves(live, roomy) { return Plan { steps: roomy, protects: :every_connection } }

  tight = layout.steps_for(rows, try search.find_order(goal, rows))
  if goal.approves(live, tight) { Plan { steps: tight, protects: :samples_only } } else { none }
}

// Adds the new rules from the top down, and then removes the old ones from the bottom up. In the
// first half, a new rule only decides a connection once every desired rule above it is there, and
// an old rule only while they're all still there. The second half is the mirror image. So every
// connection, sampled or not, gets its old treatment or its new one. The price is room for both.
fn add_then_remove(rows: [Row]) -> List<Size> {
  var flips = List<Size>()
  for at, row in rows {
    if row.role is not :arriving { continue }
    first_in = layout.stand_in_of(rows, at) else at
    if not rows[first_in].starts_live { flips.push(first_in) }
  }

  for at, row in reverse rows {
    if row.role is :leaving { flips.push(at) }
  }

  // The names are free now, so each real rule goes in above its stand-in, which then comes out.
  for at, row in rows {
    if row.role is :stand_in { flips.extend([at - 1, at]) }
  }

  flips
}
