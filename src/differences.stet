// Says how one list differs from another. Rules are matched by name.
import ./policy { Rule }

// Returns a line for each difference.
pub fn describe(before: [Rule], now: [Rule]) -> List<Text> {
  old_rules = Map.of(before, rule => (rule.name, rule))
  new_names = Set.of(now.map(rule => rule.name))

  var lines = List<Text>()
  for rule in now {
    match old_rules.get(rule.name) {
      none => lines.push("Added {rule.describe()}")
      some(was) => if was != rule { lines.push("Edited {rule.describe()}") }
    }
  }

  for rule in before {
    if not new_names.has(rule.name) { lines.push("Removed {rule.describe()}") }
  }

  old_order = before.map(rule => rule.name).filter(name => new_names.has(name))
  new_order = now.map(rule => rule.name).filter(name => old_rules.has(name))
  if old_order != new_order { lines.push("The order of the rules has changed.") }

  lines
}
