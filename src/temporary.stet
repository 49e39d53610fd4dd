// Temporary rules, which do a rule's work while its name is taken.
import ./policy { Name, Rule }

const temporary_prefix = "reorder-tmp-"

pub fn is_temporary(rule: Rule, desired: [Rule]) -> Bool {
  rule.name.starts_with(temporary_prefix) and desired.all(wanted => wanted.name != rule.name)
}

pub fn is_copy(rule: Rule, real: Rule) -> Bool { real == Rule { ..rule, name: real.name } }

pub fn reserve_temporary_name(edit used_names: Set<Name>) -> Name {
  claim not (old used_names).has(result) and used_names.has(result)
  claim every name in old used_names { used_names.has(name) }

  var number = 1
  while used_names.has("{temporary_prefix}{number}") { number += 1 }
  name = "{temporary_prefix}{number}"
  used_names.add(name)
  name
}
