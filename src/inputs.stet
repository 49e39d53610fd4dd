// Reads the administrator's two files. A field that isn't known is refused, since ignoring one
// could make a rule match more than its author meant.
import error
import io
import json
import ./policy { Rule, Sample, has_unique_names, is_all_mapped }

pub fn read_rules(path: Path) -> List<Rule> {
  claim if succeeds { has_unique_names(result) }
  claim if succeeds {
    every rule in result {
      not is_all_mapped(rule.source) and not is_all_mapped(rule.destination)
    }
  }

  rules = read_list<Rule>(path)
  var names = Set<Text>()
  for at, rule in rules {
    invariant every earlier in rules[..at] { names.has(earlier.name) }

    if names.has(rule.name) { fail error.other("{path}: two rules are named {rule.name}") }
    names.add(rule.name)
  }

  rules
}

pub fn read_samples(path: Path) -> List<Sample> { read_list<Sample>(path) }

fn read_list<T: json.Json + Owned>(path: Path) -> List<T> {
  contents = io.read(path) catch e { fail error.other("{e}") }
  json.decode_strict<List<T>>(contents) catch e { fail error.other("{path}: {e}") }
}
