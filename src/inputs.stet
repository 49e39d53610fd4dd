// Reads the administrator's files. A field that isn't known is refused, since ignoring one
// could make a rule match more than its author meant.
import error
import io
import json
import ./policy { Addresses, Rule, Sample, has_unique_names, is_all_mapped }

pub fn read_rules(path: Path) -> List<Rule> {
  claim if succeeds { has_unique_names(result) }
  claim if succeeds {
    every rule in result {
      not is_all_mapped(rule.source) and not is_all_mapped(rule.destination)
    }
  }

  read_rule_list(path, allow_mapped: false)
}

// The base says what the firewall held, and that may be a rule in mapped form.
pub fn read_base(path: Path) -> List<Rule> { read_rule_list(path, allow_mapped: true) }

fn read_rule_list(path: Path, allow_mapped: Bool) -> List<Rule> {
  claim if succeeds { has_unique_names(result) }
  claim if succeeds and not allow_mapped {
    every rule in result {
      not is_all_mapped(rule.source) and not is_all_mapped(rule.destination)
    }
  }

  rules = read_list<Rule>(path)
  var names = Set<Text>()
  for rule in rules {
    if names.has(rule.name) { fail error.other("{path}: two rules are named {rule.name}") }
    names.add(rule.name)
    if allow_mapped { continue }
    refuse_mapped(path, rule, "source", rule.source)
    refuse_mapped(path, rule, "destination", rule.destination)
  }

  rules
}

// A firewall may apply a rule for ::ffff:10.0.0.1 to 10.0.0.1, or to nothing.
fn refuse_mapped(path: Path, rule: Rule, end: Str, addresses: Addresses) {
  if addresses.is_mapped() {
    fail error.other(
      "{path}: the {end} of rule {rule.name} is inside ::ffff:0:0/96, so write it as IPv4"
    )
  }
}

pub fn read_samples(path: Path) -> List<Sample> { read_list<Sample>(path) }

fn read_list<T: json.Json + Owned>(path: Path) -> List<T> {
  contents = io.read(path) catch e { fail error.other("{e}") }
  json.decode_strict<List<T>>(contents) catch e { fail error.other("{path}: {e}") }
}
