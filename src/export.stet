// Writes the firewall's list as a rules file.
import io
import json
import ./output
import ./policy { Rule, printable }
import ./temporary { is_temporary }

pub fn print(rules: [Rule]) {
  output.print(rules_file(rules))
  for rule in rules {
    if is_temporary(rule, desired: []) { warn(rule, "is temporary, so leave it out of RULES") }

    if rule.source.is_mapped() or rule.destination.is_mapped() {
      warn(rule, "is inside ::ffff:0:0/96, so write it as IPv4 in RULES")
    }
  }
}

fn warn(rule: Rule, problem: Str) {
  io.print_error("reorder: warning: rule {printable(rule.name)} {problem}.")
}

fn rules_file(rules: [Rule]) -> Text {
  if rules.is_empty() { return "[]" }
  lines = rules.map(rule => "  {escape_controls(json.encode(rule))}")
  "[\n{lines.join(",\n")}\n]"
}

// A name has to read back as it was, so `printable` won't do. `json.encode` leaves some characters
// that end a line or control a terminal, and they all fit in one escape.
fn escape_controls(encoded: Str) -> Text {
  var escaped = ""
  for char in encoded.chars {
    if char.is_unsafe_to_print() and Int(char) <= 0xffff {
      escaped.add(`\u` + Int(char).hex(4))
    } else {
      escaped.push_char(char)
    }
  }

  escaped
}
