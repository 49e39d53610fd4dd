import ./examples { rule }

fn read_back(file: Str) -> List<Rule> {
  json.decode_strict<List<Rule>>(file) catch e { panic("{e}") }
}

expect rules_file([]) == "[]"

test "any list reads back as it was, and has a line for each rule" (names: List<policy.Name>) {
  one = rule(
    each(
      "r allow tcp any 10.0.0.5 8000-8080",
      "r deny icmp 2001:db8::/32 0.0.0.0/0 any",
      "r deny any ::ffff:198.51.100.7 ::ffff:0:0/96 0-65535",
      "r allow udp ::/0 ::203.0.113.7 53",
    )
  )
  rules = names.map(name => Rule { ..one, name })
  file = rules_file(rules)
  expect read_back(file) == rules
  expect rules.is_empty() or file.lines().size == rules.size + 2
}

test "a name can't break its line or control the terminal" {
  odd = Rule { ..rule("r allow tcp any any 22"), name: "é\n\u{1b}\u{7f}\u{9b}\u{2028}\u{202e}" }
  file = rules_file([odd])
  expect file.contains(`"é\n\u001b\u007f\u009b\u2028\u202e"`) and read_back(file) == [odd]
}
