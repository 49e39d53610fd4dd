import ./examples { SmallRule, rule, small_rules }

// Reads a list such as "a1 b2", in which rule a allows port 1.
fn rules(text: Str) -> List<Rule> {
  text.words().map(word => rule("{word[..1]} allow tcp any any {word[1..]}"))
}

test "added and edited rules come in the new order, and then removed ones in the old" {
  expect describe(rules("z1 b2 a3 y4 c5"), rules("c6 n7 b8 a3 m9")).join("\n") == """
    Edited c: allow tcp from any to any port 6
    Added n: allow tcp from any to any port 7
    Edited b: allow tcp from any to any port 8
    Added m: allow tcp from any to any port 9
    Removed z: allow tcp from any to any port 1
    Removed y: allow tcp from any to any port 4
    The order of the rules has changed.
    """
}

test "rules that only shift, as others come and go, haven't changed their order" {
  expect describe(rules("a1 b2 c3"), rules("b2 n4 c3")).join("\n") == """
    Added n: allow tcp from any to any port 4
    Removed a: allow tcp from any to any port 1
    """
}

test "a move is just a change of order" {
  expect describe(rules("a1 b2"), rules("b2 a1")) == ["The order of the rules has changed."]
}

test "there's a line just if the lists differ" (one: List<SmallRule>, other: List<SmallRule>) {
  before = small_rules(one)
  now = each(small_rules(other), before, before.reversed(), before + before)
  expect describe(before, now).is_empty() == (before == now)
}
