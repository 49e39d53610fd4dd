// Short ways to write rules and samples in tests.
import addr
import json
import ./policy { Rule, Sample }

// Reads a rule such as "web allow tcp any 10.0.0.0/8 443".
pub fn rule(text: Str) -> Rule {
  [name, action, protocol, source, destination, ports] =
    text.words().list() else panic("a rule has six words")
  object = json.object()
    .put("name", name)
    .put("action", action)
    .put("protocol", protocol)
    .put("source", source)
    .put("destination", destination)
    .put("ports", ports)
    .finish()
  json.decode_strict<Rule>(object) catch e { panic("{e}") }
}

// Reads a sample such as "tcp 192.0.2.1 10.0.0.5 443", which is also its name.
pub fn sample(text: Str) -> Sample {
  words = text.words().list()
  Sample {
    name: text,
    protocol: policy.Protocol.from_name(words[0]) else panic("not a protocol"),
    source: addr.parse(words[1]) else panic("not an address"),
    destination: addr.parse(words[2]) else panic("not an address"),
    port: words.get(3).map(word => u16(word.to_int() else panic("not a port"))),
  }
}

// ## A small world, in which generated rules often overlap and share names

pub type SmallName = a | b | c | d | e | f | temporary
pub type SmallPort = u16 where 1 <= it <= 4
pub data SmallRule { name: SmallName, action: policy.Action, from: SmallPort, to: SmallPort }

// Leaves out a rule whose name is taken, since the firewall and the file both refuse those.
pub fn small_rules(drawn: [SmallRule]) -> List<Rule> {
  var rules = List<Rule>()
  for one in drawn {
    name = if one.name is :temporary { "reorder-tmp-1" } else { one.name.name }
    if rules.any(earlier => earlier.name == name) { continue }
    ports = "{min(one.from, one.to)}-{max(one.from, one.to)}"
    rules.push(rule("{name} {one.action.name} tcp any any {ports}"))
  }

  rules
}

pub fn to_port(port: Int) -> Sample { sample("tcp 192.0.2.1 10.0.0.5 {port}") }
