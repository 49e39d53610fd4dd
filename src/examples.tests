// Short ways to write rules and samples in tests.
import addr
import json
import ./policy { Rule, Sample }

// Reads a rule such as "web allow tcp any 10.0.0.0/8 443".
pub fn rule(text: Str) -> Rule {
  [name, action, protocol, source, destination, ports] =
    text.words().list() else panic("a rule has six words")
  object = json.object()
    .put("name", name)
    .put("action", action)
    .put("protocol", protocol)
    .put("source", source)
    .put("destination", destination)
    .put("ports", ports)
    .finish()
  json.decode_strict<Rule>(object) catch e { panic("{e}") }
}

// Reads a sample such as "tcp 192.0.2.1 10.0.0.5 443", which is also its name.
pub fn sample(text: Str) -> Sample {
  words = text.words().list()
  Sample {
    name: text,
    protocol: policy.Protocol.from_name(words[0]) else panic("not a protocol"),
    source: addr.parse(words[1]) else panic("not an address"),
    destination: addr.parse(words[2]) else panic("not an address"),
    port: words.get(3).map(word => u16(word.to_int() else panic("not a port"))),
  }
}
