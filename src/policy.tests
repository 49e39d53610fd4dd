import ./examples { rule, sample }

test "a rule matches only if every part does" {
  web = rule("web allow tcp 192.0.2.0/24 10.0.0.5 80-443")
  expect web.matches(sample("tcp 192.0.2.0 10.0.0.5 80"))
  expect web.matches(sample("tcp 192.0.2.255 10.0.0.5 443"))
  expect not web.matches(
    sample(
      each(
        "udp 192.0.2.1 10.0.0.5 80",
        "icmp 192.0.2.1 10.0.0.5",
        "tcp 192.0.3.0 10.0.0.5 80",
        "tcp 192.0.2.1 10.0.0.6 80",
        "tcp 192.0.2.1 10.0.0.5 79",
        "tcp 192.0.2.1 10.0.0.5 444",
        "tcp 10.0.0.5 192.0.2.1 80",
      )
    )
  )
}

test "a protocol matches itself, and any matches them all" {
  protocol = each(Protocols.all)
  connection = sample(each("tcp ::1 ::2 53", "udp ::1 ::2 53", "icmp ::1 ::2"))
  expect rule("r allow {protocol.name} any any any").matches(connection)
    == (protocol.name == "any" or protocol.name == connection.protocol.name)
}

test "a rule with ports doesn't match icmp" {
  expect not rule("r allow any any any 0-65535").matches(sample("icmp 10.0.0.1 10.0.0.2"))
}

test "IPv4 and IPv6 are apart, and a mapped address is IPv4" {
  v4 = rule("v4 allow any 0.0.0.0/0 any any")
  v6 = rule("v6 allow any ::/0 any any")
  from_v4 = sample("icmp {each("10.0.0.1", "::ffff:10.0.0.1")} 10.0.0.2")
  from_v6 = sample("icmp 2001:db8::1 2001:db8::2")
  expect v4.matches(from_v4) and not v4.matches(from_v6)
  expect v6.matches(from_v6) and not v6.matches(from_v4)
}

test "a rule that's written in mapped form is an IPv6 one, and matches no sample" {
  mapped = rule("r allow any {each("::ffff:10.0.0.1", "::ffff:0:0/96")} any any")
  expect not mapped.matches(sample("icmp {each("10.0.0.1", "::ffff:10.0.0.1")} 10.0.0.2"))
}

// Writes 4 bytes as an IPv4 address, and 16 as an IPv6 one.
fn address_text(bytes: [u8]) -> Text {
  if bytes.size == 4 { return bytes.map(byte => "{byte}").join(".") }
  bytes.chunks(2).map(pair => Int(pair[0]).hex(2) + Int(pair[1]).hex(2)).join(":")
}

test "a network, as it's written, depends on each bit of its prefix and no other" (
  drawn: [u8; 16],
) {
  bytes = drawn[..each(4, 16)]
  width = bytes.size * 8
  anywhere = rule("r allow any any any any")
  neighbors = List.filled_by(width, bit => {
    var flipped = copy bytes
    flipped[bit / 8] ^= u8(0x80 >> (bit % 8))
    sample("icmp {address_text(flipped)} 192.0.2.1")
  })

  var first = List.filled(bytes.size, u8(0))
  for prefix in 0..=width {
    source = Addresses.read("{address_text(first)}/{prefix}") else panic("not a network")
    for bit, neighbor in neighbors {
      is_mapped = neighbor.source is :v6(0, low) and low >> 32 == 0xffff
      expect Rule { ..anywhere, source }.matches(neighbor) == (bit >= prefix and not is_mapped)
    }

    if prefix < width {
      first[prefix / 8] |= bytes[prefix / 8] & u8(0x80 >> (prefix % 8))
    }
  }
}

test "a range of ports, as it's written, includes both ends and nothing beyond" (a: u16, b: u16) {
  (low, high) = (Int(min(a, b)), Int(max(a, b)))
  ranged = rule("r allow any any any {low}-{high}")
  for (port, is_inside) in [(low - 1, false), (low, true), (high, true), (high + 1, false)] {
    if 0 <= port <= 65535 {
      expect ranged.matches(sample("udp ::1 ::2 {port}")) == is_inside
    }
  }
}

test "the first rule that matches decides, and otherwise the default" {
  rules = [rule("block deny any 192.0.2.9 any any"), rule("web allow tcp any any 443")]
  default = each(Action.all)
  expect treatment(rules, default, sample("tcp 192.0.2.9 10.0.0.5 443")) == :deny
  expect treatment(rules, default, sample("tcp 192.0.2.1 10.0.0.5 443")) == :allow
  expect treatment(rules, default, sample("tcp 192.0.2.1 10.0.0.5 22")) == default
}

test "two spellings of a rule are the same rule" {
  expect rule("r deny tcp 10.0.0.1 2001:DB8:0::/48 22")
    == rule("r deny tcp 10.0.0.1/32 2001:db8::/48 22-22")
}

test "ports read back as they're written" (ports: Ports) {
  expect Ports.read(ports.text()) == ports
}

const web_json = `{"name":"web","action":"allow","protocol":"tcp","source":"any",`
  + `"destination":"10.0.0.0/8","ports":"80-443"}`

test "a rule is written as it's read" {
  expect json.encode(json.decode_strict<Rule>(web_json)) == web_json
}

test "a rule that could be misread is refused" {
  (good, bad) = each(
    (`"web"`, `" "`),
    ("allow", "reject"),
    ("tcp", "icmp"),
    (`"source":"any",`, ""),
    (`"source"`, `"enabled":false,"source"`),
    ("10.0.0.0/8", "10.1.2.3/8"),
    ("80-443", "443-80"),
    ("80-443", "80-65536"),
    ("80-443", "80-"),
    ("80-443", "80,443"),
  )
  expect json.decode_strict<Rule>(web_json.replace(good, bad)) fails json.Error { .. }
}

test "a sample has a port unless it's icmp" {
  part = each(`"protocol":"tcp"`, `"protocol":"icmp","port":7`)
  text = `{"name":"s","source":"::1","destination":"::2",` + part + "}"
  expect json.decode_strict<Sample>(text) fails json.Error { .. }
}

test "a rule is described on one line" {
  web = rule("web allow tcp any 10.0.0.5 443")
  expect web.describe() == "web: allow tcp from any to 10.0.0.5/32 port 443"
  expect Rule { ..web, name: "a\nb", ports: :any }.describe()
    == "a\u{fffd}b: allow tcp from any to 10.0.0.5/32"
}
