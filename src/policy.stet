// Rules, connections, and how an ordered list of rules treats a connection.
import addr
import json { Json }
import printf

pub type Action = allow | deny

pub type Protocol = tcp | udp | icmp

// What a rule asks of each part of a connection. Each can be written as "any".
pub type Protocols = any | tcp | udp | icmp
pub type Addresses = any | within(addr.Net)
pub type Ports = any | between(PortRange)

pub data PortRange { low: u16, high: u16 } where low <= high

pub type Name = Text where not it.is_blank(), "can't be blank"

// No field has a default, so that leaving one out can't widen a rule.
pub data Rule {
  name: Name,
  action: Action,
  protocol: Protocols,
  source: Addresses,
  destination: Addresses,
  ports: Ports,
} where protocol != :icmp or ports == :any, "icmp has no ports, so they must be \"any\""

// A connection that matters to the team. Its port is the destination's.
pub data Sample {
  name: Name,
  protocol: Protocol,
  source: addr.Addr,
  destination: addr.Addr,
  port: u16? = none,
} where (port is none) == (protocol == :icmp), "tcp and udp need a port, and icmp can't have one"

pub spec fn has_unique_names(rules: [Rule]) -> Bool {
  every at, rule in rules {
    every earlier in 0..at { rules[earlier].name != rule.name }
  }
}

pub fn names_of(rules: [Rule]) -> Set<Name> {
  claim every rule in rules { result.has(rule.name) }

  Set.of(rules.map(rule => rule.name))
}

pub Action is Json
pub Rule is Json
pub Sample is Json

// ## What it means to match
// These definitions share nothing with the code below, so that a slip there can't change both.

spec fn applies_to(rule: Rule, sample: Sample) -> Bool {
  (rule.protocol is :any or rule.protocol.name == sample.protocol.name)
    and (if rule.ports is :between(range) {
      sample.port is some(port) and not (port < range.low or port > range.high)
    })
    and (if rule.source is :within(network) { is_in_network(sample.source, network) })
    and (if rule.destination is :within(network) { is_in_network(sample.destination, network) })
}

// The address is of the network's family, and they agree on each bit of the prefix.
spec fn is_in_network(address: addr.Addr, network: addr.Net) -> Bool {
  addr.shares_prefix(network.first, network.prefix_length, host_of(address))
}

// An address in ::ffff:0:0/96 is the IPv4 address in its last 32 bits.
spec fn host_of(address: addr.Addr) -> addr.Addr {
  if address is :v6(0, low) and low >> 32 == 0xffff { :v4(u32.wrap(low)) } else { address }
}

// The network lies wholly inside ::ffff:0:0/96.
pub spec fn is_all_mapped(addresses: Addresses) -> Bool {
  addresses is :within(network)
    and network.prefix_length >= 96
    and host_of(network.first) != network.first
}

// The prefix is no longer than the address, and no bit is set after it.
spec fn Addresses.is_valid(self) -> Bool {
  if self is :within(network) { addr.is_network_start(network.first, network.prefix_length) }
}

// ## Matching

table includes_protocol(protocols: Protocols, protocol: Protocol) -> Bool {
  :any  | _     => true
  :tcp  | :tcp  => true
  :udp  | :udp  => true
  :icmp | :icmp => true
  _     | _     => false
}

fn Addresses.includes(self, address: addr.Addr) -> Bool {
  claim if self is :within(network) and @is_valid() { result == is_in_network(address, network) }

  proof tests_the_prefix(self, address.unmapped())
  match self {
    :any => true
    // Logs often show an IPv4 host as ::ffff:10.0.0.1, but a firewall sees it as 10.0.0.1.
    :within(network) => network.contains_exact(address.unmapped())
  }
}

proof fn tests_the_prefix(addresses: Addresses, address: addr.Addr) {
  claim if addresses is :within(network) and addresses.is_valid() {
    network.contains_exact(address)
      == addr.shares_prefix(network.first, network.prefix_length, address)
  }

  if addresses is :within(network) and addresses.is_valid() {
    match network.first {
      :v4(bits) => ip_begun_so(0, u64(bits), 96 + network.prefix_length)
      :v6(high, low) => ip_begun_so(high, low, network.prefix_length)
    }
  }
}

fn Ports.includes(self, port: u16?) -> Bool {
  match self {
    :any => true
    :between(range) => port is some(number) and range.low <= number <= range.high
  }
}

pub fn Rule.matches(self, sample: Sample) -> Bool {
  claim if @source.is_valid() and @destination.is_valid() { result == applies_to(self, sample) }

  includes_protocol(@protocol, sample.protocol)
    and @ports.includes(sample.port)
    and @source.includes(sample.source)
    and @destination.includes(sample.destination)
}

// Also true where it depends on the firewall: some apply a rule for ::ffff:10.0.0.1 to 10.0.0.1.
pub fn Rule.may_match(self, sample: Sample) -> Bool {
  includes_protocol(@protocol, sample.protocol)
    and @ports.includes(sample.port)
    and @source.may_include(sample.source)
    and @destination.may_include(sample.destination)
}

fn Addresses.may_include(self, address: addr.Addr) -> Bool {
  if self is :within(network) { network.contains(address) } else { true }
}

// No network that's wider than ::ffff:0:0/96 begins inside it.
pub fn Addresses.is_mapped(self) -> Bool {
  claim if is_all_mapped(self) { result }
  claim if result and @is_valid() { is_all_mapped(self) }

  self is :within(network) and network.first.unmapped() != network.first
}

// The firewall uses the first rule that matches, and its default action if none does.
pub spec fn first_match(rules: [Rule], default: Action, sample: Sample) -> Action {
  if rules.size == 0 { return default }
  if rules[0].matches(sample) { rules[0].action } else { first_match(rules[1..], default, sample) }
}

pub fn treatment(rules: [Rule], default: Action, sample: Sample) -> Action {
  claim result == first_match(rules, default, sample)

  for rule in rules {
    if rule.matches(sample) { return rule.action }
  }

  default
}

// ## Reading and printing

pub Addresses is Shown {
  fn text(self) -> Text {
    match self {
      :any => "any"
      :within(network) => network.text()
    }
  }
}

pub Addresses is FromText {
  misfit = "must be \"any\", an address, or a network such as \"10.0.0.0/8\""

  fn read(text: Str) -> Addresses? {
    claim if result is some(addresses) { addresses.is_valid() }

    if text == "any" { :any } else { :within(try addr.parse_net(text)) }
  }
}

pub Ports is Shown {
  fn text(self) -> Text {
    match self {
      :any => "any"
      :between(range) if range.low == range.high => "{range.low}"
      :between(range) => "{range.low}-{range.high}"
    }
  }
}

pub Ports is FromText {
  misfit = "must be \"any\", a port such as \"443\", or a range such as \"8000-8080\""

  fn read(text: Str) -> Ports? {
    if text == "any" { return :any }
    (first, last) = text.cut('-')
    low = try parse_port(first)
    high = try parse_port(last else first)
    if low > high { return none }
    :between(PortRange { low, high })
  }
}

fn parse_port(text: Str) -> u16? { u16.of(try text.parse_digits(10)) }

// Names come from files and from the firewall, so they could hold a terminal's control codes.
pub fn printable(name: Name) -> Text { printf.replace_control_chars(name) }

pub fn Rule.describe(self) -> Text {
  ports = if @ports is :any { "" } else { " port {@ports}" }
  "{printable(@name)}: {@action.name} {@protocol.name} from {@source} to {@destination}{ports}"
}
