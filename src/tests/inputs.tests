// Mistakes in the files and the options, which are exit 2.
import json
import server/scenarios { Peers, run_command, write_file }
import ../examples { rule, sample }
import ../main { reorder, with_firewall, without_firewall }
import ./fake_firewall { FakeFirewall }
import ./lists { admin, new_rules, old_rules, samples, ssh, web }
import ./messages { refusal }

with scenarios, Peers = FakeFirewall { rules: old_rules() }

// ## The files and the options

test "a mistake in a file is reported with its place" {
  with_firewall(() => {
    expect run_command("nothing samples.json") == refusal(2, `"nothing": no such file or folder`)

    write_file("samples.json", json.encode(samples()).replace("10.0.0.9", "10.0.0"))
    expect reorder()
      == refusal(2, `"samples.json": "[1].destination": must be an IP address, such as 192.0.2.1`)

    write_file("rules.json", json.encode([web(), ssh(), web()]))
    expect reorder() == refusal(2, `"rules.json": two rules are named web`)
  })
}

test "a field that isn't known, or no time to settle, is refused" {
  with_firewall(() => {
    expect reorder("--settle 0s").exit_code == 2

    (file, text) =
      each(("rules.json", json.encode(new_rules())), ("samples.json", json.encode(samples())))
    write_file(file, text.replace(`"name"`, `"enabled":false,"name"`))
    reason = "\"{file}\": \"[0]\": line 1: the name at column 3 isn't allowed here"
    expect reorder() == refusal(2, reason)
  })
}

test "a rule, a sample or an option that makes no sense is refused with no firewall" {
  without_firewall(() => {
    rules = json.encode([ssh(), rule("lan allow tcp 10.0.0.0/8 any 443")])
    sampled = json.encode([admin()])
    (file, text, options, complaint) = each(
      ("rules.json", rules.replace("10.0.0.0/8", "10.1.2.3/8"), "", "[1].source"),
      ("rules.json", rules.replace("tcp", "icmp"), "", "icmp has no ports"),
      ("samples.json", sampled.replace(`,"port":22`, ""), "", "need a port"),
      ("rules.json", rules, "--settle 0s", "--settle"),
    )
    write_file("rules.json", rules)
    write_file("samples.json", sampled)
    write_file(file, text)
    run = run_command("rules.json samples.json {options}")
    expect run.exit_code == 2 and run.stdout == "" and run.stderr.contains(complaint)
  })
}

test "anything but an export needs both files" {
  with_firewall(() => {
    run = run_command(each("", "rules.json", "--dry-run"))
    expect run.exit_code == 2 and run.stdout == "" and Peers.reads == 0
    expect run.stderr.contains("too few arguments for RULES SAMPLES")
  })
}

// ## Rules in mapped form

test "a block that's written in mapped form is refused" {
  with_firewall(() => {
    mapped = rule("mapped deny any ::ffff:198.51.100.7 any any")
    write_file("rules.json", json.encode([mapped] + old_rules()))
    run = reorder(each("", "--dry-run"))
    expect run.exit_code == 2 and run.stdout == "" and Peers.reads == 0
    expect run.stderr.contains("rule mapped") and run.stderr.contains("as IPv4")
  })
}

// A rules file whose second rule has `network` at one end, just as it's spelled.
fn file_with(network: Str, end: Str) -> Text {
  ends = if end == "source" { "192.0.2.9 any" } else { "any 192.0.2.9" }
  json.encode([ssh(), rule("odd deny any {ends} any")]).replace("192.0.2.9/32", network)
}

test "a network inside ::ffff:0:0/96 is refused, however it's spelled" {
  with_firewall(() => {
    network = each(
      "::ffff:203.0.113.7",
      "::ffff:cb00:7107/128",
      "0:0:0:0:0:FFFF:a00:0/120",
      "0000::ffff:255.255.255.255",
      "::ffff:128.0.0.0/97",
      "::ffff:0:0/96",
    )
    end = each("source", "destination")
    write_file("rules.json", file_with(network, end))
    run = reorder()
    expect run.exit_code == 2 and Peers.reads == 0
    expect run.stderr.contains("{end} of rule odd") and run.stderr.contains("as IPv4")
  })
}

test "a network that's wider than that, or beside it, is valid, and so is a mapped sample" {
  with_firewall(() => {
    network = each(
      "::/0",
      "::/80",
      "::fffe:0:0/95",
      "::fffe:ffff:ffff",
      "::1:0:0:0",
      "::1:ffff:0:0/96",
      "1::ffff:0:0/96",
      "::203.0.113.7",
      "64:ff9b::/96",
      "203.0.113.7",
    )
    write_file("rules.json", file_with(network, each("source", "destination")))
    write_file("samples.json", json.encode([sample("tcp ::ffff:203.0.113.7 10.0.0.9 22")]))
    expect reorder("--dry-run").exit_code == 0
  })
}

test "a mapped rule that's on the firewall is read, and removed" {
  with_firewall(() => {
    Peers.rules.push(rule("mapped deny any ::ffff:198.51.100.7 any any"))
    expect reorder().exit_code == 0 and Peers.rules == new_rules()
  })
}

test "the rules file is judged before FIREWALL_URL is looked for" {
  without_firewall(() => {
    (rules, options, complaint) = each(
      ("block deny any ::ffff:203.0.113.7 any any; ssh allow tcp any any 22", "", "IPv4"),
      (
        "ssh allow tcp any any 22; lan allow tcp any 0:0:0:0:0:FFFF:a00:0/120 443",
        "--dry-run",
        "IPv4",
      ),
      ("all4 deny any ::ffff:0:0/96 any any", "", "IPv4"),
      (
        "all6 deny any ::/0 any any; wide deny any ::fffe:0:0/95 any any",
        "--allow-no-etag",
        "FIREWALL_URL",
      ),
    )
    write_file("rules.json", json.encode(rules.split(';').map(text => rule(text))))
    write_file("samples.json", json.encode([sample("tcp ::ffff:203.0.113.7 10.0.0.9 22")]))
    run = run_command("rules.json samples.json {options}")
    expect run.exit_code == 2 and run.stdout == "" and run.stderr.contains(complaint)
  })
}
