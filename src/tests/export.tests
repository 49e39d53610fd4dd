// --export.
import json
import server/scenarios {
  CommandResult, FakeResponse, Peers, run_command, start_command, write_file,
}
import ../examples { rule }
import ../main { reorder, with_firewall, without_firewall }
import ../policy { Rule }
import ./fake_firewall { Etags, FakeFirewall }
import ./lists { block, old_rules, web }
import ./messages { done_text }

with scenarios, Peers = FakeFirewall { rules: old_rules() }

test "an export is a rules file with a line for each rule, and needs no ETag" {
  with_firewall(() => {
    Peers.rules = [block(), web()]
    Peers.etags = each(Etags.all)
    lines: [Str] = [
      "[",
      `  {"name":"block","action":"deny","protocol":"any","source":"192.0.2.0/24",`
        + `"destination":"any","ports":"any"},`,
      `  {"name":"web","action":"allow","protocol":"tcp","source":"any",`
        + `"destination":"10.0.0.5/32","ports":"443"}`,
      "]\n",
    ]
    exported = run_command("--export")
    expect exported == CommandResult { stdout: lines.join("\n") }

    write_file("rules.json", exported.stdout)
    expect reorder() == CommandResult { stdout: "Planned 0 steps.\n" + done_text }
    expect Peers.writes == 0
  })
}

test "temporary and mapped rules are exported as they are, each with a warning" {
  with_firewall(() => {
    Peers.rules = [
      rule("from deny any ::ffff:198.51.100.7 any any"),
      rule("wide deny any ::/0 ::fffe:0:0/95 any"),
      rule("reorder-tmp-7 allow tcp any any 443"),
      rule("to deny any any ::ffff:0:0/96 any"),
    ]
    run = run_command("--export")
    expect run.exit_code == 0 and json.try_decode<List<Rule>>(run.stdout) == Peers.rules
    expect run.stderr == """
      reorder: warning: rule from is inside ::ffff:0:0/96, so write it as IPv4 in RULES.
      reorder: warning: rule reorder-tmp-7 is temporary, so leave it out of RULES.
      reorder: warning: rule to is inside ::ffff:0:0/96, so write it as IPv4 in RULES.

      """
  })
}

test "an export takes no files or other options" {
  with_firewall(() => {
    extra = each(
      "rules.json",
      "rules.json samples.json",
      "--dry-run",
      "--settle 60s",
      "--time-limit 10m",
      "--base rules.json",
      "--allow-no-etag",
    )
    run = run_command("--export {extra}")
    expect run.exit_code == 2 and run.stdout == "" and run.stderr.contains("--export")
    expect Peers.reads == 0
  })
}

test "an export prints nothing if the list can't be read or understood" {
  with_firewall(() => {
    Peers.read_errors[0] = each(FakeResponse { status: 401 }, FakeResponse { body: "[]" })
    run = run_command("--export")
    expect run.exit_code == 3 and run.stdout == ""
  })
}

test "an export's read is tried six times" {
  with_firewall(() => {
    (failures, exit_code) = each((5, 0), (6, 3))
    for number in 0..failures { Peers.read_errors[number] = FakeResponse { status: 500 } }
    run = run_command("--export")
    expect run.exit_code == exit_code and run.stdout.is_empty() == (exit_code == 3)
  })
}

test "an export that can't be written is a failure" {
  with_firewall(() => {
    process = start_command("--export")
    process.close_output()
    expect process.wait_for_exit(1m) == 3 and process.stderr().contains("output was lost")
  })
}

test "an export needs FIREWALL_URL" {
  without_firewall(() => {
    run = run_command("--export")
    expect run.exit_code == 2 and run.stdout == "" and run.stderr.contains("FIREWALL_URL")
  })
}
