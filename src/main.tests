// These tests run the real main against a fake firewall, on a simulated network and clock. This
// file sets up such a run and tests the plain cases. Each other subject has a file in tests/.
import json
import server/scenarios {
  CommandResult, FakeResponse, Peers, peer_address, run_command, start_command, wait, write_file,
}
import ./examples { rule, to_port }
import ./policy { Rule }
import ./tests/fake_firewall { Etags, FakeFirewall }
import ./tests/lists {
  admin, after_move, before_move, block, ftp, halfway_through_move, new_rules, old_rules, open_ssh,
  open_web, plan_text, planned_changes, samples, ssh, web,
}
import ./tests/messages { done_text, refusal, room_text }

with scenarios, Peers = FakeFirewall { rules: old_rules() }

// ## Setting up a run

// FIREWALL_URL isn't set.
pub fn without_firewall(story: fn()) { scenarios.run(main, autostart: false, story) }

// The files and the firewall hold the mixed change in lists.tests, and there are no ETags.
pub fn with_firewall(story: fn()) {
  variables: [Str] = ["FIREWALL_URL={peer_address("firewall")}", "FIREWALL_TOKEN=placeholder-token"]
  scenarios.run(main, autostart: false, settings: variables, () => {
    write_file("rules.json", json.encode(new_rules()))
    write_file("samples.json", json.encode(samples()))
    story()
  })
}

pub fn start_from_ftp_ssh_web(desired: [Rule]) {
  Peers.rules = before_move()
  Peers.watched = [admin()]
  Peers.kept = [:allow]
  write_file("rules.json", json.encode(desired))
  write_file("samples.json", json.encode([admin()]))
}

// The change moves web to the top in four steps, and ETags are strong.
pub fn with_move(story: fn()) {
  with_firewall(() => {
    Peers.etags = :strong
    start_from_ftp_ssh_web(after_move())
    story()
  })
}

// The same, with the list before the move in base.json.
pub fn with_base(story: fn()) {
  with_move(() => {
    write_file("base.json", json.encode(before_move()))
    story()
  })
}

// ## Running the command

// Most tests have no ETags, since If-Match would hide a step that's sent at the wrong time.
pub fn command(options: Str = "") -> Text {
  consent = if Peers.etags.is_strong() { "" } else { "--allow-no-etag" }
  "rules.json samples.json {consent} {options}"
}

pub fn reorder(options: Str = "") -> CommandResult { run_command(command(options)) }

pub const tied_command = "rules.json samples.json --base base.json"

pub fn reorder_from_base(options: Str = "") -> CommandResult {
  reorder("--base base.json {options}")
}

// Runs the command, and expects it to end within a moment of `time`.
pub fn reorder_for(time: Duration, options: Str) -> CommandResult {
  began = Clock.now()
  process = start_command(command(options))
  exit_code = process.wait_for_exit(time + 300ms) else panic("the run is still going")
  expect Clock.now() - began >= time
  CommandResult { exit_code, stdout: process.stdout(), stderr: process.stderr() }
}

pub type Tenths = Int where 1 <= it <= 150

// This allows for a call's time on the simulated network.
pub const latency = 50ms

// ## A change that nothing disturbs

test "a dry run prints the plan, and changes nothing" {
  with_firewall(() => {
    expect reorder("--dry-run")
      == CommandResult { stdout: plan_text + "This was a dry run, so nothing was changed.\n" }
    expect Peers.changes.is_empty()
  })
}

test "it takes the steps that it prints, and a second run has nothing to do" {
  with_firewall(() => {
    Peers.etags = each(Etags.all)
    expect reorder() == CommandResult { stdout: plan_text + done_text }
    expect Peers.rules == new_rules() and Peers.changes == planned_changes

    expect reorder() == CommandResult { stdout: "Planned 0 steps.\n" + done_text }
    expect Peers.changes == planned_changes
  })
}

test "in a full firewall it makes room first, and says that only the samples are protected" {
  with_firewall(() => {
    Peers.max_rules = 4
    run = reorder()
    expect run.exit_code == 0 and run.stdout.contains("only the samples are protected")
    expect Peers.rules == new_rules() and Peers.changes[0] == "remove 4 ftp"
  })
}

test "if no safe plan is found, nothing is changed" {
  with_firewall(() => {
    Peers.max_rules = 4
    write_file("rules.json", json.encode([web(), block(), ssh(), ftp()]))
    expect reorder() == refusal(1, "no safe plan was found within the firewall's limit of 4 rules")

    write_file("rules.json", json.encode(new_rules() + [ftp()]))
    expect reorder() == refusal(1, "the file has 5 rules, and the firewall holds at most 4")
    expect Peers.rules == old_rules()
  })
}

test "a rerun reuses a temporary rule that's a copy of two rules, and needs no more room" {
  with_move(() => {
    desired = [open_ssh(), rule("web allow tcp any any 22"), rule("https allow tcp any any 443")]
    write_file("rules.json", json.encode(desired))
    Peers.rules = [open_ssh(), open_web()]
    Peers.max_rules = 4
    Peers.watched = [to_port(22), to_port(443)]
    Peers.kept = [:allow, :allow]
    done = each(1..=4)
    Peers.mishaps[done] = :answer_only(FakeResponse { status: 403 })
    stopped = reorder()
    expect stopped.exit_code == 4 and stopped.stdout.starts_with("Planned 5 steps.\ninsert")

    rerun = reorder()
    expect rerun.stdout.starts_with("Planned {(5 - done).with_noun("step", "steps")}.\n")
    expect rerun.exit_code == 0 and Peers.rules == desired
    expect not rerun.stdout.contains(room_text) and not rerun.stdout.contains("reorder-tmp-2")
  })
}

// ## A step that's refused

test "a refused step stops the run, which says whether anything had changed" {
  with_firewall(() => {
    reason = `the firewall refused the step: status 403, "not permitted"`
    Peers.refused_name = "reorder-tmp-1"
    expect reorder().stderr == refusal(3, reason).stderr and Peers.changes.is_empty()

    Peers.refused_name = "web"
    run = reorder()
    expect run.exit_code == 4 and run.stderr.contains("{reason}. The list may be partly changed.")

    Peers.refused_name = none
    expect reorder().exit_code == 0 and Peers.changes == planned_changes
  })
}

test "a limit that's lowered stops the run at an insertion, and a rerun plans for the new one" {
  with_move(() => {
    Peers.max_rules = 4
    for write in 2..12 {
      Peers.mishaps[write] = :answer_only(FakeResponse { status: 409 })
    }

    process = start_command(command())
    wait(500ms)
    Peers.max_rules = 3
    expect process.wait_for_exit(1m) == 4 and Peers.writes == 12
    expect Peers.rules == halfway_through_move()

    rerun = reorder()
    expect rerun.exit_code == 0 and rerun.stdout.starts_with("Planned 2 steps.\n" + room_text)
    expect Peers.rules == after_move()
  })
}
