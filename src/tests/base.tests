// --base, which ties a run to one plan. other_editors.tests has the edits that come during a run.
import json
import tasks
import server/scenarios {
  CommandResult, FakeResponse, Peers, run_command, set_peer, start_command, wait, write_file,
}
import ../examples { SmallRule, rule, small_rules, to_port }
import ../main {
  reorder, reorder_from_base, tied_command, with_base, with_firewall, without_firewall,
}
import ../policy { Sample }
import ./fake_firewall { Edit, FakeFirewall, Fates, arrange, retry_after }
import ./lists {
  admin, after_move, before_move, customer, ftp, halfway_through_move, incident, lists_on_plan,
  move_changes, move_lines, old_rules, open_ssh, planned_changes,
}
import ./messages { done_text, no_etag_text, refusal, room_text }

with scenarios, Peers = FakeFirewall { rules: old_rules() }

// ## Reading the base

test "the base is read like the rules file, before FIREWALL_URL is looked for" {
  without_firewall(() => {
    legacy = [21, 23].map(port => rule("legacy allow tcp any any {port}"))
    mapped = [rule("block deny any ::ffff:203.0.113.7 any any"), open_ssh()]
    write_file("rules.json", json.encode([open_ssh()]))
    write_file("samples.json", json.encode([admin()]))
    expect run_command(tied_command) == refusal(2, `"base.json": no such file or folder`)

    (base, complaint) = each(
      (json.encode(legacy), `"base.json": two rules are named legacy`),
      (json.encode(mapped).replace(`"name"`, `"on":true,"name"`), "isn't allowed here"),
      (json.encode(mapped), "FIREWALL_URL"),
    )
    write_file("base.json", base)
    run = run_command(tied_command)
    expect run.exit_code == 2 and run.stdout == "" and run.stderr.contains(complaint)
  })
}

test "an export with a mapped rule serves as the base" {
  with_base(() => {
    Peers.rules.push(rule("mapped deny any ::ffff:198.51.100.7 any any"))
    write_file("base.json", run_command("--export").stdout)
    expect reorder_from_base().exit_code == 0 and Peers.rules == after_move()
  })
}

// ## Finding the first list's place on the plan

fn off_plan(stdout: Str) -> CommandResult {
  reason = "the firewall's list isn't the base or on the plan from it, so take a fresh export"
  CommandResult { ..refusal(5, reason), stdout }
}

test "the same command finishes a run that stopped, and swapping the files goes back" {
  with_base(() => {
    write_file("base.json", run_command("--export").stdout)
    Peers.mishaps[2] = :answer_only(FakeResponse { status: 403 })
    stopped = reorder_from_base()
    expect stopped.exit_code == 4 and stopped.stderr.contains("Run the command again to finish.")

    expect reorder_from_base()
      == CommandResult { stdout: "Planned 2 steps.\n" + move_lines[2..].join("") + done_text }
    expect reorder_from_base() == CommandResult { stdout: "Planned 0 steps.\n" + done_text }
    expect Peers.changes == move_changes

    expect run_command("base.json samples.json --base rules.json").exit_code == 0
    expect Peers.rules == before_move()
  })
}

test "from any list on the plan, just the remaining steps are counted, printed and taken" {
  with_base(() => {
    done = each(0..=4)
    Peers.rules = lists_on_plan()[done]
    plan = "Planned {(4 - done).with_noun("step", "steps")}.\n" + move_lines[done..].join("")
    expect reorder_from_base("--dry-run")
      == CommandResult { stdout: plan + "This was a dry run, so nothing was changed.\n" }
    expect reorder_from_base() == CommandResult { stdout: plan + done_text }
    expect Peers.changes == move_changes[done..]
  })
}

test "a first list that's off the plan gets no step, with or without a dry run or an ETag" {
  with_base(() => {
    Peers.rules = [incident(), rule("web allow tcp any any 8443"), open_ssh()]
    Peers.etags = each(:strong, :absent)
    expect run_command("{tied_command} {each("", "--dry-run")}") == off_plan("""
      Added incident: deny any from 198.51.100.9/32 to any
      Edited web: allow tcp from any to any port 8443
      Removed ftp: allow tcp from any to any port 21
      The order of the rules has changed.

      """)
    expect Peers.writes == 0
  })
}

test "a list that's off the plan is exit 5 even if the output is lost" {
  with_base(() => {
    Peers.rules.insert(0, incident())
    process = start_command(tied_command)
    process.close_output()
    expect process.wait_for_exit(1m) == 5
  })
}

test "a run that's killed with web out of a full firewall is finished, with the warning" {
  with_base(() => {
    Peers.max_rules = 3
    Peers.read_errors[1] = retry_after(5, status: 429)
    process = start_command(tied_command)
    wait(1s)
    process.signal(:kill)
    wait(5s)
    expect Peers.changes == ["remove 3 web"]

    expect reorder_from_base()
      == CommandResult { stdout: "Planned 1 step.\n" + room_text + move_lines[2] + done_text }
    expect reorder_from_base() == CommandResult { stdout: "Planned 0 steps.\n" + done_text }
    expect Peers.changes == ["remove 3 web", "insert 1 web"]
  })
}

test "the samples that change are those that the base and the file treat differently" {
  with_firewall(() => {
    write_file("base.json", json.encode(old_rules()))
    Peers.refused_name = "dns"
    expect reorder_from_base().exit_code == 4 and Peers.changes == planned_changes[..1]

    Peers.refused_name = none
    change = "Sample visitor changes from deny to allow.\n"
    expect reorder_from_base().stdout.starts_with(change + "Planned 5 steps.\n")
    expect reorder_from_base().stdout == change + "Planned 0 steps.\n" + done_text
  })
}

test "with no safe plan, the base is exit 1, the file's list 0, and any other 5" {
  with_base(() => {
    Peers.max_rules = 3
    write_file("samples.json", json.encode([customer(), admin()]))
    expect reorder_from_base()
      == refusal(1, "no safe plan was found within the firewall's limit of 3 rules")

    Peers.rules = after_move()
    expect reorder_from_base() == CommandResult { stdout: "Planned 0 steps.\n" + done_text }

    Peers.rules = [ftp(), open_ssh()]
    expect reorder_from_base() == off_plan("Removed web: allow tcp from any to any port 443\n")
    expect Peers.writes == 0
  })
}

test "a run that goes on from partway, and takes no step, says that nothing was changed" {
  with_base(() => {
    Peers.rules = halfway_through_move()
    Peers.mishaps[0] = :answer_only(FakeResponse { status: 429 })
    Peers.mishaps[1] = :answer_only(FakeResponse { status: 403 })
    run = reorder_from_base()
    expect run.exit_code == 3 and run.stderr.ends_with("Nothing was changed.\n")

    Peers.etags = :absent
    expect run_command(tied_command)
      == CommandResult { ..refusal(3, no_etag_text), stdout: "Planned 2 steps.\n" }
  })
}

// ## Any failures

test "with a base, whatever fails, each step is taken once, and the same command finishes" {
  with_base(() => {
    // In the full firewall, web is out of the list between the two steps.
    (max_rules, changes) = each((4, move_changes), (3, ["remove 3 web", "insert 1 web"]))
    Peers.max_rules = max_rules
    first = simulate(() => reorder_from_base())
    if first.exit_code == 0 { expect Peers.rules == after_move() }
    if first.stderr.contains("Nothing was changed") { expect Peers.changes.is_empty() }
    expect not first.stderr.contains("fresh export")
    expect reorder_from_base().exit_code == 0 and Peers.changes == changes
  })
}

test "with a base, two people can run it at once, and neither takes the other for an editor" {
  with_base(() => {
    set_peer("firewall", each(:ok, :flaky(20)))
    runs = simulate(only: [], () => tasks.map_index(2, _ => reorder_from_base()))
    expect runs.all(run => not run.stderr.contains("fresh export"))

    set_peer("firewall", :ok)
    expect reorder_from_base().exit_code == 0 and Peers.changes == move_changes
  })
}

test "with a base, whatever the replies, the run prints and does what it would with none" (
  fates: Fates,
) {
  with_base(() => {
    Peers.etags = :absent
    runs = ["", "--base base.json"].map(option => {
      Peers.rules = before_move()
      Peers.changes = []
      Peers.writes = 0
      arrange(fates)
      run = reorder("--settle 5s {option}")
      wait(5s)
      Peers.land_late_write()
      (run, Peers.changes)
    })

    expect runs[0] == runs[1]
  })
}

type Room = Size where it <= 3

// The runs with a base are each cut off after one step, so one starts from every list on the way.
test "for any two lists, runs that keep stopping take just the steps of one run with no base" (
  old_list: List<SmallRule>,
  new_list: List<SmallRule>,
  room: Room,
) {
  (base, desired) = (small_rules(old_list), small_rules(new_list))
  with_base(() => {
    Peers.watched = []
    Peers.kept = []
    Peers.rules = base
    Peers.max_rules = max(base.size, desired.size) + room
    write_file("base.json", run_command("--export").stdout)
    write_file("rules.json", json.encode(desired))
    write_file("samples.json", json.encode([to_port(1), to_port(3)]))
    plain = reorder()
    planned = Peers.changes

    Peers.make_edit(Edit { rules: base })
    Peers.changes = []
    expect reorder_from_base("--dry-run") == reorder("--dry-run")
    for _ in 1..planned.size {
      Peers.mishaps[Peers.writes + 1] = :answer_only(FakeResponse { status: 403 })
      if reorder_from_base().exit_code == 0 { break }
    }

    expect reorder_from_base().exit_code == plain.exit_code
    expect Peers.rules == if plain.exit_code == 0 { desired } else { base }
    expect Peers.changes == planned
  })
}
