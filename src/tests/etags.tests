// A step is tied to its list by a strong ETag, or else needs --allow-no-etag.
import json
import tasks
import server/scenarios {
  CommandResult, FakeResponse, Peers, run_command, set_peer, wait, write_file,
}
import ../examples { rule }
import ../main { reorder, start_from_ftp_ssh_web, with_firewall, with_move }
import ./fake_firewall { Edit, FakeFirewall }
import ./lists {
  block, dns, ftp, move_changes, new_rules, old_rules, open_ssh, open_web, planned_changes, ssh,
  web,
}
import ./messages { no_etag_text, refusal }

with scenarios, Peers = FakeFirewall { rules: old_rules() }

// ## With strong ETags

test "with ETags, an edit just before a step can't make it hit the wrong rule" {
  with_firewall(() => {
    Peers.etags = :strong
    Peers.mishaps[each(0..6)] = :edit_before(Edit { on_top: rule("ntp allow udp any any 123") })
    expect reorder().exit_code == 0 and Peers.rules == new_rules() and Peers.changes.size == 7
  })
}

test "with ETags, a second run needn't wait, whatever failed in the first" {
  with_firewall(() => {
    Peers.etags = :strong
    _ = simulate(() => reorder("--settle 1s"))
    expect reorder().exit_code == 0
    wait(60s)
    expect Peers.rules == new_rules() and Peers.changes == planned_changes
  })
}

test "with ETags, two people can run it at once" {
  with_firewall(() => {
    Peers.etags = :strong
    set_peer("firewall", each(:ok, :flaky(20)))
    _ = simulate(only: [], () => tasks.map_index(2, _ => reorder()))

    set_peer("firewall", :ok)
    expect reorder().exit_code == 0 and Peers.changes == planned_changes
  })
}

// The fake refuses an If-Match that isn't its ETag, byte for byte.
test "an ETag with no quotes is strong, and is sent back just as it came" {
  with_move(() => {
    Peers.etags = :unquoted
    expect run_command("rules.json samples.json").exit_code == 0
    expect Peers.changes == move_changes and Peers.writes == 4 and Peers.unguarded_writes == 0
  })
}

// ## Without them

test "with no strong ETag, an edit just before a step or a late removal can't take out ssh" {
  with_firewall(() => {
    start_from_ftp_ssh_web([open_ssh(), open_web()])
    Peers.etags = each(:absent, :weak)
    if each(true, false) {
      Peers.rules.swap(0, 1)
      Peers.mishaps[0] = :edit_before(Edit { on_top: dns() })
    } else {
      Peers.mishaps[0] = :answer_then_land(FakeResponse { status: 504 }, 90s)
    }

    run = run_command("rules.json samples.json")
    wait(90s)
    Peers.land_late_write()
    expect Peers.rules.has(open_ssh()) and run.exit_code == 3
  })
}

test "whichever reads have a strong ETag, the run goes just as far as they do" {
  with_firewall(() => {
    guarded = each(0..=6)
    Peers.etags = :strong
    Peers.odd_etags[guarded] = each(:absent, :weak, :lowercase_weak, :blank, :star)
    run = run_command("rules.json samples.json")
    expect Peers.unguarded_writes == 0 and Peers.changes == planned_changes[..guarded]
    expect run.stdout.count("\ninsert ") + run.stdout.count("\nremove ") == guarded
    expect run.exit_code == match guarded {
      0 => 3
      6 => 0
      else => 4
    }
  })
}

test "with no strong ETag, a step needs --allow-no-etag, and a list that matches doesn't" {
  with_firewall(() => {
    start_from_ftp_ssh_web([open_ssh(), open_web()])
    Peers.etags = each(:absent, :weak)
    expect run_command("rules.json samples.json")
      == CommandResult { ..refusal(3, no_etag_text), stdout: "Planned 1 step.\n" }
    expect Peers.writes == 0

    expect run_command("rules.json samples.json --allow-no-etag").exit_code == 0
    expect run_command("rules.json samples.json").exit_code == 0
    expect Peers.changes == ["remove 1 ftp"]
  })
}

test "a dry run says so just if the real run would be refused" {
  with_firewall(() => {
    start_from_ftp_ssh_web([open_ssh(), open_web()])
    Peers.etags = each(:absent, :weak)
    plan = "Planned 1 step.\nremove 1 ftp: allow tcp from any to any port 21\n"
    warning = "The firewall sent no strong ETag, so a real run needs --allow-no-etag.\n"
    ending = "This was a dry run, so nothing was changed.\n"
    dry_run = "rules.json samples.json --dry-run"
    expect run_command(dry_run) == CommandResult { stdout: plan + warning + ending }
    expect run_command("{dry_run} --allow-no-etag") == CommandResult { stdout: plan + ending }

    write_file("rules.json", json.encode(Peers.rules))
    expect run_command(dry_run) == CommandResult { stdout: "Planned 0 steps.\n" + ending }

    start_from_ftp_ssh_web([open_ssh(), open_web()])
    Peers.etags = :strong
    expect run_command(dry_run) == CommandResult { stdout: plan + ending }
  })
}

test "if only the first read has a strong ETag, only the first step is sent" {
  with_firewall(() => {
    start_from_ftp_ssh_web([open_ssh()])
    Peers.etags = :strong
    for number in 1..9 { Peers.odd_etags[number] = :absent }
    run = run_command("rules.json samples.json")
    expect run.exit_code == 4 and run.stderr.contains(no_etag_text)
    expect Peers.rules == [ftp(), open_ssh()] and Peers.writes == 1 and Peers.unguarded_writes == 0
  })
}

test "a step isn't tried again from a list with no strong ETag" {
  with_firewall(() => {
    (status, exit_code) = each((429, 3), (504, 4))
    Peers.etags = :strong
    for number in 1..20 { Peers.odd_etags[number] = :absent }
    Peers.mishaps[0] = :answer_only(FakeResponse { status })
    run = run_command("rules.json samples.json")
    expect run.exit_code == exit_code and run.stderr.contains(no_etag_text) and Peers.writes == 1
  })
}

test "with --allow-no-etag, a strong ETag is still used whenever one comes" {
  with_firewall(() => {
    Peers.etags = :strong
    Peers.odd_etags[each(0..6)] = :absent
    expect reorder("--allow-no-etag").exit_code == 0
    expect Peers.changes == planned_changes and Peers.unguarded_writes == 1
  })
}

test "no safe plan is exit 1, with no ETag too" {
  with_firewall(() => {
    Peers.max_rules = 4
    write_file("rules.json", json.encode([web(), block(), ssh(), ftp()]))
    expect run_command("rules.json samples.json").exit_code == 1
  })
}
