// A step whose reply is lost, late or an error is never taken twice.
import json
import server/scenarios {
  Behavior, FakeResponse, Peers, set_peer, set_peer_behavior, wait, write_file,
}
import ../main { reorder, with_firewall }
import ./fake_firewall { FakeFirewall, Fates, arrange, retry_after }
import ./lists { ftp, new_rules, old_rules, planned_changes, ssh, web }

with scenarios, Peers = FakeFirewall { rules: old_rules() }

// ## One reply

test "a step whose reply is lost isn't taken twice" {
  with_firewall(() => {
    lost = each(0..6)
    Peers.mishaps[lost] = :lose_reply
    run = reorder()
    expect run.exit_code == 0 and Peers.changes == planned_changes and Peers.writes == 6
    expect run.stdout.contains("Rereading the list for up to 60s.")
    expect run.stdout.contains("The step took effect. Replanned, with {5 - lost} step")
  })
}

test "a step that never arrived, or came at a bad time, is printed and sent again" {
  with_firewall(() => {
    Peers.mishaps[2] = :answer_only(FakeResponse { status: each(0, 408, 409, 412, 429, 500, 503) })
    run = reorder()
    expect run.exit_code == 0 and Peers.changes == planned_changes
    expect run.stdout.contains("didn't take effect. Replanned, with 4 steps to go.\nremove 5 ftp")
    expect run.stdout.count("remove 5 ftp") == 2
  })
}

test "a removal that lands late is waited for" {
  with_firewall(() => {
    (delay, options) = each((55s, ""), (4m, "--settle 5m"))
    set_peer_behavior("firewall", Behavior { path: "/rules/5", response: :late(delay) })
    expect reorder(options).exit_code == 0 and Peers.changes == planned_changes
    expect Peers.writes == 6
  })
}

test "a removal that's turned away by anything but a 4xx may still land, and isn't sent twice" {
  with_firewall(() => {
    Peers.rules = [ftp(), ssh(), web()]
    Peers.kept = [:allow, :allow, :allow]
    write_file("rules.json", json.encode([ssh(), web()]))
    answer = retry_after(1, status: each(503, 500, 501, 502, 504, 507, 301, 302, 303, 307, 308))
    Peers.mishaps[0] = :answer_then_land(answer, each(2s, 0s, 5s))

    run = reorder("--settle 5s")
    wait(5s)
    Peers.land_late_write()
    expect run.exit_code == 0 and Peers.rules == [ssh(), web()] and Peers.writes == 1
  })
}

test "after a 503 whose step landed, a refusal doesn't say that nothing was changed" {
  with_firewall(() => {
    Peers.mishaps[0] = :answer_then_land(retry_after(1, status: 503), 0s)
    Peers.refused_name = "dns"
    run = reorder()
    expect run.exit_code == 4 and run.stderr.contains("The list may be partly changed.")
    expect Peers.changes == planned_changes[..1]
  })
}

test "a step that's accepted but never shows isn't sent again" {
  with_firewall(() => {
    Peers.mishaps[2] = :answer_only(FakeResponse { status: 202 })
    run = reorder()
    expect run.exit_code == 4 and run.stderr.contains("accepted the step") and Peers.writes == 3
  })
}

// ## Ten tries

test "a step that keeps failing is given up" {
  with_firewall(() => {
    (status, exit_code) = each((500, 4), (429, 3))
    for write in 0..20 { Peers.mishaps[write] = :answer_only(FakeResponse { status }) }
    run = reorder()
    expect run.exit_code == exit_code and run.stderr.contains("10 tries") and Peers.writes == 10
  })
}

test "each step has ten tries of its own" {
  with_firewall(() => {
    for write in 0..20 {
      if write % 10 != 9 {
        Peers.mishaps[write] = :answer_only(FakeResponse { status: 429 })
      }
    }

    expect reorder().exit_code == 0 and Peers.changes == planned_changes
  })
}

// ## Any failures

test "whatever fails, each step is taken once, and a second run finishes the job" {
  with_firewall(() => {
    first = simulate(() => reorder())
    if first.exit_code == 0 { expect Peers.rules == new_rules() }
    if first.stderr.contains("Nothing was changed") { expect Peers.changes.is_empty() }

    wait(60s)  // A run that was killed may have left a call on its way.
    expect Peers.changes.all(change => first.stdout.contains(change))
    expect reorder().exit_code == 0 and Peers.changes == planned_changes
  })
}

test "it gets through a firewall that often fails" {
  with_firewall(() => {
    set_peer("firewall", :flaky(30))
    first = simulate(only: [], () => reorder())
    if first.exit_code == 0 { expect Peers.rules == new_rules() }
    expect Peers.changes.all(change => first.stdout.contains(change))

    set_peer("firewall", :ok)
    expect reorder().exit_code == 0 and Peers.changes == planned_changes
  })
}

test "whatever the replies, each step is taken once, and the exit code is true" (fates: Fates) {
  with_firewall(() => {
    arrange(fates)
    run = reorder("--settle 5s")
    wait(5s)
    Peers.land_late_write()

    met = fates.first_items(Peers.writes)
    not_taken = met.count(fate => fate is :busy | :forbidden | :dropped(_))
    expect Peers.changes == planned_changes[..Peers.writes - not_taken]
    if met.has(:forbidden) {
      expect run.exit_code == if met.all(fate => fate is :busy | :forbidden) { 3 } else { 4 }
    } else {
      expect run.exit_code == 0 and Peers.rules == new_rules()
    }
  })
}
