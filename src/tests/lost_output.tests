// A run whose standard output is closed.
import server/scenarios { Behavior, FakeResponse, Peers, set_peer_behavior, start_command, wait }
import ../main { command, with_firewall }
import ./fake_firewall { FakeFirewall }
import ./lists { old_rules, planned_changes }

with scenarios, Peers = FakeFirewall { rules: old_rules() }

test "a plan that can't be printed is a failure, even in a dry run" {
  with_firewall(() => {
    process = start_command(command(each("", "--dry-run")))
    process.close_output()
    expect process.wait_for_exit(1m) == 3 and Peers.writes == 0
    expect process.stderr().contains("output was lost")
  })
}

test "a closed pipe doesn't end the run while a step may still land" {
  with_firewall(() => {
    set_peer_behavior("firewall", Behavior { path: "/rules/5", response: :stall })
    process = start_command(command())
    wait(1s)
    process.close_output()
    expect process.wait_for_exit(1m) is none
    expect process.wait_for_exit(1m) == 4
  })
}

test "once its output is lost it sends no step, and the exit code is true" {
  with_firewall(() => {
    last = each(0..6)
    Peers.mishaps[last] = :answer_then_land(FakeResponse { status: 504 }, 5s)
    process = start_command(command())
    wait(2s)
    process.close_output()
    expect process.wait_for_exit(1m) == if last == 5 { 0 } else { 4 }
    expect Peers.changes == planned_changes[..last + 1]
  })
}
