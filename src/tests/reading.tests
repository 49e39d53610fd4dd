// How often a read is tried, and what a run does if it can't read the list.
import server/scenarios {
  Behavior, FakeResponse, Peers, set_peer, set_peer_behavior, start_command, wait,
}
import ../main { command, reorder, with_firewall }
import ./fake_firewall { FakeFirewall, retry_after }
import ./lists { old_rules }

with scenarios, Peers = FakeFirewall { rules: old_rules() }

// ## The first read

test "a read is tried six times" {
  with_firewall(() => {
    (failures, exit_code) = each((5, 0), (6, 3))
    for number in 0..failures { Peers.read_errors[number] = FakeResponse { status: 500 } }
    expect reorder().exit_code == exit_code
  })
}

test "a list that can't be read or understood is left alone" {
  with_firewall(() => {
    set_peer("firewall", each(:status(401), :status(500), :down, :stall))
    run = reorder()
    expect run.exit_code == 3 and run.stdout == "" and run.stderr.contains("can't read the list")

    set_peer_behavior("firewall", Behavior { body: `{"default":"deny","rules":[],"next":"/2"}` })
    expect reorder().exit_code == 3 and Peers.rules == old_rules()
  })
}

// ## Reading again after a step

test "the read that judges a step is tried six times, unless that's no use" {
  with_firewall(() => {
    (error, failures, exit_code) = each(
      (FakeResponse { status: 500 }, 5, 0),
      (FakeResponse { status: 500 }, 6, 3),
      (retry_after(120, status: 429), 5, 0),
      (retry_after(120, status: 429), 6, 3),
      (FakeResponse { status: 401 }, 1, 3),
    )
    Peers.mishaps[0] = :answer_only(FakeResponse { status: 412 })
    for number in 1..=failures { Peers.read_errors[number] = error }
    expect start_command(command()).wait_for_exit(11m) == exit_code
  })
}

test "a firewall that keeps refusing reads ends the run, once the settle time is up" {
  with_firewall(() => {
    seconds = each(0, 1, 120)
    for number in 1..1000 {
      Peers.read_errors[number] = retry_after(seconds, status: 429)
    }

    process = start_command(command())
    expect process.wait_for_exit(59s) is none
    expect process.wait_for_exit(12m) == 4 and Peers.writes == 1
    expect process.stderr().contains("can't read the list")
  })
}

test "if the list can't be reread, the run waits out its last call and stops" {
  with_firewall(() => {
    Peers.mishaps[2] = :answer_only(FakeResponse { status: 0 })
    process = start_command(command())
    wait(5s)
    set_peer("firewall", :status(401))
    expect process.wait_for_exit(50s) is none
    expect process.wait_for_exit(1m) == 4 and Peers.writes == 3
  })
}
