// --time-limit. overtime.tests has the one wait that may outlast it.
import json
import tasks
import server/scenarios {
  CommandResult, FakeResponse, Peers, run_command, set_peer, start_command, wait, write_file,
}
import ../main {
  Tenths, command, latency, reorder, reorder_for, reorder_from_base, tied_command, with_base,
  with_move, without_firewall,
}
import ./fake_firewall { Edit, FakeFirewall, Fates, arrange, retry_after }
import ./lists {
  admin, after_move, before_move, halfway_through_move, incident, move_changes, move_lines,
  old_rules, open_ssh,
}
import ./messages { done_text, long_wait_text, refusal, stopped_partway }

with scenarios, Peers = FakeFirewall { rules: old_rules() }

// ## The option

test "the time limit is a time of more than 0s, and is judged before FIREWALL_URL is looked for" {
  without_firewall(() => {
    write_file("rules.json", json.encode([open_ssh()]))
    write_file("samples.json", json.encode([admin()]))
    write_file("base.json", "[]")
    (arguments, complaint) = each(
      ("{tied_command} --dry-run --time-limit 10m", "FIREWALL_URL"),
      ("rules.json samples.json --time-limit 1us", "FIREWALL_URL"),
      ("rules.json samples.json --time-limit 0s", "more than 0s"),
      ("rules.json samples.json --time-limit soon", "--time-limit"),
      ("--export --time-limit 10m", "--export"),
    )
    run = run_command(arguments)
    expect run.exit_code == 2 and run.stdout == "" and run.stderr.contains(complaint)
  })
}

test "a wait that fits in the time limit changes nothing that the run does or prints" {
  with_move(() => {
    runs = ["", "--time-limit 10s"].map(option => {
      Peers.make_edit(Edit { rules: before_move() })
      Peers.mishaps[Peers.writes + 1] = :answer_only(retry_after(1, status: 429))
      reorder(option)
    })

    expect runs[0] == runs[1] and runs[1].exit_code == 0
    expect runs[1].stdout.count(move_lines[1]) == 2 and Peers.rules == after_move()
  })
}

// ## The first read

test "a first read that's never answered, or is still being tried, ends when the time is up" {
  with_move(() => {
    (response, limit) = each<(scenarios.PeerResponse, Duration)>(
      (:stall, 2s),
      (:stall, 25s),
      (:status(500), 1s),
      (:down, 1s),
    )
    set_peer("firewall", response)
    run = reorder_for(limit, "--time-limit {limit} {each("", "--dry-run")}")
    expect run.exit_code == 3 and run.stdout == ""
    expect run.stderr.ends_with(refusal(3, "the --time-limit is up").stderr)
  })
}

test "the first read waits as it's asked to, until a wait would end after the time limit" {
  with_move(() => {
    (seconds, reads) = each((4, 3), (11, 1), (3600, 1))
    status = each(429, 503)
    for number in 0..6 { Peers.read_errors[number] = retry_after(seconds, status) }
    expect reorder_for(1s * seconds * (reads - 1), "--time-limit 10s")
      == refusal(3, long_wait_text(seconds))
    expect Peers.reads == reads
  })
}

test "a first read that gives up by itself doesn't blame the time limit" {
  with_move(() => {
    (error, limit) = each(
      (FakeResponse { status: 401 }, 1s),
      (FakeResponse { status: 500 }, 4s),
      (retry_after(120, status: 429), 10m),
    )
    for number in 0..12 { Peers.read_errors[number] = error }
    run = reorder("--time-limit {limit}")
    wait(120s)
    expect run == reorder() and run.exit_code == 3
  })
}

// ## A step and its rereads

test "a step's wait that won't fit stops the run at once, and the same command finishes" {
  with_base(() => {
    Peers.mishaps[2] = :answer_only(retry_after(3600, status: 429))
    expect reorder_for(0s, "--base base.json --time-limit 10m") == CommandResult {
      exit_code: 4,
      stdout: "Planned 4 steps.\n" + move_lines[..3].join(""),
      stderr: stopped_partway(long_wait_text(3600), 2),
    }

    expect Peers.rules == halfway_through_move()

    wait(1h)
    expect reorder_from_base("--time-limit 10m")
      == CommandResult { stdout: "Planned 2 steps.\n" + move_lines[2..].join("") + done_text }
  })
}

test "a first step that's always turned away is sent while its waits fit, and changes nothing" {
  with_move(() => {
    Peers.etags = each(:strong, :absent)
    for write in 0..10 {
      Peers.mishaps[write] = :answer_only(retry_after(2, status: 429))
    }

    run = reorder_for(2s, "--time-limit 3s")
    expect run.exit_code == 3 and Peers.writes == 2
    expect run.stderr == refusal(3, "{long_wait_text(2)}, with 4 steps to go").stderr
  })
}

test "the run's own pause isn't blamed on the firewall, and lasts until the time is up" {
  with_move(() => {
    for write in 0..10 {
      Peers.mishaps[write] = :answer_only(FakeResponse { status: 412 })
    }

    expect reorder_for(1500ms, "--time-limit 1500ms").stderr
      == refusal(3, "the --time-limit is up, with 4 steps to go").stderr
  })
}

test "a first step that may still land is exit 4, and its ETag makes it safe to run again at once" {
  with_move(() => {
    (response, time) = each(
      (FakeResponse { status: 504 }, 2s),
      (FakeResponse { status: 202 }, 2s),
      (FakeResponse { status: 204, delay_ms: 8000 }, 2s),
      (retry_after(5, status: 503), 0s),
    )
    Peers.mishaps[0] = :answer_then_land(response, 6s)
    run = reorder_for(time, "--time-limit 2s")
    reason = if time == 0s { long_wait_text(5) } else { "the --time-limit is up" }
    expect run.exit_code == 4 and run.stderr.ends_with(stopped_partway(reason, 4))

    Peers.quiet_until = Clock.now()
    expect reorder().exit_code == 0
    wait(6s)
    Peers.land_late_write()
    expect Peers.changes == move_changes
  })
}

test "a reread ends at the time limit too, and an accepted step isn't one to go" {
  with_move(() => {
    step = each(0..4)
    (response, time, reason) = each(
      (retry_after(3600, status: 429), 0s, long_wait_text(3600)),
      (FakeResponse { status: 500, delay_ms: 60_000 }, 2s, "the --time-limit is up"),
      (FakeResponse { status: 500 }, 2s, "the --time-limit is up"),
    )
    for number in step + 1..20 { Peers.read_errors[number] = response }
    run = reorder_for(time, "--time-limit 2s")
    expect run.exit_code == 4 and run.stderr == stopped_partway(reason, 3 - step)
    expect Peers.changes == move_changes[..=step]
  })
}

test "each try of the read after a refusal is judged by the time limit" {
  with_move(() => {
    tries = each(1..=6)
    Peers.mishaps[0] = :answer_only(FakeResponse { status: 412 })
    for number in 1..tries { Peers.read_errors[number] = FakeResponse { status: 500 } }
    Peers.read_errors[tries] = retry_after(3600, status: 429)
    expect reorder("--time-limit 10m").stderr
      == refusal(3, "{long_wait_text(3600)}, with 4 steps to go").stderr
  })
}

// ## Someone else finishes the job

test "if someone else finishes the job while a step is waited for, the time limit gives exit 0" {
  with_base(() => {
    Peers.etags = each(:strong, :absent)
    Peers.mishaps[0] = :edit_after(Edit { rules: after_move() })
    run = reorder("--time-limit 2s {each("", "--base base.json")}")
    expect run.exit_code == 0 and run.stdout.ends_with(done_text) and Peers.writes == 1
  })
}

test "a list that matched gives exit 0 though later reads fail, but not once it has changed" {
  with_move(() => {
    Peers.mishaps[0] = :edit_after(Edit { rules: after_move() })
    process = start_command(command("--time-limit 10s"))
    wait(1s)
    is_changed = each(false, true)
    if is_changed {
      if each(true, false) {
        Peers.rules.push(incident())
      } else {
        Peers.make_edit(Edit { default: :allow })
      }
    } else {
      Peers.read_errors[Peers.reads] = retry_after(3600, status: 429)
    }

    expect process.wait_for_exit(10s) == if is_changed { 4 } else { 0 }
  })
}

// ## Any failures

test "whatever the replies and the limit, no step is late, and only being stopped changes the run" (
  fates: Fates,
  tenths: Tenths,
  has_etags: Bool,
  has_base: Bool,
) {
  with_base(() => {
    Peers.etags = if has_etags { :strong } else { :absent }
    options = if has_base { "--settle 5s --base base.json" } else { "--settle 5s" }
    arrange(fates)
    unlimited = reorder(options)
    wait(5s)
    Peers.land_late_write()
    all_changes = Peers.changes

    Peers.make_edit(Edit { rules: before_move() })
    Peers.changes = []
    Peers.writes = 0
    arrange(fates)
    limit = 100ms * tenths
    closes = Clock.now() + limit
    run = reorder("{options} --time-limit {limit}")
    expect Peers.last_write_at <= closes + latency
    expect Clock.now() <= closes + latency + if has_etags { 0s } else { 6s }
    if not run.stderr.contains("--time-limit") {
      expect run == unlimited and Peers.changes == all_changes
      return
    }

    met = fates.first_items(Peers.writes)
    is_unchanged = met.size == Peers.writes and met.all(fate => fate is :busy)
    expect run.exit_code == 4 or (run.exit_code == 3 and is_unchanged)
    expect unlimited.stdout.starts_with(run.stdout.cut_text("The step has no ETag").0)

    // The rerun doesn't wait for a step that may be on its way.
    Peers.mishaps = Map()
    Peers.quiet_until = Clock.now()
    expect reorder(options).exit_code == 0
    wait(6s)
    Peers.land_late_write()
    expect Peers.changes == move_changes
  })
}

test "with a time limit, whatever fails, each step is taken once, and a second run finishes" {
  with_base(() => {
    first = simulate(() => reorder_from_base("--time-limit 3s"))
    if first.exit_code == 0 { expect Peers.rules == after_move() }
    if first.stderr.contains("Nothing was changed") { expect Peers.changes.is_empty() }
    expect reorder_from_base().exit_code == 0 and Peers.changes == move_changes
  })
}

test "a run that its time limit stops doesn't hinder another that's running beside it" {
  with_base(() => {
    set_peer("firewall", :slow(300ms))
    limits: [Str] = ["--time-limit {each(500, 1000, 2000)}ms", ""]
    runs = simulate(only: [], () => tasks.map(limits, limit => reorder_from_base(limit)))
    expect runs[0].stderr.contains("--time-limit") and runs[1].exit_code == 0
    expect Peers.changes == move_changes
  })
}
