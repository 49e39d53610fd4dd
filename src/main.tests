// These tests run the real main against a fake firewall, on a simulated network and clock.
import json
import tasks
import server/scenarios {
  CommandResult, FakeResponse, Peers, peer_address, run_command, set_peer, start_command, wait,
  write_file,
}
import ./examples { rule, to_port }
import ./policy { Rule }
import ./tests/fake_firewall {
  AskedSeconds, Edit, Etags, FakeFirewall, Fates, arrange, retry_after,
}
import ./tests/lists {
  StepNumber, admin, after_move, before_move, block, ftp, halfway_through_move, incident,
  move_changes, move_lines, new_rules, old_rules, open_ssh, open_web, plan_text, planned_changes,
  samples, ssh, web,
}
import ./tests/messages {
  done_text, long_wait_text, partway_text, refusal, room_text, stopped_partway,
}

with scenarios, Peers = FakeFirewall { rules: old_rules() }

// ## Setting up a run

// FIREWALL_URL isn't set.
pub fn without_firewall(story: fn()) { scenarios.run(main, autostart: false, story) }

// The files and the firewall hold the mixed change in lists.tests, and there are no ETags.
pub fn with_firewall(story: fn()) {
  variables: [Str] = ["FIREWALL_URL={peer_address("firewall")}", "FIREWALL_TOKEN=placeholder-token"]
  scenarios.run(main, autostart: false, settings: variables, () => {
    write_file("rules.json", json.encode(new_rules()))
    write_file("samples.json", json.encode(samples()))
    story()
  })
}

pub fn start_from_ftp_ssh_web(desired: [Rule]) {
  Peers.rules = before_move()
  Peers.watched = [admin()]
  Peers.kept = [:allow]
  write_file("rules.json", json.encode(desired))
  write_file("samples.json", json.encode([admin()]))
}

// The change moves web to the top in four steps, and ETags are strong.
pub fn with_move(story: fn()) {
  with_firewall(() => {
    Peers.etags = :strong
    start_from_ftp_ssh_web(after_move())
    story()
  })
}

// The same, with the list before the move in base.json.
pub fn with_base(story: fn()) {
  with_move(() => {
    write_file("base.json", json.encode(before_move()))
    story()
  })
}

// ## Running the command

// Most tests have no ETags, since If-Match would hide a step that's sent at the wrong time.
pub fn command(options: Str = "") -> Text {
  consent = if Peers.etags == :strong { "" } else { "--allow-no-etag" }
  "rules.json samples.json {consent} {options}"
}

pub fn reorder(options: Str = "") -> CommandResult { run_command(command(options)) }

pub const tied_command = "rules.json samples.json --base base.json"

pub fn reorder_from_base(options: Str = "") -> CommandResult {
  reorder("--base base.json {options}")
}

// Runs the command, and expects it to end within a moment of `time`.
pub fn reorder_for(time: Duration, options: Str) -> CommandResult {
  began = Clock.now()
  process = start_command(command(options))
  exit_code = process.wait_for_exit(time + 300ms) else panic("the run is still going")
  expect Clock.now() - began >= time
  CommandResult { exit_code, stdout: process.stdout(), stderr: process.stderr() }
}

type Tenths = Int where 1 <= it <= 150

// This allows for a call's time on the simulated network.
const latency = 50ms

// ## Planning

test "a dry run prints the plan, and changes nothing" {
  with_firewall(() => {
    expect reorder("--dry-run")
      == CommandResult { stdout: plan_text + "This was a dry run, so nothing was changed.\n" }
    expect Peers.changes.is_empty()
  })
}

test "if no safe plan is found, nothing is changed" {
  with_firewall(() => {
    Peers.max_rules = 4
    write_file("rules.json", json.encode([web(), block(), ssh(), ftp()]))
    expect reorder() == refusal(1, "no safe plan was found within the firewall's limit of 4 rules")

    write_file("rules.json", json.encode(new_rules() + [ftp()]))
    expect reorder() == refusal(1, "the file has 5 rules, and the firewall holds at most 4")
    expect Peers.rules == old_rules()
  })
}

// ## Changing the list

test "it takes the steps that it prints, and a second run has nothing to do" {
  with_firewall(() => {
    Peers.etags = each(Etags.all)
    expect reorder() == CommandResult { stdout: plan_text + done_text }
    expect Peers.rules == new_rules() and Peers.changes == planned_changes

    expect reorder() == CommandResult { stdout: "Planned 0 steps.\n" + done_text }
    expect Peers.changes == planned_changes
  })
}

test "in a full firewall it makes room first, and says that only the samples are protected" {
  with_firewall(() => {
    Peers.max_rules = 4
    run = reorder()
    expect run.exit_code == 0 and run.stdout.contains("only the samples are protected")
    expect Peers.rules == new_rules() and Peers.changes[0] == "remove 4 ftp"
  })
}

test "a refused step stops the run, which says whether anything had changed" {
  with_firewall(() => {
    reason = `the firewall refused the step: status 403, "not permitted"`
    Peers.refused_name = "reorder-tmp-1"
    expect reorder().stderr == refusal(3, reason).stderr and Peers.changes.is_empty()

    Peers.refused_name = "web"
    run = reorder()
    expect run.exit_code == 4 and run.stderr.contains("{reason}. The list may be partly changed.")

    Peers.refused_name = none
    expect reorder().exit_code == 0 and Peers.changes == planned_changes
  })
}

// ## A time limit

test "the time limit is a time of more than 0s, and is judged before FIREWALL_URL is looked for" {
  without_firewall(() => {
    write_file("rules.json", json.encode([open_ssh()]))
    write_file("samples.json", json.encode([admin()]))
    write_file("base.json", "[]")
    (arguments, complaint) = each(
      ("{tied_command} --dry-run --time-limit 10m", "FIREWALL_URL"),
      ("rules.json samples.json --time-limit 1us", "FIREWALL_URL"),
      ("rules.json samples.json --time-limit 0s", "more than 0s"),
      ("rules.json samples.json --time-limit soon", "--time-limit"),
      ("--export --time-limit 10m", "--export"),
    )
    run = run_command(arguments)
    expect run.exit_code == 2 and run.stdout == "" and run.stderr.contains(complaint)
  })
}

test "a wait that fits in the time limit changes nothing that the run does or prints" {
  with_move(() => {
    runs = ["", "--time-limit 10s"].map(option => {
      Peers.make_edit(Edit { rules: before_move() })
      Peers.mishaps[Peers.writes + 1] = :answer_only(retry_after(1, status: 429))
      reorder(option)
    })

    expect runs[0] == runs[1] and runs[1].exit_code == 0
    expect runs[1].stdout.count(move_lines[1]) == 2 and Peers.rules == after_move()
  })
}

fn overtime_text(left: Duration) -> Text {
  "The step has no ETag and may still land, so the run waits up to {left} more, "
    + "despite --time-limit.\n"
}

test "with no ETag, the time limit lets a slow step show, and no other is printed or sent" {
  with_base(() => {
    Peers.etags = :absent
    step = each(0..4)
    Peers.mishaps[step] = :answer_then_land(FakeResponse { status: 202 }, 5s)
    run = reorder("--time-limit 2s {each("", "--base base.json")}")
    expect Peers.changes == move_changes[..=step] and Peers.writes == step + 1

    printed = "Planned 4 steps.\n" + move_lines[..=step].join("")
    left = (3 - step).with_noun("step", "steps")
    expect run
      == if step == 3 {
        CommandResult { stdout: printed + done_text }
      } else {
        stderr = "reorder: the --time-limit is up, with {left} to go. {partway_text}"
        CommandResult { exit_code: 4, stdout: printed + overtime_text(58100ms), stderr }
      }
  })
}

test "a first read that's never answered, or is still being tried, ends when the time is up" {
  with_move(() => {
    (response, limit) = each<(scenarios.PeerResponse, Duration)>(
      (:stall, 2s),
      (:stall, 25s),
      (:status(500), 1s),
      (:down, 1s),
    )
    set_peer("firewall", response)
    run = reorder_for(limit, "--time-limit {limit} {each("", "--dry-run")}")
    expect run.exit_code == 3 and run.stdout == ""
    expect run.stderr.ends_with(refusal(3, "the --time-limit is up").stderr)
  })
}

test "the first read waits as it's asked to, until a wait would end after the time limit" {
  with_move(() => {
    (seconds, reads) = each((4, 3), (11, 1), (3600, 1))
    status = each(429, 503)
    for number in 0..6 { Peers.read_errors[number] = retry_after(seconds, status) }
    expect reorder_for(1s * seconds * (reads - 1), "--time-limit 10s")
      == refusal(3, long_wait_text(seconds))
    expect Peers.reads == reads
  })
}

test "a first read that gives up by itself doesn't blame the time limit" {
  with_move(() => {
    (error, limit) = each(
      (FakeResponse { status: 401 }, 1s),
      (FakeResponse { status: 500 }, 4s),
      (retry_after(120, status: 429), 10m),
    )
    for number in 0..12 { Peers.read_errors[number] = error }
    run = reorder("--time-limit {limit}")
    wait(120s)
    expect run == reorder() and run.exit_code == 3
  })
}

// ## A time limit, once a step has been sent

test "a step's wait that won't fit stops the run at once, and the same command finishes" {
  with_base(() => {
    Peers.mishaps[2] = :answer_only(retry_after(3600, status: 429))
    expect reorder_for(0s, "--base base.json --time-limit 10m") == CommandResult {
      exit_code: 4,
      stdout: "Planned 4 steps.\n" + move_lines[..3].join(""),
      stderr: stopped_partway(long_wait_text(3600), 2),
    }

    expect Peers.rules == halfway_through_move()

    wait(1h)
    expect reorder_from_base("--time-limit 10m")
      == CommandResult { stdout: "Planned 2 steps.\n" + move_lines[2..].join("") + done_text }
  })
}

test "a first step that's always turned away is sent while its waits fit, and changes nothing" {
  with_move(() => {
    Peers.etags = each(:strong, :absent)
    for write in 0..10 {
      Peers.mishaps[write] = :answer_only(retry_after(2, status: 429))
    }

    run = reorder_for(2s, "--time-limit 3s")
    expect run.exit_code == 3 and Peers.writes == 2
    expect run.stderr == refusal(3, "{long_wait_text(2)}, with 4 steps to go").stderr
  })
}

test "the run's own pause isn't blamed on the firewall, and lasts until the time is up" {
  with_move(() => {
    for write in 0..10 {
      Peers.mishaps[write] = :answer_only(FakeResponse { status: 412 })
    }

    expect reorder_for(1500ms, "--time-limit 1500ms").stderr
      == refusal(3, "the --time-limit is up, with 4 steps to go").stderr
  })
}

test "a first step that may still land is exit 4, and its ETag makes it safe to run again at once" {
  with_move(() => {
    (response, time) = each(
      (FakeResponse { status: 504 }, 2s),
      (FakeResponse { status: 202 }, 2s),
      (FakeResponse { status: 204, delay_ms: 8000 }, 2s),
      (retry_after(5, status: 503), 0s),
    )
    Peers.mishaps[0] = :answer_then_land(response, 6s)
    run = reorder_for(time, "--time-limit 2s")
    reason = if time == 0s { long_wait_text(5) } else { "the --time-limit is up" }
    expect run.exit_code == 4 and run.stderr.ends_with(stopped_partway(reason, 4))

    Peers.quiet_until = Clock.now()
    expect reorder().exit_code == 0
    wait(6s)
    Peers.land_late_write()
    expect Peers.changes == move_changes
  })
}

test "a reread ends at the time limit too, and an accepted step isn't one to go" {
  with_move(() => {
    step = each(0..4)
    (response, time, reason) = each(
      (retry_after(3600, status: 429), 0s, long_wait_text(3600)),
      (FakeResponse { status: 500, delay_ms: 60_000 }, 2s, "the --time-limit is up"),
      (FakeResponse { status: 500 }, 2s, "the --time-limit is up"),
    )
    for number in step + 1..20 { Peers.read_errors[number] = response }
    run = reorder_for(time, "--time-limit 2s")
    expect run.exit_code == 4 and run.stderr == stopped_partway(reason, 3 - step)
    expect Peers.changes == move_changes[..=step]
  })
}

test "each try of the read after a refusal is judged by the time limit" {
  with_move(() => {
    tries = each(1..=6)
    Peers.mishaps[0] = :answer_only(FakeResponse { status: 412 })
    for number in 1..tries { Peers.read_errors[number] = FakeResponse { status: 500 } }
    Peers.read_errors[tries] = retry_after(3600, status: 429)
    expect reorder("--time-limit 10m").stderr
      == refusal(3, "{long_wait_text(3600)}, with 4 steps to go").stderr
  })
}

test "with no ETag, a removal that lands after the time is up can't make a rerun take out ssh" {
  with_move(() => {
    start_from_ftp_ssh_web([open_ssh(), open_web()])
    Peers.etags = each(:absent, :weak)
    Peers.mishaps[0] = :answer_then_land(
      each(
        FakeResponse { status: 504 },
        FakeResponse { status: 202 },
        FakeResponse { status: 204, delay_ms: 8000 },
        retry_after(5, status: 503),
      ),
      each(10s, 59s),
    )
    _ = reorder("--time-limit 2s")
    expect reorder().exit_code == 0
    wait(60s)
    Peers.land_late_write()
    expect Peers.rules == [open_ssh(), open_web()] and Peers.writes == 1
  })
}

test "with no ETag, the run outlasts its limit just until the step can't land, and says how long" {
  with_move(() => {
    Peers.etags = :absent
    (response, time, rereading) = each(
      (FakeResponse { status: 504 }, 20s, "for up to 20s"),
      (retry_after(3600, status: 503), 3620s, "in 3600s, for up to 20s"),
      (FakeResponse { status: 504, delay_ms: 60_000 }, 30s, "for up to 28.1s"),
    )
    step = each(1, 3)
    Peers.mishaps[step] = :answer_only(response)
    run = reorder_for(time, "--time-limit 2s --settle 20s")
    expect run.exit_code == 4 and Peers.writes == step + 1
    expect run.stderr.ends_with(stopped_partway("the --time-limit is up", 4 - step))
    expect run.stdout.contains("Rereading the list {rereading}.\n")
    expect run.stdout.contains(overtime_text(time - 1900ms)) == (step < 3)
  })
}

test "if someone else finishes the job while a step is waited for, the time limit gives exit 0" {
  with_base(() => {
    Peers.etags = each(:strong, :absent)
    Peers.mishaps[0] = :edit_after(Edit { rules: after_move() })
    run = reorder("--time-limit 2s {each("", "--base base.json")}")
    expect run.exit_code == 0 and run.stdout.ends_with(done_text) and Peers.writes == 1
  })
}

test "a list that matched gives exit 0 though later reads fail, but not once it has changed" {
  with_move(() => {
    Peers.mishaps[0] = :edit_after(Edit { rules: after_move() })
    process = start_command(command("--time-limit 10s"))
    wait(1s)
    is_changed = each(false, true)
    if is_changed {
      if each(true, false) {
        Peers.rules.push(incident())
      } else {
        Peers.make_edit(Edit { default: :allow })
      }
    } else {
      Peers.read_errors[Peers.reads] = retry_after(3600, status: 429)
    }

    expect process.wait_for_exit(10s) == if is_changed { 4 } else { 0 }
  })
}

test "a list that matched isn't trusted if a step with no ETag may have landed on it since" {
  with_move(() => {
    Peers.etags = :absent
    Peers.mishaps[0] = :answer_only(FakeResponse { status: 504 })
    process = start_command(command("--time-limit 2s"))
    wait(1s)
    Peers.make_edit(Edit { rules: after_move() })
    wait(5s)
    Peers.read_errors[Peers.reads] = retry_after(3600, status: 429)
    expect process.wait_for_exit(1m) == 4
  })
}

// ## A time limit, when things go wrong

test "whatever the replies and the limit, no step is late, and only being stopped changes the run" (
  fates: Fates,
  tenths: Tenths,
  has_etags: Bool,
  has_base: Bool,
) {
  with_base(() => {
    Peers.etags = if has_etags { :strong } else { :absent }
    options = if has_base { "--settle 5s --base base.json" } else { "--settle 5s" }
    arrange(fates)
    unlimited = reorder(options)
    wait(5s)
    Peers.land_late_write()
    all_changes = Peers.changes

    Peers.make_edit(Edit { rules: before_move() })
    Peers.changes = []
    Peers.writes = 0
    arrange(fates)
    limit = 100ms * tenths
    closes = Clock.now() + limit
    run = reorder("{options} --time-limit {limit}")
    expect Peers.last_write_at <= closes + latency
    expect Clock.now() <= closes + latency + if has_etags { 0s } else { 6s }
    if not run.stderr.contains("--time-limit") {
      expect run == unlimited and Peers.changes == all_changes
      return
    }

    met = fates.first_items(Peers.writes)
    is_unchanged = met.size == Peers.writes and met.all(fate => fate is :busy)
    expect run.exit_code == 4 or (run.exit_code == 3 and is_unchanged)
    expect unlimited.stdout.starts_with(run.stdout.cut_text("The step has no ETag").0)

    // The rerun doesn't wait for a step that may be on its way.
    Peers.mishaps = Map()
    Peers.quiet_until = Clock.now()
    expect reorder(options).exit_code == 0
    wait(6s)
    Peers.land_late_write()
    expect Peers.changes == move_changes
  })
}

test "with a time limit, whatever fails, each step is taken once, and a second run finishes" {
  with_base(() => {
    first = simulate(() => reorder_from_base("--time-limit 3s"))
    if first.exit_code == 0 { expect Peers.rules == after_move() }
    if first.stderr.contains("Nothing was changed") { expect Peers.changes.is_empty() }
    expect reorder_from_base().exit_code == 0 and Peers.changes == move_changes
  })
}

test "a run that its time limit stops doesn't hinder another that's running beside it" {
  with_base(() => {
    set_peer("firewall", :slow(300ms))
    limits: [Str] = ["--time-limit {each(500, 1000, 2000)}ms", ""]
    runs = simulate(only: [], () => tasks.map(limits, limit => reorder_from_base(limit)))
    expect runs[0].stderr.contains("--time-limit") and runs[1].exit_code == 0
    expect Peers.changes == move_changes
  })
}

// ## Waiting past the time limit

const short_window = "--settle 2s --time-limit 1s"

// The plan's one step removes ftp. If it's taken twice, it removes ssh too.
fn with_one_removal(story: fn()) {
  with_firewall(() => {
    start_from_ftp_ssh_web([open_ssh()])
    Peers.rules = [ftp(), open_ssh()]
    story()
  })
}

test "with no ETag, a removal is waited for after its Retry-After, or if its call is cut off" {
  with_one_removal(() => {
    Peers.mishaps[0] = each(
      :answer_then_land(retry_after(3, status: 503), 4s),
      :answer_then_land(FakeResponse { status: 204, delay_ms: 5000 }, 5s),
    )
    expect reorder(short_window).exit_code == 0 and Peers.rules == [open_ssh()]
    expect reorder(short_window).exit_code == 0 and Peers.writes == 1
  })
}

test "a removal that never lands is given its Retry-After and settle time, unless it had an ETag" {
  with_one_removal(() => {
    (etags, time) = each((Etags.absent, 5s), (Etags.strong, 0s))
    Peers.etags = etags
    Peers.mishaps[0] = :answer_only(retry_after(3, status: 503))
    run = reorder_for(time, short_window)
    expect run.exit_code == 4 and run.stderr.contains("1 step to go") and Peers.writes == 1
  })
}

type SlowStatus = Int where it is 0 | 202 | 302 | 408 | 503 | 504
type ReplySeconds = Int where it is 0 | 1 | 5 | 9 | 30

// The step lands at some share of the time that it has, or never.
data SlowStep {
  number: StepNumber,
  status: SlowStatus,
  replies_after: ReplySeconds,
  asks_for: AskedSeconds,
  lands_at: Quarters?,
}

type Quarters = Int where 0 <= it <= 4

test "whatever its reply and the limit, a step with no ETag can't land once the run has ended" (
  step: SlowStep,
  tenths: Tenths,
  reread_asks_for: AskedSeconds?,
) {
  (limit, settle, delay) = (100ms * tenths + 50ms, 4s, 1s * step.replies_after)
  is_answered = delay < min(limit, 10s)
  asks = is_answered and step.status is not 0 | 202
  window =
    (if is_answered { delay } else { 10s }) + (if asks { 1s * step.asks_for } else { 0s }) + settle
  reply = FakeResponse {
    ..if asks { retry_after(step.asks_for, step.status) } else { FakeResponse {} },
    status: step.status,
    delay_ms: delay.ms(),
  }

  with_move(() => {
    Peers.etags = :absent
    Peers.mishaps[step.number] = if step.lands_at is some(quarters) {
      :answer_then_land(reply, window * quarters / 4)
    } else {
      :answer_only(reply)
    }

    if reread_asks_for is some(seconds) {
      Peers.read_errors[step.number + 1] = retry_after(seconds, status: 429)
    }

    closes = Clock.now() + limit
    process = start_command(command("--settle {settle} --time-limit {limit}"))
    exit_code = process.wait_for_exit(max(window, limit) + 1500ms) else panic("it's still going")
    expect Peers.last_write_at <= closes + latency
    if Peers.changes.size <= step.number {
      expect Clock.now() >= Peers.last_write_at + window - latency and exit_code == 4
    }

    // A step that lands in time is seen, unless the firewall won't be read until then.
    if step.lands_at is not none and 1s * (reread_asks_for else 0) < settle {
      expect Peers.changes.size > step.number and (exit_code == 0 or step.number < 3)
    }
  })
}

// ## Rules that differ only by name

test "a rerun reuses a temporary rule that's a copy of two rules, and needs no more room" {
  with_move(() => {
    desired = [open_ssh(), rule("web allow tcp any any 22"), rule("https allow tcp any any 443")]
    write_file("rules.json", json.encode(desired))
    Peers.rules = [open_ssh(), open_web()]
    Peers.max_rules = 4
    Peers.watched = [to_port(22), to_port(443)]
    Peers.kept = [:allow, :allow]
    done = each(1..=4)
    Peers.mishaps[done] = :answer_only(FakeResponse { status: 403 })
    stopped = reorder()
    expect stopped.exit_code == 4 and stopped.stdout.starts_with("Planned 5 steps.\ninsert")

    rerun = reorder()
    expect rerun.stdout.starts_with("Planned {(5 - done).with_noun("step", "steps")}.\n")
    expect rerun.exit_code == 0 and Peers.rules == desired
    expect not rerun.stdout.contains(room_text) and not rerun.stdout.contains("reorder-tmp-2")
  })
}
