// A step with no ETag is waited for even past --time-limit.
import server/scenarios { CommandResult, FakeResponse, Peers, start_command, wait }
import ../main {
  Tenths, command, latency, reorder, reorder_for, start_from_ftp_ssh_web, with_base, with_firewall,
  with_move,
}
import ./fake_firewall { AskedSeconds, Edit, Etags, FakeFirewall, retry_after }
import ./lists {
  StepNumber, after_move, ftp, move_changes, move_lines, old_rules, open_ssh, open_web,
}
import ./messages { done_text, partway_text, stopped_partway }

with scenarios, Peers = FakeFirewall { rules: old_rules() }

fn overtime_text(left: Duration) -> Text {
  "The step has no ETag and may still land, so the run waits up to {left} more, "
    + "despite --time-limit.\n"
}

test "with no ETag, the time limit lets a slow step show, and no other is printed or sent" {
  with_base(() => {
    Peers.etags = :absent
    step = each(0..4)
    Peers.mishaps[step] = :answer_then_land(FakeResponse { status: 202 }, 5s)
    run = reorder("--time-limit 2s {each("", "--base base.json")}")
    expect Peers.changes == move_changes[..=step] and Peers.writes == step + 1

    printed = "Planned 4 steps.\n" + move_lines[..=step].join("")
    left = (3 - step).with_noun("step", "steps")
    expect run
      == if step == 3 {
        CommandResult { stdout: printed + done_text }
      } else {
        stderr = "reorder: the --time-limit is up, with {left} to go. {partway_text}"
        CommandResult { exit_code: 4, stdout: printed + overtime_text(58100ms), stderr }
      }
  })
}

test "with no ETag, the run outlasts its limit just until the step can't land, and says how long" {
  with_move(() => {
    Peers.etags = :absent
    (response, time, rereading) = each(
      (FakeResponse { status: 504 }, 20s, "for up to 20s"),
      (retry_after(3600, status: 503), 3620s, "in 3600s, for up to 20s"),
      (FakeResponse { status: 504, delay_ms: 60_000 }, 30s, "for up to 28.1s"),
    )
    step = each(1, 3)
    Peers.mishaps[step] = :answer_only(response)
    run = reorder_for(time, "--time-limit 2s --settle 20s")
    expect run.exit_code == 4 and Peers.writes == step + 1
    expect run.stderr.ends_with(stopped_partway("the --time-limit is up", 4 - step))
    expect run.stdout.contains("Rereading the list {rereading}.\n")
    expect run.stdout.contains(overtime_text(time - 1900ms)) == (step < 3)
  })
}

test "with no ETag, a removal that lands after the time is up can't make a rerun take out ssh" {
  with_move(() => {
    start_from_ftp_ssh_web([open_ssh(), open_web()])
    Peers.etags = each(:absent, :weak)
    Peers.mishaps[0] = :answer_then_land(
      each(
        FakeResponse { status: 504 },
        FakeResponse { status: 202 },
        FakeResponse { status: 204, delay_ms: 8000 },
        retry_after(5, status: 503),
      ),
      each(10s, 59s),
    )
    _ = reorder("--time-limit 2s")
    expect reorder().exit_code == 0
    wait(60s)
    Peers.land_late_write()
    expect Peers.rules == [open_ssh(), open_web()] and Peers.writes == 1
  })
}

test "a list that matched isn't trusted if a step with no ETag may have landed on it since" {
  with_move(() => {
    Peers.etags = :absent
    Peers.mishaps[0] = :answer_only(FakeResponse { status: 504 })
    process = start_command(command("--time-limit 2s"))
    wait(1s)
    Peers.make_edit(Edit { rules: after_move() })
    wait(5s)
    Peers.read_errors[Peers.reads] = retry_after(3600, status: 429)
    expect process.wait_for_exit(1m) == 4
  })
}

const short_window = "--settle 2s --time-limit 1s"

// The plan's one step removes ftp. If it's taken twice, it removes ssh too.
fn with_one_removal(story: fn()) {
  with_firewall(() => {
    start_from_ftp_ssh_web([open_ssh()])
    Peers.rules = [ftp(), open_ssh()]
    story()
  })
}

test "with no ETag, a removal is waited for after its Retry-After, or if its call is cut off" {
  with_one_removal(() => {
    Peers.mishaps[0] = each(
      :answer_then_land(retry_after(3, status: 503), 4s),
      :answer_then_land(FakeResponse { status: 204, delay_ms: 5000 }, 5s),
    )
    expect reorder(short_window).exit_code == 0 and Peers.rules == [open_ssh()]
    expect reorder(short_window).exit_code == 0 and Peers.writes == 1
  })
}

test "a removal that never lands is given its Retry-After and settle time, unless it had an ETag" {
  with_one_removal(() => {
    (etags, time) = each((Etags.absent, 5s), (Etags.strong, 0s))
    Peers.etags = etags
    Peers.mishaps[0] = :answer_only(retry_after(3, status: 503))
    run = reorder_for(time, short_window)
    expect run.exit_code == 4 and run.stderr.contains("1 step to go") and Peers.writes == 1
  })
}

type SlowStatus = Int where it is 0 | 202 | 302 | 408 | 503 | 504
type ReplySeconds = Int where it is 0 | 1 | 5 | 9 | 30
type Quarters = Int where 0 <= it <= 4

// The step lands at some share of the time that it has, or never.
data SlowStep {
  number: StepNumber,
  status: SlowStatus,
  replies_after: ReplySeconds,
  asks_for: AskedSeconds,
  lands_at: Quarters?,
}

test "whatever its reply and the limit, a step with no ETag can't land once the run has ended" (
  step: SlowStep,
  tenths: Tenths,
  reread_asks_for: AskedSeconds?,
) {
  (limit, settle, delay) = (100ms * tenths + 50ms, 4s, 1s * step.replies_after)
  is_answered = delay < min(limit, 10s)
  asks = is_answered and step.status is not 0 | 202
  window =
    (if is_answered { delay } else { 10s }) + (if asks { 1s * step.asks_for } else { 0s }) + settle
  reply = FakeResponse {
    ..if asks { retry_after(step.asks_for, step.status) } else { FakeResponse {} },
    status: step.status,
    delay_ms: delay.ms(),
  }

  with_move(() => {
    Peers.etags = :absent
    Peers.mishaps[step.number] = if step.lands_at is some(quarters) {
      :answer_then_land(reply, window * quarters / 4)
    } else {
      :answer_only(reply)
    }

    if reread_asks_for is some(seconds) {
      Peers.read_errors[step.number + 1] = retry_after(seconds, status: 429)
    }

    closes = Clock.now() + limit
    process = start_command(command("--settle {settle} --time-limit {limit}"))
    exit_code = process.wait_for_exit(max(window, limit) + 1500ms) else panic("it's still going")
    expect Peers.last_write_at <= closes + latency
    if Peers.changes.size <= step.number {
      expect Clock.now() >= Peers.last_write_at + window - latency and exit_code == 4
    }

    // A step that lands in time is seen, unless the firewall won't be read until then.
    if step.lands_at is not none and 1s * (reread_asks_for else 0) < settle {
      expect Peers.changes.size > step.number and (exit_code == 0 or step.number < 3)
    }
  })
}
