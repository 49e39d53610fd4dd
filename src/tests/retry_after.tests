// The firewall is left alone for as long as it asks. time_limit.tests has the waits that don't fit.
import time
import server/scenarios { CommandResult, FakeResponse, Peers, start_command, wait }
import ../main { command, reorder, reorder_for, start_from_ftp_ssh_web, with_firewall, with_move }
import ./fake_firewall { AskedSeconds, Edit, FakeFirewall, retry_after }
import ./lists { before_move, move_changes, old_rules, open_ssh, open_web, planned_changes }

with scenarios, Peers = FakeFirewall { rules: old_rules() }

// ## A wait in seconds

test "the first read obeys a short Retry-After, whatever its status" {
  with_firewall(() => {
    Peers.read_errors[0] = retry_after(5, status: each(408, 429, 500, 502, 503, 504))
    expect reorder().exit_code == 0
  })
}

test "a long Retry-After on the first read ends the run at once" {
  with_firewall(() => {
    Peers.read_errors[0] = retry_after(120, status: 429)
    expect start_command(command()).wait_for_exit(1s) == 3 and Peers.reads == 1
  })
}

test "it waits as long as the firewall asks, and says so" {
  with_firewall(() => {
    Peers.mishaps[0] = each(
      :answer_only(retry_after(90, status: 429)),
      :answer_only(retry_after(90, status: 503)),
      :answer_then_land(retry_after(90, status: 503), 0s),
    )
    began = Clock.now()
    run = reorder()
    expect run.exit_code == 0 and Clock.now() - began >= 90s
    expect run.stdout.contains("Rereading the list in {90s}")
  })
}

test "a read's Retry-After is announced and waited out, even past the settle time" {
  with_firewall(() => {
    start_from_ftp_ssh_web([open_ssh(), open_web()])
    Peers.etags = :strong
    Peers.read_errors[1] = retry_after(120, status: 429)
    process = start_command("rules.json samples.json --settle 4s")
    wait(119s)
    expect Peers.reads == 2 and process.stdout().contains("Rereading the list in {120s}.")
    expect process.wait_for_exit(2s) == 0 and Peers.reads == 3 and Peers.writes == 1
  })
}

test "whatever a step's reply, a reread's wait of over a minute is announced as it begins" {
  with_firewall(() => {
    if each(none, 412, 504) is some(status) {
      Peers.mishaps[0] = :answer_only(FakeResponse { status })
    }

    seconds = each(61, 3600)
    Peers.read_errors[1] = retry_after(seconds, status: each(403, 429, 503))
    process = start_command(command("--settle {each("4s", "2h")}"))
    wait(2s)
    expect process.stdout().ends_with("Rereading the list in {1s * seconds}.\n")
    expect process.wait_for_exit(3h) == 0 and Peers.changes == planned_changes
  })
}

test "a Retry-After of over a day is waited out in full" {
  with_firewall(() => {
    answer = retry_after(200_000, status: each(429, 503))
    if each(true, false) {
      Peers.read_errors[1] = answer
    } else {
      Peers.mishaps[0] = :answer_only(answer)
    }

    expect start_command(command()).wait_for_exit(60h) == 0
  })
}

type ErrorStatus = Int where it is 302 | 403 | 408 | 409 | 412 | 429 | 500 | 502 | 503 | 504
type CallNumber = Int where 0 <= it <= 9
data Rebuff { call: CallNumber, status: ErrorStatus, seconds: AskedSeconds }
type Rebuffs = List<Rebuff> where it.size < 6  // Six reads in a row could end the run.

// The fake tests the time of each call.
test "whichever calls get a Retry-After, none is made until it's up" (
  of_reads: Rebuffs,
  of_steps: Rebuffs,
) {
  with_firewall(() => {
    for one in of_reads {
      Peers.read_errors[one.call] = retry_after(one.seconds, one.status)
    }

    for one in of_steps {
      Peers.mishaps[one.call] = :answer_only(retry_after(one.seconds, one.status))
    }

    exit_code = start_command(command("--settle 4s")).wait_for_exit(1000h)
    may_stop = Peers.read_errors.has(0)
      or of_steps.any(one => one.status == 403)
      or of_reads.any(one => one.seconds == 0 and one.status is 302 | 403 | 409 | 412)
    expect exit_code == 0 or (may_stop and exit_code is some(3 | 4))
    expect Peers.changes == planned_changes[..Peers.changes.size]
  })
}

// ## A date, on the firewall's own clock

// Asks for a wait by a date, on a clock that's `ahead` of ours. It's for a call that comes at once.
fn retry_at_date(seconds: Int, ahead: Duration, status: Int = 429) -> FakeResponse {
  date = Clock.now() + ahead
  FakeResponse {
    status,
    headers: [
      ("date", time.format_http(date)),
      ("retry-after", time.format_http(date + 1s * seconds)),
    ],
  }
}

test "a step waits for a date on a clock that's behind, and for a second after Retry-After: 0" {
  with_move(() => {
    (answer, asked) = each((retry_at_date(5, ahead: -10s), 5s), (retry_after(0, status: 429), 1s))
    Peers.mishaps[1] = :answer_only(answer)
    expect reorder_for(asked, "").exit_code == 0 and Peers.changes == move_changes
  })
}

test "dates on a clock that's an hour ahead don't use up the time limit" {
  with_move(() => {
    Peers.read_errors[0] = retry_at_date(2, ahead: 1h)
    Peers.mishaps[1] = :answer_only(retry_at_date(2, ahead: 1h))
    process = start_command(command("--time-limit 10m"))
    wait(1900ms)
    expect Peers.reads == 1 and Peers.writes == 0
    wait(2s)
    expect Peers.reads == 3 and Peers.writes == 2
    expect process.wait_for_exit(500ms) == 0
  })
}

type WaitSeconds = Int where it is -5 | 0 | 1 | 5 | 30 | 61 | 3600
type Skew = Int where -400_000_000 <= it <= 400_000_000

test "on any clock, a date is the same as its seconds, and no wait is the same as no Retry-After" (
  status: ErrorStatus,
  seconds: WaitSeconds,
  skew: Skew,
  is_after_refusal: Bool,
  has_limit: Bool,
) {
  (is_of_step, call) = each((false, 0), (false, 1), (true, 1))  // the first read, a reread, a step
  with_move(() => {
    runs = ["plain", "seconds", "date"].map(form => {
      answer = match form {
        "date" => retry_at_date(seconds, ahead: 1s * skew, status)
        "plain" if seconds <= 0 => FakeResponse { status }
        else => retry_after(max(seconds, 0), status)
      }

      Peers.make_edit(Edit { rules: before_move() })
      Peers.mishaps = Map()
      Peers.read_errors = Map()
      if is_after_refusal {
        Peers.mishaps[Peers.writes] = :answer_only(FakeResponse { status: 412 })
      }

      if is_of_step {
        Peers.mishaps[Peers.writes + call] = :answer_only(answer)
      } else {
        Peers.read_errors[Peers.reads + call] = answer
      }

      began = Clock.now()
      process =
        start_command(command("--settle 4s {if has_limit { "--time-limit 10m" } else { "" }}"))
      exit_code = process.wait_for_exit(2h) else panic("the run is still going")
      took = Clock.now() - began
      wait(1h)
      (CommandResult { exit_code, stdout: process.stdout(), stderr: process.stderr() }, took)
    })

    for (run, took) in runs {
      expect run == runs[0].0
      expect (took - runs[0].1).abs() < 200ms  // A pause between reads has some jitter.
    }
  })
}

test "a date is counted by our clock if the reply has no valid Date" {
  with_move(() => {
    until = Clock.now().round_down(1s) + 5s
    dates: List<(Text, Text)> = each([], [("date", "")], [("date", "yesterday")])
    answer = FakeResponse {
      status: 429,
      headers: dates + [("retry-after", time.format_http(until))],
    }

    if each(true, false) {
      Peers.read_errors[each(0, 1)] = answer
    } else {
      Peers.mishaps[1] = :answer_only(answer)
    }

    expect reorder().exit_code == 0 and until <= Clock.now() <= until + 1100ms
  })
}
