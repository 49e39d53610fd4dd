// Reads the list back after a step, and waits for as long as that step may still change it.
import backoff
import error
import ./deadline { Deadline, TimeUp }
import ./firewall { Firewall, Listing, Outcome, max_tries_per_read }
import ./output
import ./policy { Rule }
import ./waiting { has_slept, has_waited, now, sleep }

const usual_wait = 1s
const first_pause = 250ms
const longest_pause = 15s
const longest_silent_wait = 1m

// A step whose call has ended. `expected` is the list that it should lead to.
pub data Attempt { expected: List<Rule>, sent_at: MonotonicTime, outcome: Outcome }

// The last read that didn't fail had these rules.
pub spec fn is_latest_list(rules: [Rule]) -> Bool {
  has_read(rules)
    and after Firewall.read(_, _, _) returned seen { seen.rules == rules or has_read(rules) }
}

spec fn has_read(rules: [Rule]) -> Bool {
  any Firewall.read(_, _, _) returned seen { seen.rules == rules }
}

spec fn is_each_wait_over() -> Bool {
  after Firewall.read(_, _, _) failed unread { has_slept(unread.wait) }
}

// Returns the list once the last call can no longer change it. Until then, `latest` is the last
// list that it has read. `lands_within` is how long the step may take to show, after any wait that
// its reply asked for.
pub fn read_back(
  api: Firewall,
  attempt: Attempt,
  lands_within: Duration,
  cutoff: Deadline,
  edit latest: Listing?,
) -> Listing {
  claim if succeeds { last Firewall.read returned result }
  claim if fails TimeUp(_) { cutoff.at is not none }
  claim if fails TimeUp(_) and old latest is none and latest is some(listing) {
    is_latest_list(listing.rules)
  }

  // No read is made until the waits that the step's reply and the earlier reads asked for are over.
  claim before Firewall.read(_, tries, _) { tries == 1 and is_each_wait_over() }
  claim before Firewall.read(_, _, _) {
    if attempt.outcome is :unknown(_, wait) | :not_now(_, some(wait)) { has_slept(wait) }
  }

  match attempt.outcome {
    :accepted => read_when_settled(api, attempt.expected, lands_within, cutoff, edit latest)
    :unknown(why, wait) => {
      cutoff.check(wait)
      delay = if wait > 0s { " in {wait}," } else { "" }
      output.note_by(
        cutoff,
        "The reply was lost ({why}). Rereading the list{delay} for up to {lands_within}.",
      )
      sleep(wait, cutoff)
      read_when_settled(api, attempt.expected, lands_within, cutoff, edit latest)
    }
    :not_now(why, asked_wait) => {
      cutoff.check(asked_wait else 0s)
      wait = asked_wait else usual_wait
      output.note_by(
        cutoff,
        "The firewall didn't take the step ({why}). Rereading the list in {wait}.",
      )
      sleep(wait, cutoff)
      read_patiently(api, cutoff)
    }
    :refused(why) => fail error.other("the firewall refused the step: {why}")
  }
}

// A change that isn't in the list yet may still be on its way, and it would hit the wrong rule if
// another went first. So this waits out the whole time unless it sees the change. It waits even if
// the list can't be read, so that no change is still on its way when the user runs it again.
fn read_when_settled(
  api: Firewall,
  expected: [Rule],
  lands_within: Duration,
  cutoff: Deadline,
  edit latest: Listing?,
) -> Listing {
  claim (succeeds and result.rules == expected) or has_waited(lands_within) or fails TimeUp(_)
  claim if fails TimeUp(_) { cutoff.at is not none }
  claim if fails TimeUp(_) and old latest is none and latest is some(listing) {
    is_latest_list(listing.rules)
  }

  settled_at = now() + lands_within
  var pause = first_pause
  while now() < settled_at {
    invariant is_each_wait_over()
    invariant if old latest is none and latest is some(listing) { is_latest_list(listing.rules) }

    var asked_wait = 0s
    seen: Listing? = api.read(tries: 1, cutoff) catch e {
      cutoff.check(e.wait)
      asked_wait = e.wait
      none
    }

    if seen is some(listing) and listing.rules == expected { return listing }
    if seen is not none { latest = seen }
    wait_to_reread(max(asked_wait, min(pause, settled_at - now())), cutoff)
    pause = min(pause * 2, longest_pause)
  }

  read_patiently(api, cutoff)
}

// Between tries, this waits for as long as the firewall asks.
fn read_patiently(api: Firewall, cutoff: Deadline) -> Listing {
  claim every Firewall.read(_, _, _) returned seen { succeeds and seen == result }
  claim if fails TimeUp(_) { cutoff.at is not none }

  var pauses = backoff.Backoff.new()
  for _ in 1..max_tries_per_read {
    invariant is_each_wait_over() and Firewall.read never returned _

    return api.read(tries: 1, cutoff) catch e {
      cutoff.check(e.wait)
      if not e.is_worth_retrying { fail e }
      wait_to_reread(max(e.wait, pauses.next_delay()), cutoff)
      continue
    }
  }

  api.read(tries: 1, cutoff) catch e {
    cutoff.check(e.wait)
    fail e
  }
}

fn wait_to_reread(wait: Duration, cutoff: Deadline) {
  if wait > longest_silent_wait {
    output.note_by(cutoff, "The firewall asked to be left alone. Rereading the list in {wait}.")
  }

  sleep(wait, cutoff)
}
