// The hosted firewall's HTTP interface, which README.md describes.
import json { Json }
import system
import tasks
import time
import web { Http }
import ./deadline { Deadline }
import ./policy { Action, Rule }
import ./safety { Step }

pub const max_tries_per_read = 6
pub const longest_call = 10s

pub type Firewall { api: web.Client }

// A weak tag never satisfies If-Match, and a blank one or * doesn't name any one list.
pub type StrongEtag = Text
  where not it.is_blank() and it != "*" and not it.starts_with("W/") and not it.starts_with("w/")

// The firewall's list at one moment.
pub data Listing { rules: List<Rule>, default: Action, max_rules: Size?, etag: StrongEtag? = none }

Listing is Json { skip etag }

pub fn from_env() -> Firewall {
  Firewall { api: web.from_env(url: "FIREWALL_URL", bearer: "FIREWALL_TOKEN") }
}

// A read that failed. `wait` is how long to leave the firewall alone.
pub data Unread { reason: LogLine, wait: Duration = 0s, is_worth_retrying: Bool = false }

pub Unread is Shown {
  fn text(self) -> LogLine { @reason }
}

pub fn Firewall.read(self, tries: Int, cutoff: Deadline) -> Listing {
  call = web.Request {
    headers: [("cache-control", "no-cache")],
    max_body: system.no_limit,
    truncate_body: true,
  }

  sent = @fetch(call, tries, cutoff)
  wait = asked_wait(sent)
  is_worth_retrying = wait is not none or web.verdict(call, sent) is :retry(_) | :busy(_)
  response = sent.require_success(call) catch e {
    fail Unread { reason: "can't read the list: {e}", wait: wait else 0s, is_worth_retrying }
  }

  // An unknown field might narrow a rule or point to more rules, and then no check could be
  // trusted.
  listing = json.decode_strict<Listing>(response.full_body()) catch e {
    fail Unread { reason: "the firewall's list isn't in the expected form: {e}" }
  }

  tag = response.header("etag") else return listing
  Listing { ..listing, etag: StrongEtag.of(tag) }
}

// Between tries, the HTTP client obeys a short Retry-After in silence, and gives up at a long one.
// It's canceled rather than given the cutoff, since it would then give up early with no sign that
// the time limit was why.
fn Firewall.fetch(self, call: web.Request, tries: Int, cutoff: Deadline) -> web.SendResult {
  retry = web.Retry { max_attempts: tries, statuses: [408, 429, 500, 502, 503, 504] }
  var asks_too_much: web.SendResult? = none
  last = tasks.cancel_when(
    () => web.with_retries(call, retry, () => {
      sent = @api.send("/rules", call)
      if not cutoff.falls_within(asked_wait(sent) else 0s) { return with_wait_in_seconds(sent) }
      asks_too_much = sent
      :canceled(none)  // This is never tried again.
    }),
    () => { _ = tasks.sleep(cutoff.left()) },
  )

  asks_too_much else last
}

// The HTTP client would count a date from our clock, so it's shown the wait that was asked for.
fn with_wait_in_seconds(sent: web.SendResult) -> web.SendResult {
  :response(response) = sent else return sent
  if response.ok() or not response.headers.has("retry-after") { return sent }

  seconds = asked_wait(sent).map(wait => "{wait.round_up(1s).seconds()}")
  given = response.headers.list()
  var fields = List<(Str, Str)>()
  for (name, value) in given {
    if not name.equals_no_case_ascii("retry-after") { fields.push((name, value)) }
  }

  if seconds is some(value) { fields.push(("retry-after", value)) }
  :response(web.Response { ..response, headers: web.Headers.of(fields) })
}

// What's known of a change once its call has ended. `unknown` may still take effect later. `wait`
// is how long the firewall asked to be left alone.
pub type Outcome =
  | accepted
  | unknown(LogLine, wait: Duration)
  | not_now(LogLine, wait: Duration?)
  | refused(LogLine)

pub fn Outcome.may_land(self) -> Bool { self is :accepted | :unknown(_, _) }

// `seen` is the list that the step's position refers to. If it came with an ETag, the firewall
// refuses the step once that list is out of date.
pub fn Firewall.change(self, seen: Listing, step: Step, time_limit: Deadline) -> Outcome {
  // The HTTP client never repeats a step by itself.
  claim Http.send.calls.size <= 1

  claim before web.Client.send(_, _, call) {
    if seen.etag is some(etag) { call.headers.has(("if-match", etag)) }
  }

  // The call is given no more than the time that's left.
  claim before web.Client.send(_, _, call) {
    last Deadline.left(time_limit) returned left and call.timeout is some(given) and given <= left
  }

  // A step only counts as not taken if it never left, or got a 4xx.
  claim if result is :not_now(_, _) | :refused(_) {
    last web.Client.send returned sent
      and (sent is :not_sent(_) | :invalid(_) or sent.status() is some(400..=499))
  }

  claim last web.Client.send returned sent
    and (result is :accepted) == (sent.status() is some(200..=299))

  rule_json = json.encode(step.rule)
  var headers = List<(Str, Str)>()
  if seen.etag is some(etag) { headers.push(("if-match", etag)) }

  // HTTP takes a DELETE to be safe to repeat, but here a second one would remove the next rule.
  call = match step.kind {
    :insert => web.Request { method: "POST", headers, body: :json(rule_json), effect: :once }
    :remove => web.Request { method: "DELETE", headers, effect: :once }
  }

  // A connection that's slow to open mustn't carry the step after the time limit.
  timeout = min(longest_call, time_limit.left())
  sent = @api.send("/rules/{step.at + 1}", web.Request { ..call, timeout, truncate_body: true })
  if sent.status() is some(200..=299) { return :accepted }

  if may_take_effect(sent) { return :unknown(describe(sent), asked_wait(sent) else 0s) }
  if sent is :not_sent(_) or sent.status() is some(409 | 412 | 429) {
    return :not_now(describe(sent), asked_wait(sent))
  }

  :refused(describe(sent))
}

// The reply's Retry-After, however long, unless that comes to no wait. A call has to set
// `truncate_body`, or an error whose body broke off would come without its headers.
fn asked_wait(sent: web.SendResult) -> Duration? {
  claim if result is some(wait) { wait > 0s }
  claim if sent is :response(response) and date_of(response) is not none { Clock.now never called }

  :response(response) = sent else return none
  wait = try response.retry_after(date_of(response) else Clock.now(), limit: forever)
  if wait > 0s { wait } else { none }
}

// The firewall's own time. A two-digit year gets its century from Retry-After, and not our clock.
fn date_of(response: web.Response) -> Moment? {
  until = time.parse_http(try response.header("retry-after"), Moment.epoch())
  time.parse_http(try response.header("date"), until else Moment.epoch())
}

// `shows_not_done` also trusts a 503 that has Retry-After, but this firewall only promises that of
// a 4xx. It doesn't trust a 408, which is waited for like a lost reply.
fn may_take_effect(sent: web.SendResult) -> Bool {
  if sent is :not_sent(_) | :invalid(_) { return false }
  not (sent.status() is some(400..=499) and sent.shows_not_done())
}

fn describe(sent: web.SendResult) -> LogLine {
  :response(response) = sent else return system.unquoted_line(sent.describe())
  explanation = response.lossy_text()
  if explanation.is_blank() { return "status {response.status}" }
  "status {response.status}, {explanation.trim().first_bytes(200)}"
}
