// The hosted firewall's HTTP interface, which README.md describes.
import error
import json { Json }
import system
import web { Http }
import ./policy { Action, Rule }
import ./safety { Step }

const usual_wait = 1s

pub type Firewall { api: web.Client }

// A weak tag never satisfies If-Match, and a blank one or * doesn't name any one list.
pub type StrongEtag = Text
  where not it.is_blank() and it != "*" and not it.starts_with("W/") and not it.starts_with("w/")

// The firewall's list at one moment.
pub data Listing { rules: List<Rule>, default: Action, max_rules: Size?, etag: StrongEtag? = none }

Listing is Json { skip etag }

pub fn from_env() -> Firewall {
  api = web.from_env(url: "FIREWALL_URL", bearer: "FIREWALL_TOKEN")
  retry = web.Retry { max_attempts: 6, statuses: [408, 429, 500, 502, 503, 504] }
  Firewall { api: web.Client { ..api, retry } }
}

pub fn Firewall.read(self) -> Listing {
  call = web.Request { headers: [("cache-control", "no-cache")], max_body: system.no_limit }
  response = @api.request("/rules", call) catch e { fail error.other("can't read the list: {e}") }

  // An unknown field might narrow a rule or point to more rules, and then no check could be
  // trusted.
  listing = json.decode_strict<Listing>(response.full_body()) catch e {
    fail error.other("the firewall's list isn't in the expected form: {e}")
  }

  tag = response.header("etag") else return listing
  Listing { ..listing, etag: StrongEtag.of(tag) }
}

// What's known of a change once its call has ended. `unknown` may still take effect later. `wait`
// is how long to leave the firewall alone.
pub type Outcome =
  | accepted
  | unknown(LogLine, wait: Duration)
  | not_now(LogLine, wait: Duration)
  | refused(LogLine)

// `seen` is the list that the step's position refers to. If it came with an ETag, the firewall
// refuses the step once that list is out of date.
pub fn Firewall.change(self, seen: Listing, step: Step) -> Outcome {
  // The HTTP client never repeats a step by itself.
  claim Http.send.calls.size <= 1

  claim before web.Client.send(_, _, call) {
    if seen.etag is some(etag) { call.headers.has(("if-match", etag)) }
  }

  // A step only counts as not taken if it never left, or got a 4xx.
  claim if result is :not_now(_, _) | :refused(_) {
    last web.Client.send returned sent
      and (sent is :not_sent(_) | :invalid(_) or sent.status() is some(400..=499))
  }

  claim last web.Client.send returned sent
    and (result is :accepted) == (sent.status() is some(200..=299))

  rule_json = json.encode(step.rule)
  var headers = List<(Str, Str)>()
  if seen.etag is some(etag) { headers.push(("if-match", etag)) }

  // HTTP takes a DELETE to be safe to repeat, but here a second one would remove the next rule.
  call = match step.kind {
    :insert => web.Request { method: "POST", headers, body: :json(rule_json), effect: :once }
    :remove => web.Request { method: "DELETE", headers, effect: :once }
  }

  sent = @api.send("/rules/{step.at + 1}", call)
  if sent.status() is some(200..=299) { return :accepted }

  asked_wait = if sent is :response(response) { response.retry_after(Clock.now()) } else { none }
  if may_take_effect(sent) { return :unknown(describe(sent), asked_wait else 0s) }
  if sent is :not_sent(_) or sent.status() is some(409 | 412 | 429) {
    return :not_now(describe(sent), asked_wait else usual_wait)
  }

  :refused(describe(sent))
}

// `shows_not_done` also trusts a 503 that has Retry-After, but this firewall only promises that of
// a 4xx. It doesn't trust a 408, which is waited for like a lost reply.
fn may_take_effect(sent: web.SendResult) -> Bool {
  if sent is :not_sent(_) | :invalid(_) { return false }
  not (sent.status() is some(400..=499) and sent.shows_not_done())
}

fn describe(sent: web.SendResult) -> LogLine {
  :response(response) = sent else return system.unquoted_line(sent.describe())
  explanation = response.lossy_text()
  if explanation.is_blank() { return "status {response.status}" }
  "status {response.status}, {explanation.trim().first_bytes(200)}"
}
