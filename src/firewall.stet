// The hosted firewall's HTTP interface, which README.md describes.
import error
import json { Json }
import system
import web
import ./policy { Action, Rule }
import ./safety { Step }

const usual_wait = 1s

pub type Firewall { api: web.Client }

// The firewall's list at one moment.
pub data Listing { rules: List<Rule>, default: Action, max_rules: Size?, etag: Text? = none }

Listing is Json { skip etag }

pub fn from_env() -> Firewall {
  api = web.from_env(url: "FIREWALL_URL", bearer: "FIREWALL_TOKEN")
  retry = web.Retry { max_attempts: 6, statuses: [408, 429, 500, 502, 503, 504] }
  Firewall { api: web.Client { ..api, retry } }
}

pub fn Firewall.read(self) -> Listing {
  call = web.Request { headers: [("cache-control", "no-cache")], max_body: system.no_limit }
  response = @api.request("/rules", call) catch e { fail error.other("can't read the list: {e}") }

  // An unknown field might narrow a rule or point to more rules, and then no check could be
  // trusted.
  listing = json.decode_strict<Listing>(response.full_body()) catch e {
    fail error.other("the firewall's list isn't in the expected form: {e}")
  }

  // A weak tag never satisfies If-Match, so it's as good as none.
  if response.header("etag") is some(etag) and not etag.starts_with("W/") {
    return Listing { ..listing, etag }
  }

  listing
}

// What's known of a change once its call has ended. `unknown` may still take effect later.
pub type Outcome = accepted | unknown(LogLine) | not_now(LogLine, wait: Duration) | refused(LogLine)

// `seen` is the list that the step's position refers to. If it came with an ETag, the firewall
// refuses the step once that list is out of date.
pub fn Firewall.change(self, seen: Listing, step: Step) -> Outcome {
  rule_json = json.encode(step.rule)
  var headers = List<(Str, Str)>()
  if seen.etag is some(etag) { headers.push(("if-match", etag)) }

  // HTTP takes a DELETE to be safe to repeat, but here a second one would remove the next rule.
  call = match step.kind {
    :insert => web.Request { method: "POST", headers, body: :json(rule_json), effect: :once }
    :remove => web.Request { method: "DELETE", headers, effect: :once }
  }

  sent = @api.send("/rules/{step.at + 1}", call)
  if sent.status() is some(200..=299) { return :accepted }
  if not sent.shows_not_done() { return :unknown(describe(sent)) }
  match sent {
    :not_sent(_) => :not_now(describe(sent), usual_wait)
    :response(response) if response.status is 408 | 409 | 412 | 429 | 503 => {
      :not_now(describe(sent), response.retry_after(Clock.now()) else usual_wait)
    }
    else => :refused(describe(sent))
  }
}

fn describe(sent: web.SendResult) -> LogLine {
  :response(response) = sent else return system.unquoted_line(sent.describe())
  explanation = response.lossy_text()
  if explanation.is_blank() { return "status {response.status}" }
  "status {response.status}, {explanation.trim().first_bytes(200)}"
}
