// The hosted firewall's HTTP interface, which README.md describes.
import error
import json { Json }
import system
import web
import ./policy { Action, Rule }

pub type Firewall { api: web.Client }

// The firewall's list at one moment.
pub data Listing { rules: List<Rule>, default: Action, max_rules: Size? }

Listing is Json

pub fn from_env() -> Firewall {
  api = web.from_env(url: "FIREWALL_URL", bearer: "FIREWALL_TOKEN")
  retry = web.Retry { max_attempts: 6, statuses: [408, 429, 500, 502, 503, 504] }
  Firewall { api: web.Client { ..api, retry } }
}

pub fn Firewall.read(self) -> Listing {
  call = web.Request { headers: [("cache-control", "no-cache")], max_body: system.no_limit }
  response = @api.request("/rules", call)

  // An unknown field might narrow a rule or point to more rules, and then no check could be
  // trusted.
  json.decode_strict<Listing>(response.full_body()) catch e {
    fail error.other("the firewall's list isn't in the expected form: {e}")
  }
}
