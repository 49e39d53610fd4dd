// A firewall for the command's tests. It fails a test whose run disturbs a watched sample, or makes
// a call before a Retry-After is up.
import json
import server/scenarios { FakeResponse, PeerRequest, Peers }
import ../policy { Action, Rule, Sample, treatment }
import ./lists { admin, block, customer, intruder, old_rules, ssh }

with scenarios, Peers = FakeFirewall { rules: old_rules() }

pub shared type FakeFirewall {
  pub rules: List<Rule>,
  pub max_rules: Size? = none,
  pub changes: List<Text> = [],  // those that took effect, such as "insert 6 dns"
  pub refused_name: Text? = none,
  pub writes: Int = 0,
  pub last_write_at: Moment = Moment.epoch(),
  pub outside_edits: Int = 0,
  pub default: Action = :deny,
  pub etags: Etags = :absent,
  pub reads: Int = 0,
  // Reads that come with another kind of ETag, by their number from 0.
  pub odd_etags: Map<Int, Etags> = Map(),
  // Reads that get an error, by their number.
  pub read_errors: Map<Int, FakeResponse> = Map(),
  pub unguarded_writes: Int = 0,  // those with no If-Match
  // What goes wrong with a write, by its number from 0.
  pub mishaps: Map<Int, Mishap> = Map(),
  pub quiet_until: Moment = Moment.epoch(),
  pub late_write: (Moment, Write, Text?)? = none,  // when it lands, and its If-Match
  // The samples that both lists treat alike, and how.
  pub watched: List<Sample> = [customer(), admin(), intruder()],
  pub kept: List<Action> = [:allow, :allow, :deny],
}

pub type Write = insert(position: Int, body: Text) | remove(position: Int)

pub type Etags = absent | weak | lowercase_weak | blank | star | strong | unquoted

pub fn Etags.is_strong(self) -> Bool { self is :strong | :unquoted }

// Someone else replaces the rules, puts one on top, changes the default, or does several of those.
pub data Edit { rules: List<Rule>? = none, on_top: Rule? = none, default: Action? = none }

pub type Mishap =
  | lose_reply
  | answer_only(FakeResponse)  // without making the change
  | answer_then_land(FakeResponse, delay: Duration)
  | edit_before(Edit)
  | edit_after(Edit)

pub FakeFirewall is Peers {
  fn respond(edit self, request: PeerRequest) -> FakeResponse {
    expect Clock.now() >= @quiet_until  // No call comes before a Retry-After is up.
    response = @answer(request)
    if response.status == 0 { return response }  // It's lost, with its headers.
    for (name, value) in response.headers {
      if name == "retry-after" and value.to_int() is some(seconds) {
        @quiet_until = Clock.now() + 1s * seconds
      }
    }

    response
  }
}

fn FakeFirewall.answer(edit self, request: PeerRequest) -> FakeResponse {
  if request.header("authorization") != "Bearer placeholder-token" {
    return FakeResponse { status: 401 }
  }

  @land_late_write()
  if request.route == ["GET", "rules"] {
    expect request.header("cache-control") == "no-cache"  // A cached list has stale positions.
    number = @reads
    @reads += 1
    if @read_errors.get(number) is some(answer) { return answer }
    return @listing(@odd_etags.get(number) else @etags)
  }

  mishap = @mishaps.swap_remove(@writes)
  @writes += 1
  @last_write_at = Clock.now()
  if request.header("if-match") is none { @unguarded_writes += 1 }
  if mishap is some(:answer_only(answer)) { return answer }
  if mishap is some(:edit_before(outside)) { @make_edit(outside) }
  if request.header("if-match") is some(etag) and (not @etags.is_strong() or etag != @etag()) {
    return FakeResponse { status: 412 }
  }

  if mishap is some(:answer_then_land(answer, delay)) {
    @late_write =
      (Clock.now() + delay, write_of(request), request.header("if-match").map(tag => "{tag}"))
    return answer
  }

  response = @apply(write_of(request))
  if mishap is some(:edit_after(outside)) { @make_edit(outside) }
  if mishap is some(:lose_reply) { FakeResponse { status: 0 } } else { response }
}

fn write_of(request: PeerRequest) -> Write {
  match request.route {
    ["POST", "rules", position] => :insert(position.to_int() else 0, request.body)
    ["DELETE", "rules", position] => :remove(position.to_int() else 0)
    else => panic("no such route")
  }
}

fn FakeFirewall.apply(edit self, write: Write) -> FakeResponse {
  match write {
    :insert(position, body) => @insert(position, body)
    :remove(position) => @remove(position)
  }
}

pub fn FakeFirewall.land_late_write(edit self) {
  if @late_write is some((due, write, if_match)) and due <= Clock.now() {
    if if_match is none or if_match == @etag() { _ = @apply(write) }
    @late_write = none
  }
}

pub fn FakeFirewall.make_edit(edit self, outside: Edit) {
  if outside.rules is some(rules) { @rules = rules }
  if outside.on_top is some(added) { @rules.insert(0, added) }
  if outside.default is some(action) { @default = action }
  @outside_edits += 1
}

fn FakeFirewall.etag(self) -> Text {
  version = "{@changes.size}-{@rules.size}-{@outside_edits}"
  if @etags is :unquoted { version } else { "\"{version}\"" }
}

fn FakeFirewall.listing(self, etags: Etags) -> FakeResponse {
  limit = if @max_rules is some(n) { ",\"max_rules\":{n}" } else { "" }
  FakeResponse {
    headers: match etags {
      :absent => []
      :weak => [("etag", "W/{@etag()}")]
      :lowercase_weak => [("etag", "w/{@etag()}")]
      :blank => [("etag", "")]
      :star => [("etag", "*")]
      :strong | :unquoted => [("etag", @etag())]
    },
    body: "\{\"default\":\"{@default.name}\",\"rules\":{json.encode(@rules)}{limit}\}",
  }
}

fn FakeFirewall.insert(edit self, position: Int, body: Str) -> FakeResponse {
  added = json.try_decode<Rule>(body) else panic("not a rule")
  if added.name == @refused_name { return FakeResponse { status: 403, body: "not permitted" } }
  expect 1 <= position <= @rules.size + 1 and @rules.size != @max_rules
  expect @rules.all(other => other.name != added.name)
  @rules.insert(position - 1, added)
  @record("insert {position} {added.name}")
}

fn FakeFirewall.remove(edit self, position: Int) -> FakeResponse {
  removed = @rules.remove(position - 1)
  expect removed != ssh() and removed != block()  // No test has a reason to move these.
  @record("remove {position} {removed.name}")
}

// After every change, the samples that both lists treat alike still get that treatment.
fn FakeFirewall.record(edit self, change: Str) -> FakeResponse {
  @changes.push(change)
  expect @watched.map(one => treatment(@rules, :deny, one)) == @kept
  FakeResponse { status: 204 }
}

// ## Replies that go wrong

pub fn retry_after(seconds: Int, status: Int) -> FakeResponse {
  FakeResponse { status, headers: [("retry-after", "{seconds}")] }
}

pub type AskedSeconds = Int where it is 0 | 1 | 5 | 30 | 60 | 61 | 70 | 120 | 3600 | 200_000
pub type Doubtful = Int where it is 0 | 302 | 500 | 502 | 503 | 504
pub type Seconds = Int where 0 <= it <= 5
pub type Fate = taken | busy | forbidden | dropped(Doubtful) | lands(Doubtful, after: Seconds)
pub type Fates = List<Fate> where it.size < 10  // Ten tries in a row would end the run.

pub fn arrange(fates: Fates) {
  for write, fate in fates {
    Peers.mishaps[write] = match fate {
      :taken => continue
      :busy => :answer_only(retry_after(1, status: 429))
      :forbidden => :answer_only(FakeResponse { status: 403, body: "" })
      :dropped(status) => :answer_only(retry_after(1, status))
      :lands(status, after) => :answer_then_land(retry_after(1, status), 1s * after)
    }
  }
}
