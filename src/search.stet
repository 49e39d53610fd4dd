// Finds an order for a firewall that's too full to hold the old and new rules together. Some rules
// then have to come out early, so only the samples can be protected. It's a depth-first search over
// which rows are live, and it may miss an order that exists.
import splitmix
import ./layout { Row }
import ./policy { Action, Sample }
import ./safety { Goal }

// The number of orders grows exponentially, so the search gives up after this many dead ends.
const max_dead_ends = 20_000

// The kinds of flip, in the order that they're tried. Work that has begun is finished first, since
// that gives its room back, and a rule comes out early only when nothing else can be done.
type Move =
  | remove_spent_stand_in
  | replace_stand_in
  | remove_replaced
  | add_for_sample
  | add_other
  | remove_early
  | remove_stand_in_early

// A sample's desired treatment, and the rows that match it, from the top.
type Watched { wanted: Action, rows: List<Size>, stake: Stake = Stake {} }

// What a sample has to lose, as the list is now.
type Stake {
  lowest_row: Size = 0,        // the last row whose flip could change this
  rows_above: Size = 0,        // how many of its rows would take it over if they went in
  needed_row: Size? = none,    // the row that it can't do without
  is_dependent: Bool = false,  // whether a leaving rule gives it its treatment
}

type Search {
  goal: read Goal,
  rows: [Row],
  watched: List<Watched>,
  watched_by_row: List<List<Size>>,
  // For a leaving row, the arriving row with the same name, and the other way round.
  namesakes: Map<Size, Size>,
  changing_rows: List<Size>,
  is_live: List<Bool>,
  live_count: Size,
  // For each row, how many samples would lose their desired treatment if it were flipped.
  objections: List<Int>,
  // For each row, how many of the samples that it matches get that treatment from a leaving rule.
  dependents: List<Int>,
  // Lists are remembered by a hash of their rows. A collision could only hide an order.
  hash: u64 = 0,
  visited: Set<u64> = Set.of([0]),
}

// Returns the rows to flip, in order.
pub fn find_order(goal: Goal, rows: [Row]) -> List<Size>? {
  var search = Search.new(goal, rows), flips = List<Size>(), dead_ends = 0
  while not search.is_finished() {
    if search.best_flip() is some(row) {
      search.flip(row)
      search.visited.add(search.hash)
      flips.push(row)

      // No row needs more than two flips. The rest are stand-ins that went in and out again for
      // nothing, and each of those was a dead end too.
      if flips.size > 2 * (rows.size + max_dead_ends) { return none }
    } else {
      dead_ends += 1
      if dead_ends > max_dead_ends { return none }
      search.flip(try flips.pop())
    }
  }

  flips
}

fn Search.new(goal: Goal, rows: [Row]) -> Search {
  var watched = List<Watched>(), watched_by_row = List.filled(rows.size, List<Size>())
  for sample in goal.samples {
    for matching in ways_to_match(rows, sample) {
      deciding = matching.first_where(row => rows[row].role is :staying | :arriving)
      wanted = if deciding is some(row) { rows[row].rule.action } else { goal.default }
      for row in matching { watched_by_row[row].push(watched.size) }
      watched.push(Watched { wanted, rows: matching })
    }
  }

  var search = Search {
    goal,
    rows,
    watched,
    watched_by_row,
    namesakes: pair_namesakes(rows),
    changing_rows: rows_where(rows, row => row.role is not :staying),
    is_live: rows.map(row => row.starts_live),
    live_count: rows.count(row => row.starts_live),
    objections: List.filled(rows.size, 0),
    dependents: List.filled(rows.size, 0),
  }

  for at in 0..search.watched.size { search.recount(at) }
  search
}

// The rows that match the sample. If that depends on how the firewall reads a rule in mapped form,
// there are two answers, and the order has to suit both.
fn ways_to_match(rows: [Row], sample: Sample) -> List<List<Size>> {
  possible = rows_where(rows, row => row.rule.may_match(sample))
  certain = possible.filter(row => rows[row].rule.matches(sample))
  if certain == possible { [certain] } else { [certain, possible] }
}

fn rows_where(rows: [Row], is_chosen: fn(Row) -> Bool) -> List<Size> {
  var chosen = List<Size>()
  for at, row in rows {
    if is_chosen(row) { chosen.push(at) }
  }

  chosen
}

fn pair_namesakes(rows: [Row]) -> Map<Size, Size> {
  var first_with_name = Map<Text, Size>(), namesakes = Map<Size, Size>()
  for at, row in rows {
    first = first_with_name.get_or_insert(row.rule.name, at)
    if first != at {
      namesakes[first] = at
      namesakes[at] = first
    }
  }

  namesakes
}

fn Search.is_finished(self) -> Bool {
  @changing_rows.all(row => @is_live[row] == (@rows[row].role is :arriving))
}

fn Search.flip(edit self, row: Size) {
  @live_count += if @is_live[row] { -1 } else { 1 }
  @is_live[row] = not @is_live[row]
  @hash = @hash_after(row)
  affected = @watched_by_row[row].filter(at => row <= @watched[at].stake.lowest_row)
  for at in affected { @recount(at) }
}

// Brings the rows' counts up to date with one sample's stake.
fn Search.recount(edit self, at: Size) {
  now = @stake_of(@watched[at])
  was = replace(edit @watched[at].stake, now)
  sample = @watched[at]

  for row in sample.rows[min(was.rows_above, now.rows_above)..max(was.rows_above, now.rows_above)] {
    if @action_of(row) != sample.wanted {
      @objections[row] += (now.rows_above - was.rows_above).sign()
    }
  }

  if was.needed_row is some(row) { @objections[row] -= 1 }
  if now.needed_row is some(row) { @objections[row] += 1 }
  if now.is_dependent != was.is_dependent {
    for row in sample.rows {
      @dependents[row] += if now.is_dependent { 1 } else { -1 }
    }
  }
}

// A sample that's meant to change also keeps its new treatment once it has it. If the run stopped
// there, the next one would have to protect that sample, and might find no way to go on.
fn Search.stake_of(self, sample: Watched) -> Stake {
  rows_above = sample.rows.find_where(row => @is_live[row]) else sample.rows.size
  deciding = sample.rows.get(rows_above)
  fallback = if deciding is none {
    none
  } else {
    sample.rows[rows_above + 1..].first_where(row => @is_live[row])
  }

  lowest_row = fallback else @rows.size
  if @action_of(deciding) != sample.wanted { return Stake { lowest_row } }

  Stake {
    lowest_row,
    rows_above,
    needed_row: if @action_of(fallback) == sample.wanted { none } else { deciding },
    is_dependent: deciding is some(row) and @rows[row].role is :leaving,
  }
}

fn Search.action_of(self, deciding: Size?) -> Action {
  if deciding is some(row) { @rows[row].rule.action } else { @goal.default }
}

fn Search.hash_after(self, row: Size) -> u64 { @hash ^ splitmix.mix(u64(row) + 1) }

// Of two moves of one kind, it prefers the highest insertion and the lowest removal, since those
// disturb the fewest connections.
fn Search.best_flip(self) -> Size? {
  var best: (Int, Int)? = none, best_row: Size? = none
  for row in @changing_rows {
    if not @is_live[row] and not @goal.has_room(@live_count) { continue }
    move = @move_for(row) else continue
    rank = (Int(move), if @is_live[row] { -row } else { row })
    if best is some(to_beat) and to_beat < rank { continue }
    if @objections[row] > 0 or @visited.has(@hash_after(row)) { continue }
    best = rank
    best_row = row
  }

  best_row
}

// Returns none if flipping the row would undo finished work, or would use a name twice.
fn Search.move_for(self, row: Size) -> Move? {
  match @rows[row].role {
    :staying => none
    :leaving if not @is_live[row] => none
    :leaving if @namesakes.get(row) is some(heir) and @has_live_stand_in(heir) => :remove_replaced
    :leaving => :remove_early
    :arriving if @is_live[row] or @is_name_taken(row) => none
    :arriving if @has_live_stand_in(row) => :replace_stand_in
    :arriving => @addition(row)
    :stand_in if @is_live[row] and @is_live[row - 1] => :remove_spent_stand_in
    :stand_in if @is_live[row] => :remove_stand_in_early
    :stand_in if @is_name_taken(row - 1) => @addition(row)
    :stand_in => none
  }
}

// A rule that can take a sample over from a leaving one may get its place back. This goes by the
// list as it is, and not as the run found it, so that a rerun makes the same choices.
fn Search.addition(self, row: Size) -> Move {
  if @dependents[row] > 0 { :add_for_sample } else { :add_other }
}

fn Search.is_name_taken(self, row: Size) -> Bool {
  @namesakes.get(row) is some(other) and @is_live[other]
}

fn Search.has_live_stand_in(self, row: Size) -> Bool {
  layout.stand_in_of(@rows, row) is some(stand_in) and @is_live[stand_in]
}
