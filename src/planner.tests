import random
import ./examples { SmallPort, SmallRule, rule, sample, small_rules, to_port }
import ./policy { Action, treatment }
import ./temporary { is_temporary }

// Each of these rules allows one port, and has a sample.
fn allowing(ports: [Int]) -> List<Rule> {
  ports.map(port => rule("p{port} allow tcp any any {port}"))
}

fn goal_for(original: [Rule], desired: [Rule]) -> Goal {
  Goal { original, desired, samples: List.filled_by(9, port => to_port(port)), default: :deny }
}

fn outline(goal: Goal) -> Text {
  found = plan(goal, goal.original) else return "no plan"
  found.steps
    .map(step => "{if step.kind is :insert { "+" } else { "-" }}{step.rule.name}@{step.at}")
    .join(" ")
}

fn lists_on_the_way(start: [Rule], steps: [Step]) -> List<List<Rule>> {
  var rules = copy start
  var lists: List<List<Rule>> = [rules]
  for step in steps {
    step.apply(edit rules)
    lists.push(rules)
  }

  lists
}

test "equal lists need no steps" {
  rules = allowing([1, 2][..each(0..=2)])
  expect outline(goal_for(rules, rules)) == ""
}

test "additions and removals need no temporary rule" {
  expect outline(goal_for(allowing([1, 2, 3]), allowing([4, 2, 5]))) == "+p4@1 +p5@4 -p3@3 -p1@0"
}

test "a rule that moves has a stand-in, and the others stay" {
  expect outline(goal_for(allowing([1, 2, 3]), allowing([3, 1, 2])))
    == "+reorder-tmp-1@0 -p3@3 +p3@0 -reorder-tmp-1@1"
}

test "a rule that's edited under its name has a stand-in" {
  expect outline(goal_for(allowing([1]), [rule("p1 allow tcp any any 1-2")]))
    == "+reorder-tmp-1@1 -p1@0 +p1@0 -reorder-tmp-1@1"
}

test "a stand-in's name isn't one that either list uses" {
  taken = rule("reorder-tmp-1 deny tcp any any 8")
  wanted = rule("reorder-tmp-2 deny tcp any any 7")
  goal = goal_for(allowing([1, 2, 3]) + [taken], allowing([3, 1, 2]) + [wanted])
  expect outline(goal).starts_with("+reorder-tmp-3@0")
}

test "a new plan carries on from wherever an earlier one stopped" {
  goal = goal_for(allowing([1, 2, 3, 4, 5]), allowing([5, 4, 1, 2, 3, 6]))
  first = plan(goal, goal.original) else panic("no plan")
  for done, live in lists_on_the_way(goal.original, first.steps) {
    expect plan(Goal { ..goal, original: live }, live)?.steps == first.steps[done..]
  }
}

test "with room, there's always a plan, and every connection gets its old or new treatment" (
  old_rules: List<SmallRule>,
  new_rules: List<SmallRule>,
  sampled: List<SmallPort>,
  default: Action,
) {
  (original, desired) = (small_rules(old_rules), small_rules(new_rules))
  goal = Goal { original, desired, samples: sampled.map(port => to_port(port)), default }
  found = plan(goal, original) else panic("no plan")

  lists = lists_on_the_way(original, found.steps)
  expect lists.last() == desired
  for port in 0..=5 {
    var seen = lists.map(rules => treatment(rules, default, to_port(port)))
    seen.dedup()
    expect seen.size <= 2  // It changes at most once, so it never changes and changes back.
  }

  // Wherever the run stops, another can finish it.
  for live in lists {
    expect plan(Goal { ..goal, original: live }, live) is not none
  }
}

// The most rules that can stay where they are.
fn most_that_stay(live: [Rule], desired: [Rule]) -> Int {
  if live.is_empty() or desired.is_empty() { return 0 }
  without_first = most_that_stay(live, desired[1..])
  at = live.find(desired[0]) else return without_first
  max(without_first, 1 + most_that_stay(live[at + 1..], desired[1..]))
}

test "it only needs a free place for each rule that's new, edited or moved, and one more" (
  old_rules: List<SmallRule>,
  new_rules: List<SmallRule>,
) {
  (original, desired) = (small_rules(old_rules), small_rules(new_rules))
  free_places = desired.size - most_that_stay(original, desired) + 1
  goal = with_limit(original.size + free_places, original, desired)
  expect plan(goal, original)?.protects == :every_connection
}

test "there's a plan even if the live list repeats a rule or a stand-in" {
  stand_in = rule("reorder-tmp-1 allow tcp any any 2")
  live = each(allowing([1, 2, 1, 2]), [stand_in, stand_in] + allowing([1, 2]))
  desired = allowing([2, 1][..each(0..=2)])
  expect plan(goal_for(live, desired), live)?.protects == :every_connection
}

// ## A firewall that's nearly full

fn with_limit(max_rules: Size, original: [Rule], desired: [Rule]) -> Goal {
  Goal { ..goal_for(original, desired), max_rules }
}

test "with one free place, rules move one at a time" {
  goal = with_limit(6, allowing([1, 2, 3, 4, 5]), allowing([4, 5, 1, 2, 3]))
  expect outline(goal)
    == "+reorder-tmp-1@0 -p4@4 +p4@0 -reorder-tmp-1@1 +reorder-tmp-2@1 -p5@5 +p5@1 -reorder-tmp-2@2"
  expect plan(goal, goal.original)?.protects == :samples_only
}

test "an addition that would fill the list waits for the moves" {
  goal = with_limit(4, allowing([1, 2, 3]), allowing([7, 3, 1, 2]))
  expect outline(goal) == "+reorder-tmp-1@0 -p3@3 +p3@0 -reorder-tmp-1@1 +p7@0"
}

test "a removal makes room for a move" {
  goal = with_limit(4, allowing([1, 2, 7, 3]), allowing([3, 1, 2]))
  expect outline(goal) == "-p7@2 +reorder-tmp-1@0 -p3@3 +p3@0 -reorder-tmp-1@1"
}

test "in a full list, a rule can move only if no sample needs it" {
  expect outline(with_limit(3, allowing([1, 2, 3]), allowing([3, 1, 2]))) == "no plan"
  expect outline(with_limit(3, allowing([1, 2, 80]), allowing([80, 1, 2]))) == "-p80@2 +p80@0"
}

test "the search backs out of a split that has to wait for a merge" {
  goal = with_limit(
    5,
    [rule("low allow tcp any any 1-3")] + allowing([6, 7, 8]),
    allowing([1, 2, 3]) + [rule("high allow tcp any any 6-8")],
  )
  expect outline(goal) == "+high@4 -p8@3 +p1@3 -p7@2 +p2@3 -p6@1 +p3@3 -low@0"
}

test "a list that's over the limit has no plan" {
  expect outline(with_limit(2, allowing([1]), allowing([1, 2, 3]))) == "no plan"
}

// A limit that has been lowered can leave the firewall with more rules than it would accept.
test "a list that's over the limit has a plan just if no rule has to go in" (
  old_rules: List<SmallRule>,
  new_rules: List<SmallRule>,
) {
  original = small_rules(old_rules)
  drawn = small_rules(new_rules)
  desired =
    each(drawn, original, original.filter(one => drawn.any(other => other.name == one.name)))
  for max_rules in 0..desired.size {
    found = plan(with_limit(max_rules, original, desired), original)
    if most_that_stay(original, desired) < desired.size {
      expect found is none
    } else if not original.any(one => is_temporary(one, desired)) {
      // A temporary rule that was left may be used as a stand-in, and then its rule has to go in.
      expect found is not none
    }
  }
}

test "a sample that's meant to change doesn't get its new treatment from a rule that's leaving" {
  goal = with_limit(
    3,
    [rule("f deny tcp any any 1-2"), rule("d allow tcp any any 2")],
    [rule("a allow tcp any any 2"), rule("f deny tcp any any 1"), rule("c deny tcp any any 1")],
  )
  found = plan(goal, goal.original) else panic("no plan")
  for live in lists_on_the_way(goal.original, found.steps) {
    expect plan(Goal { ..goal, original: live }, live) is not none
  }
}

// `x` and `y` need both free places at once, so `n1` and `n2` have to go in last. They match port
// 80, whose treatment the first step changes. The edits have too many orders to try them all.
test "a rerun can finish, though it has more samples to protect than the run that stopped" {
  edited = List.filled_by(16, at => at + 1)
  original = [rule("guest allow tcp any any 79")] + allowing(edited + [101, 102])
  desired = [
    rule("n1 allow tcp any any 80-81"),
    rule("n2 allow tcp any any 80-82"),
    rule("guest allow tcp any any 79-80"),
  ]
    + edited.map(port => rule("p{port} allow any any any {port}"))
    + [rule("x allow tcp 192.0.2.1 any 101-102"), rule("y allow tcp 192.0.2.2 any 101-102")]
  samples = (edited + [79, 80, 101, 102]).map(port => to_port(port))
    + [101, 102].map(port => sample("tcp 192.0.2.2 10.0.0.5 {port}"))

  goal = Goal { original, desired, samples, default: :deny, max_rules: desired.size }
  found = plan(goal, original) else panic("no plan")
  for live in lists_on_the_way(original, found.steps) {
    expect plan(Goal { ..goal, original: live }, live) is not none
  }
}

// Each rule decides one sample, against the rule below it. The free places can be filled with
// stand-ins in billions of ways, and the search can go from one to the next with no dead end.
test "a search that keeps trading one stand-in for another comes to an end" {
  original =
    List.filled_by(120, n => rule("r{n} {Action.all[1 - n % 2].name} tcp any any 1-{n + 1}"))
  desired = original.map(one => Rule { ..one, protocol: :any })
  samples = List.filled_by(120, n => to_port(n + 1))
  found = plan(Goal { original, desired, samples, default: :allow, max_rules: 150 }, original)
  expect found is none or found?.steps.size == 4 * 120
}

type Spare = Size where it <= 2

test "with little room, a plan keeps the samples and the limit, and can be finished later" (
  old_rules: List<SmallRule>,
  new_rules: List<SmallRule>,
  sampled: List<SmallPort>,
  default: Action,
  spare: Spare,
) {
  check_tight_plan(small_rules(old_rules), small_rules(new_rules), sampled, default, spare)
}

// Two lists that are drawn apart seldom share a rule, so the test above has few moves.
test "the same holds when the rules are shuffled, and some come or go" (seed: u64, spare: Spare) {
  var rng = random.new(seed)
  var pool = List.filled_by(2 + rng.below(6), number => {
    low = 1 + rng.below(4)
    rule("r{number} {Action.all[rng.below(2)].name} tcp any any {low}-{low + rng.below(2)}")
  })

  original = copy pool[rng.below(2)..]
  rng.shuffle(edit pool)
  check_tight_plan(original, pool[rng.below(2)..], [1, 2, 3, 4], Action.all[rng.below(2)], spare)
}

fn check_tight_plan(
  original: [Rule],
  desired: [Rule],
  sampled: [SmallPort],
  default: Action,
  spare: Spare,
) {
  max_rules = max(original.size, desired.size) + spare
  samples = sampled.map(port => to_port(port))
  goal = Goal { original, desired, samples, default, max_rules }
  kept = samples.filter(s => treatment(original, default, s) == treatment(desired, default, s))

  // The check never has to turn down what the search finds.
  found = plan(goal, original) else {
    expect search.find_order(goal, layout.merge(original, desired)) is none
    expect not kept.is_empty()
    return
  }

  lists = lists_on_the_way(original, found.steps)
  expect lists.last() == desired
  for connection in samples {
    var seen = lists.map(rules => treatment(rules, default, connection))
    seen.dedup()
    expect seen.size <= 2
  }

  for live in lists {
    expect live.size <= max_rules and Set.of(live.map(rule => rule.name)).size == live.size
    expect kept.all(s => treatment(live, default, s) == treatment(original, default, s))

    // A rerun searches just as this run would. In a long list, another order could use up its
    // tries.
    rerun = plan(Goal { ..goal, original: live }, live)
    expect rerun is not none and rerun == plan(goal, live)
  }
}

// ## Rules that differ only by name

// Some of `count` names in any order, on rules of so few kinds that many are alike.
fn alike_rules(edit rng: random.Rng, count: Size, kinds: Size) -> List<Rule> {
  var rules = List.filled_by(count, number => {
    kind = rng.below(kinds)
    rule(
      "r{number} {if kind == 2 { "deny" } else { "allow" }} tcp any any {1 + kind / 2}-{1 + kind}"
    )
  })

  rng.shuffle(edit rules)
  rules[rng.below(min(count, 3))..]
}

// Keeps about half of the rules as they are, and edits, moves, adds or drops the others.
fn alike_lists(seed: u64) -> (List<Rule>, List<Rule>) {
  var rng = random.new(seed)
  (count, kinds) = (1 + rng.below(8), 1 + rng.below(4))
  original = alike_rules(edit rng, count, kinds)
  var desired = original.filter(_ => rng.below(2) == 0)
  for one in alike_rules(edit rng, count, kinds) {
    if desired.all(kept => kept.name != one.name) {
      desired.insert(rng.below(desired.size + 1), one)
    }
  }

  (original, desired)
}

fn room_needed(start: [Rule], steps: [Step]) -> Size {
  lists_on_the_way(start, steps).map(rules => rules.size).max() else panic("no lists")
}

test "wherever a run with room stops, a rerun needs no more room or steps than it had left" (
  seed: u64,
) {
  (original, desired) = alike_lists(seed)
  first = plan(goal_for(original, desired), original) else panic("no plan")
  for done, live in lists_on_the_way(original, first.steps) {
    goal = with_limit(room_needed(live, first.steps[done..]), live, desired)
    rerun = plan(goal, live) else panic("no plan")
    expect rerun.protects == :every_connection and rerun.steps.size <= first.steps.size - done
  }
}

test "wherever a run that's short of room stops, a rerun finds a plan" (seed: u64, spare: Spare) {
  (original, desired) = alike_lists(seed)
  check_tight_plan(original, desired, [1, 2, 3, 4], :deny, spare)
}

// ## Rules in mapped form
// A firewall may apply a rule for ::ffff:192.0.2.1 to 192.0.2.1, or to nothing.

test "in a full list, a rule that has a sample's address in mapped form isn't taken out" {
  mapped = rule("m allow tcp ::ffff:192.0.2.1 any 3")
  goal = with_limit(3, allowing([1, 2]) + [mapped], [mapped] + allowing([1, 2]))
  connection = sample("tcp {each("::ffff:192.0.2.1", "192.0.2.1")} 10.0.0.5 3")
  expect outline(Goal { ..goal, samples: [connection] }) == "no plan"
}

test "with one free place, mapped rules move like any others" {
  mapped = [3, 4].map(port => rule("m{port} allow tcp ::ffff:192.0.2.0/120 any {port}"))
  goal = with_limit(6, allowing([1, 2, 5]) + mapped, mapped + allowing([1, 2, 5]))
  expect outline(goal)
    == "+reorder-tmp-1@0 -m3@4 +m3@0 -reorder-tmp-1@1 +reorder-tmp-2@1 -m4@5 +m4@1 -reorder-tmp-2@2"
}

test "with little room, the samples are kept however the firewall reads a mapped rule" (
  seed: u64,
  spare: Spare,
  default: Action,
) {
  var rng = random.new(seed), pool = List<Rule>()
  for number in 0..2 + rng.below(6) {
    ends = ["any any", "::ffff:192.0.2.1 any", "any ::ffff:10.0.0.5"][rng.below(3)]
    text = "r{number} {Action.all[rng.below(2)].name} tcp {ends} {1 + rng.below(3)}"
    pool.push(rule(text))
  }

  original = copy pool[rng.below(2)..]
  rng.shuffle(edit pool)
  desired = pool[rng.below(2)..]
  goal = Goal { ..with_limit(max(original.size, desired.size) + spare, original, desired), default }
  found = plan(goal, original) else return

  // Each of these addresses is the samples' own, so to apply it is to match them all.
  as_written = lists_on_the_way(original, found.steps)
  applied =
    as_written.map(rules => rules.map(one => Rule { ..one, source: :any, destination: :any }))
  for lists in [as_written, applied] {
    for connection in goal.samples {
      var seen = lists.map(rules => treatment(rules, default, connection))
      seen.dedup()
      expect seen.size <= 2
    }
  }
}
