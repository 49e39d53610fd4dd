import ./examples { rule, sample }

fn web() -> Rule { rule("web allow tcp any any 443") }
fn ssh() -> Rule { rule("ssh allow tcp any any 22") }
fn insert(at: Size, rule: Rule) -> Step { Step { kind: :insert, at, rule } }
fn remove(at: Size, rule: Rule) -> Step { Step { kind: :remove, at, rule } }

// Moves web above ssh, while both have traffic.
fn swap_goal() -> Goal {
  Goal {
    original: [ssh(), web()],
    desired: [web(), ssh()],
    samples: [sample("tcp 192.0.2.1 10.0.0.5 443"), sample("tcp 192.0.2.1 10.0.0.5 22")],
    default: :deny,
  }
}

fn covered_move() -> List<Step> {
  cover = Rule { ..web(), name: "cover" }
  [insert(0, cover), remove(2, web()), insert(0, web()), remove(1, cover)]
}

test "a move is approved only if its traffic is covered meanwhile" {
  goal = swap_goal()
  expect goal.approves(goal.original, covered_move())
  expect not goal.approves(goal.original, [remove(1, web()), insert(0, web())])
}

test "a sample that the lists treat differently may change at any step" {
  goal = Goal { ..swap_goal(), desired: [ssh()] }
  expect goal.approves(goal.original, [remove(1, web())])
}

test "a denied sample is protected too" {
  block = rule("block deny any 192.0.2.1 any any")
  goal = Goal { ..swap_goal(), original: [], desired: [block, web()] }
  expect goal.approves([], [insert(0, block), insert(1, web())])
  expect not goal.approves([], [insert(0, web()), insert(0, block)])
}

test "a plan has to end at the desired list" {
  goal = swap_goal()
  expect not goal.approves(goal.original, covered_move()[..each(0..4)])
}

test "a plan that the firewall would refuse isn't approved" {
  goal = swap_goal()
  expect not Goal { ..goal, max_rules: 2 }.approves(goal.original, covered_move())
  expect not goal.approves(goal.original, [insert(0, web()), remove(2, web())])
  expect not goal.approves([web(), web(), ssh()], [remove(0, ssh())])
  expect not Goal { ..goal, samples: [] }.approves([web()], [insert(2, ssh())])
}
