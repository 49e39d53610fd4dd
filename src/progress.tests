import ./examples { rule }

fn web() -> Rule { rule("web allow tcp any any 443") }
fn ssh() -> Rule { rule("ssh allow tcp any any 22") }
fn cover() -> Rule { Rule { ..web(), name: "cover" } }

// Moves web above ssh.
fn move() -> List<Step> {
  [
    Step { kind: :insert, at: 0, rule: cover() },
    Step { kind: :remove, at: 2, rule: web() },
    Step { kind: :insert, at: 0, rule: web() },
    Step { kind: :remove, at: 1, rule: cover() },
  ]
}

test "each list on the way is found" {
  start = [ssh(), web()]
  expect steps_done(start, move(), start) == 0
  expect steps_done(start, move(), [cover(), ssh(), web()]) == 1
  expect steps_done(start, move(), [cover(), ssh()]) == 2
  expect steps_done(start, move(), [web(), cover(), ssh()]) == 3
  expect steps_done(start, move(), [web(), ssh()]) == 4
}

test "a list is off the plan if a rule is missing, moved or edited" {
  start = [ssh(), web()]
  expect steps_done(start, move(), [ssh()]) is none
  expect steps_done(start, move(), [ssh(), cover()]) is none
  expect steps_done(start, move(), [cover(), Rule { ..ssh(), action: :deny }]) is none
}

test "a list that comes twice is found at its later place" {
  expect steps_done(
    [cover(), web(), ssh()],
    [
      Step { kind: :remove, at: 2, rule: ssh() },
      Step { kind: :remove, at: 1, rule: web() },
      Step { kind: :insert, at: 1, rule: web() },
    ],
    [cover(), web()],
  ) == 3
}
