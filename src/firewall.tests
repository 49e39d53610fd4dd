import ./examples { rule }

test "a step that never left can be tried again, but one that timed out may still land" {
  api = Firewall { api: web.Client { site: web.site("https://firewall.example") } }
  step = Step { kind: :remove, at: 0, rule: rule("ftp allow tcp any any 21") }
  seen = Listing { rules: [step.rule], default: :deny, max_rules: none }

  Http.send.answer_next(:ok(:not_sent(:timed_out)))
  expect api.change(seen, step, Deadline {}) is :not_now(_, _)

  Http.send.answer_next(:ok(:timed_out))
  expect api.change(seen, step, Deadline {}) is :unknown(_, _)
}
