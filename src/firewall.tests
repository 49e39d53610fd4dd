import ./examples { rule }

test "a step that never left can be tried again, but one that timed out may still land" {
  api = Firewall { api: web.Client { site: web.site("https://firewall.example") } }
  step = Step { kind: :remove, at: 0, rule: rule("ftp allow tcp any any 21") }
  seen = Listing { rules: [step.rule], default: :deny, max_rules: none }

  Http.send.answer_next(:ok(:not_sent(:timed_out)))
  expect api.change(seen, step, Deadline {}) is :not_now(_, _)

  Http.send.answer_next(:ok(:timed_out))
  expect api.change(seen, step, Deadline {}) is :unknown(_, _)
}

test "a date is counted from the reply's Date, in any of HTTP's forms" {
  forms: [(Str, Str)] = [
    ("Fri, 31 Dec 2094 23:59:58 GMT", "Sat, 01 Jan 2095 00:00:03 GMT"),
    ("Friday, 31-Dec-94 23:59:58 GMT", "Saturday, 01-Jan-95 00:00:03 GMT"),
    ("Fri Dec 31 23:59:58 2094", "Sat Jan  1 00:00:03 2095"),
  ]
  headers = web.Headers.of([("Date", forms[each(0..3)].0), ("Retry-After", forms[each(0..3)].1)])
  sent: web.SendResult = :response(web.Response { status: 429, headers })
  expect asked_wait(sent) == 5s and asked_wait(with_wait_in_seconds(sent)) == 5s
}
