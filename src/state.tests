import ./examples { acme, first_day, loss, payment, policies }

test "a server holds 100,000 towers, and no more" {
  set_time_limit(120s)
  var state = State.new()
  for i in 0..100_000 { state.load("t{i}", acme) }
  expect state.load("more", acme) fails :too_many(100_000, _)
}

test "each tower has its own references, and keeps its payments in the order that they were saved" {
  var state = State.new()
  state.save_payment("acme", payment("z", "fire", 1))
  state.save_payment("acme2", payment("m", "fire", 1))
  state.save_payment("acme", payment("a", "fire", -1))
  expect state.payments_of("acme") == [payment("z", "fire", 1), payment("a", "fire", -1)]
  expect state.has_payment("acme", "a") and not state.has_payment("acme", "m")
}

// The tests below break each rule in `State.rules` on purpose, which the commands never do.
fn is_allowed(make_edit: fn(edit State)) -> Bool {
  var before = State.new()
  before.load("acme", acme)
  before.save_claim("acme", loss("fire", 20))
  before.save_payment("acme", payment("p1", "fire", 5))

  var after = copy before, tx = saved_state.fake_tx("", Moment.epoch())
  make_edit(edit after)
  saved_state.run_rules(before, after, edit tx)
  tx.broken_rule is none
}

test "a tower can't be removed" { expect not is_allowed(state => state.towers.remove("acme")) }

test "a tower's terms can change, but not its insurers, their order or its first day" {
  (alpha, beta) = (policies[0], policies[1])
  amended = Policy { insurer: "beta", deductible: 1, incident_limit: 2, year_limit: 3 }
  expect is_allowed(state => state.save_policies("acme", [alpha, amended]))

  gamma = Policy { ..beta, insurer: "gamma" }
  stacks: List<List<Policy>> = [[alpha], [beta, alpha], [alpha, gamma], [alpha, beta, gamma]]
  for stack in stacks {
    expect not is_allowed(state => state.save_policies("acme", stack))
  }

  earlier = Tower { starts: time.Date { year: 2025, month: 12, day: 31 }, policies }
  expect not is_allowed(state => state.towers.put("acme", earlier))
}

test "a claim can be revised, but not moved or removed" {
  expect is_allowed(state => state.save_claim("acme", loss("fire", 30, :named("storm"))))
  expect not is_allowed(state => state.claims.remove(("acme", "fire")))
  expect not is_allowed(state => {
    state.save_claim("acme", Loss { ..loss("fire", 20), date: first_day.with_day(2) })
  })
}

test "a new claim has to be in its tower's year" {
  expect is_allowed(state => state.save_claim("acme", loss("flood", 1)))
  expect not is_allowed(state => state.save_claim("other", loss("flood", 1)))
  expect not is_allowed(state => {
    state.save_claim("acme", Loss {
      ..loss("flood", 1),
      date: time.Date { ..first_day, year: 2027 },
    })
  })
}

test "a payment can't be changed or removed" {
  expect not is_allowed(state => state.payments.put(("acme", 0), payment("p1", "fire", 6)))
  expect not is_allowed(state => state.payments.remove(("acme", 0)))
}

test "a new payment needs a claim, an insurer, an amount and a date that isn't before the claim's" {
  expect is_allowed(state => state.save_payment("acme", payment("p2", "fire", 1, layer: 1)))
  unfit = each(
    payment("p2", "flood", 1),
    payment("p2", "fire", 1, layer: 2),
    payment("p2", "fire", 0),
    Payment { ..payment("p2", "fire", 1), date: time.Date { year: 2025, month: 12, day: 31 } },
  )
  expect not is_allowed(state => state.save_payment("acme", unfit))
}
