import ./examples { loss, policies }

const new_year = time.Date { year: 2026, month: 1, day: 1 }

test "a server holds 100,000 towers, and no more" {
  set_time_limit(120s)
  var state = State.new()
  tower = Tower { starts: new_year, policies }
  for i in 0..100_000 { state.load("t{i}", tower) }
  expect state.load("more", tower) fails :too_many(100_000, _)
}

// The tests below break each rule in `State.rules` on purpose, which the commands never do.
fn is_allowed(make_edit: fn(edit State)) -> Bool {
  var before = State.new()
  before.load("acme", Tower { starts: new_year, policies })
  before.save_claim("acme", loss("fire", 20))

  var after = copy before, tx = saved_state.fake_tx("", Moment.epoch())
  make_edit(edit after)
  saved_state.run_rules(before, after, edit tx)
  tx.broken_rule is none
}

test "a tower can't be removed" { expect not is_allowed(state => state.towers.remove("acme")) }

test "a tower's policies can't be changed" {
  lower = Tower { starts: new_year, policies: [policies[0]] }
  expect not is_allowed(state => state.towers.put("acme", lower))
}

test "a claim can be revised, but not moved or removed" {
  expect is_allowed(state => state.save_claim("acme", loss("fire", 30, :named("storm"))))
  expect not is_allowed(state => state.claims.remove(("acme", "fire")))
  expect not is_allowed(state => {
    state.save_claim("acme", Loss { ..loss("fire", 20), date: new_year.with_day(2) })
  })
}

test "a new claim has to be in its tower's year" {
  expect is_allowed(state => state.save_claim("acme", loss("flood", 1)))
  expect not is_allowed(state => state.save_claim("other", loss("flood", 1)))
  expect not is_allowed(state => {
    state.save_claim("acme", Loss {
      ..loss("flood", 1),
      date: time.Date { ..new_year, year: 2027 },
    })
  })
}
