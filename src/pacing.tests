import time
import ./examples { loss, policies }
import ./tower { Tower }

fn state_with(claims: Int) -> State {
  var state = State.new()
  for name in ["acme", "other"] {
    state.load(name, Tower { starts: time.Date { year: 2026, month: 1, day: 1 }, policies })
  }

  for i in 0..claims { state.save_claim("acme", loss("c{i}", 1)) }
  state
}

test "a full tower takes no more claims or payments, but it can be edited and others can grow" {
  (state, budget) = (state_with(200), Budget { bytes: 900_000 })
  expect not budget.allows(state, "acme", each(Growth { claims: 1 }, Growth { payments: 1 }))
  expect budget.allows(state, "acme", Growth {})
  expect budget.allows(state, "other", Growth { claims: 100, payments: 100 })
}
