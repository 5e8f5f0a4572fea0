import ./examples { acme, first_day, loss }
import ./payment { Entry }

fn state_with(claims: Int) -> State {
  var state = State.new()
  for name in ["acme", "other"] { state.load(name, acme) }
  for i in 0..claims { state.save_claim("acme", loss("c{i}", 1)) }
  state
}

test "a full tower takes no more claims or payments, but it can be edited and others can grow" {
  state = state_with(200)
  budget = Budget { free: 900_000 - saved_bytes(state), saved: saved_bytes(state) }
  expect not budget.allows(state, "acme", each(Growth { claims: 1 }, Growth { payments: 1 }))
  expect budget.allows(state, "acme", Growth {})
  expect budget.allows(state, "other", Growth { claims: 100, payments: 100 })
}

test "whatever has been saved since a budget was measured comes out of it, even in another tower" {
  var state = state_with(0)
  budget = Budget { free: claim_bytes + read_bytes, saved: saved_bytes(state) }
  expect budget.allows(state, "acme", Growth { claims: 1 })
  state.save_claim("other", loss("fire", 1))
  expect not budget.allows(state, "acme", Growth { claims: 1 })
}

test "a payment counts as a claim while it's in a session, and as a quarter of one once it's saved" {
  var state = state_with(1)
  var draft = Draft.begin(state, "acme")
  for i in 0..8 {
    entry = Entry {
      reference: "p{i}",
      claim_id: "c0",
      insurer: "alpha",
      date: first_day,
      amount: 1,
    }

    draft.pay(state, entry, "ann")
  }

  expect revision_size(state, draft) == 1 + 8
  expect listing_size(state, "acme", draft.growth()) == 1 + 2

  for i in 0..8 {
    state.save_payment("acme", examples.payment("p{i}", "c0", 1))
  }

  expect listing_size(state, "acme") == 1 + 2
}
