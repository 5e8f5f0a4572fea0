import ./examples { added, changes_of, grouped, kept, payment, policies, revised }
import ./rows

fn moves(claims: [Versions]) -> List<Text> {
  changes_of(claims).flat_map(change => change.moved_shares().map(moved => {
    party: Text = if moved.party is :insurer(layer) { policies[layer].insurer } else { "customer" }
    "{change.after.loss.id} {party} {moved.before} {moved.after}"
  }))
}

test "a revised loss moves the shares of later claims, and not of earlier ones" {
  expect moves([kept("a", 20), revised("b", 30, 60), kept("c", 15), kept("d", 60)])
    == ["b alpha 20.00 50.00", "d alpha 45.00 15.00", "d beta 5.00 35.00"]
}

test "a new claim's shares move from nothing" {
  expect moves([added("a", 70)])
    == ["a alpha 0.00 50.00", "a beta 0.00 10.00", "a customer 0.00 10.00"]
}

test "an edit is a change even if no share moves" {
  claims = [added("a", 0), grouped("b", 20, "storm"), kept("c", 20)]
  expect moves(claims).is_empty()
  expect changes_of(claims).map(change => change.is_edit()) == [true, true]
}

test "a year that isn't revised has no changes" {
  expect changes_of([kept("a", 500), revised("b", 7, 7)]).is_empty()
}

test "each policy whose terms differ has a TERMS row, lowest layer first" {
  alpha = Policy { insurer: "alpha", deductible: 1, incident_limit: 2, year_limit: 3 }
  beta = Policy { ..policies[1], year_limit: 100.01 }
  expect find_amendments(policies, [alpha, beta]).map(amended => rows.of_amendment(amended)) == [
    "TERMS alpha 10.00 1.00 50.00 2.00 80.00 3.00",
    "TERMS beta 0.00 0.00 100.00 100.00 100.00 100.01",
  ]
  expect find_amendments(policies, [policies[0], beta]).map(amended => amended.after) == [beta]
  expect find_amendments(policies, policies).is_empty()
}

fn payment_rows(claims: [Versions], saved: [Payment], entered: [Payment]) -> List<Text> {
  changes_of(claims, ledger: Ledger(saved, entered))
    .flat_map(change => rows.of_change(policies, change))
    .filter(row => row.starts_with("PAYMENT ") or row.starts_with("BALANCE "))
}

test "a claim's new payments come as they were entered, and then its balances from the lowest up" {
  entered = [payment("z", "a", 10, layer: 1), payment("y", "a", -0.5)]
  expect payment_rows([kept("a", 70)], [payment("p", "a", 50)], entered) == [
    "PAYMENT z a beta 2026-01-01 10.00 ann",
    "PAYMENT y a alpha 2026-01-01 -0.50 ann",
    "BALANCE a alpha 50.00 49.50 0.00 0.50",
    "BALANCE a beta 0.00 10.00 10.00 0.00",
  ]
}

test "a share that moves has a balance only if something has been paid on it" {
  saved = [payment("p", "a", 20), payment("q", "a", 5, layer: 1), payment("r", "a", -5, layer: 1)]
  expect payment_rows([revised("a", 70, 65)], saved, []).is_empty()
  expect payment_rows([revised("a", 70, 25)], saved, [])
    == ["BALANCE a alpha 20.00 20.00 30.00 -5.00"]
}

test "payments that cancel out are listed, with no balance" {
  expect payment_rows([kept("a", 0)], [], [payment("p", "a", 5), payment("r", "a", -5)])
    == ["PAYMENT p a alpha 2026-01-01 5.00 ann", "PAYMENT r a alpha 2026-01-01 -5.00 ann"]
}
