import ./examples { added, grouped, kept, policies, revised }

fn moves(claims: [Versions]) -> List<Text> {
  find_changes(policies, claims).flat_map(change => change.moved_shares().map(moved => {
    party: Text = if moved.party is :insurer(layer) { policies[layer].insurer } else { "customer" }
    "{change.after.loss.id} {party} {moved.before} {moved.after}"
  }))
}

test "a revised loss moves the shares of later claims, and not of earlier ones" {
  expect moves([kept("a", 20), revised("b", 30, 60), kept("c", 15), kept("d", 60)])
    == ["b alpha 20.00 50.00", "d alpha 45.00 15.00", "d beta 5.00 35.00"]
}

test "a new claim's shares move from nothing" {
  expect moves([added("a", 70)])
    == ["a alpha 0.00 50.00", "a beta 0.00 10.00", "a customer 0.00 10.00"]
}

test "an edit is a change even if no share moves" {
  claims = [added("a", 0), grouped("b", 20, "storm"), kept("c", 20)]
  expect moves(claims).is_empty()
  expect find_changes(policies, claims).map(change => change.is_edit()) == [true, true]
}

test "a year that isn't revised has no changes" {
  expect find_changes(policies, [kept("a", 500), revised("b", 7, 7)]).is_empty()
}
