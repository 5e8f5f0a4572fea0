import ./examples { loss, policies }

// Each loss's shares, as alpha's, beta's and the customer's.
fn shares(losses: [Loss]) -> List<Text> {
  replay(policies, losses).map(settled => {
    "{settled.layers[0].covered} {settled.layers[1].covered} {settled.customer_share()}"
  })
}

test "when a layer's year runs out, the next one drops down, and then the customer bears it" {
  expect shares([loss("a", 60), loss("b", 60), loss("c", 60), loss("d", 60), loss("e", 60)]) == [
    "50.00 0.00 10.00",
    "30.00 20.00 10.00",
    "0.00 50.00 10.00",
    "0.00 30.00 30.00",
    "0.00 0.00 60.00",
  ]
}

test "an incident has one deductible and one limit, however many claims it has" {
  storm: Incident = :named("storm")
  expect shares([
    loss("a", 6, storm),
    loss("b", 15, :named("fire")),
    loss("c", 34, storm),
    loss("d", 30, storm),
  ])
    == [
      "0.00 0.00 6.00",
      "5.00 0.00 10.00",
      "30.00 0.00 4.00",
      "20.00 10.00 0.00",
    ]
}

test "the largest amounts don't overflow" {
  most: Amount = 1_000_000_000_000
  policy = Policy { insurer: "alpha", deductible: 0.01, incident_limit: most, year_limit: most }
  year = replay(List.filled(16, policy), List.filled(18, loss("a", most, :named("storm"))))
  expect year.sum(settled => settled.customer_share()) == most * 2
}

test "a year with no losses has no shares" { expect shares([]).is_empty() }
