import time

fn loss(amount: Amount, incident: Incident = :alone) -> Loss {
  Loss { id: "loss", date: time.Date { year: 2026, month: 1, day: 1 }, amount, incident }
}

const policies: List<Policy> = [
  Policy { insurer: "alpha", deductible: 10, incident_limit: 50, year_limit: 80 },
  Policy { insurer: "beta", deductible: 0, incident_limit: 100, year_limit: 100 },
]

// Each loss's shares, as alpha's, beta's and the customer's.
fn shares(losses: [Loss]) -> List<Text> {
  replay(policies, losses).map(settled => {
    "{settled.layers[0].paid} {settled.layers[1].paid} {settled.customer_share()}"
  })
}

test "when a layer's year runs out, the next one drops down, and then the customer pays" {
  expect shares([loss(60), loss(60), loss(60), loss(60), loss(60)]) == [
    "50.00 0.00 10.00",
    "30.00 20.00 10.00",
    "0.00 50.00 10.00",
    "0.00 30.00 30.00",
    "0.00 0.00 60.00",
  ]
}

test "an incident has one deductible and one limit, however many claims it has" {
  storm: Incident = :named("storm")
  expect shares([loss(6, storm), loss(15, :named("fire")), loss(34, storm), loss(30, storm)]) == [
    "0.00 0.00 6.00",
    "5.00 0.00 10.00",
    "30.00 0.00 4.00",
    "20.00 10.00 0.00",
  ]
}

test "the largest amounts don't overflow" {
  most: Amount = 1_000_000_000_000
  policy = Policy { insurer: "alpha", deductible: 0.01, incident_limit: most, year_limit: most }
  year = replay(List.filled(16, policy), List.filled(18, loss(most, :named("storm"))))
  expect year.sum(settled => settled.customer_share()) == most * 2
}

test "a year with no losses has no shares" { expect shares([]).is_empty() }
