import ./examples { loss }

const rooms: List<Room> = [
  Room { deductible: 10, incident: 50, year: 80 },
  Room { deductible: 5, incident: 100, year: 30 },
]

test "a loss fills each deductible and each layer in turn" {
  for (amount, alpha, beta, customer) in [
    (0, 0, 0, 0),
    (999, 0, 0, 999),
    (1001, 1, 0, 1000),
    (6000, 5000, 0, 1000),
    (6500, 5000, 0, 1500),
    (6501, 5000, 1, 1500),
    (9500, 5000, 3000, 1500),
    (9501, 5000, 3000, 1501),
  ] {
    settlement = settle(loss("fire", Money.units(amount)), rooms)
    expect settlement.layers.map(share => share.covered.units) == [alpha, beta]
    expect settlement.customer_share().units == customer
  }
}

test "a limit caps a share only if there was more to cover" {
  expect settle(loss("fire", 60), rooms).layers[0].capped_by is none
  expect settle(loss("fire", 60.01), rooms).layers[0].capped_by is some(:incident_limit)
  expect settle(loss("fire", 95.01), rooms).layers[1].capped_by is some(:year_limit)
}

test "if both limits run out together, the year's is named" {
  settlement = settle(loss("fire", 60), [Room { deductible: 0, incident: 50, year: 50 }])
  expect settlement.layers[0].capped_by is some(:year_limit)
}
