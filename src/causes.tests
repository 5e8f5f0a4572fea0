import random
import ./changes { Versions }
import ./examples { added, changes_of, grouped, kept, loss, policies, revised }
import ./settlement { Room, settle }
import ./tower { Policy }
import ./values { Amount }

// Gives the cause of each share that moves in the last claim.
fn causes(claims: [Versions], stack: [Policy] = policies, amended: [Policy]? = none) -> List<Text> {
  change = changes_of(claims, stack, amended).last() else panic("nothing changed")
  expect change.after.loss.id == claims[claims.size - 1].after.id
  change.moved_shares().map(moved => {
    party: Text = if moved.party is :insurer(layer) { stack[layer].insurer } else { "customer" }
    match cause_of(change, moved.party) {
      :deductible(layer) => "{party}: deductible of {stack[layer].insurer}"
      :limit(layer, limit) => "{party}: {limit.name} of {stack[layer].insurer}"
      :loss => "{party}: loss"
    }
  })
}

test "a year's limit is named whether a revision uses it up or frees it" {
  expect causes([each(revised("a", 30, 60), revised("a", 60, 30)), kept("b", 60)])
    == ["alpha: year_limit of alpha", "beta: year_limit of alpha"]
}

test "grouping names the deductible that's saved and the limit that's now shared" {
  expect causes([grouped("a", 40, "storm"), grouped("b", 20, "storm")])
    == ["alpha: deductible of alpha", "customer: deductible of alpha"]
  expect causes([grouped("a", 40, "storm"), grouped("b", 40, "storm")]) == [
    "alpha: incident_limit of alpha",
    "beta: incident_limit of alpha",
    "customer: deductible of alpha",
  ]
}

test "a layer in between isn't blamed for a limit that ran out below it" {
  stack = [
    Policy { insurer: "alpha", deductible: 0, incident_limit: 50, year_limit: 60 },
    Policy { insurer: "beta", deductible: 0, incident_limit: 10, year_limit: 1000 },
    Policy { insurer: "gamma", deductible: 0, incident_limit: 10, year_limit: 1000 },
  ]
  expect causes([revised("a", 10, 30), kept("b", 65)], stack)
    == ["alpha: year_limit of alpha", "gamma: year_limit of alpha", "customer: year_limit of alpha"]
}

test "an upper deductible isn't blamed for what a lower limit let through to it" {
  stack = [policies[0], Policy { ..policies[1], deductible: 25 }]
  expect causes([revised("a", 30, 60), kept("b", 60)], stack)
    == ["alpha: year_limit of alpha", "customer: year_limit of alpha"]
}

test "a loss that grows names the limits that it runs into" {
  expect causes([revised("a", 20, 30)]) == ["alpha: loss"]
  expect causes([added("a", 70)]) == [
    "alpha: incident_limit of alpha",
    "beta: incident_limit of alpha",
    "customer: deductible of alpha",
  ]
  expect causes([revised("a", 70, 500)])
    == ["beta: year_limit of beta", "customer: year_limit of beta"]
}

test "a loss that shrinks is its own cause" {
  expect causes([revised("a", 500, 20)]) == ["alpha: loss", "beta: loss", "customer: loss"]
}

// Alpha reaches its limit either way, so the deductible that's saved is left uncovered instead.
test "a deductible that's saved isn't blamed when the customer's share grows" {
  raised = Versions { ..kept("b", 100), after: loss("b", 120, :named("storm")) }
  expect causes([grouped("a", 10, "storm"), raised], [policies[0]])
    == ["customer: incident_limit of alpha"]
}

// Claim c gets a deductible of 10, and alpha has 10 less for it, so just as much is uncovered.
test "a deductible isn't blamed for what the customer would bear without it" {
  claims = [
    Versions { ..kept("a", 10), before: loss("a", 10, :named("storm")) },
    revised("b", 40, 50),
    Versions { ..kept("c", 100), before: loss("c", 100, :named("storm")) },
  ]
  expect causes(claims, [policies[0]])
    == ["alpha: year_limit of alpha", "customer: year_limit of alpha"]
}

test "an amended term is named for the shares that it moves" {
  (alpha, beta) = (policies[0], policies[1])
  expect causes([kept("a", 70)], amended: [Policy { ..alpha, deductible: each(5, 15) }, beta])
    == ["beta: deductible of alpha", "customer: deductible of alpha"]
  expect causes([kept("a", 70)], amended: [Policy { ..alpha, incident_limit: each(0, 60) }, beta])
    == ["alpha: incident_limit of alpha", "beta: incident_limit of alpha"]
  expect causes([kept("a", 70)], amended: [alpha, Policy { ..beta, year_limit: 5 }])
    == ["beta: year_limit of beta", "customer: year_limit of beta"]
}

test "an amendment that lets an earlier claim take more is felt through the year's limit" {
  amended = [Policy { ..policies[0], incident_limit: 60 }, policies[1]]
  expect causes([kept("a", 70), kept("b", 40)], amended: amended)
    == ["alpha: year_limit of alpha", "beta: year_limit of alpha"]
}

// The sizes are a loss, and then what's left of each layer's deductible and limit.
fn settled(sizes: [Int]) -> Settlement {
  rooms = sizes[1..].chunks(2)
    .map(terms => Room { deductible: Amount(terms[0]), incident: Amount(terms[1]), year: 1000 })

  settle(loss("a", Amount(sizes[0])), rooms)
}

// Whether changing only sizes[term], from low's to high's, can raise the party's share. Each other
// size from `at` on is tried at every value between the two.
fn can_raise(party: Party, term: Int, low: [Int], high: [Int], at: Int = 0) -> Bool {
  if at == low.size {
    return settled(low).share_of(party) < settled(high).share_of(party)
  }

  if at == term { return can_raise(party, term, low, high, at + 1) }
  for size in min(low[at], high[at])..=max(low[at], high[at]) {
    var (low_mix, high_mix) = (copy low, copy high)
    low_mix[at] = size
    high_mix[at] = size
    if can_raise(party, term, low_mix, high_mix, at + 1) { return true }
  }

  false
}

// This asks "what if" of the shares, and knows nothing of how a cause is chosen.
test "if the loss is the same, a change to the named term alone can move the share that way" (
  seed: u32,
) {
  var rng = random.new(seed)
  for _ in 0..20 {
    before = List.filled_by(3 + 2 * rng.below(3), at => rng.below(if at == 0 { 12 } else { 4 }))
    after = List.filled_by(before.size, at => if at == 0 or rng.below(2) == 0 {
      before[at]
    } else {
      rng.below(4)
    })

    change = Change { is_new: false, before: settled(before), after: settled(after) }
    for moved in change.moved_shares() {
      term = match cause_of(change, moved.party) {
        :deductible(layer) => 1 + 2 * layer
        :limit(layer, _) => 2 + 2 * layer
        :loss => 0
      }

      (low, high) = if moved.before < moved.after { (before, after) } else { (after, before) }
      expect can_raise(moved.party, term, low, high)
    }
  }
}
