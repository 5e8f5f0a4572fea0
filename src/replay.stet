// Replays a year's losses in order. Each uses up deductibles and limits for those after it.
import ./settlement { adds_up, follows_terms, Incident, Loss, reaching, Room, settle, Settlement }
import ./tower { Policy }
import ./values { Amount, Money, Name }

pub fn replay(policies: [Policy], losses: [Loss]) -> List<Settlement> {
  claim result.size == losses.size
  claim every at, settled in result { settled.loss == losses[at] and adds_up(settled) }

  // **Limits.** No layer covers more than its limit for the year, for a named incident, or for a
  // claim that's an incident by itself.
  claim every layer, policy in policies { covered_in_year(result, layer) <= policy.year_limit }
  claim every layer, policy in policies {
    every name: Name {
      covered_in_incident(result, layer, :named(name)) <= policy.incident_limit
    }
  }

  claim every layer, policy in policies {
    every settled in result { covered(settled, layer) <= policy.incident_limit }
  }

  // **In order.** Each loss gets all that the earlier ones have left for it.
  claim every at, settled in result { gets_what_is_left(policies, result[..at], settled) }

  var year = Year { policies: copy policies, year_left: policies.map(policy => policy.year_limit) }

  for at, loss in losses {
    invariant year.policies == policies and year.settlements.size == at

    year.add(loss)
  }

  take year.settlements
}

// Each settlement is what the terms and the ones before it call for.
pub spec fn is_replay(policies: [Policy], year: [Settlement]) -> Bool {
  every at, settled in year { gets_what_is_left(policies, year[..at], settled) }
}

// **A loss of nothing uses nothing.** Leaving such losses out changes no other settlement.
pub proof fn empty_losses_change_nothing(
  policies: [Policy],
  padded: [Settlement],
  year: [Settlement],
  is_kept: fn(Loss) -> Bool,
) {
  require is_replay(policies, padded), is_replay(policies, year)
  require every settled in padded { is_kept(settled.loss) or settled.loss.amount == 0 }
  require year.map(settled => settled.loss) == padded.map(settled => settled.loss).filter(is_kept)
  claim year == padded.filter(settled => is_kept(settled.loss))
  claim uses_the_same(padded, year)

  last = padded.last() else return
  earlier = padded[..padded.size - 1]
  prove is_replay(policies, earlier)
  prove padded.map(settled => settled.loss) == earlier.map(settled => settled.loss) + [last.loss]
  if is_kept(last.loss) {
    prove year.size > 0
    rest = year[..year.size - 1]
    prove year.map(settled => settled.loss)
      == rest.map(settled => settled.loss) + [year[year.size - 1].loss]
    prove is_replay(policies, rest)
    empty_losses_change_nothing(policies, earlier, rest, is_kept)
    one_settlement_fits(policies, earlier, rest, last, year[year.size - 1])
  } else {
    empty_losses_change_nothing(policies, earlier, year, is_kept)
    prove every share in last.layers { share.covered == 0 and share.deductible == 0 }
  }
}

spec fn uses_the_same(a: [Settlement], b: [Settlement]) -> Bool {
  every layer: Size {
    covered_in_year(a, layer) == covered_in_year(b, layer) and every incident: Incident {
      covered_in_incident(a, layer, incident) == covered_in_incident(b, layer, incident)
        and deducted_in_incident(a, layer, incident) == deducted_in_incident(b, layer, incident)
    }
  }
}

proof fn one_settlement_fits(
  policies: [Policy],
  before_a: [Settlement],
  before_b: [Settlement],
  a: Settlement,
  b: Settlement,
) {
  require uses_the_same(before_a, before_b), a.loss == b.loss
  require gets_what_is_left(policies, before_a, a), gets_what_is_left(policies, before_b, b)
  claim a == b

  prove every layer in 0..=policies.size { a.layers[..layer] == b.layers[..layer] }
}

spec fn covered(settled: Settlement, layer: Int) -> Money {
  settled.layers.get(layer)?.covered else 0
}

spec fn deducted(settled: Settlement, layer: Int) -> Money {
  settled.layers.get(layer)?.deductible else 0
}

spec fn is_in(settled: Settlement, incident: Incident) -> Bool {
  incident is :named(_) and settled.loss.incident == incident
}

spec fn covered_in_year(earlier: [Settlement], layer: Int) -> Money {
  earlier.sum(settled => covered(settled, layer))
}

spec fn covered_in_incident(earlier: [Settlement], layer: Int, incident: Incident) -> Money {
  earlier.sum(settled => if is_in(settled, incident) { covered(settled, layer) } else { 0 })
}

spec fn deducted_in_incident(earlier: [Settlement], layer: Int, incident: Incident) -> Money {
  earlier.sum(settled => if is_in(settled, incident) { deducted(settled, layer) } else { 0 })
}

spec fn gets_what_is_left(policies: [Policy], earlier: [Settlement], settled: Settlement) -> Bool {
  incident = settled.loss.incident
  settled.layers.size == policies.size and every layer, policy in policies {
    follows_terms(
      settled.layers[layer],
      reaching(settled.loss.amount, settled.layers, layer),
      policy.deductible - deducted_in_incident(earlier, layer, incident),
      policy.incident_limit - covered_in_incident(earlier, layer, incident),
      policy.year_limit - covered_in_year(earlier, layer),
    )
  }
}

// What an incident's losses have left of one layer's terms.
data IncidentRoom { deductible: Amount, limit: Amount }

// A replay in progress. It keeps what's left of each term, so that no loss needs a second look.
type Year {
  policies: List<Policy>,
  year_left: List<Amount>,
  incidents: Map<Name, List<IncidentRoom>> = Map(),
  settlements: List<Settlement> = [],
}
  claim @year_left.size == @policies.size
  claim every layer, policy in @policies {
    @year_left[layer] == policy.year_limit - covered_in_year(@settlements, layer)
  }
  claim every name, rooms in @incidents { are_left(rooms, @policies, @settlements, :named(name)) }
  claim every settled in @settlements {
    if settled.loss.incident is :named(name) { @incidents.has(name) }
  }
  claim every at, settled in @settlements {
    adds_up(settled) and gets_what_is_left(@policies, @settlements[..at], settled)
  }

spec fn are_left(
  rooms: [IncidentRoom],
  policies: [Policy],
  earlier: [Settlement],
  incident: Incident,
) -> Bool {
  rooms.size == policies.size and every layer, policy in policies {
    rooms[layer].deductible == policy.deductible - deducted_in_incident(earlier, layer, incident)
      and rooms[layer].limit
        == policy.incident_limit - covered_in_incident(earlier, layer, incident)
  }
}

fn Year.incident_rooms(self, incident: Incident) -> List<IncidentRoom> {
  claim are_left(result, @policies, @settlements, incident)

  if incident is :named(name) and @incidents.get(name) is some(rooms) { return rooms }
  @policies.map(policy => IncidentRoom {
    deductible: policy.deductible,
    limit: policy.incident_limit,
  })
}

fn Year.add(edit self, loss: Loss) {
  claim @policies == old @policies
  claim @settlements.size == old @settlements.size + 1
  claim @settlements[..old @settlements.size] == old @settlements
  claim @settlements[old @settlements.size].loss == loss

  left = @incident_rooms(loss.incident)
  rooms = List.filled_by(left.size, layer => Room {
    deductible: left[layer].deductible,
    incident: left[layer].limit,
    year: @year_left[layer],
  })

  settled = settle(loss, rooms)

  @year_left =
    List.filled_by(rooms.size, layer => Amount(rooms[layer].year - settled.layers[layer].covered))
  if loss.incident is :named(name) {
    @incidents[name] = List.filled_by(rooms.size, layer => IncidentRoom {
      deductible: rooms[layer].deductible - settled.layers[layer].deductible,
      limit: rooms[layer].incident - settled.layers[layer].covered,
    })
  }

  @settlements.push(settled)
}
