// What each insurer has paid on each claim, and whether a session's payments may be added to that.
import ./payment { Layer, paid_on, Payment, total_paid }
import ./rejection { Rejection }
import ./settlement { Settlement }
import ./tower { max_layers, Policy }
import ./values { Money, Name }

// An amount for each layer. Those above a tower's top stay at 0.
pub type ByLayer = [Money; max_layers]

const nothing: ByLayer = [0; max_layers]

// Running totals, for each claim or for each incident.
pub type Tally { totals: Map<Name, ByLayer> = Map() }

// Returns each insurer's paid on each claim.
pub fn Tally.of(payments: [Payment]) -> Tally {
  claim result.counts(payments)

  var tally = Tally {}
  for at, payment in payments {
    invariant tally.counts(payments[..at])

    tally.add(payment.claim_id, payment.layer, payment.amount)
  }

  tally
}

pub spec fn Tally.counts(self, payments: [Payment]) -> Bool {
  every id: Name {
    every layer: Layer { @get(id)[layer] == paid_on(payments, id, layer) }
  }
}

pub fn Tally.get(self, name: Name) -> ByLayer { @totals.get(name) else nothing }

fn Tally.add(edit self, name: Name, layer: Layer, amount: Money) {
  claim every other: Name {
    every at: Layer {
      @get(other)[at]
        == (old self).get(other)[at] + if other == name and at == layer { amount } else { 0 }
    }
  }

  @totals.get_or_insert(name, nothing)[layer] += amount
}

fn Tally.add_all(edit self, name: Name, amounts: ByLayer) {
  claim every other: Name {
    every layer: Layer {
      @get(other)[layer]
        == (old self).get(other)[layer] + if other == name { amounts[layer] } else { 0 }
    }
  }

  edit totals = @totals.get_or_insert(name, nothing)
  for layer, amount in amounts { totals[layer] += amount }
}

// A tower's committed payments, and those that a session has entered.
pub type Ledger {
  pub readonly saved: ProofOnly<List<Payment>>,
  pub readonly entered: ProofOnly<List<Payment>>,
  committed: Tally,
  entered_by_claim: Map<Name, List<Payment>>,
  year_paid: ByLayer,  // with the session's payments
}
  claim @committed.counts(@saved)
  claim every payment in @entered { @entered_by_claim.has(payment.claim_id) }
  claim every id, payments in @entered_by_claim {
    payments == @entered.filter(payment => payment.claim_id == id)
  }
  claim every layer: Layer {
    @year_paid[layer] == total_paid(@saved, layer) + total_paid(@entered, layer)
  }

pub fn Ledger.new(saved: [Payment], entered: [Payment]) -> Ledger {
  claim result.saved == saved and result.entered == entered

  Ledger {
    saved: proof_only(copy saved),
    entered: proof_only(copy entered),
    committed: Tally.of(saved),
    entered_by_claim: entered.group_by(payment => payment.claim_id),
    year_paid: plus(plus(nothing, saved), entered),
  }
}

fn plus(start: ByLayer, payments: [Payment]) -> ByLayer {
  claim every layer: Layer { result[layer] == start[layer] + total_paid(payments, layer) }

  var totals = start
  for payment in payments { totals[payment.layer] += payment.amount }

  totals
}

// Returns the session's payments on a claim, as they were entered.
pub fn Ledger.entered_on(self, id: Name) -> List<Payment> {
  claim result == @entered.filter(payment => payment.claim_id == id)

  @entered_by_claim.get(id) else []
}

pub fn Ledger.old_paid(self, id: Name) -> ByLayer {
  claim every layer: Layer { result[layer] == paid_on(@saved, id, layer) }

  @committed.get(id)
}

pub fn Ledger.new_paid(self, id: Name) -> ByLayer {
  claim every layer: Layer {
    result[layer] == paid_on(@saved, id, layer) + paid_on(@entered, id, layer)
  }

  plus(@old_paid(id), @entered_on(id))
}

// ## Judging a session's payments

// A paid that the session changes, and its insurer's totals once all of the session's edits are in.
data Move {
  claim_id: Name,
  layer: Layer,
  is_raise: Bool,
  paid: Money,
  share: Money,
  incident_paid: Money,
}

// Rejects a session if the payments break a rule in these policies and this year, which have all of
// its edits.
pub fn Ledger.check(self, policies: [Policy], year: [Settlement]) {
  proved require every settled in year { settled.layers.size == policies.size }
  claim succeeds == are_allowed(@entered, @saved, policies, year)

  @check_moves(policies, year)

  // An amendment can bring a year limit below the total, with no paid raised.
  for layer, policy in policies {
    paid = @year_paid[layer]
    if paid > policy.year_limit { fail Rejection.limit_below_paid(policy.insurer, paid) }
  }
}

fn Ledger.check_moves(self, policies: [Policy], year: [Settlement]) {
  proved require every settled in year { settled.layers.size == policies.size }
  claim succeeds == are_moves_allowed(@entered, @saved, policies, year)

  if @entered_by_claim.is_empty() { return }

  moves = @moves(year)
  if moves.first_where(move => move.paid < 0) is some(move) {
    fail Rejection.over_refunded(move.claim_id, policies[move.layer].insurer)
  }

  if moves.first_where(move => move.is_raise and move.paid > move.share) is some(move) {
    fail Rejection.over_share(move.claim_id, policies[move.layer].insurer)
  }

  for move in moves {
    policy = policies[move.layer]
    is_over =
      move.incident_paid > policy.incident_limit or @year_paid[move.layer] > policy.year_limit
    if move.is_raise and is_over { fail Rejection.over_limit(move.claim_id, policy.insurer) }
  }
}

// In the order of the replay, and lowest layer first.
fn Ledger.moves(self, year: [Settlement]) -> List<Move> {
  claim every move in result {
    any settled in year {
      move.layer < settled.layers.size and @describes(move, year, settled)
    }
  }

  claim @has_moves(result, year, year)

  incidents = @incident_totals(year)
  var moves = List<Move>()
  for settled in year {
    invariant every move in moves {
      any other in year {
        move.layer < other.layers.size and @describes(move, year, other)
      }
    }

    claim_id = settled.loss.id
    if not @entered_by_claim.has(claim_id) { continue }

    (was, now) = (@old_paid(claim_id), @new_paid(claim_id))
    in_incident = if settled.loss.incident is :named(name) { incidents.get(name) } else { now }
    spec earlier = moves
    for layer, share in settled.layers {
      invariant earlier.is_prefix_of(moves)
      invariant every done in 0..layer { @has_move(moves, year, settled, done) }

      if now[layer] == was[layer] { continue }
      moves.push(Move {
        claim_id,
        layer,
        is_raise: now[layer] > was[layer],
        paid: now[layer],
        share: share.covered,
        incident_paid: in_incident[layer],
      })
    }
  }

  moves
}

fn Ledger.incident_totals(self, year: [Settlement]) -> Tally {
  claim every name: Name {
    every layer: Layer {
      result.get(name)[layer] == paid_in(@saved + @entered, year, name, layer)
    }
  }

  var incidents = Tally {}
  for at, settled in year {
    invariant every name: Name {
      every layer: Layer {
        incidents.get(name)[layer] == paid_in(@saved + @entered, year[..at], name, layer)
      }
    }

    :named(name) = settled.loss.incident else continue
    paid = @new_paid(settled.loss.id)
    if paid != nothing { incidents.add_all(name, paid) }
  }

  incidents
}

// ## What the claims mean

// The session's payments follow the three rules, and it leaves each insurer's total paid within its
// year limit.
pub spec fn are_allowed(
  entered: [Payment],
  saved: [Payment],
  policies: [Policy],
  year: [Settlement],
) -> Bool {
  are_moves_allowed(entered, saved, policies, year)
    and every layer, policy in policies { total_paid(saved + entered, layer) <= policy.year_limit }
}

// **The three rules.** No paid that the session changes is below 0, and each that it raises is
// within its share and its insurer's limits.
spec fn are_moves_allowed(
  entered: [Payment],
  saved: [Payment],
  policies: [Policy],
  year: [Settlement],
) -> Bool {
  every settled in year {
    every layer, policy in policies {
      added = paid_on(entered, settled.loss.id, layer)
      (added == 0 or paid_on(saved + entered, settled.loss.id, layer) >= 0)
        and (added <= 0
          or is_within_share_and_limits(saved + entered, policy, year, settled, layer))
    }
  }
}

spec fn is_within_share_and_limits(
  payments: [Payment],
  policy: Policy,
  year: [Settlement],
  settled: Settlement,
  layer: Int,
) -> Bool {
  settled.layers.get(layer) is some(share)
    and paid_on(payments, settled.loss.id, layer) <= share.covered
    and paid_for_incident(payments, year, settled, layer) <= policy.incident_limit
    and total_paid(payments, layer) <= policy.year_limit
}

// **No harm.** Going from one list of payments to the other leaves no insurer's total past its year
// limit, takes no paid below 0, and raises none above its share or its incident limit.
pub spec fn is_harmless(
  was: [Payment],
  now: [Payment],
  policies: [Policy],
  year: [Settlement],
) -> Bool {
  every layer, policy in policies {
    total_paid(now, layer) <= policy.year_limit
      and every id: Name { paid_on(now, id, layer) >= min(paid_on(was, id, layer), 0) }
      and every settled in year {
        paid = paid_on(now, settled.loss.id, layer)
        if paid > paid_on(was, settled.loss.id, layer) {
          settled.layers.get(layer) is some(share)
            and paid <= share.covered
            and paid_for_incident(now, year, settled, layer) <= policy.incident_limit
        }
      }
  }
}

pub proof fn allowed_payments_are_harmless(
  entered: [Payment],
  saved: [Payment],
  policies: [Policy],
  year: [Settlement],
) {
  require are_allowed(entered, saved, policies, year)
  require every payment in entered {
    any settled in year { settled.loss.id == payment.claim_id }
  }

  claim is_harmless(saved, saved + entered, policies, year)

  prove every layer in 0..policies.size {
    every id: Name {
      paid_on(entered, id, layer) == 0 or any payment in entered { payment.claim_id == id }
    }
  }
}

// What an insurer has paid on a claim, and on the others of its incident.
spec fn paid_for_incident(
  payments: [Payment],
  year: [Settlement],
  settled: Settlement,
  layer: Int,
) -> Money {
  match settled.loss.incident {
    :named(name) => paid_in(payments, year, name, layer)
    :alone => paid_on(payments, settled.loss.id, layer)
  }
}

spec fn paid_in(payments: [Payment], year: [Settlement], incident: Name, layer: Int) -> Money {
  year.sum(settled => if settled.loss.incident == :named(incident) {
    paid_on(payments, settled.loss.id, layer)
  } else {
    0
  })
}

spec fn Ledger.describes(self, move: Move, year: [Settlement], settled: Settlement) -> Bool {
  added = paid_on(@entered, settled.loss.id, move.layer)
  added != 0
    and move.is_raise == (added > 0)
    and move.paid == paid_on(@saved + @entered, settled.loss.id, move.layer)
    and settled.layers.get(move.layer)?.covered == move.share
    and move.incident_paid == paid_for_incident(@saved + @entered, year, settled, move.layer)
}

spec fn Ledger.has_moves(self, moves: [Move], year: [Settlement], done: [Settlement]) -> Bool {
  every settled in done {
    every layer in 0..settled.layers.size { @has_move(moves, year, settled, layer) }
  }
}

spec fn Ledger.has_move(
  self,
  moves: [Move],
  year: [Settlement],
  settled: Settlement,
  layer: Int,
) -> Bool {
  paid_on(@entered, settled.loss.id, layer) == 0
    or any move in moves { move.layer == layer and @describes(move, year, settled) }
}
