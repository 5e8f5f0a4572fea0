// What each insurer has paid on each claim, and whether a session's payments may be added to that.
import ./payment { Layer, Payment }
import ./rejection { Rejection }
import ./settlement { Settlement }
import ./tower { max_layers, Policy }
import ./values { Money, Name }

// An amount for each layer. Those above a tower's top stay at 0.
pub type ByLayer = [Money; max_layers]

const nothing: ByLayer = [0; max_layers]

// Running totals, for each claim or for each incident.
pub type Tally { totals: Map<Name, ByLayer> = Map() }

// Returns each insurer's paid on each claim.
pub fn Tally.of(payments: [Payment]) -> Tally {
  var tally = Tally {}
  for payment in payments { tally.add(payment.claim_id, payment.layer, payment.amount) }
  tally
}

pub fn Tally.get(self, name: Name) -> ByLayer { @totals.get(name) else nothing }

fn Tally.add(edit self, name: Name, layer: Layer, amount: Money) {
  @totals.get_or_insert(name, nothing)[layer] += amount
}

// A tower's committed payments, and those that a session has entered.
pub type Ledger {
  committed: Tally,
  entered_by_claim: Map<Name, List<Payment>>,
  year_paid: ByLayer,  // with the session's payments
}

pub fn Ledger.new(saved: [Payment], entered: [Payment]) -> Ledger {
  var year_paid = nothing
  for payment in saved { year_paid[payment.layer] += payment.amount }
  for payment in entered { year_paid[payment.layer] += payment.amount }
  Ledger {
    committed: Tally.of(saved),
    entered_by_claim: entered.group_by(payment => payment.claim_id),
    year_paid,
  }
}

// Returns the session's payments on a claim, as they were entered.
pub fn Ledger.entered_on(self, id: Name) -> List<Payment> { @entered_by_claim.get(id) else [] }

pub fn Ledger.old_paid(self, id: Name) -> ByLayer { @committed.get(id) }

pub fn Ledger.new_paid(self, id: Name) -> ByLayer {
  var paid = @old_paid(id)
  for payment in @entered_on(id) { paid[payment.layer] += payment.amount }
  paid
}

// ## Judging a session's payments

// A paid that the session changes, and its insurer's totals once all of the session's edits are in.
data Move {
  claim_id: Name,
  layer: Layer,
  is_raise: Bool,
  paid: Money,
  share: Money,
  incident_paid: Money,
}

// Rejects the session's payments if they break a rule in this year, which has all of its edits.
pub fn Ledger.check(self, policies: [Policy], year: [Settlement]) {
  if @entered_by_claim.is_empty() { return }

  moves = @moves(year)
  if moves.first_where(move => move.paid < 0) is some(move) {
    fail Rejection.over_refunded(move.claim_id, policies[move.layer].insurer)
  }

  if moves.first_where(move => move.is_raise and move.paid > move.share) is some(move) {
    fail Rejection.over_share(move.claim_id, policies[move.layer].insurer)
  }

  for move in moves {
    policy = policies[move.layer]
    is_over =
      move.incident_paid > policy.incident_limit or @year_paid[move.layer] > policy.year_limit
    if move.is_raise and is_over { fail Rejection.over_limit(move.claim_id, policy.insurer) }
  }
}

// In the order of the replay, and lowest layer first.
fn Ledger.moves(self, year: [Settlement]) -> List<Move> {
  incidents = @incident_totals(year)
  var moves = List<Move>()
  for settled in year {
    claim_id = settled.loss.id
    if not @entered_by_claim.has(claim_id) { continue }

    (was, now) = (@old_paid(claim_id), @new_paid(claim_id))
    in_incident = if settled.loss.incident is :named(name) { incidents.get(name) } else { now }
    for layer, share in settled.layers {
      if now[layer] == was[layer] { continue }
      moves.push(Move {
        claim_id,
        layer,
        is_raise: now[layer] > was[layer],
        paid: now[layer],
        share: share.paid,
        incident_paid: in_incident[layer],
      })
    }
  }

  moves
}

fn Ledger.incident_totals(self, year: [Settlement]) -> Tally {
  var incidents = Tally {}
  for settled in year {
    :named(name) = settled.loss.incident else continue
    for layer, paid in @new_paid(settled.loss.id) {
      if paid != 0 { incidents.add(name, layer, paid) }
    }
  }

  incidents
}
