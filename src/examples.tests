// A small tower and its losses, for the tests of several modules.
import time
import ./changes { Change, find_changes, Versions }
import ./ledger { Ledger }
import ./payment { Layer, Payment, SignedAmount }
import ./replay { replay }
import ./settlement { Incident, Loss }
import ./tower { Policy, Tower }
import ./values { Amount, Name }

pub const policies: List<Policy> = [
  Policy { insurer: "alpha", deductible: 10, incident_limit: 50, year_limit: 80 },
  Policy { insurer: "beta", deductible: 0, incident_limit: 100, year_limit: 100 },
]

pub const first_day: time.Date = time.Date { year: 2026, month: 1, day: 1 }

pub const acme: Tower = Tower { starts: first_day, policies }

pub fn loss(id: Name, amount: Amount, incident: Incident = :alone) -> Loss {
  Loss { id, date: first_day, amount, incident }
}

pub fn kept(id: Name, amount: Amount) -> Versions { revised(id, amount, amount) }

pub fn revised(id: Name, before: Amount, after: Amount) -> Versions {
  Versions { is_new: false, before: loss(id, before), after: loss(id, after) }
}

pub fn added(id: Name, amount: Amount) -> Versions {
  Versions { ..revised(id, 0, amount), is_new: true }
}

pub fn grouped(id: Name, amount: Amount, incident: Name) -> Versions {
  Versions { ..kept(id, amount), after: loss(id, amount, :named(incident)) }
}

// A payment by alpha, unless another layer is given.
pub fn payment(reference: Name, claim_id: Name, amount: SignedAmount, layer: Layer = 0) -> Payment {
  Payment { reference, claim_id, layer, date: first_day, amount, entered_by: "ann" }
}

// Replays the claims before and after their revision, and compares the two years.
pub fn changes_of(
  claims: [Versions],
  stack: [Policy] = policies,
  amended: [Policy]? = none,
  ledger: Ledger = Ledger([], []),
) -> List<Change> {
  before = replay(stack, claims.map(versions => versions.before))
  after = replay(amended else stack, claims.map(versions => versions.after))
  ledger.check(amended else stack, after)
  find_changes(claims, before, after, ledger)
}
