// A session's edits, payments and amendments in one tower, which nobody else sees until they're
// committed.
//
// A draft holds only the edits, and no copy of the year. So each preview starts from the latest
// commit, and a refused commit needs just another preview.
//
// This file has the edits. Its parts line them up with the saved claims, preview them and save
// them.
part draft/line_up, draft/preview, draft/commit, proofs/draft

import time
import ./agreement {
  has_claim, has_shares, is_listed, is_true, same_amounts_spec, shows_difference, shows_payments,
  still_holds,
}
import ./changes {
  Change, find_amendments, find_changes, has_new_payment, has_payments, lists_affected,
  lists_amended, Preview, Versions,
}
import ./incidents { first_outsider, leaves_none_outside }
import ./ledger { allowed_payments_are_harmless, are_allowed, is_harmless, Ledger }
import ./payment { Entry, Payment }
import ./rejection { Rejection }
import ./replay { empty_losses_change_nothing, is_replay, replay }
import ./settlement { Incident, Loss, same_shares_spec, Settlement }
import ./state { max_claims, max_payments, State, year_is_unique }
import ./tower { Policy }
import ./values { Amount, Name }

// Other writers wait for a commit, which saves a row for each of these.
const max_edited_claims = 10_000
const max_entered_payments = 10_000

// What a session has done to one claim. A field that's none is left as it's committed.
data ClaimEdit { added_on: time.Date? = none, amount: Amount? = none, incident: Incident? = none }

pub type Draft {
  pub readonly tower: Name,
  edits: Map<Name, ClaimEdit> = Map(),
  payments: Map<Name, Payment> = Map(),  // by reference, as they were entered
  amended: Map<Name, Policy> = Map(),    // by insurer
}
  claim every insurer, policy in @amended { policy.insurer == insurer }

pub fn Draft.begin(state: State, tower: Name) -> Draft {
  _ = state.tower(tower)
  Draft { tower }
}

pub fn Draft.add(edit self, state: State, loss: Loss) {
  claim if fails { identical(self, old self) }
  claim identical(@payments, old @payments) and identical(@amended, old @amended)
  claim if succeeds {
    @edits.get(loss.id)
        == ClaimEdit { added_on: loss.date, amount: loss.amount, incident: loss.incident }
      and @keeps_others(old self, [loss.id])
      and @edits.keys() == (old @edits).keys() + [loss.id]
      and not state.is_saved(@tower, loss.id)
  }

  if @has_claim(state, loss.id) { fail Rejection.claim_exists(loss.id) }
  tower = state.tower(@tower)
  if not tower.covers(loss.date) { fail Rejection.outside_year(tower.starts) }
  @check_room([loss.id])
  @edits[loss.id] = ClaimEdit { added_on: loss.date, amount: loss.amount, incident: loss.incident }
}

pub fn Draft.revise(edit self, state: State, id: Name, amount: Amount) {
  claim if fails { identical(self, old self) }
  claim identical(@payments, old @payments) and identical(@amended, old @amended)
  claim if succeeds {
    @edits.get(id) == ClaimEdit { ..(old self).edit_of(id), amount }
      and @keeps_others(old self, [id])
      and (old @edits).keys().is_prefix_of(@edits.keys())
  }

  @check_editable(state, [id])
  @edits.get_or_insert(id, ClaimEdit {}).amount = amount
}

pub fn Draft.group(edit self, state: State, ids: [Name], incident: Incident) {
  claim if fails { identical(self, old self) }
  claim identical(@payments, old @payments) and identical(@amended, old @amended)
  claim if succeeds {
    every id in ids {
      @edits.get(id) == ClaimEdit { ..(old self).edit_of(id), incident }
    }
      and @keeps_others(old self, ids)
      and (old @edits).keys().is_prefix_of(@edits.keys())
  }

  @check_editable(state, ids)
  for at, id in ids {
    invariant every done in ids[..at] {
      @edits.get(done) == ClaimEdit { ..(old self).edit_of(done), incident }
    }

    invariant @keeps_others(old self, ids[..at]) and (old @edits).keys().is_prefix_of(@edits.keys())

    @edits.get_or_insert(id, ClaimEdit {}).incident = incident
  }
}

// Whether it fits the share and the limits is left to the preview, since other edits may change
// that.
pub fn Draft.pay(edit self, state: State, entry: Entry, entered_by: Str) {
  claim if fails { identical(self, old self) }
  claim @tower == old @tower and identical(@edits, old @edits) and identical(@amended, old @amended)
  claim if succeeds {
    @payments.values().last() is some(payment)
      and @payments.values() == (old @payments).values() + [payment]
      and payment.reference == entry.reference
      and payment.claim_id == entry.claim_id
      and state.tower(@tower).policies[payment.layer].insurer == entry.insurer
      and payment.date == entry.date
      and payment.amount == entry.amount
      and payment.entered_by == entered_by
  }

  Entry { reference, claim_id, insurer, date, amount } = entry
  if @payments.has(reference) or state.has_payment(@tower, reference) {
    fail Rejection.payment_exists(reference)
  }

  claim_date = @claim_date(state, claim_id) else fail Rejection.no_claim(claim_id)
  layer = state.tower(@tower).policies.find_where(policy => policy.insurer == insurer)
    else fail Rejection.bad_payment("{insurer} isn't one of this tower's insurers")
  if amount == 0 { fail Rejection.bad_payment("the amount can't be 0") }
  if date < claim_date {
    fail Rejection.bad_payment("the date is before the claim's, {claim_date}")
  }

  if @payments.size >= max_entered_payments {
    fail Rejection.too_many(max_entered_payments, "payments in a session")
  }

  @payments[reference] = Payment { reference, claim_id, layer, date, amount, entered_by }
}

// Replaces the terms of this policy's insurer. Giving the committed terms takes an amendment back,
// so that a commit leaves the insurer with whatever terms it has by then.
pub fn Draft.amend(edit self, state: State, policy: Policy) {
  claim succeeds
    == (state.tower(@tower) returns tower
      and any other in tower.policies { other.insurer == policy.insurer })
  claim if fails { identical(self, old self) }
  claim @tower == old @tower and identical(@edits, old @edits)
  claim identical(@payments, old @payments)
  claim if succeeds and state.tower(@tower) returns tower {
    @amended.get(policy.insurer) == if tower.policies.has(policy) { none } else { some(policy) }
  }

  claim every insurer: Name {
    insurer == policy.insurer or @amended.get(insurer) == (old @amended).get(insurer)
  }

  committed = state.tower(@tower).policies
  if not committed.any(other => other.insurer == policy.insurer) {
    fail Rejection.no_insurer(policy.insurer)
  }

  if committed.has(policy) {
    @amended.swap_remove(policy.insurer)
  } else {
    @amended[policy.insurer] = policy
  }
}

// Forgets all of this draft's edits to a claim, including adding it and its payments.
pub fn Draft.undo(edit self, id: Name) {
  claim succeeds
    == ((old @edits).has(id) or (old @payments).any((_, payment) => payment.claim_id == id))
  claim if fails { identical(self, old self) }
  claim @keeps_others(old self, [id]) and identical(@amended, old @amended)
  claim @edits.keys() == (old @edits).keys().filter(other => other != id)
  claim @payments.values() == (old @payments).values().filter(payment => payment.claim_id != id)

  if not @edits.has(id) and not @payments.any((_, payment) => payment.claim_id == id) {
    fail Rejection.not_edited(id)
  }

  // These keep the order in which claims were added, and payments entered.
  @edits.retain((other, _) => other != id)
  @payments.retain((_, payment) => payment.claim_id != id)
}

fn Draft.claim_date(self, state: State, id: Name) -> time.Date? {
  @edits.get(id)?.added_on else state.claim_date(@tower, id)
}

fn Draft.has_claim(self, state: State, id: Name) -> Bool {
  @edits.has(id) or state.has_claim(@tower, id)
}

fn Draft.check_editable(self, state: State, ids: [Name]) {
  for id in ids {
    if not @has_claim(state, id) { fail Rejection.no_claim(id) }
  }

  @check_room(ids)
}

fn Draft.check_room(self, ids: [Name]) {
  if @edits.size + Set.of(ids).count(id => not @edits.has(id)) > max_edited_claims {
    fail Rejection.too_many(max_edited_claims, "claims edited in a session")
  }
}

// How many claims and payments it has edited or entered.
pub fn Draft.row_count(self) -> Size { @edits.size + @payments.size }

// The rows that a commit would add to its tower.
pub data Growth { claims: Size = 0, payments: Size = 0 }

pub fn Draft.growth(self) -> Growth {
  claims = @edits.count((_, pending) => pending.added_on is not none)
  Growth { claims, payments: @payments.size }
}

// ## What the claims mean

spec fn Draft.edit_of(self, id: Name) -> ClaimEdit { @edits.get(id) else ClaimEdit {} }

spec fn Draft.keeps_others(self, was: Draft, ids: [Name]) -> Bool {
  @tower == was.tower and every id: Name { ids.has(id) or @edits.get(id) == was.edits.get(id) }
}
