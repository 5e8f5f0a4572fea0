// A session's edits, payments and amendments in one tower, which nobody else sees until they're
// committed.
//
// A draft holds only the edits, and no copy of the year. So each preview starts from the latest
// commit, and a refused commit needs just another preview.
part proofs/draft

import time
import ./agreement {
  has_claim, has_same_amounts, has_shares, is_listed, is_true, same_shares, shows_difference,
  shows_payments, still_holds,
}
import ./changes {
  Change, find_amendments, find_changes, has_payments, has_new_payment, is_unchanged,
  lists_affected, lists_amended, Preview, Versions,
}
import ./incidents { first_outsider, leaves_none_outside }
import ./ledger { allowed_payments_are_harmless, are_allowed, is_harmless, Ledger }
import ./payment { Entry, Payment }
import ./rejection { Rejection }
import ./replay { empty_losses_change_nothing, is_replay, replay }
import ./settlement { Incident, Loss, Settlement }
import ./state { Growth, max_claims, max_payments, State, year_is_unique }
import ./tower { Policy }
import ./values { Amount, Name }

// Other writers wait for a commit, which saves a row for each of these.
const max_edited_claims = 10_000
const max_entered_payments = 10_000

// What a session has done to one claim. A field that's none is left as it's committed.
data ClaimEdit { added_on: time.Date? = none, amount: Amount? = none, incident: Incident? = none }

pub type Draft {
  pub readonly tower: Name,
  edits: Map<Name, ClaimEdit> = Map(),
  payments: Map<Name, Payment> = Map(),  // by reference, as they were entered
  amended: Map<Name, Policy> = Map(),    // by insurer
}
  claim every insurer, policy in @amended { policy.insurer == insurer }

pub fn Draft.begin(state: State, tower: Name) -> Draft {
  _ = state.tower(tower)
  Draft { tower }
}

// ## Edits

pub fn Draft.add(edit self, state: State, loss: Loss) {
  claim if fails { identical(self, old self) }
  claim identical(@payments, old @payments) and identical(@amended, old @amended)
  claim if succeeds {
    @edits.get(loss.id)
        == ClaimEdit { added_on: loss.date, amount: loss.amount, incident: loss.incident }
      and @keeps_others(old self, [loss.id])
      and @edits.keys() == (old @edits).keys() + [loss.id]
      and not state.is_saved(@tower, loss.id)
  }

  if @has_claim(state, loss.id) { fail Rejection.claim_exists(loss.id) }
  tower = state.tower(@tower)
  if not tower.covers(loss.date) { fail Rejection.outside_year(tower.starts) }
  @check_room([loss.id])
  @edits[loss.id] = ClaimEdit { added_on: loss.date, amount: loss.amount, incident: loss.incident }
}

pub fn Draft.revise(edit self, state: State, id: Name, amount: Amount) {
  claim if fails { identical(self, old self) }
  claim identical(@payments, old @payments) and identical(@amended, old @amended)
  claim if succeeds {
    @edits.get(id) == ClaimEdit { ..(old self).edit_of(id), amount }
      and @keeps_others(old self, [id])
      and (old @edits).keys().is_prefix_of(@edits.keys())
  }

  @check_editable(state, [id])
  @edits.get_or_insert(id, ClaimEdit {}).amount = amount
}

pub fn Draft.group(edit self, state: State, ids: [Name], incident: Incident) {
  claim if fails { identical(self, old self) }
  claim identical(@payments, old @payments) and identical(@amended, old @amended)
  claim if succeeds {
    every id in ids {
      @edits.get(id) == ClaimEdit { ..(old self).edit_of(id), incident }
    }
      and @keeps_others(old self, ids)
      and (old @edits).keys().is_prefix_of(@edits.keys())
  }

  @check_editable(state, ids)
  for at, id in ids {
    invariant every done in ids[..at] {
      @edits.get(done) == ClaimEdit { ..(old self).edit_of(done), incident }
    }

    invariant @keeps_others(old self, ids[..at]) and (old @edits).keys().is_prefix_of(@edits.keys())

    @edits.get_or_insert(id, ClaimEdit {}).incident = incident
  }
}

// Whether it fits the share and the limits is left to the preview, since other edits may change
// that.
pub fn Draft.pay(edit self, state: State, entry: Entry, entered_by: Str) {
  claim if fails { identical(self, old self) }
  claim @tower == old @tower and identical(@edits, old @edits) and identical(@amended, old @amended)
  claim if succeeds {
    @payments.values().last() is some(payment)
      and @payments.values() == (old @payments).values() + [payment]
      and payment.reference == entry.reference
      and payment.claim_id == entry.claim_id
      and state.tower(@tower).policies[payment.layer].insurer == entry.insurer
      and payment.date == entry.date
      and payment.amount == entry.amount
      and payment.entered_by == entered_by
  }

  Entry { reference, claim_id, insurer, date, amount } = entry
  if @payments.has(reference) or state.has_payment(@tower, reference) {
    fail Rejection.payment_exists(reference)
  }

  claim_date = @claim_date(state, claim_id) else fail Rejection.no_claim(claim_id)
  layer = state.tower(@tower).policies.find_where(policy => policy.insurer == insurer)
    else fail Rejection.bad_payment("{insurer} isn't one of this tower's insurers")
  if amount == 0 { fail Rejection.bad_payment("the amount can't be 0") }
  if date < claim_date {
    fail Rejection.bad_payment("the date is before the claim's, {claim_date}")
  }

  if @payments.size >= max_entered_payments {
    fail Rejection.too_many(max_entered_payments, "payments in a session")
  }

  @payments[reference] = Payment { reference, claim_id, layer, date, amount, entered_by }
}

// Replaces the terms of this policy's insurer. Giving the committed terms takes an amendment back,
// so that a commit leaves the insurer with whatever terms it has by then.
pub fn Draft.amend(edit self, state: State, policy: Policy) {
  claim succeeds
    == (state.tower(@tower) returns tower
      and any other in tower.policies { other.insurer == policy.insurer })
  claim if fails { identical(self, old self) }
  claim @tower == old @tower and identical(@edits, old @edits)
  claim identical(@payments, old @payments)
  claim if succeeds and state.tower(@tower) returns tower {
    @amended.get(policy.insurer) == if tower.policies.has(policy) { none } else { some(policy) }
  }

  claim every insurer: Name {
    insurer == policy.insurer or @amended.get(insurer) == (old @amended).get(insurer)
  }

  committed = state.tower(@tower).policies
  if not committed.any(other => other.insurer == policy.insurer) {
    fail Rejection.no_insurer(policy.insurer)
  }

  if committed.has(policy) {
    @amended.swap_remove(policy.insurer)
  } else {
    @amended[policy.insurer] = policy
  }
}

// Forgets all of this draft's edits to a claim, including adding it and its payments.
pub fn Draft.undo(edit self, id: Name) {
  claim succeeds
    == ((old @edits).has(id) or (old @payments).any((_, payment) => payment.claim_id == id))
  claim if fails { identical(self, old self) }
  claim @keeps_others(old self, [id]) and identical(@amended, old @amended)
  claim @edits.keys() == (old @edits).keys().filter(other => other != id)
  claim @payments.values() == (old @payments).values().filter(payment => payment.claim_id != id)

  if not @edits.has(id) and not @payments.any((_, payment) => payment.claim_id == id) {
    fail Rejection.not_edited(id)
  }

  // These keep the order in which claims were added, and payments entered.
  @edits.retain((other, _) => other != id)
  @payments.retain((_, payment) => payment.claim_id != id)
}

fn Draft.claim_date(self, state: State, id: Name) -> time.Date? {
  @edits.get(id)?.added_on else state.claim_date(@tower, id)
}

fn Draft.has_claim(self, state: State, id: Name) -> Bool {
  @edits.has(id) or state.has_claim(@tower, id)
}

fn Draft.check_editable(self, state: State, ids: [Name]) {
  for id in ids {
    if not @has_claim(state, id) { fail Rejection.no_claim(id) }
  }

  @check_room(ids)
}

fn Draft.check_room(self, ids: [Name]) {
  if @edits.size + Set.of(ids).count(id => not @edits.has(id)) > max_edited_claims {
    fail Rejection.too_many(max_edited_claims, "claims edited in a session")
  }
}

// ## Previews and commits

// The most claims that a preview or a commit would replay. Saving a payment costs as much.
pub fn Draft.replay_size(self, state: State) -> Size {
  state.replay_size(@tower) + @edits.size + @payments.size
}

pub fn Draft.growth(self) -> Growth {
  claims = @edits.count((_, pending) => pending.added_on is not none)
  Growth { claims, payments: @payments.size }
}

// Returns what a commit would change, if it were made on this state.
pub fn Draft.preview(self, state: State) -> Preview {
  claim succeeds
    == (state.has_tower(@tower)
      and @fits(state)
      and @payments_fit(state)
      and are_allowed(
        @payments.values(),
        state.payments_of(@tower),
        @policies(state),
        replay(@policies(state), @line_up(state).map(versions => versions.after)),
      )
      and leaves_none_outside(@line_up(state)))
  claim if succeeds {
    result.amendments == find_amendments(state.tower(@tower).policies, @policies(state))
      and result.changes == find_changes(
        @line_up(state),
        replay(state.tower(@tower).policies, @line_up(state).map(versions => versions.before)),
        replay(@policies(state), @line_up(state).map(versions => versions.after)),
        @ledger(state),
      )
  }

  claim if succeeds {
    shows_payments(result.changes, state.payments_of(@tower), @payments.values())
  }

  // It's the difference between the committed year, as CLAIMS lists it, and the edited one.
  claim if succeeds and state.is_numbered() and state.year(@tower) returns was {
    shows_difference(
      result.changes,
      was,
      replay(@policies(state), @line_up(state).map(versions => versions.after)),
    )
  }

  plan = @plan(state)
  proof plan_is_true(self, state, plan)
  take plan.preview
}

// What a commit would save, and the preview of it.
data Plan { policies: List<Policy>, claims: List<Versions>, preview: Preview }

// Every rejection of a preview comes from here, so each also stops a commit.
fn Draft.plan(self, state: State) -> Plan {
  claims = @line_up(state)
  ledger = @ledger(state)
  (old_policies, policies) = (state.tower(@tower).policies, @policies(state))
  before = replay(old_policies, claims.map(versions => versions.before))
  after = replay(policies, claims.map(versions => versions.after))

  ledger.check(policies, after)
  if first_outsider(claims) is some(id) { fail Rejection.outside_incident(id) }

  preview = Preview {
    amendments: find_amendments(old_policies, policies),
    changes: find_changes(claims, before, after, ledger),
  }

  Plan { policies, claims, preview }
}

// Returns the tower's policies, with this draft's terms in place of the committed ones.
fn Draft.policies(self, state: State) -> List<Policy> {
  claim succeeds == state.has_tower(@tower)
  claim if succeeds and state.tower(@tower) returns tower {
    result.size == tower.policies.size and every layer, policy in tower.policies {
      result[layer].insurer == policy.insurer
        and result[layer] == (@amended.get(policy.insurer) else policy)
    }
  }

  state.tower(@tower).policies.map(policy => @amended.get(policy.insurer) else policy)
}

// Returns the tower's claims and the new ones, in the order of the replay.
fn Draft.line_up(self, state: State) -> List<Versions> {
  claim succeeds == @fits(state)
  claim if succeeds { @is_line_up(state, result) }

  var claims = state.losses(@tower).map(loss => @versions(loss, is_new: false))
  spec committed = claims
  prove every versions in claims { @is_version(state, versions) }
  prove every id: Name {
    if state.is_saved(@tower, id) { lists(claims, id) }
  }

  for id, pending in @edits {
    invariant claims.size + new_count(_rest.entry_list())
      == committed.size + new_count(@edits.entry_list())
    invariant every versions in claims {
      @is_version(state, versions) and not (versions.is_new and _rest.has(versions.after.id))
    }

    invariant every other: Name {
      if state.is_saved(@tower, other) or (@adds(other) and not _rest.has(other)) {
        lists(claims, other)
      }
    }

    invariant every other: Name {
      if @adds(other) and not _rest.has(other) { not state.is_saved(@tower, other) }
    }

    invariant every later in 0..claims.size {
      every earlier in 0..later { @is_senior(state, claims[earlier], claims[later]) }
    }

    date = pending.added_on else continue
    if state.has_claim(@tower, id) { fail Rejection.claim_exists(id) }
    claims.push(@versions(Loss { id, date, amount: 0, incident: :alone }, is_new: true))
  }

  if claims.size > max_claims { fail Rejection.too_many(max_claims, "claims in a tower") }

  // The sort is stable, so a new claim comes after those that its day already has.
  claims.sort_by_int(versions => versions.after.date.day_number())
  prove every versions in claims { @is_version(state, versions) }
  prove every id: Name {
    if state.is_saved(@tower, id) or @adds(id) { lists(claims, id) }
  }

  prove every later in 0..claims.size {
    every earlier in 0..later { claims[earlier].after.date <= claims[later].after.date }
  } by {
    time.epoch_day_is_monotonic(claims[later].after.date, claims[earlier].after.date)
  }

  prove every later in 0..claims.size {
    every earlier in 0..later { @is_senior(state, claims[earlier], claims[later]) }
  }

  claims
}

// Returns the tower's payments with the new ones.
fn Draft.ledger(self, state: State) -> Ledger {
  claim succeeds == @payments_fit(state)
  claim if succeeds {
    result.saved == state.payments_of(@tower) and result.entered == @payments.values()
  }

  claim if succeeds {
    every payment in @payments.values() {
      state.is_saved(@tower, payment.claim_id) or @adds(payment.claim_id)
    }
  }

  for reference, payment in @payments {
    if @claim_date(state, payment.claim_id) is none { panic("a payment outlived its claim") }
    if state.has_payment(@tower, reference) { fail Rejection.payment_exists(reference) }
  }

  if state.payment_count(@tower) + @payments.size > max_payments {
    fail Rejection.too_many(max_payments, "payments in a tower")
  }

  Ledger(state.payments_of(@tower), @payments.values())
}

fn Draft.versions(self, before: Loss, is_new: Bool) -> Versions {
  pending = @edits.get(before.id) else ClaimEdit {}
  after = Loss {
    ..before,
    amount: pending.amount else before.amount,
    incident: pending.incident else before.incident,
  }

  Versions { is_new, before, after }
}

// Saves the edits, if they'd still make the changes that were previewed.
pub fn Draft.commit(self, edit state: State, previewed: Preview) {
  // **Refused only if it's stale,** and then nothing is saved.
  claim succeeds == (@preview(old state) returns current and still_holds(previewed, current))
  claim if fails { identical(state, old state) }

  // **The terms that were shown** are saved, and no other policy changes.
  claim if succeeds {
    state.has_policies(old state, @tower, @policies(old state))
      and lists_amended(
        previewed.amendments,
        (old state).tower(@tower).policies,
        state.tower(@tower).policies,
      )
  }

  // **The year that's saved** is the one that the preview replayed, in the same order.
  claim if succeeds and (old state).is_numbered() and state.losses(@tower) returns saved {
    saved == @line_up(old state).map(versions => versions.after)
  }

  // **As if it had been loaded so.** The terms that a tower used to have leave no trace in a share.
  claim if succeeds and (old state).is_numbered() and state.year(@tower) returns now {
    now == replay(@policies(old state), @line_up(old state).map(versions => versions.after))
  }

  // **Exactly what was shown.** However long ago the preview was made, it's the whole difference
  // between the committed year just before this and just after.
  claim if succeeds
      and (old state).is_numbered()
      and (old state).year(@tower) returns was
      and state.year(@tower) returns now {
    shows_difference(previewed.changes, was, now)
  }

  // **The payments that were shown** are saved after the earlier ones, each once and as entered.
  claim if succeeds
      and (old state).payments_of(@tower) returns earlier
      and state.payments_of(@tower) returns all {
    all == earlier + @payments.values()
      and shows_payments(previewed.changes, earlier, @payments.values())
  }

  // **Nobody is billed too much,** or refunded more than they paid.
  claim if succeeds
      and (old state).is_numbered()
      and (old state).payments_of(@tower) returns earlier
      and state.payments_of(@tower) returns all
      and state.year(@tower) returns now {
    is_harmless(earlier, all, state.tower(@tower).policies, now)
  }

  // **One name never gets a limit twice,** as a claim and as an incident, unless it already did.
  claim if (old state).is_numbered() {
    every id: Name {
      if state.is_outside(@tower, id) { (old state).is_outside(@tower, id) }
    }
  }

  claim if (old state).is_numbered() { state.is_numbered() }
  claim state.differs_only_in(old state, @tower)

  // If a new preview would be rejected, it's someone else's commit that has made the difference.
  plan = @plan(state) catch _ { fail Rejection.stale }
  if not still_holds(previewed, plan.preview) { fail Rejection.stale }

  @save_claims(edit state, plan.claims)
  @save_payments(edit state)
  if not plan.preview.amendments.is_empty() { state.save_policies(@tower, plan.policies) }
  proof saved_plan_is_as_shown(self, old state, state, plan, previewed)
}

// New claims are numbered as they're saved, so this has to go in the order of the replay.
fn Draft.save_claims(self, edit state: State, claims: [Versions]) {
  proved require @is_line_up(state, claims)
  claim state.differs_only_in(old state, @tower)
  claim state.has_same_towers(old state) and state.has_same_payments(old state)
  claim if (old state).is_numbered() {
    state.is_numbered() and state.is_year(@tower, claims.map(versions => versions.after))
  }

  for at, versions in claims {
    invariant state.differs_only_in(old state, @tower)
    invariant state.has_same_towers(old state) and state.has_same_payments(old state)
    invariant if (old state).is_numbered() { state.is_numbered() }
    invariant every done in 0..at { state.holds(@tower, claims[done].after) }
    invariant every left in at..claims.size {
      state.has_same_claim(old state, @tower, claims[left].after.id)
    }

    invariant every id: Name {
      if state.is_saved(@tower, id) { lists(claims, id) }
    }

    invariant every other in claims {
      other.is_new
        or state.number(@tower, other.after.id) == (old state).number(@tower, other.after.id)
    }

    invariant if (old state).is_numbered() {
      every later in 0..at {
        every earlier in 0..later {
          if claims[later].is_new {
            state.number(@tower, claims[earlier].after.id)
              < state.number(@tower, claims[later].after.id)
          }
        }
      }
    }

    if versions.is_new or versions.before != versions.after {
      state.save_claim(@tower, versions.after)
    }
  }

  spec saved = claims.map(versions => versions.after)
  prove every loss in saved { state.holds(@tower, loss) }
  prove every id: Name {
    if state.is_saved(@tower, id) {
      any loss in saved { loss.id == id }
    }
  }
}

fn Draft.save_payments(self, edit state: State) {
  claim state.differs_only_in(old state, @tower)
  claim state.has_same_towers(old state) and state.has_same_claims(old state)
  claim if (old state).payments_of(@tower) returns earlier {
    state.are_payments(@tower, earlier + @payments.values())
  }

  entered = @payments.values()
  for at, payment in entered {
    invariant if (old state).payments_of(@tower) returns earlier {
      state.are_payments(@tower, earlier + entered[..at])
    }

    state.save_payment(@tower, payment)
  }
}

// ## What the claims mean

spec fn Draft.edit_of(self, id: Name) -> ClaimEdit { @edits.get(id) else ClaimEdit {} }

spec fn Draft.keeps_others(self, was: Draft, ids: [Name]) -> Bool {
  @tower == was.tower and every id: Name { ids.has(id) or @edits.get(id) == was.edits.get(id) }
}

spec fn Draft.adds(self, id: Name) -> Bool { @edits.get(id)?.added_on is not none }

spec fn new_count(edits: [MapEntry<Name, ClaimEdit>]) -> Int {
  edits.count(entry => entry.value.added_on is not none)
}

// Nobody else has added one of the same claims, and the tower has room for the new ones.
spec fn Draft.fits(self, state: State) -> Bool {
  every id, pending in @edits { pending.added_on is none or not state.is_saved(@tower, id) }
    and state.losses(@tower).size + new_count(@edits.entry_list()) <= max_claims
}

// Nobody else has used one of the same references, and the tower has room for the new payments.
spec fn Draft.payments_fit(self, state: State) -> Bool {
  every reference, _ in @payments { not state.has_payment(@tower, reference) }
    and state.payment_count(@tower) + @payments.size <= max_payments
}

// **The edited year.** Each saved claim and each new one is there once, with its edits, by date.
spec fn Draft.is_line_up(self, state: State, claims: [Versions]) -> Bool {
  every versions in claims { @is_version(state, versions) }
    and every id: Name {
      if state.is_saved(@tower, id) or @adds(id) { lists(claims, id) }
    }
    and every later in 0..claims.size {
      every earlier in 0..later {
        claims[earlier].after.date <= claims[later].after.date
          and @is_senior(state, claims[earlier], claims[later])
      }
    }
}

spec fn lists(claims: [Versions], id: Name) -> Bool {
  any versions in claims { versions.after.id == id }
}

spec fn Draft.is_version(self, state: State, versions: Versions) -> Bool {
  Versions { is_new, before, after } = versions
  pending = @edits.get(before.id)
  after.id == before.id
    and after.date == before.date
    and after.amount == (pending?.amount else before.amount)
    and after.incident == (pending?.incident else before.incident)
    and if is_new {
      not state.is_saved(@tower, before.id)
        and pending?.added_on == before.date
        and before.amount == 0
        and before.incident is :alone
    } else {
      state.holds(@tower, before)
    }
}

// Within a day, the saved claims keep their order, and the new ones follow as they were added.
spec fn Draft.is_senior(self, state: State, a: Versions, b: Versions) -> Bool {
  a.after.id != b.after.id
    and (a.after.date != b.after.date or match (a.is_new, b.is_new) {
      (false, false) => state.number(@tower, a.after.id) <= state.number(@tower, b.after.id)
      (true, true) => appears_before(@edits.keys(), a.after.id, b.after.id)
      else => b.is_new
    })
}
