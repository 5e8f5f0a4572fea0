// Why a preview is true of the committed year, though it's worked out from a padded one.
part of draft

proof fn plan_is_true(draft: Draft, state: State, plan: Plan) {
  spec now = replay(plan.policies, plan.claims.map(versions => versions.after))

  require draft.plan(state) returns made and made == plan

  claim shows_payments(
    plan.preview.changes,
    state.payments_of(draft.tower),
    draft.payments.values(),
  )
  claim every payment in draft.payments.values() { has_claim(now, payment.claim_id) }
  claim if state.is_numbered() and state.year(draft.tower) returns was {
    shows_difference(plan.preview.changes, was, now)
  }

  Plan { policies, claims, preview } = plan
  old_policies = state.tower(draft.tower).policies
  padded = replay(old_policies, claims.map(versions => versions.before))
  payments_are_listed(preview.changes, claims, padded, now, draft.payments.values())
  if state.is_numbered() and state.year(draft.tower) returns was {
    changes_are_true(
      draft, state, old_policies, policies, claims, preview.changes, was, padded, now,
    )
  }
}

// Once a plan is saved, an earlier preview that still held is true of what changed.
proof fn saved_plan_is_as_shown(
  draft: Draft,
  before: State,
  after: State,
  plan: Plan,
  shown: Preview,
) {
  spec losses = plan.claims.map(versions => versions.after)
  spec now = replay(plan.policies, losses)
  spec earlier = before.payments_of(draft.tower)
  spec entered = draft.payments.values()

  require draft.plan(before) returns made and made == plan
  require still_holds(shown, plan.preview)
  require if before.is_numbered() { after.is_numbered() and after.is_year(draft.tower, losses) }

  claim shows_payments(shown.changes, earlier, entered)
  claim is_harmless(earlier, earlier + entered, plan.policies, now)
  claim if before.is_numbered() and after.losses(draft.tower) returns saved { saved == losses }
  claim if before.is_numbered() and before.year(draft.tower) returns was {
    shows_difference(shown.changes, was, now)
  }

  claim if before.is_numbered() {
    every id: Name {
      if after.is_outside(draft.tower, id) { before.is_outside(draft.tower, id) }
    }
  }

  plan_is_true(draft, before, plan)
  agreeing_payments_are_true(shown.changes, plan.preview.changes, earlier, entered)
  allowed_payments_are_harmless(entered, earlier, plan.policies, now)
  if before.is_numbered() {
    outsiders_are_old(draft, before, after, plan.claims)
    if after.losses(draft.tower) returns saved { year_is_unique(after, draft.tower, saved, losses) }
    if before.year(draft.tower) returns was {
      agreeing_changes_are_true(shown.changes, plan.preview.changes, was, now)
    }
  }
}

// `padded` is the committed year with a loss of nothing in the place of each new claim.
proof fn changes_are_true(
  draft: Draft,
  state: State,
  old_policies: [Policy],
  policies: [Policy],
  claims: [Versions],
  changes: [Change],
  was: [Settlement],
  padded: [Settlement],
  now: [Settlement],
) {
  require state.is_numbered(), draft.is_line_up(state, claims), old_policies.size == policies.size
  require is_replay(old_policies, was), state.is_year(draft.tower, was.map(settled => settled.loss))
  require is_replay(old_policies, padded),
    padded.map(settled => settled.loss) == claims.map(versions => versions.before)
  require is_replay(policies, now),
    now.map(settled => settled.loss) == claims.map(versions => versions.after)
  require lists_affected(changes, claims, padded, now, draft.payments.values())
  require every change in changes {
    change.payments
      == draft.payments.values().filter(payment => payment.claim_id == change.after.loss.id)
  }

  claim shows_difference(changes, was, now)

  saved_claims_are_the_year(draft, state, claims, was.map(settled => settled.loss))
  prove padded.size == claims.size and now.size == claims.size
  prove every at, versions in claims {
    padded[at].loss == versions.before and now[at].loss == versions.after
  }

  empty_losses_change_nothing(
    old_policies,
    padded,
    was,
    loss => state.is_saved(draft.tower, loss.id),
  )
  prove every at, versions in claims {
    if versions.is_new { not has_claim(was, versions.after.id) } else { was.has(padded[at]) }
  }

  lists_by_position(changes, claims, padded, now, draft.payments.values())
  prove every change in changes { is_true(change, was, now) }
}

proof fn agreeing_changes_are_true(
  previewed: [Change],
  current: [Change],
  was: [Settlement],
  now: [Settlement],
) {
  require previewed.size == current.size
  require every at, shown in previewed { same_amounts_spec(shown, current[at]) }
  require shows_difference(current, was, now)
  claim shows_difference(previewed, was, now)

  prove every shown in previewed { is_true(shown, was, now) }
}

proof fn payments_are_listed(
  changes: [Change],
  claims: [Versions],
  before: [Settlement],
  after: [Settlement],
  entered: [Payment],
) {
  require claims.size == before.size,
    after.map(settled => settled.loss) == claims.map(versions => versions.after)
  require lists_affected(changes, claims, before, after, entered)
  require every payment in entered { lists(claims, payment.claim_id) }
  claim every payment in entered {
    is_listed(changes, payment.claim_id) and has_claim(after, payment.claim_id)
  }

  lists_by_position(changes, claims, before, after, entered)
}

proof fn agreeing_payments_are_true(
  previewed: [Change],
  current: [Change],
  saved: [Payment],
  entered: [Payment],
) {
  require previewed.size == current.size
  require every at, shown in previewed { same_amounts_spec(shown, current[at]) }
  require shows_payments(current, saved, entered)
  claim shows_payments(previewed, saved, entered)
}

proof fn outsiders_are_old(draft: Draft, was: State, now: State, claims: [Versions]) {
  require draft.is_line_up(was, claims), leaves_none_outside(claims)
  require now.is_year(draft.tower, claims.map(versions => versions.after))
  claim every id: Name {
    if now.is_outside(draft.tower, id) { was.is_outside(draft.tower, id) }
  }

  prove every versions in claims { now.holds(draft.tower, versions.after) }
}

proof fn saved_claims_are_the_year(draft: Draft, state: State, claims: [Versions], losses: [Loss]) {
  require state.is_numbered(), draft.is_line_up(state, claims), state.is_year(draft.tower, losses)
  claim losses
    == claims.map(versions => versions.before).filter(loss => state.is_saved(draft.tower, loss.id))

  padded = claims.map(versions => versions.before)
  saved = padded.filter(loss => state.is_saved(draft.tower, loss.id))
  prove every id: Name {
    if state.is_saved(draft.tower, id) {
      any loss in padded { loss.id == id }
    }
  }

  prove every later in 0..padded.size {
    every earlier in 0..later {
      if state.is_saved(draft.tower, padded[earlier].id)
          and state.is_saved(draft.tower, padded[later].id) {
        state.goes_before(draft.tower, padded[earlier], padded[later])
      }
    }
  }

  year_is_unique(state, draft.tower, losses, saved)
}

proof fn lists_by_position(
  changes: [Change],
  claims: [Versions],
  before: [Settlement],
  after: [Settlement],
  entered: [Payment],
) {
  require claims.size <= before.size, claims.size <= after.size
  require lists_affected(changes, claims, before, after, entered)
  decreases claims.size
  claim every change in changes {
    any at, versions in claims {
      change.is_new == versions.is_new
        and change.before == before[at]
        and change.after == after[at]
        and (versions.is_new
          or not same_shares_spec(before[at], after[at])
          or has_new_payment(entered, after[at].loss.id))
    }
  }

  claim every at, versions in claims {
    (not versions.is_new
        and same_shares_spec(before[at], after[at])
        and not has_new_payment(entered, after[at].loss.id))
      or any change in changes { change.after == after[at] }
  }

  versions = claims.last() else return
  at = claims.size - 1
  is_skipped = not versions.is_new
    and same_shares_spec(before[at], after[at])
    and not has_new_payment(entered, after[at].loss.id)
  lists_by_position(
    if is_skipped { changes } else { changes[..changes.size - 1] },
    claims[..at],
    before,
    after,
    entered,
  )
}
