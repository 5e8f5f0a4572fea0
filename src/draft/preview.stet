// Works out what a draft would change, or why it's rejected.
part of draft

// Returns what a commit would change, if it were made on this state.
pub fn Draft.preview(self, state: State) -> Preview {
  claim succeeds
    == (state.has_tower(@tower)
      and @fits(state)
      and @payments_fit(state)
      and are_allowed(
        @payments.values(),
        state.payments_of(@tower),
        @policies(state),
        replay(@policies(state), @line_up(state).map(versions => versions.after)),
      )
      and leaves_none_outside(@line_up(state)))
  claim if succeeds {
    result.amendments == find_amendments(state.tower(@tower).policies, @policies(state))
      and result.changes == find_changes(
        @line_up(state),
        replay(state.tower(@tower).policies, @line_up(state).map(versions => versions.before)),
        replay(@policies(state), @line_up(state).map(versions => versions.after)),
        @ledger(state),
      )
  }

  claim if succeeds {
    shows_payments(result.changes, state.payments_of(@tower), @payments.values())
  }

  // It's the difference between the committed year, as CLAIMS lists it, and the edited one.
  claim if succeeds and state.is_numbered() and state.year(@tower) returns was {
    shows_difference(
      result.changes,
      was,
      replay(@policies(state), @line_up(state).map(versions => versions.after)),
    )
  }

  plan = @plan(state)
  proof plan_is_true(self, state, plan)
  take plan.preview
}

// What a commit would save, and the preview of it.
data Plan { policies: List<Policy>, claims: List<Versions>, preview: Preview }

// Every rejection of a preview comes from here, so each also stops a commit.
fn Draft.plan(self, state: State) -> Plan {
  claims = @line_up(state)
  ledger = @ledger(state)
  (old_policies, policies) = (state.tower(@tower).policies, @policies(state))
  before = replay(old_policies, claims.map(versions => versions.before))
  after = replay(policies, claims.map(versions => versions.after))

  ledger.check(policies, after)
  if first_outsider(claims) is some(id) { fail Rejection.outside_incident(id) }

  preview = Preview {
    amendments: find_amendments(old_policies, policies),
    changes: find_changes(claims, before, after, ledger),
  }

  Plan { policies, claims, preview }
}

// Returns the tower's policies, with this draft's terms in place of the committed ones.
fn Draft.policies(self, state: State) -> List<Policy> {
  claim succeeds == state.has_tower(@tower)
  claim if succeeds and state.tower(@tower) returns tower {
    result.size == tower.policies.size and every layer, policy in tower.policies {
      result[layer].insurer == policy.insurer
        and result[layer] == (@amended.get(policy.insurer) else policy)
    }
  }

  state.tower(@tower).policies.map(policy => @amended.get(policy.insurer) else policy)
}

// Returns the tower's payments with the new ones.
fn Draft.ledger(self, state: State) -> Ledger {
  claim succeeds == @payments_fit(state)
  claim if succeeds {
    result.saved == state.payments_of(@tower) and result.entered == @payments.values()
  }

  claim if succeeds {
    every payment in @payments.values() {
      state.is_saved(@tower, payment.claim_id) or @adds(payment.claim_id)
    }
  }

  for reference, payment in @payments {
    if @claim_date(state, payment.claim_id) is none { panic("a payment outlived its claim") }
    if state.has_payment(@tower, reference) { fail Rejection.payment_exists(reference) }
  }

  if state.payment_count(@tower) + @payments.size > max_payments {
    fail Rejection.too_many(max_payments, "payments in a tower")
  }

  Ledger(state.payments_of(@tower), @payments.values())
}

// ## What the claims mean

// Nobody else has used one of the same references, and the tower has room for the new payments.
spec fn Draft.payments_fit(self, state: State) -> Bool {
  every reference, _ in @payments { not state.has_payment(@tower, reference) }
    and state.payment_count(@tower) + @payments.size <= max_payments
}
