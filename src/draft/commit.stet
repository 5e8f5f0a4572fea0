// Saves a draft, if its preview still holds.
part of draft

// Saves the edits, if they'd still make the changes that were previewed.
pub fn Draft.commit(self, edit state: State, previewed: Preview) {
  // **Refused only if it's stale,** and then nothing is saved.
  claim succeeds == (@preview(old state) returns current and still_holds(previewed, current))
  claim if fails { identical(state, old state) }

  // **The terms that were shown** are saved, and no other policy changes.
  claim if succeeds {
    state.has_policies(old state, @tower, @policies(old state))
      and lists_amended(
        previewed.amendments,
        (old state).tower(@tower).policies,
        state.tower(@tower).policies,
      )
  }

  // **The year that's saved** is the one that the preview replayed, in the same order.
  claim if succeeds and (old state).is_numbered() and state.losses(@tower) returns saved {
    saved == @line_up(old state).map(versions => versions.after)
  }

  // **As if it had been loaded so.** The terms that a tower used to have leave no trace in a share.
  claim if succeeds and (old state).is_numbered() and state.year(@tower) returns now {
    now == replay(@policies(old state), @line_up(old state).map(versions => versions.after))
  }

  // **Exactly what was shown.** However long ago the preview was made, it's the whole difference
  // between the committed year just before this and just after.
  claim if succeeds
      and (old state).is_numbered()
      and (old state).year(@tower) returns was
      and state.year(@tower) returns now {
    shows_difference(previewed.changes, was, now)
  }

  // **The payments that were shown** are saved after the earlier ones, each once and as entered.
  claim if succeeds
      and (old state).payments_of(@tower) returns earlier
      and state.payments_of(@tower) returns all {
    all == earlier + @payments.values()
      and shows_payments(previewed.changes, earlier, @payments.values())
  }

  // **Nobody is billed too much,** or refunded more than they paid.
  claim if succeeds
      and (old state).is_numbered()
      and (old state).payments_of(@tower) returns earlier
      and state.payments_of(@tower) returns all
      and state.year(@tower) returns now {
    is_harmless(earlier, all, state.tower(@tower).policies, now)
  }

  // **One name never gets a limit twice,** as a claim and as an incident, unless it already did.
  claim if (old state).is_numbered() {
    every id: Name {
      if state.is_outside(@tower, id) { (old state).is_outside(@tower, id) }
    }
  }

  claim if (old state).is_numbered() { state.is_numbered() }
  claim state.differs_only_in(old state, @tower)

  // If a new preview would be rejected, it's someone else's commit that has made the difference.
  plan = @plan(state) catch _ { fail Rejection.stale }
  if not still_holds(previewed, plan.preview) { fail Rejection.stale }

  @save_claims(edit state, plan.claims)
  @save_payments(edit state)
  if not plan.preview.amendments.is_empty() { state.save_policies(@tower, plan.policies) }
  proof saved_plan_is_as_shown(self, old state, state, plan, previewed)
}

// New claims are numbered as they're saved, so this has to go in the order of the replay.
fn Draft.save_claims(self, edit state: State, claims: [Versions]) {
  proved require @is_line_up(state, claims)
  claim state.differs_only_in(old state, @tower)
  claim state.has_same_towers(old state) and state.has_same_payments(old state)
  claim if (old state).is_numbered() {
    state.is_numbered() and state.is_year(@tower, claims.map(versions => versions.after))
  }

  for at, versions in claims {
    invariant state.differs_only_in(old state, @tower)
    invariant state.has_same_towers(old state) and state.has_same_payments(old state)
    invariant if (old state).is_numbered() { state.is_numbered() }
    invariant every done in 0..at { state.holds(@tower, claims[done].after) }
    invariant every left in at..claims.size {
      state.has_same_claim(old state, @tower, claims[left].after.id)
    }

    invariant every id: Name {
      if state.is_saved(@tower, id) { lists(claims, id) }
    }

    invariant every other in claims {
      other.is_new
        or state.number(@tower, other.after.id) == (old state).number(@tower, other.after.id)
    }

    invariant if (old state).is_numbered() {
      every later in 0..at {
        every earlier in 0..later {
          if claims[later].is_new {
            state.number(@tower, claims[earlier].after.id)
              < state.number(@tower, claims[later].after.id)
          }
        }
      }
    }

    if versions.is_new or versions.before != versions.after {
      state.save_claim(@tower, versions.after)
    }
  }

  spec saved = claims.map(versions => versions.after)
  prove every loss in saved { state.holds(@tower, loss) }
  prove every id: Name {
    if state.is_saved(@tower, id) {
      any loss in saved { loss.id == id }
    }
  }
}

fn Draft.save_payments(self, edit state: State) {
  claim state.differs_only_in(old state, @tower)
  claim state.has_same_towers(old state) and state.has_same_claims(old state)
  claim if (old state).payments_of(@tower) returns earlier {
    state.are_payments(@tower, earlier + @payments.values())
  }

  entered = @payments.values()
  for at, payment in entered {
    invariant if (old state).payments_of(@tower) returns earlier {
      state.are_payments(@tower, earlier + entered[..at])
    }

    state.save_payment(@tower, payment)
  }
}
