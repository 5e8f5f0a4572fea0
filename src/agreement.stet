// Decides whether a preview is still true, by comparing it with a new one of the same edits.
//
// A settlement also records which limit capped each layer, and how the customer's share is made up.
// Another commit can change those without moving a cent, so they count only if a row showed them.
import ./causes { cause_of }
import ./changes { Change, has_payments, Preview }
import ./payment { Payment }
import ./settlement { has_same_shares, same_shares_spec, Settlement }
import ./values { Name }

pub fn still_holds(previewed: Preview, current: Preview) -> Bool {
  claim result
    == (previewed.amendments == current.amendments
      and previewed.changes.size == current.changes.size
      and every at, shown in previewed.changes {
        same_amounts_and_causes_spec(shown, current.changes[at])
      })

  if previewed.amendments != current.amendments { return false }
  if previewed.changes.size != current.changes.size { return false }
  for at, shown in previewed.changes {
    if shown != current.changes[at]
        and not has_same_amounts_and_causes(shown, current.changes[at]) {
      return false
    }
  }

  true
}

fn has_same_amounts_and_causes(shown: Change, current: Change) -> Bool {
  claim result == same_amounts_and_causes_spec(shown, current)

  shown.is_new == current.is_new
    and has_same_shares(shown.before, current.before)
    and has_same_shares(shown.after, current.after)
    and shown.payments == current.payments
    and shown.balances == current.balances
    and shown.moved_shares()
      .all(moved => cause_of(shown, moved.party) == cause_of(current, moved.party))
}

// ## What the claims mean

// Each share that moves has the same cause, as well as the same amounts.
spec fn same_amounts_and_causes_spec(shown: Change, current: Change) -> Bool {
  same_amounts_spec(shown, current) and every moved in shown.moved_shares() {
    cause_of(shown, moved.party) == cause_of(current, moved.party)
  }
}

// The same claim with the same shares, before and after, and the same new payments and balances.
pub spec fn same_amounts_spec(shown: Change, current: Change) -> Bool {
  shown.is_new == current.is_new
    and same_shares_spec(shown.before, current.before)
    and same_shares_spec(shown.after, current.after)
    and shown.payments == current.payments
    and shown.balances == current.balances
}

// **A true preview.** It's the whole difference between two years, each of which is replayed from
// its own claims alone.
pub spec fn shows_difference(changes: [Change], was: [Settlement], now: [Settlement]) -> Bool {
  every change in changes { is_true(change, was, now) }
    and every settled in now {
      is_listed(changes, settled.loss.id) or has_shares(was, settled)
    }
    and every settled in was { has_claim(now, settled.loss.id) }
}

// Each of a session's payments is listed under its claim, and each balance is true.
pub spec fn shows_payments(changes: [Change], saved: [Payment], entered: [Payment]) -> Bool {
  every change in changes { has_payments(change, saved, entered) }
    and every payment in entered { is_listed(changes, payment.claim_id) }
}

pub spec fn is_true(change: Change, was: [Settlement], now: [Settlement]) -> Bool {
  Change { is_new, before, after, .. } = change
  before.loss.id == after.loss.id
    and has_shares(now, after)
    and if is_new {
      before.loss.amount == 0 and not has_claim(was, after.loss.id)
    } else {
      has_shares(was, before)
        and (not same_shares_spec(before, after) or not change.payments.is_empty())
    }
}

pub spec fn is_listed(changes: [Change], id: Name) -> Bool {
  any change in changes { change.after.loss.id == id }
}

pub spec fn has_claim(year: [Settlement], id: Name) -> Bool {
  any settled in year { settled.loss.id == id }
}

pub spec fn has_shares(year: [Settlement], wanted: Settlement) -> Bool {
  any settled in year { same_shares_spec(settled, wanted) }
}
