// Compares a year before and after a revision, to find every share that it changes.
import ./ledger { ByLayer, Ledger }
import ./payment { Layer, paid_on, Payment }
import ./settlement { has_same_shares, Loss, Party, same_shares_spec, Settlement }
import ./tower { max_layers, Policy }
import ./values { Money, Name }

// A claim as it's committed, and as a revision would leave it. Before a new claim is added, it
// counts as a loss of nothing, so the two years line up claim by claim.
pub data Versions { is_new: Bool, before: Loss, after: Loss }

// A claim that a revision edits or pays, or whose shares it moves.
pub data Change {
  is_new: Bool,
  before: Settlement,
  after: Settlement,
  payments: List<Payment> = [],  // the new ones, as they were entered
  balances: List<Balance> = [],  // from the lowest layer up
} where before.layers.size == after.layers.size

// A policy whose terms a revision changes.
pub data Amendment { before: Policy, after: Policy }

// All that a commit would change.
pub data Preview { amendments: List<Amendment>, changes: List<Change> }

pub data MovedShare { party: Party, before: Money, after: Money }

// What an insurer has paid on a claim, and what's left of its share.
pub data Balance { layer: Layer, old_paid: Money, new_paid: Money, old_due: Money, new_due: Money }

pub fn find_amendments(before: [Policy], after: [Policy]) -> List<Amendment> {
  require before.size == after.size
  claim lists_amended(result, before, after)
  claim result.is_empty() == (before == after)

  var amendments = List<Amendment>()
  for layer, policy in after {
    invariant amendments.is_empty() == (before[..layer] == after[..layer])

    if policy != before[layer] {
      amendments.push(Amendment { before: before[layer], after: policy })
    }
  }

  amendments
}

// **Every amended policy, and no other,** from the lowest layer up.
pub spec fn lists_amended(amendments: [Amendment], before: [Policy], after: [Policy]) -> Bool {
  now = after.last() else return before.is_empty() and amendments.is_empty()
  was = before.last() else return false
  (lower_before, lower_after) = (before[..before.size - 1], after[..after.size - 1])
  if was == now { return lists_amended(amendments, lower_before, lower_after) }

  amendments.last() is some(amendment)
    and amendment.before == was
    and amendment.after == now
    and lists_amended(amendments[..amendments.size - 1], lower_before, lower_after)
}

// Takes the claims in the order of the replay, and what the old year and the revised one give each
// of them. The changes are returned in that order.
pub fn find_changes(
  claims: [Versions],
  before: [Settlement],
  after: [Settlement],
  ledger: Ledger,
) -> List<Change> {
  proved require before.size == claims.size and after.size == claims.size

  // **Every change, and no other.** A claim is listed if it's new, is edited, has a new payment or
  // has a share that moves, with what the two years give it.
  claim lists_affected(result, claims, before, after, ledger.entered)
  claim every change in result { has_payments(change, ledger.saved, ledger.entered) }

  var changes = List<Change>()
  for at, versions in claims {
    invariant lists_affected(changes, claims[..at], before, after, ledger.entered)

    id = after[at].loss.id
    payments = ledger.entered_on(id)
    if versions.is_new or not has_same_shares(before[at], after[at]) or not payments.is_empty() {
      changes.push(Change {
        is_new: versions.is_new,
        before: before[at],
        after: after[at],
        payments,
        balances: find_balances(before[at], after[at], ledger.old_paid(id), ledger.new_paid(id)),
      })
    }
  }

  changes
}

// A balance is shown if the paid changes, or if the share changes and the paid isn't 0.
fn find_balances(
  before: Settlement,
  after: Settlement,
  was: ByLayer,
  now: ByLayer,
) -> List<Balance> {
  claim every balance in result {
    layer = balance.layer
    layer < after.layers.size
      and layer < before.layers.size
      and is_balance(
        balance,
        before.layers[layer].covered,
        after.layers[layer].covered,
        was[layer],
        now[layer],
      )
  }

  claim every layer, share in after.layers {
    layer < max_layers
      and layer < before.layers.size
      and if needs_balance(before.layers[layer].covered, share.covered, was[layer], now[layer]) {
        any balance in result { balance.layer == layer }
      }
  }

  claim every at in 1..result.size { result[at - 1].layer < result[at].layer }

  var balances = List<Balance>()
  for layer, share in after.layers {
    (old_share, old_paid, new_paid) = (before.layers[layer].covered, was[layer], now[layer])
    if new_paid != old_paid or (share.covered != old_share and new_paid != 0) {
      (old_due, new_due) = (old_share - old_paid, share.covered - new_paid)
      balances.push(Balance { layer, old_paid, new_paid, old_due, new_due })
    }
  }

  balances
}

// The change has its claim's new payments, as they were entered, and just the balances that it
// should.
pub spec fn has_payments(change: Change, saved: [Payment], entered: [Payment]) -> Bool {
  Change { before, after, payments, balances, .. } = change
  id = after.loss.id
  payments == entered.filter(payment => payment.claim_id == id)
    and every balance in balances {
      layer = balance.layer
      layer < after.layers.size
        and is_balance(
          balance,
          before.layers[layer].covered,
          after.layers[layer].covered,
          paid_on(saved, id, layer),
          paid_on(saved + entered, id, layer),
        )
    }
    and every layer, share in after.layers {
      if needs_balance(
        before.layers[layer].covered,
        share.covered,
        paid_on(saved, id, layer),
        paid_on(saved + entered, id, layer),
      ) {
        any balance in balances { balance.layer == layer }
      }
    }
    and every at in 1..balances.size { balances[at - 1].layer < balances[at].layer }
}

spec fn needs_balance(old_share: Money, new_share: Money, was: Money, now: Money) -> Bool {
  was != now or (old_share != new_share and was != 0)
}

spec fn is_balance(
  balance: Balance,
  old_share: Money,
  new_share: Money,
  was: Money,
  now: Money,
) -> Bool {
  needs_balance(old_share, new_share, was, now)
    and balance.old_paid == was
    and balance.old_due == old_share - was
    and balance.new_paid == now
    and balance.new_due == new_share - now
}

pub spec fn has_new_payment(entered: [Payment], id: Name) -> Bool {
  any payment in entered { payment.claim_id == id }
}

pub spec fn lists_affected(
  changes: [Change],
  claims: [Versions],
  before: [Settlement],
  after: [Settlement],
  entered: [Payment],
) -> Bool {
  versions = claims.last() else return changes.is_empty()
  at = claims.size - 1
  old_shares = before.get(at) else return false
  new_shares = after.get(at) else return false
  if not versions.is_new
      and same_shares_spec(old_shares, new_shares)
      and not has_new_payment(entered, new_shares.loss.id) {
    return lists_affected(changes, claims[..at], before, after, entered)
  }

  changes.last() is some(change)
    and change.is_new == versions.is_new
    and change.before == old_shares
    and change.after == new_shares
    and lists_affected(changes[..changes.size - 1], claims[..at], before, after, entered)
}

// Whether the revision edits this claim, and doesn't only move its shares.
pub fn Change.is_edit(self) -> Bool { @is_new or @before.loss != @after.loss }

// Lists the insurers from the lowest layer up, and then the customer.
pub fn Change.moved_shares(self) -> List<MovedShare> {
  claim every layer, share in @after.layers {
    if share.covered != @before.layers[layer].covered {
      result.any(moved => moved.party == :insurer(layer))
    }
  }

  claim if @before.customer_share() != @after.customer_share() {
    result.any(moved => moved.party is :customer)
  }

  claim every moved in result {
    moved.before == @before.share_of(moved.party)
      and moved.after == @after.share_of(moved.party)
      and moved.before != moved.after
  }

  var moved = List<MovedShare>()
  for party in @after.parties() {
    (before, after) = (@before.share_of(party), @after.share_of(party))
    if before != after { moved.push(MovedShare { party, before, after }) }
  }

  moved
}
