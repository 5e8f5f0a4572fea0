// Decides whether a preview is still true, by comparing it with a new one of the same edits.
//
// A settlement also records which limit capped each layer, and how the customer's share is made up.
// Another commit can change those without moving a cent, so they count only if a row showed them.
import ./causes { cause_of }
import ./changes { Change }
import ./settlement { Settlement }

pub fn still_holds(previewed: [Change], current: [Change]) -> Bool {
  claim result
    == (previewed.size == current.size
      and every at, shown in previewed { agrees(shown, current[at]) })

  if previewed.size != current.size { return false }
  for at, shown in previewed {
    if shown != current[at] and not shows_same(shown, current[at]) { return false }
  }

  true
}

// The same claim with the same shares, before and after, and the same cause for each that moves.
pub spec fn agrees(shown: Change, current: Change) -> Bool {
  shown.is_new == current.is_new
    and same_shares(shown.before, current.before)
    and same_shares(shown.after, current.after)
    and every moved in shown.moved_shares() {
      cause_of(shown, moved.party) == cause_of(current, moved.party)
    }
}

pub spec fn same_shares(a: Settlement, b: Settlement) -> Bool {
  a.loss == b.loss
    and a.layers.size == b.layers.size
    and every layer, share in a.layers { share.paid == b.layers[layer].paid }
    and a.customer_share() == b.customer_share()
}

fn shows_same(shown: Change, current: Change) -> Bool {
  claim result == agrees(shown, current)

  shown.is_new == current.is_new
    and has_same_shares(shown.before, current.before)
    and has_same_shares(shown.after, current.after)
    and shown.moved_shares()
      .all(moved => cause_of(shown, moved.party) == cause_of(current, moved.party))
}

// Each settlement adds up, so the customer's shares agree if the insurers' do.
fn has_same_shares(a: Settlement, b: Settlement) -> Bool {
  claim result == same_shares(a, b)

  a.loss == b.loss and a.layers.map(share => share.paid) == b.layers.map(share => share.paid)
}
