// Who owes whom: each insurer's shares, less what it has paid.
import ./ledger { ByLayer, Tally }
import ./payment { Layer, paid_on, Payment }
import ./settlement { Settlement }
import ./tower { max_layers }
import ./values { Money, Name }

// The due is below 0 if the insurer has overpaid.
pub data Due { layer: Layer, share: Money, paid: Money, due: Money }

// A claim's dues that aren't 0, from the lowest layer up.
pub data OpenClaim { id: Name, dues: List<Due> }

pub data Total { share: Money = 0, paid: Money = 0, owed: Money = 0, overpaid: Money = 0 }

// The claims that have a due, in the order of the replay, and a total for each layer.
pub data Statement { claims: List<OpenClaim>, totals: List<Total> }

pub fn Statement.of(layers: Size, year: [Settlement], payments: [Payment]) -> Statement {
  claim result.totals.size == layers and result.is_true_of(year, payments)

  // **To the cent.** Each insurer's shares equal its paid, plus owed, less overpaid.
  claim every total in result.totals { total.share == total.paid + total.owed - total.overpaid }

  tally = Tally.of(payments)
  var claims = List<OpenClaim>(), totals = List.filled(layers, Total {})
  for at, settled in year {
    invariant totals.size == layers and lists_dues(claims, year[..at], payments)

    paid = tally.get(settled.loss.id)
    totals = List.filled_by(
      layers,
      layer => totals[layer].plus(settled.layers[layer].covered, paid[layer]),
    )
    dues = open_dues(settled, paid)
    if not dues.is_empty() { claims.push(OpenClaim { id: settled.loss.id, dues }) }
  }

  Statement { claims, totals }
}

pub fn Statement.due_count(self) -> Size { @claims.sum(open => open.dues.size) }

fn open_dues(settled: Settlement, paid: ByLayer) -> List<Due> {
  claim every due in result {
    due.layer < settled.layers.size
      and due.share == settled.layers[due.layer].covered
      and due.paid == paid[due.layer]
      and due.due == due.share - due.paid
      and due.due != 0
  }

  claim every layer, share in settled.layers {
    layer < max_layers
      and (share.covered == paid[layer] or any due in result { due.layer == layer })
  }

  claim every at in 1..result.size { result[at - 1].layer < result[at].layer }

  var dues = List<Due>()
  for layer, share in settled.layers {
    due = share.covered - paid[layer]
    if due != 0 {
      dues.push(Due { layer, share: share.covered, paid: paid[layer], due })
    }
  }

  dues
}

fn Total.plus(self, share: Money, paid: Money) -> Total {
  Total {
    share: @share + share,
    paid: @paid + paid,
    owed: if share > paid { @owed + (share - paid) } else { @owed },
    overpaid: if paid > share { @overpaid + (paid - share) } else { @overpaid },
  }
}

// ## What the claims mean

// Each claim that has a due is listed, in order, with every due that isn't 0 and no other. Each
// total is the sum over all of the year's claims.
pub spec fn Statement.is_true_of(self, year: [Settlement], payments: [Payment]) -> Bool {
  lists_dues(@claims, year, payments)
    and every layer, total in @totals { is_total(total, year, payments, layer) }
}

spec fn share_of(settled: Settlement, layer: Int) -> Money {
  settled.layers.get(layer)?.covered else 0
}

spec fn due_on(settled: Settlement, payments: [Payment], layer: Int) -> Money {
  share_of(settled, layer) - paid_on(payments, settled.loss.id, layer)
}

spec fn is_total(total: Total, year: [Settlement], payments: [Payment], layer: Int) -> Bool {
  total.share == year.sum(settled => share_of(settled, layer))
    and total.paid == year.sum(settled => paid_on(payments, settled.loss.id, layer))
    and total.owed == year.sum(settled => max(due_on(settled, payments, layer), 0))
    and total.overpaid == year.sum(settled => max(0 - due_on(settled, payments, layer), 0))
}

spec fn lists_dues(claims: [OpenClaim], year: [Settlement], payments: [Payment]) -> Bool {
  settled = year.last() else return claims.is_empty()
  earlier = year[..year.size - 1]
  if every layer in 0..settled.layers.size { due_on(settled, payments, layer) == 0 } {
    return lists_dues(claims, earlier, payments)
  }

  claims.last() is some(open)
    and has_dues(open, settled, payments)
    and lists_dues(claims[..claims.size - 1], earlier, payments)
}

spec fn has_dues(open: OpenClaim, settled: Settlement, payments: [Payment]) -> Bool {
  open.id == settled.loss.id
    and every due in open.dues {
      due.layer < settled.layers.size
        and due.share == share_of(settled, due.layer)
        and due.paid == paid_on(payments, open.id, due.layer)
        and due.due == due.share - due.paid
        and due.due != 0
    }
    and every layer in 0..settled.layers.size {
      due_on(settled, payments, layer) == 0 or any due in open.dues { due.layer == layer }
    }
    and every at in 1..open.dues.size { open.dues[at - 1].layer < open.dues[at].layer }
}
