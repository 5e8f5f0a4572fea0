// Who owes whom: each insurer's shares, less what it has paid.
import ./ledger { ByLayer, Tally }
import ./payment { Layer, Payment }
import ./settlement { Settlement }
import ./values { Money, Name }

// The due is below 0 if the insurer has overpaid.
pub data Due { layer: Layer, share: Money, paid: Money, due: Money }

// A claim's dues that aren't 0, from the lowest layer up.
pub data OpenClaim { id: Name, dues: List<Due> }

pub data Total { share: Money = 0, paid: Money = 0, owed: Money = 0, overpaid: Money = 0 }

// The claims that have a due, in the order of the replay, and a total for each layer.
pub data Statement { claims: List<OpenClaim>, totals: List<Total> }

pub fn Statement.of(layers: Size, year: [Settlement], payments: [Payment]) -> Statement {
  tally = Tally.of(payments)
  var claims = List<OpenClaim>(), totals = List.filled(layers, Total {})
  for settled in year {
    paid = tally.get(settled.loss.id)
    totals =
      List.filled_by(layers, layer => totals[layer].plus(settled.layers[layer].paid, paid[layer]))
    dues = open_dues(settled, paid)
    if not dues.is_empty() { claims.push(OpenClaim { id: settled.loss.id, dues }) }
  }

  Statement { claims, totals }
}

pub fn Statement.due_count(self) -> Size { @claims.sum(open => open.dues.size) }

fn open_dues(settled: Settlement, paid: ByLayer) -> List<Due> {
  var dues = List<Due>()
  for layer, share in settled.layers {
    due = share.paid - paid[layer]
    if due != 0 {
      dues.push(Due { layer, share: share.paid, paid: paid[layer], due })
    }
  }

  dues
}

fn Total.plus(self, share: Money, paid: Money) -> Total {
  Total {
    share: @share + share,
    paid: @paid + paid,
    owed: if share > paid { @owed + (share - paid) } else { @owed },
    overpaid: if paid > share { @overpaid + (paid - share) } else { @overpaid },
  }
}
