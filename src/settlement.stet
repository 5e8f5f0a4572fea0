// How one loss is shared out, given what earlier losses have used. An insurer *covers* its share.
// What it has *paid* is money that has changed hands, which payment.stet describes.
import time
import ./values { Amount, Money, Name }

// Claims in a named incident share its deductibles and limits. Any other is an incident by itself.
pub type Incident = alone | named(Name)

pub data Loss { id: Name, date: time.Date, amount: Amount, incident: Incident }

// A policy's three terms, or what earlier losses have left of them.
pub data Room { deductible: Amount, incident: Amount, year: Amount }

pub type Limit = incident_limit | year_limit

// What happened to a loss at one layer.
pub data Share {
  deductible: Amount,  // the customer's part
  covered: Amount,     // the insurer's share
  capped_by: Limit?,   // the limit that kept the insurer from covering the rest, if any was left
}

pub type Settlement {
  pub readonly loss: Loss,
  pub readonly layers: List<Share>,  // from the lowest up
  pub readonly uncovered: Amount,    // what was left above the top layer, which the customer bears
}
  claim adds_up(self)

  // Some of the loss gets past a layer exactly when one of its limits has capped it.
  claim every layer, share in @layers {
    overflow = reaching(@loss.amount, @layers, layer + 1)
    if share.capped_by is none { overflow == 0 } else { overflow > 0 }
  }

pub Settlement is Equal

// Who bears a share. An insurer is known by its layer, counting from the lowest.
pub type Party = insurer(layer: Size) | customer

pub fn Settlement.parties(self) -> List<Party> {
  claim result.size == @layers.size + 1 and every at, party in result {
    if party is :insurer(layer) { layer == at and at < @layers.size } else { at == @layers.size }
  }

  List.filled_by(@layers.size, layer => Party.insurer(layer)) + [:customer]
}

pub fn Settlement.share_of(self, party: Party) -> Money {
  // Rows show these amounts, so it's these that have to add up to the loss.
  claim match party {
    :insurer(layer) => result == @layers[layer].covered
    :customer => @layers.sum(share => share.covered) + result == @loss.amount
  }

  match party {
    :insurer(layer) => @layers[layer].covered
    :customer => @customer_share()
  }
}

pub fn Settlement.customer_share(self) -> Money {
  claim @layers.sum(share => share.covered) + result == @loss.amount

  @layers.sum(share => share.deductible) + @uncovered
}

pub fn has_same_shares(a: Settlement, b: Settlement) -> Bool {
  claim result == same_shares_spec(a, b)

  if a.loss != b.loss or a.layers.size != b.layers.size { return false }
  for layer, share in a.layers {
    if share.covered != b.layers[layer].covered { return false }
  }

  true  // Each settlement adds up, so the customer's shares agree if the insurers' do.
}

// **The same shares.** It's the same loss, and each party bears as much of it. Which limit capped a
// layer, and how the customer's share is made up, may differ.
pub spec fn same_shares_spec(a: Settlement, b: Settlement) -> Bool {
  a.loss == b.loss
    and a.layers.size == b.layers.size
    and every layer, share in a.layers { share.covered == b.layers[layer].covered }
    and a.customer_share() == b.customer_share()
}

// **To the cent.** The insurers' shares and the customer's add up to the loss.
pub spec fn adds_up(settlement: Settlement) -> Bool {
  settlement.layers.sum(share => share.covered)
      + settlement.layers.sum(share => share.deductible)
      + settlement.uncovered
    == settlement.loss.amount
}

// How much of a loss the layers below this one left.
pub spec fn reaching(amount: Money, shares: [Share], layer: Int) -> Money {
  amount - shares[..layer].sum(share => share.deductible + share.covered)
}

// **The waterfall.** The deductible comes off first, and the insurer covers all of the rest that
// both of its limits have room for.
pub spec fn follows_terms(
  share: Share,
  offered: Money,
  deductible_left: Money,
  incident_left: Money,
  year_left: Money,
) -> Bool {
  has_overflow = share.deductible + share.covered < offered
  share.deductible == min(offered, deductible_left)
    and share.covered == min(offered - share.deductible, min(incident_left, year_left))
    and match share.capped_by {
      none => not has_overflow
      some(:incident_limit) => has_overflow and share.covered == incident_left < year_left
      some(:year_limit) => has_overflow and share.covered == year_left
    }
}

// Runs a loss up through the layers. Each is offered whatever the one below didn't take.
pub fn settle(loss: Loss, rooms: [Room]) -> Settlement {
  claim result.loss == loss and result.layers.size == rooms.size
  claim every layer, room in rooms {
    offered = reaching(loss.amount, result.layers, layer)
    follows_terms(result.layers[layer], offered, room.deductible, room.incident, room.year)
  }

  var layers = List<Share>(), left = loss.amount
  layers.reserve(rooms.size)
  for room in rooms {
    share = take_share(left, room)
    left -= share.deductible + share.covered
    layers.push(share)
  }

  Settlement { loss, layers, uncovered: left }
}

fn take_share(offered: Amount, room: Room) -> Share {
  deductible = min(offered, room.deductible)
  claimed = offered - deductible
  if claimed <= min(room.incident, room.year) {
    Share { deductible, covered: claimed, capped_by: none }
  } else if room.incident < room.year {
    Share { deductible, covered: room.incident, capped_by: :incident_limit }
  } else {
    Share { deductible, covered: room.year, capped_by: :year_limit }
  }
}
