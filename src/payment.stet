// Money that has changed hands between an insurer and the customer. It never moves a share.
import time
import ./tower { max_layers }
import ./values { Money, Name }

// An insurer is known by its layer, counting from the lowest.
pub type Layer = Int where 0 <= it < max_layers

// It's above 0 if the insurer paid, and below 0 for a refund.
pub type SignedAmount = Money where -1_000_000_000_000 <= it <= 1_000_000_000_000

pub data Payment {
  reference: Name,
  claim_id: Name,
  layer: Layer,
  date: time.Date,
  amount: SignedAmount,
  entered_by: Text,
}

// A payment as a PAY or a REFUND gives it, before it's checked against its tower.
pub data Entry {
  reference: Name,
  claim_id: Name,
  insurer: Name,
  date: time.Date,
  amount: SignedAmount,
}

// **An insurer's paid on a claim** is its PAYs less its REFUNDs.
pub spec fn paid_on(payments: [Payment], id: Name, layer: Int) -> Money {
  payments.sum(payment => if payment.claim_id == id and payment.layer == layer {
    payment.amount
  } else {
    0
  })
}

pub spec fn total_paid(payments: [Payment], layer: Int) -> Money {
  payments.sum(payment => if payment.layer == layer { payment.amount } else { 0 })
}
