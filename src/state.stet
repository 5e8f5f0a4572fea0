// The stored data, and the rules that every change to it has to follow. Shares aren't stored. They
// come from a replay whenever they're asked for, so they can't disagree with the losses or
// the terms.
import time
import server/saved_state
import server/store
import ./dues { Statement }
import ./payment { Payment }
import ./rejection { Rejection }
import ./replay { is_replay, replay }
import ./settlement { Incident, Loss, Settlement }
import ./tower { insurers, Policy, Tower }
import ./values { Amount, Name }

const max_towers = 100_000
pub const max_claims = 100_000    // in each tower
pub const max_payments = 200_000  // in each tower

// How many rows are saved, in all of the towers together.
pub data RowCounts { towers: Size, claims: Size, payments: Size }

data Claim {
  date: time.Date,
  number: Int,  // how many claims its tower had before it, which orders the claims of one day
  amount: Amount,
  incident: Incident,
}

data PaymentIndexes { reference: store.Index<(Name, Name)> }  // by tower, and then by reference

PaymentIndexes is store.Indexes<(Name, Int), Payment> {
  fn add_keys(edit self, key: (Name, Int), payment: Payment) {
    @reference.add_unique((key.0, payment.reference))
  }
}

pub type State {
  towers: store.Table<Name, Tower> = store.Table(max_rows: max_towers),
  claims: store.Table<(Name, Name), Claim> = store.Table(),  // by tower, and then by id

  // By tower, and then by how many payments it had before this one.
  payments: store.Table<(Name, Int), Payment, store.InMemory, PaymentIndexes> = store.Table(),
}

pub State is store.Tables

pub const database = saved_state.Database<State>.new()

pub fn State.new() -> State { State {} }

pub State is saved_state.Stored {
  // This runs after every change, and nothing is saved if a rule is broken.
  fn rules(before: State, after: State, edit tx: saved_state.Tx) {
    only_terms_change = after.towers.all_changes(
      before.towers,
      (_, old_tower, new_tower) => match (old_tower, new_tower) {
        (_, none) => false
        (none, some(_)) => true
        (some(was), some(now)) =>
          was.starts == now.starts and insurers(was.policies) == insurers(now.policies)
      },
    )
    tx.guard_rule("a tower keeps its first day and its insurers, in order", only_terms_change)

    claims_keep_place = after.claims.all_changes(
      before.claims,
      ((tower, _), old_claim, new_claim) => match (old_claim, new_claim) {
        (_, none) => false
        (none, some(added)) => after.towers.get(tower) is some(found) and found.covers(added.date)
        (some(was), some(now)) => was.date == now.date and was.number == now.number
      },
    )
    tx.guard_rule("a claim keeps its place in its tower's year", claims_keep_place)

    payments_are_fixed = after.payments.all_old_rows(before.payments, _ => false)
    tx.guard_rule("a payment never changes or goes away", payments_are_fixed)

    payments_fit = after.payments.all_changes(
      before.payments,
      ((tower, _), _, saved) => if saved is some(payment) {
        after.can_hold(tower, payment)
      } else {
        true
      },
    )
    tx.guard_rule("a payment fits one of its tower's claims and insurers", payments_fit)

    if not tx.skips_proof {
      proved require if before.is_numbered() { after.is_numbered() }
    }
  }
}

fn State.can_hold(self, tower: Name, payment: Payment) -> Bool {
  @towers.get(tower) is some(found)
    and payment.layer < found.policies.size
    and @claims.get((tower, payment.claim_id)) is some(row)
    and row.date <= payment.date
    and payment.amount != 0
}

pub fn State.tower(self, name: Name) -> Tower {
  claim if @towers.row(name) is some(saved) { succeeds and result == saved } else { fails }

  @towers.get(name) else fail Rejection.no_tower(name)
}

pub fn State.load(edit self, name: Name, tower: Tower) {
  claim identical(@claims, old @claims) and @has_same_payments(old self)
  claim if succeeds {
    not (old self).has_tower(name) and @towers.row(name) == tower
  }

  claim every other: Name {
    (succeeds and other == name) or @towers.row(other) == (old @towers).row(other)
  }

  if @towers.has(name) { fail Rejection.tower_exists(name) }
  if @towers.size() >= max_towers { fail Rejection.too_many(max_towers, "towers") }
  @towers.insert(name, tower)
}

// Replaces a tower's policies, for the whole year.
pub fn State.save_policies(edit self, name: Name, policies: [Policy]) {
  claim @has_same_claims(old self) and @has_same_payments(old self)
  claim @differs_only_in(old self, name) and @has_policies(old self, name, policies)

  tower = @towers.get(name) else panic("a tower is never removed")

  // allow(slow-guard): it looks at 16 insurers' names at most, once in a commit that amends terms.
  @towers.put(name, Tower { ..tower, policies: copy policies })
}

pub fn State.has_claim(self, tower: Name, id: Name) -> Bool { @claims.has((tower, id)) }

pub fn State.claim_date(self, tower: Name, id: Name) -> time.Date? {
  @claims.get((tower, id))?.date
}

pub fn State.claim_count(self, tower: Name) -> Size { @claims.count_under(tower) }

pub fn State.row_counts(self) -> RowCounts {
  RowCounts { towers: @towers.size(), claims: @claims.size(), payments: @payments.size() }
}

// Returns a tower's losses in the order of the replay.
pub fn State.losses(self, tower: Name) -> List<Loss> {
  claim @is_year(tower, result)

  var rows = @claims.all().under(tower).to_list()
  prove every (key, row) in rows { key.0 == tower and @claims.row(key) == row }
  prove every id: Name {
    if @is_saved(tower, id) {
      any (key, _) in rows { key.1 == id }
    }
  }

  rows.sort_by(((_, row)) => (row.date, row.number))
  prove every (key, row) in rows { key.0 == tower and @claims.row(key) == row }
  prove rows.all_distinct(row => row.0)

  rows.map((((_, id), row)) => Loss {
    id,
    date: row.date,
    amount: row.amount,
    incident: row.incident,
  })
}

// Returns the shares of each of a tower's committed claims.
pub fn State.year(self, tower: Name) -> List<Settlement> {
  claim succeeds == @has_tower(tower)
  claim if succeeds {
    is_replay(@tower(tower).policies, result)
      and result.map(settled => settled.loss) == @losses(tower)
  }

  replay(@tower(tower).policies, @losses(tower))
}

// **The committed year.** The losses are this tower's saved claims, each once, by date and then by
// number.
pub spec fn State.is_year(self, tower: Name, losses: [Loss]) -> Bool {
  every loss in losses { @holds(tower, loss) }
    and every id: Name {
      if @is_saved(tower, id) {
        any loss in losses { loss.id == id }
      }
    }
    and every later in 0..losses.size {
      every earlier in 0..later { @goes_before(tower, losses[earlier], losses[later]) }
    }
}

pub spec fn State.has_tower(self, name: Name) -> Bool { @towers.row(name) is not none }

pub spec fn State.is_saved(self, tower: Name, id: Name) -> Bool {
  @claims.row((tower, id)) is not none
}

pub spec fn State.holds(self, tower: Name, loss: Loss) -> Bool {
  @claims.row((tower, loss.id)) is some(row)
    and row.date == loss.date
    and row.amount == loss.amount
    and row.incident == loss.incident
}

// Some claim is in an incident that has this claim's name, and this one isn't.
pub spec fn State.is_outside(self, tower: Name, id: Name) -> Bool {
  @claims.row((tower, id)) is some(row)
    and row.incident != :named(id)
    and any other: Name { @claims.row((tower, other))?.incident == Incident.named(id) }
}

pub spec fn State.number(self, tower: Name, id: Name) -> Int {
  @claims.row((tower, id))?.number else -1
}

pub spec fn State.goes_before(self, tower: Name, a: Loss, b: Loss) -> Bool {
  a.id != b.id
    and (a.date < b.date or (a.date == b.date and @number(tower, a.id) <= @number(tower, b.id)))
}

pub spec fn State.has_same_claim(self, other: State, tower: Name, id: Name) -> Bool {
  @claims.row((tower, id)) == other.claims.row((tower, id))
}

pub spec fn State.has_same_towers(self, other: State) -> Bool { identical(@towers, other.towers) }

pub spec fn State.has_same_claims(self, other: State) -> Bool { identical(@claims, other.claims) }

pub spec fn State.has_same_payments(self, other: State) -> Bool {
  identical(@payments, other.payments)
}

// The tower has these policies, and the first day that it had.
pub spec fn State.has_policies(self, was: State, name: Name, policies: [Policy]) -> Bool {
  was.towers.row(name) is some(earlier)
    and @towers.row(name) is some(tower)
    and tower.starts == earlier.starts
    and tower.policies == policies
}

// Every other tower has the same policies, claims and payments.
pub spec fn State.differs_only_in(self, was: State, tower: Name) -> Bool {
  every other: Name {
    (other == tower or @towers.row(other) == was.towers.row(other))
      and every id: Name { other == tower or @has_same_claim(was, other, id) }
      and every number: Int {
        other == tower or @payments.row((other, number)) == was.payments.row((other, number))
      }
  }
}

// A tower's claims have different numbers, all below the one that its next claim will get. A new
// server starts out so, and `rules` has every change prove that it stays so.
pub spec fn State.is_numbered(self) -> Bool {
  every tower: Name {
    every id: Name {
      if @is_saved(tower, id) {
        @number(tower, id) < @claims.count_in(:under(tower)) and every other: Name {
          other == id or not @is_saved(tower, other) or @number(tower, other) != @number(tower, id)
        }
      }
    }
  }
}

pub proof fn new_state_is_numbered() { claim State.new().is_numbered() }

// So there's only one list that is a tower's year.
pub proof fn year_is_unique(state: State, tower: Name, a: [Loss], b: [Loss]) {
  require state.is_numbered(), state.is_year(tower, a), state.is_year(tower, b)
  claim a == b

  same_members_sorted(
    a,
    b,
    (x, y) => x.date < y.date
      or (x.date == y.date and state.number(tower, x.id) < state.number(tower, y.id)),
  )
}

// Adds a claim, or replaces the one with this id.
pub fn State.save_claim(edit self, tower: Name, loss: Loss) {
  claim @holds(tower, loss) and @has_same_towers(old self) and @has_same_payments(old self)
  claim every other: Name {
    every id: Name {
      (other == tower and id == loss.id) or @has_same_claim(old self, other, id)
    }
  }

  // A claim keeps its number, and a new one's is the highest.
  claim if (old self).is_saved(tower, loss.id) {
    @number(tower, loss.id) == (old self).number(tower, loss.id)
  }

  claim if (old self).is_numbered() {
    @is_numbered() and every id: Name {
      (old self).is_saved(tower, loss.id) or (old self).number(tower, id) < @number(tower, loss.id)
    }
  }

  number = @claims.get((tower, loss.id))?.number else @claim_count(tower)
  row = Claim { date: loss.date, number, amount: loss.amount, incident: loss.incident }
  @claims.put((tower, loss.id), row)
}

// ## Payments

pub fn State.payment_count(self, tower: Name) -> Size { @payments.count_under(tower) }

pub fn State.has_payment(self, tower: Name, reference: Name) -> Bool {
  @payments.find(it => it.reference, (tower, reference)) is not none
}

// Returns a tower's payments by commit, and then as they were entered. Summed in that order, they
// stay within a session's worth of the limits. In another, they could overflow.
pub fn State.payments_of(self, tower: Name) -> List<Payment> {
  claim @are_payments(tower, result)

  List.filled_by(@payment_count(tower), number => {
    @payments.get((tower, number)) else panic("a tower's payments are numbered from 0")
  })
}

// Returns the payments on one claim, or on all of them.
pub fn State.payments_on(self, tower: Name, claim_id: Name?) -> List<Payment> {
  id = claim_id else return @payments_of(tower)
  if not @has_claim(tower, id) { fail Rejection.no_claim(id) }
  @payments_of(tower).filter(payment => payment.claim_id == id)
}

pub fn State.dues(self, tower: Name) -> Statement {
  claim if succeeds and @year(tower) returns year {
    result.totals.size == @tower(tower).policies.size
      and result.is_true_of(year, @payments_of(tower))
  }

  Statement.of(@tower(tower).policies.size, @year(tower), @payments_of(tower))
}

pub fn State.save_payment(edit self, tower: Name, payment: Payment) {
  spec count = (old @payments).count_in(:under(tower))
  claim @has_same_towers(old self) and @has_same_claims(old self)
  claim @differs_only_in(old self, tower)
  claim @payments.count_in(:under(tower)) == count + 1 and @payments.row((tower, count)) == payment
  claim every number in 0..count {
    @payments.row((tower, number)) == (old @payments).row((tower, number))
  }

  @payments.insert((tower, @payment_count(tower)), payment)
}

// **The committed payments.** These are all of the tower's, in the order that they were saved.
pub spec fn State.are_payments(self, tower: Name, payments: [Payment]) -> Bool {
  payments.size == @payments.count_in(:under(tower))
    and every number, payment in payments { @payments.row((tower, number)) == payment }
}
