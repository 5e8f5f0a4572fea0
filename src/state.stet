// The stored data, and the rules that every change to it has to follow. Shares aren't stored. They
// come from a replay whenever they're asked for, so they can't disagree with the losses.
import time
import server/saved_state
import server/store
import ./rejection { Rejection }
import ./settlement { Incident, Loss }
import ./tower { Tower }
import ./values { Amount, Name }

const max_towers = 100_000
pub const max_claims = 100_000  // in each tower

data Claim {
  date: time.Date,
  number: Int,  // how many claims its tower had before it, which orders the claims of one day
  amount: Amount,
  incident: Incident,
}

pub type State {
  towers: store.Table<Name, Tower> = store.Table(max_rows: max_towers),
  claims: store.Table<(Name, Name), Claim> = store.Table(),  // by tower, and then by id
}

pub State is store.Tables

pub const database = saved_state.Database<State>.new()

pub fn State.new() -> State { State {} }

pub State is saved_state.Stored {
  // This runs after every change, and nothing is saved if a rule is broken.
  fn rules(before: State, after: State, edit tx: saved_state.Tx) {
    towers_are_fixed = after.towers.all_old_rows(before.towers, _ => false)
    tx.guard_rule("a tower's policies never change", towers_are_fixed)

    claims_keep_place = after.claims.all_changes(
      before.claims,
      ((tower, _), old_claim, new_claim) => match (old_claim, new_claim) {
        (_, none) => false
        (none, some(added)) => after.towers.get(tower) is some(found) and found.covers(added.date)
        (some(was), some(now)) => was.date == now.date and was.number == now.number
      },
    )
    tx.guard_rule("a claim keeps its place in its tower's year", claims_keep_place)
  }
}

pub fn State.tower(self, name: Name) -> Tower {
  @towers.get(name) else fail Rejection.no_tower(name)
}

pub fn State.load(edit self, name: Name, tower: Tower) {
  if @towers.has(name) { fail Rejection.tower_exists(name) }
  if @towers.size() >= max_towers { fail Rejection.too_many(max_towers, "towers") }
  @towers.insert(name, tower)
}

pub fn State.has_claim(self, tower: Name, id: Name) -> Bool { @claims.has((tower, id)) }

pub fn State.claim_count(self, tower: Name) -> Size { @claims.count_under(tower) }

// Returns a tower's losses in the order of the replay.
pub fn State.losses(self, tower: Name) -> List<Loss> {
  var rows = @claims.all().under(tower).to_list()
  rows.sort_by(((_, row)) => (row.date, row.number))
  rows.map((((_, id), row)) => Loss {
    id,
    date: row.date,
    amount: row.amount,
    incident: row.incident,
  })
}

// Adds a claim, or replaces the one with this id.
pub fn State.save_claim(edit self, tower: Name, loss: Loss) {
  number = @claims.get((tower, loss.id))?.number else @claim_count(tower)
  row = Claim { date: loss.date, number, amount: loss.amount, incident: loss.incident }
  @claims.put((tower, loss.id), row)
}
