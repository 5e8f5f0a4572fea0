// The stored data, and the rules that every change to it has to follow.
import server/saved_state
import server/store
import ./rejection { Rejection }
import ./tower { Tower }
import ./values { Name }

const max_towers = 100_000

pub type State { towers: store.Table<Name, Tower> = store.Table(max_rows: max_towers) }
pub State is store.Tables

pub const database = saved_state.Database<State>.new()

pub State is saved_state.Stored {
  // This runs after every change, and nothing is saved if a rule is broken.
  fn rules(before: State, after: State, edit tx: saved_state.Tx) {
    towers_are_fixed = after.towers.all_old_rows(before.towers, _ => false)
    tx.guard_rule("a tower's policies never change", towers_are_fixed)
  }
}

pub fn State.tower(self, name: Name) -> Tower {
  @towers.get(name) else fail Rejection.no_tower(name)
}

pub fn State.load(edit self, name: Name, tower: Tower) {
  if @towers.has(name) { fail Rejection.tower_exists(name) }
  if @towers.size() >= max_towers { fail Rejection.too_many(max_towers, "towers") }
  @towers.insert(name, tower)
}
