// The towers that several subjects' scenes start from.
import ../main { commit, restart, send_all }

pub const load_acme = "LOAD acme 2026-01-01 alpha 10 50 80 beta 0 100 100"

pub fn open_acme() {
  send_all("ann", [load_acme])
  losses: List<Str> = [
    "ADD fire 2026-02-01 30",
    "ADD flood 2026-05-01 60",
    "ADD theft 2026-09-01 20",
  ]
  commit("ann", "acme", losses)
}

// The claims are on the last day of the year and the first, and a has paid its share of y.
pub fn open_dock() {
  send_all("ann", ["LOAD dock 2028-02-29 a 10 50 60 b 5 100 100"])
  commit("ann", "dock", ["ADD z 2029-02-28 70", "ADD y 2028-02-29 62", "PAY p1 y a 2028-03-01 50"])
}

// ## A year at the shop
// Each of these brings it one stage further than the one before.

pub fn open_shop() {
  send_all("ann", ["LOAD shop 2026-01-01 alpha 10 50 80 beta 0 100 100"])
  commit("ann", "shop", ["ADD fire 2026-02-01 30", "ADD flood 2026-05-01 60"])
}

pub fn open_paid_shop() {
  open_shop()
  commit("ann", "shop", ["PAY p2 flood alpha 2026-06-01 50", "PAY p1 fire alpha 2026-03-01 20"])
}

// Alpha owes 30 on the fire and has overpaid 20 on the flood. Beta owes 10 and 20.
pub fn open_revised_shop() {
  open_paid_shop()
  commit("ann", "shop", ["REVISE fire 70"])
}

// Alpha is square, and has paid all of its 80 for the year. The server has restarted since.
pub fn open_refunded_shop() {
  open_revised_shop()
  commit("ann", "shop", ["PAY p3 fire alpha 2027-01-05 30", "REFUND r1 flood alpha 2027-01-05 20"])
  restart()
}

// Beta has paid 9 of its 10 on the fire, and its 20 on the flood.
pub fn open_settled_shop() {
  open_refunded_shop()
  commit("bob", "shop", ["PAY p5 flood beta 2026-07-01 15", "PAY p6 fire beta 2026-07-01 10"])
  commit("ann", "shop", ["REFUND r3 fire beta 2026-08-01 1", "PAY p7 flood beta 2026-08-01 5"])
}

// Alpha's year limit is now 100, and the server has restarted again.
pub fn open_amended_shop() {
  open_settled_shop()
  commit("ann", "shop", ["AMEND alpha 10 50 100"])
  restart()
}
