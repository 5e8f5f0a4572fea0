// Payments, refunds and dues.
import server/scenarios
import ../main { commit, listing, preview, send, send_all, with_server }
import ./fixtures {
  load_acme, open_dock, open_paid_shop, open_refunded_shop, open_revised_shop, open_shop,
}

with scenarios

// ## Entering and listing them

test "payments are previewed in replay order, and saved as they were entered" {
  with_server(() => {
    open_shop()
    send_all("ann", ["BEGIN shop", "PAY p2 flood alpha 2026-06-01 50"])
    send_all("ann", ["PAY p1 fire alpha 2026-03-01 20"])
    expect listing("ann", "PREVIEW") == """
      OK 2
      PAYMENT p1 fire alpha 2026-03-01 20.00 ann
      BALANCE fire alpha 0.00 20.00 20.00 0.00
      PAYMENT p2 flood alpha 2026-06-01 50.00 ann
      BALANCE flood alpha 0.00 50.00 50.00 0.00
      """
    expect send("bob", "PAYMENTS shop") == "OK 0"
    expect send("ann", "COMMIT") == "OK"
    expect listing("bob", "PAYMENTS shop") == """
      OK 2
      PAYMENT p2 flood alpha 2026-06-01 50.00 ann
      PAYMENT p1 fire alpha 2026-03-01 20.00 ann
      """
    expect listing("ann", "DUES shop") == """
      OK 0
      TOTAL alpha 70.00 70.00 0.00 0.00
      TOTAL beta 0.00 0.00 0.00 0.00
      """
  })
}

test "a payment's reference is checked first, then its claim, and then the rest" {
  with_server(() => {
    open_dock()
    send_all("ann", ["BEGIN dock"])
    expect send("ann", "PAY p1 x c 2020-01-01 0").starts_with("ERR payment-exists ")
    expect send("ann", "PAY p2 x c 2020-01-01 0").starts_with("ERR no-claim ")
    expect send("ann", "PAY p2 z c 2020-01-01 0").starts_with("ERR bad-payment ")
    send_all("ann", ["ROLLBACK"])
  })
}

test "a bad payment is rejected as it's entered, and a bad paid at the preview" {
  with_server(() => {
    open_refunded_shop()
    send_all("ann", ["BEGIN shop"])
    expect send("ann", "PAY p1 fire beta 2026-03-01 1").starts_with("ERR payment-exists ")
    expect send("ann", "PAY p4 fire gamma 2026-03-01 1").starts_with("ERR bad-payment ")
    expect send("ann", "PAY p4 fire beta 2026-03-01 0").starts_with("ERR bad-payment ")
    expect send("ann", "PAY p4 fire beta 2026-01-31 1").starts_with("ERR bad-payment ")
    expect send("ann", "PAY p4 hail beta 2026-03-01 1").starts_with("ERR no-claim ")
    expect send("ann", "PAYMENTS shop hail").starts_with("ERR no-claim ")

    send_all("ann", ["PAY p4 fire beta 2026-02-01 10.01"])
    expect send("ann", "PREVIEW").starts_with("ERR over-share fire beta ")
    send_all("ann", ["REFUND r2 flood beta 2026-06-01 0.01"])
    expect send("ann", "PREVIEW").starts_with("ERR over-refunded flood beta ")
    send_all("ann", ["UNDO fire", "UNDO flood"])
    expect send("ann", "PREVIEW") == "OK 0"
    send_all("ann", ["ROLLBACK"])
  })
}

test "a refund makes room in the year's limit for a payment in the same session" {
  with_server(() => {
    open_revised_shop()
    send_all("ann", ["BEGIN shop", "PAY p3 fire alpha 2027-01-05 30"])
    expect send("ann", "PREVIEW").starts_with("ERR over-limit fire alpha ")
    send_all("ann", ["REFUND r1 flood alpha 2027-01-05 20"])
    expect listing("ann", "PREVIEW") == """
      OK 2
      PAYMENT p3 fire alpha 2027-01-05 30.00 ann
      BALANCE fire alpha 20.00 50.00 30.00 0.00
      PAYMENT r1 flood alpha 2027-01-05 -20.00 ann
      BALANCE flood alpha 50.00 30.00 -20.00 0.00
      """
    expect send("ann", "COMMIT") == "OK"
  })
}

test "PAYMENTS lists what was committed when it opened, and who entered each" {
  with_server(() => {
    expect send("ann", "PAYMENTS shop").starts_with("ERR no-tower ")
    open_shop()
    expect listing("ann", "PAYMENTS shop fire") == "OK 0"
    commit("ann", "shop", ["PAY z flood alpha 2026-07-01 5", "PAY y fire alpha 2026-06-01 2"])
    commit("bob", "shop", ["REFUND a flood alpha 2026-06-01 0.01"])
    expect send("ann", "PAYMENTS shop") == "OK 3"
    commit("bob", "shop", ["PAY later fire alpha 2026-06-01 1"])
    send_all("ann", ["BEGIN shop", "ADD hail 2026-01-01 1"])
    expect send("ann", "PAYMENTS shop hail").starts_with("ERR no-claim ")
    expect send("ann", "FETCH 4") == """
      PAYMENT z flood alpha 2026-07-01 5.00 ann
      PAYMENT y fire alpha 2026-06-01 2.00 ann
      PAYMENT a flood alpha 2026-06-01 -0.01 bob
      OK end
      """
    expect listing("ann", "PAYMENTS shop fire") == """
      OK 2
      PAYMENT y fire alpha 2026-06-01 2.00 ann
      PAYMENT later fire alpha 2026-06-01 1.00 bob
      """
  })
}

// ## Dues

test "a tower with no claims has no dues, and a total for each insurer" {
  with_server(() => {
    expect send("ann", "DUES acme").starts_with("ERR no-tower ")
    send_all("ann", [load_acme])
    expect listing("ann", "DUES acme") == """
      OK 0
      TOTAL alpha 0.00 0.00 0.00 0.00
      TOTAL beta 0.00 0.00 0.00 0.00
      """
  })
}

test "revising a paid claim leaves some dues owed and others overpaid" {
  with_server(() => {
    open_paid_shop()
    send_all("ann", ["BEGIN shop", "REVISE fire 70"])
    expect listing("ann", "PREVIEW") == """
      OK 2
      LOSS fire 2026-02-01 30.00 70.00 - -
      SHARE fire alpha 20.00 50.00 incident-limit alpha
      SHARE fire beta 0.00 10.00 incident-limit alpha
      BALANCE fire alpha 20.00 20.00 0.00 30.00
      SHARE flood alpha 50.00 30.00 year-limit alpha
      SHARE flood beta 0.00 20.00 year-limit alpha
      BALANCE flood alpha 50.00 50.00 0.00 -20.00
      """
    expect send("ann", "COMMIT") == "OK"
    expect listing("ann", "DUES shop") == """
      OK 4
      DUE fire alpha 50.00 20.00 30.00
      DUE fire beta 10.00 0.00 10.00
      DUE flood alpha 30.00 50.00 -20.00
      DUE flood beta 20.00 0.00 20.00
      TOTAL alpha 80.00 70.00 30.00 20.00
      TOTAL beta 30.00 0.00 30.00 0.00
      """
  })
}

test "withdrawing a paid claim leaves it overpaid, and frees its coverage for a later one" {
  with_server(() => {
    open_dock()
    send_all("ann", ["BEGIN dock", "REVISE y 0"])
    expect listing("ann", "PREVIEW") == """
      OK 2
      LOSS y 2028-02-29 62.00 0.00 - -
      SHARE y a 50.00 0.00 loss -
      SHARE y customer 12.00 0.00 loss -
      BALANCE y a 50.00 50.00 0.00 -50.00
      SHARE z a 10.00 50.00 year-limit a
      SHARE z b 45.00 5.00 year-limit a
      """
    expect send("ann", "COMMIT") == "OK"
  })
}

// ## Beside a colleague

test "two people can't both pay the same due" {
  with_server(() => {
    open_refunded_shop()
    send_all("ann", ["BEGIN shop", "PAY p4 flood beta 2026-07-01 15"])
    send_all("bob", ["BEGIN shop", "PAY p5 flood beta 2026-07-01 15"])
    expect send("ann", "PREVIEW") == "OK 1" and send("bob", "PREVIEW") == "OK 1"
    expect send("bob", "COMMIT") == "OK"
    expect send("ann", "COMMIT").starts_with("ERR stale ")
    expect send("ann", "PREVIEW").starts_with("ERR over-share flood beta ")
    send_all("ann", ["ROLLBACK"])
  })
}

test "two people can pay different dues, and both are kept" {
  with_server(() => {
    open_refunded_shop()
    commit("bob", "shop", ["PAY p5 flood beta 2026-07-01 15", "PAY p6 fire beta 2026-07-01 10"])
    preview("ann", "shop", ["PAY p7 flood beta 2026-08-01 5"])
    preview("bob", "shop", ["REFUND r3 fire beta 2026-08-01 1"])
    expect send("bob", "COMMIT") == "OK" and send("ann", "COMMIT") == "OK"
    expect listing("ann", "DUES shop") == """
      OK 1
      DUE fire beta 10.00 9.00 1.00
      TOTAL alpha 80.00 80.00 0.00 0.00
      TOTAL beta 30.00 29.00 1.00 0.00
      """
  })
}

test "a colleague's payment makes a revision stale if it adds a BALANCE row" {
  with_server(() => {
    open_refunded_shop()
    commit("bob", "shop", ["PAY p5 flood beta 2026-07-01 15"])
    send_all("ann", ["BEGIN shop", "REVISE fire 65"])
    shown = listing("ann", "PREVIEW")
    expect shown.starts_with("OK 1\n") and not shown.contains("BALANCE")
    commit("bob", "shop", ["PAY p6 fire beta 2026-07-01 10"])
    expect send("ann", "COMMIT").starts_with("ERR stale ")
    expect listing("ann", "PREVIEW") == "{shown}\nBALANCE fire beta 10.00 10.00 0.00 -5.00"
    send_all("ann", ["ROLLBACK"])
  })
}
