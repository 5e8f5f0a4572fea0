// Amending a policy's terms.
import server/scenarios
import ../main { commit, listing, preview, send, send_all, with_server }
import ./fixtures { open_amended_shop, open_settled_shop, open_shop }

with scenarios

test "a higher year limit moves shares, and nobody else sees it until it's committed" {
  with_server(() => {
    open_settled_shop()
    send_all("ann", ["BEGIN shop", "AMEND alpha 10 50 100"])
    expect listing("ann", "PREVIEW") == """
      OK 1
      TERMS alpha 10.00 10.00 50.00 50.00 80.00 100.00
      SHARE flood alpha 30.00 50.00 year-limit alpha
      SHARE flood beta 20.00 0.00 year-limit alpha
      BALANCE flood alpha 30.00 30.00 0.00 20.00
      BALANCE flood beta 20.00 20.00 0.00 -20.00
      """
    expect send("bob", "POLICIES shop").lines().has("POLICY alpha 10.00 50.00 80.00 80.00")
    expect send("ann", "COMMIT") == "OK"
  })
}

test "a higher deductible is named for each share that it moves" {
  with_server(() => {
    open_amended_shop()
    send_all("ann", ["BEGIN shop", "AMEND alpha 15 50 100"])
    expect listing("ann", "PREVIEW") == """
      OK 2
      TERMS alpha 10.00 15.00 50.00 50.00 100.00 100.00
      SHARE fire beta 10.00 5.00 deductible alpha
      SHARE fire customer 10.00 15.00 deductible alpha
      BALANCE fire beta 9.00 9.00 1.00 -4.00
      SHARE flood alpha 50.00 45.00 deductible alpha
      SHARE flood customer 10.00 15.00 deductible alpha
      BALANCE flood alpha 30.00 30.00 20.00 15.00
      """
    send_all("ann", ["ROLLBACK"])
  })
}

test "an amendment that moves no share has just a TERMS row, until it's taken back" {
  with_server(() => {
    open_amended_shop()
    expect send("ann", "AMEND beta 0 100 200").starts_with("ERR no-session ")
    send_all("ann", ["BEGIN shop"])
    expect send("ann", "AMEND gamma 0 1 1").starts_with("ERR no-insurer ")
    expect send("ann", "AMEND beta 0 100").starts_with("ERR usage ")
    expect send("ann", "AMEND beta 0 100 -5").starts_with("ERR bad-amount ")

    send_all("ann", ["AMEND beta 0 100 200"])
    expect listing("ann", "PREVIEW") == "OK 0\nTERMS beta 0.00 0.00 100.00 100.00 100.00 200.00"
    send_all("ann", ["AMEND beta 0 100 100"])
    expect send("ann", "COMMIT").starts_with("ERR no-preview ")
    expect listing("ann", "PREVIEW") == "OK 0"
    send_all("ann", ["ROLLBACK"])
  })
}

// ## With payments

test "a year limit can't be amended to below what's been paid, until the rest is refunded" {
  with_server(() => {
    open_shop()
    commit("ann", "shop", ["PAY p flood alpha 2026-06-01 50"])
    send_all("ann", ["BEGIN shop", "AMEND alpha 10 50 40"])
    expect send("ann", "PREVIEW")
      == "ERR over-limit - alpha would have paid 50.00, which is more than its year limit"
    send_all("ann", ["REFUND r flood alpha 2026-07-01 10", "PREVIEW", "COMMIT"])
    expect listing("bob", "DUES shop").lines().has("TOTAL alpha 40.00 40.00 20.00 20.00")
  })
}

test "a new claim is paid at once, a grouping uses up an incident's limit, and AMEND raises it" {
  with_server(() => {
    send_all("ann", ["LOAD yard 2026-01-01 alpha 0 50 500", "BEGIN yard"])
    send_all("ann", ["ADD roof 2026-03-01 20", "ADD wall 2026-03-02 50"])
    send_all("ann", ["PAY p1 wall alpha 2026-04-01 50"])
    expect listing("ann", "PREVIEW").ends_with("\nBALANCE wall alpha 0.00 50.00 0.00 0.00")
    send_all("ann", ["COMMIT", "BEGIN yard", "GROUP storm roof wall"])
    expect listing("ann", "PREVIEW").ends_with("\nBALANCE wall alpha 50.00 50.00 0.00 -20.00")
    send_all("ann", ["COMMIT", "BEGIN yard", "PAY p2 roof alpha 2026-04-02 20"])
    expect send("ann", "PREVIEW").starts_with("ERR over-limit roof alpha ")

    send_all("ann", ["AMEND alpha 0 70 500"])
    expect listing("ann", "PREVIEW") == """
      OK 2
      TERMS alpha 0.00 0.00 50.00 70.00 500.00 500.00
      PAYMENT p2 roof alpha 2026-04-02 20.00 ann
      BALANCE roof alpha 0.00 20.00 20.00 0.00
      SHARE wall alpha 30.00 50.00 incident-limit alpha
      SHARE wall customer 20.00 0.00 incident-limit alpha
      BALANCE wall alpha 50.00 50.00 -20.00 0.00
      """
    expect send("ann", "COMMIT") == "OK"
    expect listing("ann", "DUES yard") == "OK 0\nTOTAL alpha 70.00 70.00 0.00 0.00"
  })
}

// ## Beside a colleague

test "a colleague's amendment of the same insurer makes mine stale" {
  with_server(() => {
    open_amended_shop()
    preview("ann", "shop", ["AMEND beta 0 100 200"])
    commit("bob", "shop", ["AMEND beta 0 90 100"])
    expect send("ann", "COMMIT").starts_with("ERR stale ")
    expect listing("ann", "PREVIEW") == "OK 0\nTERMS beta 0.00 0.00 90.00 100.00 100.00 200.00"
    send_all("ann", ["ROLLBACK"])
  })
}

test "a colleague's amendment doesn't stop a commit whose rows it leaves alone" {
  with_server(() => {
    open_amended_shop()
    commit("bob", "shop", ["AMEND beta 0 90 100"])
    preview("ann", "shop", ["ADD hail 2026-08-01 40"])
    commit("bob", "shop", ["AMEND beta 0 90 300"])
    expect send("ann", "COMMIT") == "OK"
    expect listing("ann", "CLAIMS shop")
      .ends_with("\nCLAIM hail 2026-08-01 40.00 - alpha=0.00 beta=30.00 customer=10.00")
    expect send("ann", "POLICIES shop").lines().has("POLICY beta 0.00 90.00 300.00 40.00")
  })
}

test "a colleague's amendment stops a commit whose shares it moves" {
  with_server(() => {
    open_amended_shop()
    commit("ann", "shop", ["AMEND beta 0 90 300", "ADD hail 2026-08-01 40"])
    send_all("ann", ["BEGIN shop", "REVISE hail 50"])
    expect listing("ann", "PREVIEW").lines().has("SHARE hail beta 30.00 40.00 year-limit alpha")
    commit("bob", "shop", ["AMEND alpha 10 50 120"])
    expect send("ann", "COMMIT").starts_with("ERR stale ")
    expect listing("ann", "PREVIEW").lines().has("SHARE hail beta 10.00 20.00 year-limit alpha")
  })
}

test "taking back an amendment doesn't undo a colleague's" {
  with_server(() => {
    send_all("ann", ["LOAD barn 2026-01-01 a 0 50 800", "BEGIN barn"])
    send_all("ann", ["AMEND a 0 5 800", "AMEND a 0 50 800", "ADD c 2026-02-01 10"])
    commit("bob", "barn", ["AMEND a 0 50 900"])
    expect listing("ann", "PREVIEW") == """
      OK 1
      LOSS c 2026-02-01 - 10.00 - -
      SHARE c a 0.00 10.00 loss -
      """
    expect send("ann", "COMMIT") == "OK"
    expect send("ann", "POLICIES barn") == "POLICY a 0.00 50.00 900.00 10.00\nOK 2026-01-01"
  })
}

test "giving terms that a colleague has since replaced is an amendment" {
  with_server(() => {
    send_all("ann", ["LOAD barn 2026-01-01 a 0 50 900"])
    commit("ann", "barn", ["ADD c 2026-02-01 10"])
    send_all("ann", ["BEGIN barn", "AMEND a 0 5 900"])
    commit("bob", "barn", ["AMEND a 0 50 1000"])
    send_all("ann", ["AMEND a 0 50 900"])
    expect listing("ann", "PREVIEW") == "OK 0\nTERMS a 0.00 0.00 50.00 50.00 1000.00 900.00"
    send_all("ann", ["ROLLBACK"])
  })
}

test "an amendment stays in its session, even if a colleague commits the same terms" {
  with_server(() => {
    send_all("ann", ["LOAD barn 2026-01-01 a 0 50 1000"])
    commit("ann", "barn", ["ADD c 2026-02-01 20"])
    send_all("ann", ["BEGIN barn", "AMEND a 0 60 1000"])
    commit("bob", "barn", ["AMEND a 0 60 1000"])
    expect listing("ann", "PREVIEW") == "OK 0"
    commit("bob", "barn", ["AMEND a 0 70 1000"])
    expect send("ann", "COMMIT").starts_with("ERR stale ")
    expect listing("ann", "PREVIEW") == "OK 0\nTERMS a 0.00 0.00 70.00 60.00 1000.00 1000.00"
    send_all("ann", ["ROLLBACK"])
  })
}
