// Towers, and the sessions that edit their claims.
import server/scenarios { close }
import ../main { commit, listing, preview, restart, send, send_all, sign_in, with_server }
import ./fixtures { load_acme, open_acme, open_dock }

with scenarios

// ## Towers

test "a tower is loaded once, and survives a power failure" {
  with_server(() => {
    expect send("ann", "POLICIES acme").starts_with("ERR no-tower ")
    expect send("ann", load_acme) == "OK"
    expect send("ann", "LOAD acme 2026-01-01 gamma 0 1 1").starts_with("ERR tower-exists ")

    restart()
    expect send("bob", "POLICIES acme") == """
      POLICY alpha 10.00 50.00 80.00 0.00
      POLICY beta 0.00 100.00 100.00 0.00
      OK 2026-01-01
      """
  })
}

test "towers don't share claims or coverage, even if one's name begins with the other's" {
  with_server(() => {
    send_all("bob", ["LOAD acme2 2026-01-01 alpha 0 90 90"])
    preview("bob", "acme2", ["ADD fire 2026-01-01 90"])
    open_acme()
    expect send("bob", "COMMIT") == "OK"
    expect send("bob", "CLAIMS acme2") == "OK 1"
    expect send("bob", "CLAIMS acme") == "OK 3"
  })
}

test "a year that starts on February 29 ends on February 28" {
  with_server(() => {
    open_dock()
    send_all("ann", ["BEGIN dock"])
    expect send("ann", "ADD late 2029-03-01 1").starts_with("ERR outside-year ")
    expect listing("ann", "CLAIMS dock") == """
      OK 2
      CLAIM y 2028-02-29 62.00 - a=50.00 b=0.00 customer=12.00
      CLAIM z 2029-02-28 70.00 - a=10.00 b=45.00 customer=15.00
      """
  })
}

// ## Sessions

test "a session's commands have to come in order" {
  with_server(() => {
    for request in ["ADD a 2026-01-01 1", "AMEND alpha 0 1 1", "PREVIEW", "COMMIT", "ROLLBACK"] {
      expect send("ann", request).starts_with("ERR no-session ")
    }

    expect send("ann", "BEGIN acme").starts_with("ERR no-tower ")
    send_all("ann", [load_acme, "BEGIN acme", "ADD a 2026-01-01 1"])
    expect send("ann", "BEGIN acme").starts_with("ERR in-session ")
    expect send("ann", "COMMIT").starts_with("ERR no-preview ")
  })
}

test "an edit needs a new preview, unless it was rejected" {
  request = each(
    "ADD b 2026-01-01 1",
    "REVISE a 2",
    "GROUP storm a",
    "UNGROUP a",
    "UNDO a",
    "PAY p a alpha 2026-01-01 1",
    "AMEND alpha 0 1 1",
  )
  with_server(() => {
    send_all("ann", [load_acme, "BEGIN acme", "ADD a 2026-01-01 11", "PREVIEW", request])
    expect send("ann", "COMMIT").starts_with("ERR no-preview ")
    send_all("ann", ["PREVIEW"])
    expect send("ann", "REVISE nothing 1").starts_with("ERR no-claim ")
    expect send("ann", "AMEND nobody 0 1 1").starts_with("ERR no-insurer ")
    expect send("ann", "COMMIT") == "OK"
  })
}

test "nobody else sees an edit until it's committed" {
  with_server(() => {
    send_all("ann", [load_acme, "BEGIN acme", "ADD a 2026-01-01 1", "PREVIEW", "ROLLBACK"])
    preview("ann", "acme", ["ADD b 2026-01-01 1"])
    send_all("bob", ["BEGIN acme"])
    expect send("bob", "REVISE b 2").starts_with("ERR no-claim ")
    send_all("ann", ["COMMIT"])
    expect send("bob", "REVISE b 2") == "OK"
    expect send("bob", "REVISE a 2").starts_with("ERR no-claim ")
  })
}

test "a rejected preview discards the one before it, and keeps the session's edits" {
  with_server(() => {
    send_all("ann", [load_acme])
    preview("ann", "acme", ["ADD a 2026-01-01 1", "ADD b 2026-01-01 1"])
    commit("bob", "acme", ["ADD a 2026-01-01 2"])
    expect send("ann", "PREVIEW").starts_with("ERR claim-exists ")
    expect send("ann", "FETCH 1").starts_with("ERR no-cursor ")
    expect send("ann", "COMMIT").starts_with("ERR no-preview ")
    send_all("ann", ["UNDO a", "PREVIEW", "COMMIT"])
    expect send("bob", "CLAIMS acme") == "OK 2"
  })
}

test "any name after ADD's amount is an incident, and disconnecting ends the session" {
  with_server(() => {
    open_dock()
    send_all("bob", ["BEGIN dock", "ADD h 2028-06-01 1 200.50"])
    expect listing("bob", "PREVIEW") == """
      OK 1
      LOSS h 2028-06-01 - 1.00 - 200.50
      SHARE h customer 0.00 1.00 deductible a
      """

    close("bob")
    sign_in("bob", "bob")
    expect send("bob", "COMMIT").starts_with("ERR no-session ")
    expect send("bob", "CLAIMS dock") == "OK 2"
  })
}
