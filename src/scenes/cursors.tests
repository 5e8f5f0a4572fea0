// What a cursor lists, and when it closes.
import server/scenarios
import ../main { commit, send, send_all, with_server }
import ./fixtures { open_acme, open_dock }

with scenarios

test "a cursor lists what a revision does to later claims, as they were at the preview" {
  with_server(() => {
    open_acme()
    send_all("ann", ["BEGIN acme", "REVISE fire 70"])
    expect send("ann", "PREVIEW") == "OK 3"
    expect send("ann", "FETCH 4") == """
      LOSS fire 2026-02-01 30.00 70.00 - -
      SHARE fire alpha 20.00 50.00 incident-limit alpha
      SHARE fire beta 0.00 10.00 incident-limit alpha
      SHARE flood alpha 50.00 30.00 year-limit alpha
      OK more
      """

    commit("bob", "acme", ["REVISE theft 0"])
    expect send("ann", "FETCH 4") == """
      SHARE flood beta 0.00 20.00 year-limit alpha
      SHARE theft alpha 10.00 0.00 year-limit alpha
      SHARE theft beta 0.00 10.00 year-limit alpha
      OK end
      """
    expect send("ann", "FETCH 4").starts_with("ERR no-cursor ")
    expect send("ann", "COMMIT").starts_with("ERR stale ")
  })
}

test "a preview's cursor closes when the preview no longer applies" {
  request = each("REVISE fire 1", "COMMIT", "ROLLBACK")
  with_server(() => {
    open_acme()
    send_all("ann", ["BEGIN acme", "GROUP storm fire flood", "PREVIEW", request])
    expect send("ann", "FETCH 1").starts_with("ERR no-cursor ")
  })
}

test "the committed year can be listed, and the listing stays open through a session" {
  with_server(() => {
    open_acme()
    expect send("ann", "CLAIMS acme") == "OK 3"
    send_all("ann", ["BEGIN acme", "GROUP storm fire flood"])
    expect send("ann", "FETCH 3") == """
      CLAIM fire 2026-02-01 30.00 - alpha=20.00 beta=0.00 customer=10.00
      CLAIM flood 2026-05-01 60.00 - alpha=50.00 beta=0.00 customer=10.00
      CLAIM theft 2026-09-01 20.00 - alpha=10.00 beta=0.00 customer=10.00
      OK end
      """

    send_all("ann", ["PREVIEW", "CLAIMS acme", "COMMIT"])
    expect send("bob", "POLICIES acme") == """
      POLICY alpha 10.00 50.00 80.00 60.00
      POLICY beta 0.00 100.00 100.00 30.00
      OK 2026-01-01
      """
  })
}

test "a rejected request leaves the cursor where it was" {
  with_server(() => {
    open_dock()
    commit("ann", "dock", ["REVISE y 0"])
    expect send("ann", "DUES dock") == "OK 3"
    expect send("ann", "FETCH 1") == "DUE y a 0.00 50.00 -50.00\nOK more"
    expect send("ann", "FETCH 0").starts_with("ERR bad-count ")
    expect send("ann", "CLAIMS nowhere").starts_with("ERR no-tower ")
    expect send("ann", "FETCH 4") == """
      DUE z a 50.00 0.00 50.00
      DUE z b 5.00 0.00 5.00
      TOTAL a 50.00 50.00 50.00 50.00
      TOTAL b 5.00 0.00 5.00 0.00
      OK end
      """
  })
}

test "a FETCH with no cursor is told of every request that opens one" {
  with_server(() => {
    expect send("ann", "FETCH 1") == "ERR no-cursor PREVIEW, CLAIMS, PAYMENTS or DUES opens one"
  })
}
