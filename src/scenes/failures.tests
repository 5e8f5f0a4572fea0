// What's saved when the power, the disk or the process fails.
import server/scenarios { set_disk_fault }
import ../main { commit, listing, preview, restart, send, send_all, sign_in, with_server }
import ./fixtures { load_acme, open_revised_shop, open_settled_shop }

with scenarios

// ## Power failures

test "a power failure keeps each commit and the order of a day's claims, but no open session" {
  with_server(() => {
    send_all("ann", [load_acme])
    commit("ann", "acme", ["ADD z 2026-02-01 30", "ADD y 2026-02-01 40"])
    preview("ann", "acme", ["ADD lost 2026-01-01 60"])
    commit("bob", "acme", ["REVISE z 60", "GROUP storm y"])

    restart()
    commit("bob", "acme", ["ADD a 2026-02-01 20"])
    expect listing("bob", "CLAIMS acme") == """
      OK 3
      CLAIM z 2026-02-01 60.00 - alpha=50.00 beta=0.00 customer=10.00
      CLAIM y 2026-02-01 40.00 storm alpha=30.00 beta=0.00 customer=10.00
      CLAIM a 2026-02-01 20.00 - alpha=0.00 beta=10.00 customer=10.00
      """
  })
}

test "payments and refunds survive a power failure" {
  with_server(() => {
    open_revised_shop()
    commit("ann", "shop", [
      "PAY p3 fire alpha 2027-01-05 30",
      "REFUND r1 flood alpha 2027-01-05 20",
    ])
    restart()
    expect listing("ann", "PAYMENTS shop flood") == """
      OK 2
      PAYMENT p2 flood alpha 2026-06-01 50.00 ann
      PAYMENT r1 flood alpha 2027-01-05 -20.00 ann
      """
    expect listing("ann", "DUES shop").lines().has("TOTAL alpha 80.00 80.00 0.00 0.00")
  })
}

test "amended terms survive a power failure" {
  with_server(() => {
    open_settled_shop()
    commit("ann", "shop", ["AMEND alpha 10 50 100"])
    restart()
    expect send("bob", "POLICIES shop") == """
      POLICY alpha 10.00 50.00 100.00 100.00
      POLICY beta 0.00 100.00 100.00 10.00
      OK 2026-01-01
      """
  })
}

// ## A full disk

test "a tower that can't be saved isn't loaded" {
  with_server(() => {
    set_disk_fault(:full)
    expect send("ann", load_acme).starts_with("ERR not-saved ")
    expect send("ann", "POLICIES acme").starts_with("ERR no-tower ")
  })
}

test "a commit that can't be saved can be tried again" {
  with_server(() => {
    send_all("ann", [load_acme])
    preview("ann", "acme", ["ADD a 2026-01-01 1"])
    set_disk_fault(:full)
    expect send("ann", "COMMIT").starts_with("ERR not-saved ")
    set_disk_fault(:ok)
    expect send("ann", "COMMIT") == "OK"
  })
}

// ## Whatever fails

// Returns the reply to Ann's commit to acme, and signs Bob in as "later" to look at the result. The
// test runs many times, each with a crash, a power loss, a full disk or a failed sync at a
// different step.
fn commit_whatever_fails(edits: [Str]) -> Text {
  preview("ann", "acme", edits)
  reply = simulate(() => send("ann", "COMMIT"))
  sign_in("later", "bob")
  reply
}

fn expect_all_or_nothing(reply: Str, is_saved: Bool, is_untouched: Bool) {
  if reply == "OK" {
    expect is_saved
  } else if reply.starts_with("ERR not-saved ") {
    expect is_untouched
  } else {
    expect is_saved or is_untouched
  }
}

test "whatever fails, a commit is saved whole or not at all, and a confirmed one is kept" {
  with_server(() => {
    send_all("ann", [load_acme])
    reply = commit_whatever_fails(["ADD a 2026-01-01 20", "ADD b 2026-01-02 30"])
    count = send("later", "CLAIMS acme")
    expect_all_or_nothing(reply, is_saved: count == "OK 2", is_untouched: count == "OK 0")
  })
}

test "whatever fails, a payment is saved once and with its claim, or neither is saved" {
  with_server(() => {
    send_all("ann", [load_acme])
    reply = commit_whatever_fails(["ADD a 2026-01-01 20", "PAY p a alpha 2026-01-01 5"])
    retried = send("ann", "COMMIT")

    count = send("later", "CLAIMS acme")
    expect count == "OK 1" or (count == "OK 0" and reply != "OK" and retried != "OK")
    expect send("later", "PAYMENTS acme") == count
  })
}

test "whatever fails, terms are saved with the session's claim and payment, or nothing is" {
  with_server(() => {
    send_all("ann", ["LOAD acme 2026-01-01 alpha 10 50 80"])
    edits: List<Str> = ["AMEND alpha 0 60 90", "ADD a 2026-01-01 70", "PAY p a alpha 2026-01-01 60"]
    reply = commit_whatever_fails(edits)

    found = "{send("later", "POLICIES acme")}\n{send("later", "PAYMENTS acme")}"
    is_saved = found == "POLICY alpha 0.00 60.00 90.00 60.00\nOK 2026-01-01\nOK 1"
    is_untouched = found == "POLICY alpha 10.00 50.00 80.00 0.00\nOK 2026-01-01\nOK 0"
    expect_all_or_nothing(reply, is_saved, is_untouched)
    expect send("later", "CLAIMS acme") == if is_saved { "OK 1" } else { "OK 0" }
  })
}
