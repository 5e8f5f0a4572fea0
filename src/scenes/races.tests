// Several people acting at the same time.
import tasks
import server/scenarios { set_disk_fault }
import ../main { commit, preview, send, send_all, send_together, sign_in, type_in, with_server }
import ./fixtures { load_acme }

with scenarios

// ## Committing at once

// Each desk previews its own edits to acme, and then they all commit at once, in varying orders.
// Returns each one's reply.
fn race(desks: [List<Text>]) -> List<Text> {
  for i, edits in desks {
    sign_in("desk-{i}", "ann")
    send_all("desk-{i}", ["BEGIN acme"])
    send_together("desk-{i}", edits)
    send_all("desk-{i}", ["PREVIEW"])
  }

  simulate(only: [], () => tasks.map_index(desks.size, i => send("desk-{i}", "COMMIT")))
}

// Returns the one desk whose commit was stale. All of the others have to have gone through.
fn only_loser(replies: [Text]) -> Int {
  expect replies.count(reply => reply == "OK") == replies.size - 1
  replies.find_where(reply => reply.starts_with("ERR stale ")) else panic("nobody was refused")
}

// Alpha's 80 for the year is enough for two of these losses.
test "when three people commit at once, only as many succeed as there's coverage for" {
  with_server(() => {
    send_all("ann", [load_acme])
    refused = only_loser(race(List.filled_by(3, i => ["ADD c{i} 2026-0{i + 1}-01 50"])))
    expect send("desk-{refused}", "COMMIT").starts_with("ERR stale ")
    send_all("desk-{refused}", ["PREVIEW", "COMMIT"])
  })
}

// Alpha has paid 50 on a claim that was then withdrawn, which leaves 30 of its 80 for the year.
test "when three people pay at once, only as many succeed as the year's limit has room for" {
  with_server(() => {
    send_all("ann", [load_acme])
    commit("ann", "acme", ["ADD old 2026-01-01 60", "PAY p old alpha 2026-01-01 50"])
    commit("ann", "acme", ["REVISE old 0"])
    replies =
      race(List.filled_by(3, i => ["ADD c{i} 2026-02-01 25", "PAY p{i} c{i} alpha 2026-03-01 15"]))
    refused = only_loser(replies)
    expect send("desk-{refused}", "PREVIEW").starts_with("ERR over-limit c{refused} alpha ")
    expect send("bob", "PAYMENTS acme") == "OK 3"
    expect send("bob", "CLAIMS acme") == "OK 3"
  })
}

test "when three people amend at once, each insurer gets the terms of just one of them" {
  amendments: List<Text> = ["alpha 1.00 2.00 3.00", "alpha 4.00 5.00 6.00", "beta 7.00 8.00 9.00"]
  with_server(() => {
    send_all("ann", [load_acme])
    refused = only_loser(race(amendments.map(terms => ["AMEND {terms}"])))
    expect refused is 0 | 1
    expect send("bob", "POLICIES acme")
      == "POLICY {amendments[1 - refused]} 0.00\nPOLICY {amendments[2]} 0.00\nOK 2026-01-01"
  })
}

// There's coverage for both, so neither changes a row of the other's preview.
test "when a claim and an incident of one name are committed at once, only one of them is saved" {
  with_server(() => {
    send_all("ann", [load_acme])
    _ = only_loser(race([["ADD storm 2026-02-01 20"], ["ADD leak 2026-03-01 20 storm"]]))
    expect send("bob", "CLAIMS acme") == "OK 1"
  })
}

// ## Waiting for a turn

// Loads acme with enough claims that its replays have to take turns.
fn load_large_acme() {
  send_all("ann", [load_acme, "BEGIN acme"])
  send_together("ann", List.filled_by(1_001, i => "ADD c{i} 2026-06-01 0"))
  send_all("ann", ["PREVIEW", "COMMIT"])
}

test "a preview that waits for a commit to end starts from that commit" {
  with_server(() => {
    load_large_acme()
    preview("ann", "acme", ["ADD fire 2026-02-01 60"])
    send_all("bob", ["BEGIN acme", "ADD flood 2026-05-01 60"])
    set_disk_fault(:slow(4s))
    expect type_in("ann", "COMMIT\n") == ""
    expect send("bob", "PREVIEW") == "OK 1"
    expect type_in("ann", "") == "OK\n"
    expect send("bob", "FETCH 2") == """
      LOSS flood 2026-05-01 - 60.00 - -
      SHARE flood alpha 0.00 30.00 year-limit alpha
      OK more
      """
    expect send("bob", "COMMIT") == "OK"
  })
}

test "a read that has waited for its turn shows the same as one that's made afterward" {
  request = each("PREVIEW", "CLAIMS acme", "POLICIES acme")
  revision = each("ADD fire 2026-02-01 60", "REVISE c0 60", "AMEND alpha 5 40 70")
  with_server(() => {
    load_large_acme()
    preview("ann", "acme", [revision])
    send_all("bob", ["BEGIN acme", "ADD flood 2026-07-01 60"])
    set_disk_fault(:slow(4s))
    expect type_in("ann", "COMMIT\n") == ""
    waited = (send("bob", request), send("bob", "FETCH 5"))
    expect waited == (send("bob", request), send("bob", "FETCH 5"))
  })
}
