// These tests run the real main on a simulated network, disk and clock.
import random
import tasks
import server/scenarios {
  checkpoint, close, power_loss, send_sigterm, set_disk_fault, start, wait, write_bytes,
}

with scenarios

fn with_server(scenario: fn()) {
  tokens = "TOKENS=ann:ann-0123456789abcdef,bob:bob-0123456789abcdef"
  scenarios.run(main, settings: [tokens, "--listen", "127.0.0.1:8090"], () => {
    sign_in("ann", "ann")
    sign_in("bob", "bob")
    scenario()
  })
}

fn sign_in(connection: Str, user: Str) {
  expect send(connection, "AUTH {user}-0123456789abcdef") == "OK {user}"
}

// Sends a request on the named connection, which stays open. Returns the reply, which is empty if
// there wasn't one.
fn send(connection: Str, request: Str) -> Text {
  write_bytes(connection, "{request}\n", 10s).bytes().utf8_lossy().trim_end()
}

fn send_all(connection: Str, requests: [Str]) {
  for request in requests { expect send(connection, request).starts_with("OK") }
}

// Sends the requests without waiting for each reply, which is quicker if there are many.
fn send_together(connection: Str, requests: [Text]) {
  expect send(connection, requests.join("\n")).lines().count(line => line == "OK") == requests.size
}

// Sends text that needn't end a line, and returns what has arrived within a second.
fn type_in(connection: Str, text: Str) -> Text {
  write_bytes(connection, text, 1s).bytes().utf8_lossy()
}

// Returns the answer to a request that opens a cursor, and then all of its rows.
fn listing(connection: Str, request: Str) -> Text {
  answer = send(connection, request)
  fetched = send(connection, "FETCH 1000")
  "{answer}\n{fetched.strip_suffix("OK end") else panic("{request}: {answer}")}".trim_end()
}

// Begins a session, makes these edits and previews them.
fn preview(connection: Str, tower: Str, edits: [Str]) {
  send_all(connection, ["BEGIN {tower}"])
  send_all(connection, edits)
  send_all(connection, ["PREVIEW"])
}

fn commit(connection: Str, tower: Str, edits: [Str]) {
  preview(connection, tower, edits)
  expect send(connection, "COMMIT") == "OK"
}

// Cuts the power and starts the server again. Ann and Bob sign in on new connections.
fn restart() {
  power_loss()
  start([])
  for user in ["ann", "bob"] {
    close(user)
    sign_in(user, user)
  }
}

fn stop_within(limit: Duration) {
  since = checkpoint()
  send_sigterm()
  expect since.exit_codes() == [0]
  expect checkpoint().at - since.at < limit.ms()
}

// Each desk previews its own edits to acme, and then they all commit at once, in varying orders.
// Returns each one's reply.
fn race(desks: [List<Text>]) -> List<Text> {
  for i, edits in desks {
    sign_in("desk-{i}", "ann")
    send_all("desk-{i}", ["BEGIN acme"])
    send_together("desk-{i}", edits)
    send_all("desk-{i}", ["PREVIEW"])
  }

  simulate(only: [], () => tasks.map_index(desks.size, i => send("desk-{i}", "COMMIT")))
}

// Returns the one desk whose commit was stale. All of the others have to have gone through.
fn only_loser(replies: [Text]) -> Int {
  expect replies.count(reply => reply == "OK") == replies.size - 1
  replies.find_where(reply => reply.starts_with("ERR stale ")) else panic("nobody was refused")
}

// Returns the reply to Ann's commit to acme, and signs Bob in as "later" to look at the result. The
// test runs many times, each with a crash, a power loss, a full disk or a failed sync at a
// different step.
fn commit_whatever_fails(edits: [Str]) -> Text {
  preview("ann", "acme", edits)
  reply = simulate(() => send("ann", "COMMIT"))
  sign_in("later", "bob")
  reply
}

fn expect_all_or_nothing(reply: Str, is_saved: Bool, is_untouched: Bool) {
  if reply == "OK" {
    expect is_saved
  } else if reply.starts_with("ERR not-saved ") {
    expect is_untouched
  } else {
    expect is_saved or is_untouched
  }
}

const load_acme = "LOAD acme 2026-01-01 alpha 10 50 80 beta 0 100 100"

fn open_acme() {
  send_all("ann", [load_acme])
  losses: List<Str> = [
    "ADD fire 2026-02-01 30",
    "ADD flood 2026-05-01 60",
    "ADD theft 2026-09-01 20",
  ]
  commit("ann", "acme", losses)
}

test "a client that doesn't sign in is cut off, and its commands aren't run" {
  (first_line, rejection) = each(("AUTH guess", "bad-token"), ("POLICIES acme", "sign-in"))
  with_server(() => {
    reply = write_bytes("stranger", "{first_line}\n{load_acme}\n", 1s)
    expect reply.bytes().starts_with("ERR {rejection} ") and reply.is_closed()
    expect send("ann", "POLICIES acme").starts_with("ERR no-tower ")
  })
}

test "a typing mistake doesn't cut off a client that has signed in" {
  with_server(() => {
    expect send("ann", "LAOD").starts_with("ERR unknown ")
    expect send("ann", load_acme) == "OK"
  })
}

test "a tower is loaded once, and survives a power failure" {
  with_server(() => {
    expect send("ann", "POLICIES acme").starts_with("ERR no-tower ")
    expect send("ann", load_acme) == "OK"
    expect send("ann", "LOAD acme 2026-01-01 gamma 0 1 1").starts_with("ERR tower-exists ")

    restart()
    expect send("bob", "POLICIES acme") == """
      POLICY alpha 10.00 50.00 80.00 0.00
      POLICY beta 0.00 100.00 100.00 0.00
      OK 2026-01-01
      """
  })
}

test "a tower that can't be saved isn't loaded" {
  with_server(() => {
    set_disk_fault(:full)
    expect send("ann", load_acme).starts_with("ERR not-saved ")
    expect send("ann", "POLICIES acme").starts_with("ERR no-tower ")
  })
}

test "a session's commands have to come in order" {
  with_server(() => {
    for request in ["ADD a 2026-01-01 1", "AMEND alpha 0 1 1", "PREVIEW", "COMMIT", "ROLLBACK"] {
      expect send("ann", request).starts_with("ERR no-session ")
    }

    expect send("ann", "BEGIN acme").starts_with("ERR no-tower ")
    send_all("ann", [load_acme, "BEGIN acme", "ADD a 2026-01-01 1"])
    expect send("ann", "BEGIN acme").starts_with("ERR in-session ")
    expect send("ann", "COMMIT").starts_with("ERR no-preview ")
  })
}

test "an edit needs a new preview, unless it was rejected" {
  request = each(
    "ADD b 2026-01-01 1",
    "REVISE a 2",
    "GROUP storm a",
    "UNGROUP a",
    "UNDO a",
    "PAY p a alpha 2026-01-01 1",
    "AMEND alpha 0 1 1",
  )
  with_server(() => {
    send_all("ann", [load_acme, "BEGIN acme", "ADD a 2026-01-01 11", "PREVIEW", request])
    expect send("ann", "COMMIT").starts_with("ERR no-preview ")
    send_all("ann", ["PREVIEW"])
    expect send("ann", "REVISE nothing 1").starts_with("ERR no-claim ")
    expect send("ann", "AMEND nobody 0 1 1").starts_with("ERR no-insurer ")
    expect send("ann", "COMMIT") == "OK"
  })
}

test "nobody else sees an edit until it's committed" {
  with_server(() => {
    send_all("ann", [load_acme, "BEGIN acme", "ADD a 2026-01-01 1", "PREVIEW", "ROLLBACK"])
    preview("ann", "acme", ["ADD b 2026-01-01 1"])
    send_all("bob", ["BEGIN acme"])
    expect send("bob", "REVISE b 2").starts_with("ERR no-claim ")
    send_all("ann", ["COMMIT"])
    expect send("bob", "REVISE b 2") == "OK"
    expect send("bob", "REVISE a 2").starts_with("ERR no-claim ")
  })
}

test "a cursor lists what a revision does to later claims, as they were at the preview" {
  with_server(() => {
    open_acme()
    send_all("ann", ["BEGIN acme", "REVISE fire 70"])
    expect send("ann", "PREVIEW") == "OK 3"
    expect send("ann", "FETCH 4") == """
      LOSS fire 2026-02-01 30.00 70.00 - -
      SHARE fire alpha 20.00 50.00 incident-limit alpha
      SHARE fire beta 0.00 10.00 incident-limit alpha
      SHARE flood alpha 50.00 30.00 year-limit alpha
      OK more
      """

    commit("bob", "acme", ["REVISE theft 0"])
    expect send("ann", "FETCH 4") == """
      SHARE flood beta 0.00 20.00 year-limit alpha
      SHARE theft alpha 10.00 0.00 year-limit alpha
      SHARE theft beta 0.00 10.00 year-limit alpha
      OK end
      """
    expect send("ann", "FETCH 4").starts_with("ERR no-cursor ")
    expect send("ann", "COMMIT").starts_with("ERR stale ")
  })
}

test "UNGROUP takes each claim out of its incident, and UNDO leaves one as it's committed" {
  with_server(() => {
    open_acme()
    commit("ann", "acme", ["GROUP storm fire flood theft"])
    commit("ann", "acme", ["UNGROUP fire flood theft", "UNDO flood"])
    expect listing("ann", "CLAIMS acme") == """
      OK 3
      CLAIM fire 2026-02-01 30.00 - alpha=20.00 beta=0.00 customer=10.00
      CLAIM flood 2026-05-01 60.00 storm alpha=50.00 beta=0.00 customer=10.00
      CLAIM theft 2026-09-01 20.00 - alpha=10.00 beta=0.00 customer=10.00
      """
  })
}

test "a preview's cursor closes when the preview no longer applies" {
  request = each("REVISE fire 1", "COMMIT", "ROLLBACK")
  with_server(() => {
    open_acme()
    send_all("ann", ["BEGIN acme", "GROUP storm fire flood", "PREVIEW", request])
    expect send("ann", "FETCH 1").starts_with("ERR no-cursor ")
  })
}

test "a FETCH with no cursor is told of every request that opens one" {
  with_server(() => {
    expect send("ann", "FETCH 1") == "ERR no-cursor PREVIEW, CLAIMS, PAYMENTS or DUES opens one"
  })
}

test "the committed year can be listed, and the listing stays open through a session" {
  with_server(() => {
    open_acme()
    expect send("ann", "CLAIMS acme") == "OK 3"
    send_all("ann", ["BEGIN acme", "GROUP storm fire flood"])
    expect send("ann", "FETCH 3") == """
      CLAIM fire 2026-02-01 30.00 - alpha=20.00 beta=0.00 customer=10.00
      CLAIM flood 2026-05-01 60.00 - alpha=50.00 beta=0.00 customer=10.00
      CLAIM theft 2026-09-01 20.00 - alpha=10.00 beta=0.00 customer=10.00
      OK end
      """

    send_all("ann", ["PREVIEW", "CLAIMS acme", "COMMIT"])
    expect send("bob", "POLICIES acme") == """
      POLICY alpha 10.00 50.00 80.00 60.00
      POLICY beta 0.00 100.00 100.00 30.00
      OK 2026-01-01
      """
  })
}

test "towers don't share claims or coverage, even if one's name begins with the other's" {
  with_server(() => {
    send_all("bob", ["LOAD acme2 2026-01-01 alpha 0 90 90"])
    preview("bob", "acme2", ["ADD fire 2026-01-01 90"])
    open_acme()
    expect send("bob", "COMMIT") == "OK"
    expect send("bob", "CLAIMS acme2") == "OK 1"
    expect send("bob", "CLAIMS acme") == "OK 3"
  })
}

test "a power failure keeps each commit and the order of a day's claims, but no open session" {
  with_server(() => {
    send_all("ann", [load_acme])
    commit("ann", "acme", ["ADD z 2026-02-01 30", "ADD y 2026-02-01 40"])
    preview("ann", "acme", ["ADD lost 2026-01-01 60"])
    commit("bob", "acme", ["REVISE z 60", "GROUP storm y"])

    restart()
    commit("bob", "acme", ["ADD a 2026-02-01 20"])
    expect listing("bob", "CLAIMS acme") == """
      OK 3
      CLAIM z 2026-02-01 60.00 - alpha=50.00 beta=0.00 customer=10.00
      CLAIM y 2026-02-01 40.00 storm alpha=30.00 beta=0.00 customer=10.00
      CLAIM a 2026-02-01 20.00 - alpha=0.00 beta=10.00 customer=10.00
      """
  })
}

test "a rejected preview discards the one before it, and keeps the session's edits" {
  with_server(() => {
    send_all("ann", [load_acme])
    preview("ann", "acme", ["ADD a 2026-01-01 1", "ADD b 2026-01-01 1"])
    commit("bob", "acme", ["ADD a 2026-01-01 2"])
    expect send("ann", "PREVIEW").starts_with("ERR claim-exists ")
    expect send("ann", "FETCH 1").starts_with("ERR no-cursor ")
    expect send("ann", "COMMIT").starts_with("ERR no-preview ")
    send_all("ann", ["UNDO a", "PREVIEW", "COMMIT"])
    expect send("bob", "CLAIMS acme") == "OK 2"
  })
}

test "whatever fails, a commit is saved whole or not at all, and a confirmed one is kept" {
  with_server(() => {
    send_all("ann", [load_acme])
    reply = commit_whatever_fails(["ADD a 2026-01-01 20", "ADD b 2026-01-02 30"])
    count = send("later", "CLAIMS acme")
    expect_all_or_nothing(reply, is_saved: count == "OK 2", is_untouched: count == "OK 0")
  })
}

// Alpha's 80 for the year is enough for two of these losses.
test "when three people commit at once, only as many succeed as there's coverage for" {
  with_server(() => {
    send_all("ann", [load_acme])
    refused = only_loser(race(List.filled_by(3, i => ["ADD c{i} 2026-0{i + 1}-01 50"])))
    expect send("desk-{refused}", "COMMIT").starts_with("ERR stale ")
    send_all("desk-{refused}", ["PREVIEW", "COMMIT"])
  })
}

test "a commit that can't be saved can be tried again" {
  with_server(() => {
    send_all("ann", [load_acme])
    preview("ann", "acme", ["ADD a 2026-01-01 1"])
    set_disk_fault(:full)
    expect send("ann", "COMMIT").starts_with("ERR not-saved ")
    set_disk_fault(:ok)
    expect send("ann", "COMMIT") == "OK"
  })
}

test "a line that's too long closes the connection" {
  with_server(() => {
    expect send("ann", "POLICIES {"a".repeat(65_536)}") == "BYE too-long"
  })
}

test "a session lasts through 59 minutes of silence, but not an hour" {
  with_server(() => {
    send_all("ann", [load_acme, "BEGIN acme", "ADD a 2026-01-01 1"])
    send_all("bob", ["BEGIN acme"])
    wait(59m, jumps: 10)
    expect send("ann", "PREVIEW") == "OK 1"
    wait(2m)
    goodbye = write_bytes("bob", "", 1s)
    expect goodbye.bytes() == "BYE idle\n" and goodbye.is_closed()
    expect send("ann", "COMMIT") == "OK"
  })
}

test "a shutdown doesn't wait for an idle client" {
  with_server(() => {
    expect send("ann", load_acme) == "OK"
    stop_within(1s)
  })
}

test "a commit is confirmed at once, even if a slow request was sent along with it" {
  with_server(() => {
    send_all("ann", [load_acme])
    preview("ann", "acme", ["ADD a 2026-01-01 1"])
    set_disk_fault(:slow(4s))
    replies = write_bytes("ann", "COMMIT\nLOAD other 2026-01-01 alpha 0 1 1\n", 6s)
    expect send("bob", "CLAIMS acme") == "OK 1"
    expect replies.bytes() == "OK\n"
  })
}

// Loads acme with enough claims that its replays have to take turns.
fn load_large_acme() {
  send_all("ann", [load_acme, "BEGIN acme"])
  send_together("ann", List.filled_by(1_001, i => "ADD c{i} 2026-06-01 0"))
  send_all("ann", ["PREVIEW", "COMMIT"])
}

test "a preview that waits for a commit to end starts from that commit" {
  with_server(() => {
    load_large_acme()
    preview("ann", "acme", ["ADD fire 2026-02-01 60"])
    send_all("bob", ["BEGIN acme", "ADD flood 2026-05-01 60"])
    set_disk_fault(:slow(4s))
    expect type_in("ann", "COMMIT\n") == ""
    expect send("bob", "PREVIEW") == "OK 1"
    expect type_in("ann", "") == "OK\n"
    expect send("bob", "FETCH 2") == """
      LOSS flood 2026-05-01 - 60.00 - -
      SHARE flood alpha 0.00 30.00 year-limit alpha
      OK more
      """
    expect send("bob", "COMMIT") == "OK"
  })
}

test "a read that has waited for its turn shows the same as one that's made afterward" {
  request = each("PREVIEW", "CLAIMS acme", "POLICIES acme")
  revision = each("ADD fire 2026-02-01 60", "REVISE c0 60", "AMEND alpha 5 40 70")
  with_server(() => {
    load_large_acme()
    preview("ann", "acme", [revision])
    send_all("bob", ["BEGIN acme", "ADD flood 2026-07-01 60"])
    set_disk_fault(:slow(4s))
    expect type_in("ann", "COMMIT\n") == ""
    waited = (send("bob", request), send("bob", "FETCH 5"))
    expect waited == (send("bob", request), send("bob", "FETCH 5"))
  })
}

// ## Payments

fn open_shop() {
  send_all("ann", ["LOAD shop 2026-01-01 alpha 10 50 80 beta 0 100 100"])
  commit("ann", "shop", ["ADD fire 2026-02-01 30", "ADD flood 2026-05-01 60"])
}

test "PAYMENTS lists what was committed when it opened, and who entered each" {
  with_server(() => {
    expect send("ann", "PAYMENTS shop").starts_with("ERR no-tower ")
    open_shop()
    expect listing("ann", "PAYMENTS shop fire") == "OK 0"
    commit("ann", "shop", ["PAY z flood alpha 2026-07-01 5", "PAY y fire alpha 2026-06-01 2"])
    commit("bob", "shop", ["REFUND a flood alpha 2026-06-01 0.01"])
    expect send("ann", "PAYMENTS shop") == "OK 3"
    commit("bob", "shop", ["PAY later fire alpha 2026-06-01 1"])
    send_all("ann", ["BEGIN shop", "ADD hail 2026-01-01 1"])
    expect send("ann", "PAYMENTS shop hail").starts_with("ERR no-claim ")
    expect send("ann", "FETCH 4") == """
      PAYMENT z flood alpha 2026-07-01 5.00 ann
      PAYMENT y fire alpha 2026-06-01 2.00 ann
      PAYMENT a flood alpha 2026-06-01 -0.01 bob
      OK end
      """
    expect listing("ann", "PAYMENTS shop fire") == """
      OK 2
      PAYMENT y fire alpha 2026-06-01 2.00 ann
      PAYMENT later fire alpha 2026-06-01 1.00 bob
      """
  })
}

test "whatever fails, a payment is saved once and with its claim, or neither is saved" {
  with_server(() => {
    send_all("ann", [load_acme])
    reply = commit_whatever_fails(["ADD a 2026-01-01 20", "PAY p a alpha 2026-01-01 5"])
    retried = send("ann", "COMMIT")

    count = send("later", "CLAIMS acme")
    expect count == "OK 1" or (count == "OK 0" and reply != "OK" and retried != "OK")
    expect send("later", "PAYMENTS acme") == count
  })
}

// Alpha has paid 50 on a claim that was then withdrawn, which leaves 30 of its 80 for the year.
test "when three people pay at once, only as many succeed as the year's limit has room for" {
  with_server(() => {
    send_all("ann", [load_acme])
    commit("ann", "acme", ["ADD old 2026-01-01 60", "PAY p old alpha 2026-01-01 50"])
    commit("ann", "acme", ["REVISE old 0"])
    replies =
      race(List.filled_by(3, i => ["ADD c{i} 2026-02-01 25", "PAY p{i} c{i} alpha 2026-03-01 15"]))
    refused = only_loser(replies)
    expect send("desk-{refused}", "PREVIEW").starts_with("ERR over-limit c{refused} alpha ")
    expect send("bob", "PAYMENTS acme") == "OK 3"
    expect send("bob", "CLAIMS acme") == "OK 3"
  })
}

test "a tower with no claims has no dues, and a total for each insurer" {
  with_server(() => {
    expect send("ann", "DUES acme").starts_with("ERR no-tower ")
    send_all("ann", [load_acme])
    expect listing("ann", "DUES acme") == """
      OK 0
      TOTAL alpha 0.00 0.00 0.00 0.00
      TOTAL beta 0.00 0.00 0.00 0.00
      """
  })
}

// ## A year at the shop
// Each of these brings the shop one stage further than the one before it.

fn open_paid_shop() {
  open_shop()
  commit("ann", "shop", ["PAY p2 flood alpha 2026-06-01 50", "PAY p1 fire alpha 2026-03-01 20"])
}

// Alpha owes 30 on the fire and has overpaid 20 on the flood. Beta owes 10 and 20.
fn open_revised_shop() {
  open_paid_shop()
  commit("ann", "shop", ["REVISE fire 70"])
}

// Alpha is square, and has paid all of its 80 for the year. The server has restarted since.
fn open_refunded_shop() {
  open_revised_shop()
  commit("ann", "shop", ["PAY p3 fire alpha 2027-01-05 30", "REFUND r1 flood alpha 2027-01-05 20"])
  restart()
}

// Beta has paid 9 of its 10 on the fire, and its 20 on the flood.
fn open_settled_shop() {
  open_refunded_shop()
  commit("bob", "shop", ["PAY p5 flood beta 2026-07-01 15", "PAY p6 fire beta 2026-07-01 10"])
  commit("ann", "shop", ["REFUND r3 fire beta 2026-08-01 1", "PAY p7 flood beta 2026-08-01 5"])
}

// Alpha's year limit is now 100, and the server has restarted again.
fn open_amended_shop() {
  open_settled_shop()
  commit("ann", "shop", ["AMEND alpha 10 50 100"])
  restart()
}

test "payments are previewed in replay order, and saved as they were entered" {
  with_server(() => {
    open_shop()
    send_all("ann", ["BEGIN shop", "PAY p2 flood alpha 2026-06-01 50"])
    send_all("ann", ["PAY p1 fire alpha 2026-03-01 20"])
    expect listing("ann", "PREVIEW") == """
      OK 2
      PAYMENT p1 fire alpha 2026-03-01 20.00 ann
      BALANCE fire alpha 0.00 20.00 20.00 0.00
      PAYMENT p2 flood alpha 2026-06-01 50.00 ann
      BALANCE flood alpha 0.00 50.00 50.00 0.00
      """
    expect send("bob", "PAYMENTS shop") == "OK 0"
    expect send("ann", "COMMIT") == "OK"
    expect listing("bob", "PAYMENTS shop") == """
      OK 2
      PAYMENT p2 flood alpha 2026-06-01 50.00 ann
      PAYMENT p1 fire alpha 2026-03-01 20.00 ann
      """
    expect listing("ann", "DUES shop") == """
      OK 0
      TOTAL alpha 70.00 70.00 0.00 0.00
      TOTAL beta 0.00 0.00 0.00 0.00
      """
  })
}

test "revising a paid claim leaves some dues owed and others overpaid" {
  with_server(() => {
    open_paid_shop()
    send_all("ann", ["BEGIN shop", "REVISE fire 70"])
    expect listing("ann", "PREVIEW") == """
      OK 2
      LOSS fire 2026-02-01 30.00 70.00 - -
      SHARE fire alpha 20.00 50.00 incident-limit alpha
      SHARE fire beta 0.00 10.00 incident-limit alpha
      BALANCE fire alpha 20.00 20.00 0.00 30.00
      SHARE flood alpha 50.00 30.00 year-limit alpha
      SHARE flood beta 0.00 20.00 year-limit alpha
      BALANCE flood alpha 50.00 50.00 0.00 -20.00
      """
    expect send("ann", "COMMIT") == "OK"
    expect listing("ann", "DUES shop") == """
      OK 4
      DUE fire alpha 50.00 20.00 30.00
      DUE fire beta 10.00 0.00 10.00
      DUE flood alpha 30.00 50.00 -20.00
      DUE flood beta 20.00 0.00 20.00
      TOTAL alpha 80.00 70.00 30.00 20.00
      TOTAL beta 30.00 0.00 30.00 0.00
      """
  })
}

test "a refund makes room in the year's limit for a payment in the same session" {
  with_server(() => {
    open_revised_shop()
    send_all("ann", ["BEGIN shop", "PAY p3 fire alpha 2027-01-05 30"])
    expect send("ann", "PREVIEW").starts_with("ERR over-limit fire alpha ")
    send_all("ann", ["REFUND r1 flood alpha 2027-01-05 20"])
    expect listing("ann", "PREVIEW") == """
      OK 2
      PAYMENT p3 fire alpha 2027-01-05 30.00 ann
      BALANCE fire alpha 20.00 50.00 30.00 0.00
      PAYMENT r1 flood alpha 2027-01-05 -20.00 ann
      BALANCE flood alpha 50.00 30.00 -20.00 0.00
      """
    expect send("ann", "COMMIT") == "OK"
  })
}

test "payments and refunds survive a power failure" {
  with_server(() => {
    open_refunded_shop()
    expect listing("ann", "PAYMENTS shop flood") == """
      OK 2
      PAYMENT p2 flood alpha 2026-06-01 50.00 ann
      PAYMENT r1 flood alpha 2027-01-05 -20.00 ann
      """
    expect listing("ann", "DUES shop").lines().has("TOTAL alpha 80.00 80.00 0.00 0.00")
  })
}

test "a bad payment is rejected as it's entered, and a bad paid at the preview" {
  with_server(() => {
    open_refunded_shop()
    send_all("ann", ["BEGIN shop"])
    expect send("ann", "PAY p1 fire beta 2026-03-01 1").starts_with("ERR payment-exists ")
    expect send("ann", "PAY p4 fire gamma 2026-03-01 1").starts_with("ERR bad-payment ")
    expect send("ann", "PAY p4 fire beta 2026-03-01 0").starts_with("ERR bad-payment ")
    expect send("ann", "PAY p4 fire beta 2026-01-31 1").starts_with("ERR bad-payment ")
    expect send("ann", "PAY p4 hail beta 2026-03-01 1").starts_with("ERR no-claim ")
    expect send("ann", "PAYMENTS shop hail").starts_with("ERR no-claim ")

    send_all("ann", ["PAY p4 fire beta 2026-02-01 10.01"])
    expect send("ann", "PREVIEW").starts_with("ERR over-share fire beta ")
    send_all("ann", ["REFUND r2 flood beta 2026-06-01 0.01"])
    expect send("ann", "PREVIEW").starts_with("ERR over-refunded flood beta ")
    send_all("ann", ["UNDO fire", "UNDO flood"])
    expect send("ann", "PREVIEW") == "OK 0"
    send_all("ann", ["ROLLBACK"])
  })
}

test "two people can't both pay the same due" {
  with_server(() => {
    open_refunded_shop()
    send_all("ann", ["BEGIN shop", "PAY p4 flood beta 2026-07-01 15"])
    send_all("bob", ["BEGIN shop", "PAY p5 flood beta 2026-07-01 15"])
    expect send("ann", "PREVIEW") == "OK 1" and send("bob", "PREVIEW") == "OK 1"
    expect send("bob", "COMMIT") == "OK"
    expect send("ann", "COMMIT").starts_with("ERR stale ")
    expect send("ann", "PREVIEW").starts_with("ERR over-share flood beta ")
    send_all("ann", ["ROLLBACK"])
  })
}

test "a colleague's payment makes a revision stale if it adds a BALANCE row" {
  with_server(() => {
    open_refunded_shop()
    commit("bob", "shop", ["PAY p5 flood beta 2026-07-01 15"])
    send_all("ann", ["BEGIN shop", "REVISE fire 65"])
    shown = listing("ann", "PREVIEW")
    expect shown.starts_with("OK 1\n") and not shown.contains("BALANCE")
    commit("bob", "shop", ["PAY p6 fire beta 2026-07-01 10"])
    expect send("ann", "COMMIT").starts_with("ERR stale ")
    expect listing("ann", "PREVIEW") == "{shown}\nBALANCE fire beta 10.00 10.00 0.00 -5.00"
    send_all("ann", ["ROLLBACK"])
  })
}

test "two people can pay different dues, and both are kept" {
  with_server(() => {
    open_refunded_shop()
    commit("bob", "shop", ["PAY p5 flood beta 2026-07-01 15", "PAY p6 fire beta 2026-07-01 10"])
    preview("ann", "shop", ["PAY p7 flood beta 2026-08-01 5"])
    preview("bob", "shop", ["REFUND r3 fire beta 2026-08-01 1"])
    expect send("bob", "COMMIT") == "OK" and send("ann", "COMMIT") == "OK"
    expect listing("ann", "DUES shop") == """
      OK 1
      DUE fire beta 10.00 9.00 1.00
      TOTAL alpha 80.00 80.00 0.00 0.00
      TOTAL beta 30.00 29.00 1.00 0.00
      """
  })
}

test "a higher year limit moves shares, and nobody else sees it until it's committed" {
  with_server(() => {
    open_settled_shop()
    send_all("ann", ["BEGIN shop", "AMEND alpha 10 50 100"])
    expect listing("ann", "PREVIEW") == """
      OK 1
      TERMS alpha 10.00 10.00 50.00 50.00 80.00 100.00
      SHARE flood alpha 30.00 50.00 year-limit alpha
      SHARE flood beta 20.00 0.00 year-limit alpha
      BALANCE flood alpha 30.00 30.00 0.00 20.00
      BALANCE flood beta 20.00 20.00 0.00 -20.00
      """
    expect send("bob", "POLICIES shop").lines().has("POLICY alpha 10.00 50.00 80.00 80.00")
    expect send("ann", "COMMIT") == "OK"
  })
}

test "amended terms survive a power failure" {
  with_server(() => {
    open_amended_shop()
    expect send("bob", "POLICIES shop") == """
      POLICY alpha 10.00 50.00 100.00 100.00
      POLICY beta 0.00 100.00 100.00 10.00
      OK 2026-01-01
      """
  })
}

test "a higher deductible is named for each share that it moves" {
  with_server(() => {
    open_amended_shop()
    send_all("ann", ["BEGIN shop", "AMEND alpha 15 50 100"])
    expect listing("ann", "PREVIEW") == """
      OK 2
      TERMS alpha 10.00 15.00 50.00 50.00 100.00 100.00
      SHARE fire beta 10.00 5.00 deductible alpha
      SHARE fire customer 10.00 15.00 deductible alpha
      BALANCE fire beta 9.00 9.00 1.00 -4.00
      SHARE flood alpha 50.00 45.00 deductible alpha
      SHARE flood customer 10.00 15.00 deductible alpha
      BALANCE flood alpha 30.00 30.00 20.00 15.00
      """
    send_all("ann", ["ROLLBACK"])
  })
}

test "an amendment that moves no share has just a TERMS row, until it's taken back" {
  with_server(() => {
    open_amended_shop()
    expect send("ann", "AMEND beta 0 100 200").starts_with("ERR no-session ")
    send_all("ann", ["BEGIN shop"])
    expect send("ann", "AMEND gamma 0 1 1").starts_with("ERR no-insurer ")
    expect send("ann", "AMEND beta 0 100").starts_with("ERR usage ")
    expect send("ann", "AMEND beta 0 100 -5").starts_with("ERR bad-amount ")

    send_all("ann", ["AMEND beta 0 100 200"])
    expect listing("ann", "PREVIEW") == "OK 0\nTERMS beta 0.00 0.00 100.00 100.00 100.00 200.00"
    send_all("ann", ["AMEND beta 0 100 100"])
    expect send("ann", "COMMIT").starts_with("ERR no-preview ")
    expect listing("ann", "PREVIEW") == "OK 0"
    send_all("ann", ["ROLLBACK"])
  })
}

test "a colleague's amendment of the same insurer makes mine stale" {
  with_server(() => {
    open_amended_shop()
    preview("ann", "shop", ["AMEND beta 0 100 200"])
    commit("bob", "shop", ["AMEND beta 0 90 100"])
    expect send("ann", "COMMIT").starts_with("ERR stale ")
    expect listing("ann", "PREVIEW") == "OK 0\nTERMS beta 0.00 0.00 90.00 100.00 100.00 200.00"
    send_all("ann", ["ROLLBACK"])
  })
}

test "a colleague's amendment doesn't stop a commit whose rows it leaves alone" {
  with_server(() => {
    open_amended_shop()
    commit("bob", "shop", ["AMEND beta 0 90 100"])
    preview("ann", "shop", ["ADD hail 2026-08-01 40"])
    commit("bob", "shop", ["AMEND beta 0 90 300"])
    expect send("ann", "COMMIT") == "OK"
    expect listing("ann", "CLAIMS shop")
      .ends_with("\nCLAIM hail 2026-08-01 40.00 - alpha=0.00 beta=30.00 customer=10.00")
    expect send("ann", "POLICIES shop").lines().has("POLICY beta 0.00 90.00 300.00 40.00")
  })
}

test "a colleague's amendment stops a commit whose shares it moves" {
  with_server(() => {
    open_amended_shop()
    commit("ann", "shop", ["AMEND beta 0 90 300", "ADD hail 2026-08-01 40"])
    send_all("ann", ["BEGIN shop", "REVISE hail 50"])
    expect listing("ann", "PREVIEW").lines().has("SHARE hail beta 30.00 40.00 year-limit alpha")
    commit("bob", "shop", ["AMEND alpha 10 50 120"])
    expect send("ann", "COMMIT").starts_with("ERR stale ")
    expect listing("ann", "PREVIEW").lines().has("SHARE hail beta 10.00 20.00 year-limit alpha")
  })
}

test "a new claim is paid at once, a grouping uses up an incident's limit, and AMEND raises it" {
  with_server(() => {
    send_all("ann", ["LOAD yard 2026-01-01 alpha 0 50 500", "BEGIN yard"])
    send_all("ann", ["ADD roof 2026-03-01 20", "ADD wall 2026-03-02 50"])
    send_all("ann", ["PAY p1 wall alpha 2026-04-01 50"])
    expect listing("ann", "PREVIEW").ends_with("\nBALANCE wall alpha 0.00 50.00 0.00 0.00")
    send_all("ann", ["COMMIT", "BEGIN yard", "GROUP storm roof wall"])
    expect listing("ann", "PREVIEW").ends_with("\nBALANCE wall alpha 50.00 50.00 0.00 -20.00")
    send_all("ann", ["COMMIT", "BEGIN yard", "PAY p2 roof alpha 2026-04-02 20"])
    expect send("ann", "PREVIEW").starts_with("ERR over-limit roof alpha ")

    send_all("ann", ["AMEND alpha 0 70 500"])
    expect listing("ann", "PREVIEW") == """
      OK 2
      TERMS alpha 0.00 0.00 50.00 70.00 500.00 500.00
      PAYMENT p2 roof alpha 2026-04-02 20.00 ann
      BALANCE roof alpha 0.00 20.00 20.00 0.00
      SHARE wall alpha 30.00 50.00 incident-limit alpha
      SHARE wall customer 20.00 0.00 incident-limit alpha
      BALANCE wall alpha 50.00 50.00 -20.00 0.00
      """
    expect send("ann", "COMMIT") == "OK"
    expect listing("ann", "DUES yard") == "OK 0\nTOTAL alpha 70.00 70.00 0.00 0.00"
  })
}

// ## Amendments

test "a year limit can't be amended to below what's been paid, until the rest is refunded" {
  with_server(() => {
    open_shop()
    commit("ann", "shop", ["PAY p flood alpha 2026-06-01 50"])
    send_all("ann", ["BEGIN shop", "AMEND alpha 10 50 40"])
    expect send("ann", "PREVIEW")
      == "ERR over-limit - alpha would have paid 50.00, which is more than its year limit"
    send_all("ann", ["REFUND r flood alpha 2026-07-01 10", "PREVIEW", "COMMIT"])
    expect listing("bob", "DUES shop").lines().has("TOTAL alpha 40.00 40.00 20.00 20.00")
  })
}

test "whatever fails, terms are saved with the session's claim and payment, or nothing is" {
  with_server(() => {
    send_all("ann", ["LOAD acme 2026-01-01 alpha 10 50 80"])
    edits: List<Str> = ["AMEND alpha 0 60 90", "ADD a 2026-01-01 70", "PAY p a alpha 2026-01-01 60"]
    reply = commit_whatever_fails(edits)

    found = "{send("later", "POLICIES acme")}\n{send("later", "PAYMENTS acme")}"
    is_saved = found == "POLICY alpha 0.00 60.00 90.00 60.00\nOK 2026-01-01\nOK 1"
    is_untouched = found == "POLICY alpha 10.00 50.00 80.00 0.00\nOK 2026-01-01\nOK 0"
    expect_all_or_nothing(reply, is_saved, is_untouched)
    expect send("later", "CLAIMS acme") == if is_saved { "OK 1" } else { "OK 0" }
  })
}

test "when three people amend at once, each insurer gets the terms of just one of them" {
  amendments: List<Text> = ["alpha 1.00 2.00 3.00", "alpha 4.00 5.00 6.00", "beta 7.00 8.00 9.00"]
  with_server(() => {
    send_all("ann", [load_acme])
    refused = only_loser(race(amendments.map(terms => ["AMEND {terms}"])))
    expect refused is 0 | 1
    expect send("bob", "POLICIES acme")
      == "POLICY {amendments[1 - refused]} 0.00\nPOLICY {amendments[2]} 0.00\nOK 2026-01-01"
  })
}

// ## Incidents that have a claim's name

// This leaves fire and smoke in the incident fire.
fn open_mill() {
  send_all("ann", ["LOAD mill 2026-01-01 a 10 5000 80000"])
  commit("ann", "mill", ["ADD fire 2026-03-01 4000 fire", "ADD smoke 2026-03-02 4000 fire"])
}

test "a claim has to be in an incident that's named after it" {
  with_server(() => {
    send_all("ann", ["LOAD mill 2026-01-01 a 10 5000 80000", "BEGIN mill"])
    send_all("ann", ["ADD fire 2026-03-01 4000", "ADD smoke 2026-03-02 4000 fire"])
    rejection = send("ann", "PREVIEW")
    expect rejection.starts_with("ERR outside-incident fire ")
    expect rejection.contains("GROUP fire fire")
    expect send("ann", "COMMIT").starts_with("ERR no-preview ")

    send_all("ann", ["GROUP fire fire"])
    expect send("ann", "PREVIEW") == "OK 2" and send("ann", "COMMIT") == "OK"
    expect listing("ann", "CLAIMS mill") == """
      OK 2
      CLAIM fire 2026-03-01 4000.00 fire a=3990.00 customer=10.00
      CLAIM smoke 2026-03-02 4000.00 fire a=1010.00 customer=2990.00
      """
  })
}

test "a claim can't leave the incident that has its name while another is in it" {
  with_server(() => {
    open_mill()
    send_all("ann", ["BEGIN mill"])
    for request in ["UNGROUP fire", "GROUP blaze fire"] {
      send_all("ann", [request])
      expect send("ann", "PREVIEW").starts_with("ERR outside-incident fire ")
    }

    send_all("ann", ["GROUP blaze smoke"])
    expect listing("ann", "PREVIEW") == """
      OK 2
      LOSS fire 2026-03-01 4000.00 4000.00 fire blaze
      LOSS smoke 2026-03-02 4000.00 4000.00 fire blaze
      """
    send_all("ann", ["ROLLBACK"])
  })
}

test "an incident has to take in a colleague's new claim of the same name" {
  with_server(() => {
    open_mill()
    preview("ann", "mill", ["ADD leak 2026-05-01 100 storm"])
    commit("bob", "mill", ["ADD storm 2026-06-01 100"])
    expect send("ann", "COMMIT").starts_with("ERR stale ")
    expect send("ann", "PREVIEW").starts_with("ERR outside-incident storm ")

    send_all("ann", ["GROUP storm storm"])
    expect send("ann", "PREVIEW") == "OK 2" and send("ann", "COMMIT") == "OK"
    expect listing("ann", "CLAIMS mill").ends_with("""
      CLAIM leak 2026-05-01 100.00 storm a=90.00 customer=10.00
      CLAIM storm 2026-06-01 100.00 storm a=100.00 customer=0.00
      """)
  })
}

// There's coverage for both, so neither changes a row of the other's preview.
test "when a claim and an incident of one name are committed at once, only one of them is saved" {
  with_server(() => {
    send_all("ann", [load_acme])
    _ = only_loser(race([["ADD storm 2026-02-01 20"], ["ADD leak 2026-03-01 20 storm"]]))
    expect send("bob", "CLAIMS acme") == "OK 1"
  })
}

// ## Taking back an amendment

test "taking back an amendment doesn't undo a colleague's" {
  with_server(() => {
    send_all("ann", ["LOAD barn 2026-01-01 a 0 50 800", "BEGIN barn"])
    send_all("ann", ["AMEND a 0 5 800", "AMEND a 0 50 800", "ADD c 2026-02-01 10"])
    commit("bob", "barn", ["AMEND a 0 50 900"])
    expect listing("ann", "PREVIEW") == """
      OK 1
      LOSS c 2026-02-01 - 10.00 - -
      SHARE c a 0.00 10.00 loss -
      """
    expect send("ann", "COMMIT") == "OK"
    expect send("ann", "POLICIES barn") == "POLICY a 0.00 50.00 900.00 10.00\nOK 2026-01-01"
  })
}

test "giving terms that a colleague has since replaced is an amendment" {
  with_server(() => {
    send_all("ann", ["LOAD barn 2026-01-01 a 0 50 900"])
    commit("ann", "barn", ["ADD c 2026-02-01 10"])
    send_all("ann", ["BEGIN barn", "AMEND a 0 5 900"])
    commit("bob", "barn", ["AMEND a 0 50 1000"])
    send_all("ann", ["AMEND a 0 50 900"])
    expect listing("ann", "PREVIEW") == "OK 0\nTERMS a 0.00 0.00 50.00 50.00 1000.00 900.00"
    send_all("ann", ["ROLLBACK"])
  })
}

// ## Edge cases

test "payments are judged before incidents, and the first claim that's left outside is named" {
  with_server(() => {
    open_mill()
    commit("ann", "mill", ["ADD leak 2026-05-01 100 storm", "ADD storm 2026-06-01 100 storm"])
    send_all("ann", ["BEGIN mill", "UNGROUP storm fire"])
    expect send("ann", "PREVIEW").starts_with("ERR outside-incident fire ")
    send_all("ann", ["PAY p1 leak a 2026-07-01 90.01"])
    expect send("ann", "PREVIEW").starts_with("ERR over-share leak a ")
    send_all("ann", ["UNDO leak", "UNDO fire"])
    expect send("ann", "PREVIEW").starts_with("ERR outside-incident storm ")
    send_all("ann", ["UNGROUP leak"])
    expect listing("ann", "PREVIEW") == """
      OK 2
      LOSS leak 2026-05-01 100.00 100.00 storm -
      LOSS storm 2026-06-01 100.00 100.00 storm -
      SHARE storm a 100.00 90.00 deductible a
      SHARE storm customer 0.00 10.00 deductible a
      """
    send_all("ann", ["ROLLBACK"])
  })
}

// The claims are on the last day of the year and the first, and a has paid its share of y.
fn open_dock() {
  send_all("ann", ["LOAD dock 2028-02-29 a 10 50 60 b 5 100 100"])
  commit("ann", "dock", ["ADD z 2029-02-28 70", "ADD y 2028-02-29 62", "PAY p1 y a 2028-03-01 50"])
}

test "a year that starts on February 29 ends on February 28" {
  with_server(() => {
    open_dock()
    send_all("ann", ["BEGIN dock"])
    expect send("ann", "ADD late 2029-03-01 1").starts_with("ERR outside-year ")
    expect listing("ann", "CLAIMS dock") == """
      OK 2
      CLAIM y 2028-02-29 62.00 - a=50.00 b=0.00 customer=12.00
      CLAIM z 2029-02-28 70.00 - a=10.00 b=45.00 customer=15.00
      """
  })
}

test "withdrawing a paid claim leaves it overpaid, and frees its coverage for a later one" {
  with_server(() => {
    open_dock()
    send_all("ann", ["BEGIN dock", "REVISE y 0"])
    expect listing("ann", "PREVIEW") == """
      OK 2
      LOSS y 2028-02-29 62.00 0.00 - -
      SHARE y a 50.00 0.00 loss -
      SHARE y customer 12.00 0.00 loss -
      BALANCE y a 50.00 50.00 0.00 -50.00
      SHARE z a 10.00 50.00 year-limit a
      SHARE z b 45.00 5.00 year-limit a
      """
    expect send("ann", "COMMIT") == "OK"
  })
}

test "a rejected request leaves the cursor where it was" {
  with_server(() => {
    open_dock()
    commit("ann", "dock", ["REVISE y 0"])
    expect send("ann", "DUES dock") == "OK 3"
    expect send("ann", "FETCH 1") == "DUE y a 0.00 50.00 -50.00\nOK more"
    expect send("ann", "FETCH 0").starts_with("ERR bad-count ")
    expect send("ann", "CLAIMS nowhere").starts_with("ERR no-tower ")
    expect send("ann", "FETCH 4") == """
      DUE z a 50.00 0.00 50.00
      DUE z b 5.00 0.00 5.00
      TOTAL a 50.00 50.00 50.00 50.00
      TOTAL b 5.00 0.00 5.00 0.00
      OK end
      """
  })
}

test "a payment's reference is checked first, then its claim, and then the rest" {
  with_server(() => {
    open_dock()
    send_all("ann", ["BEGIN dock"])
    expect send("ann", "PAY p1 x c 2020-01-01 0").starts_with("ERR payment-exists ")
    expect send("ann", "PAY p2 x c 2020-01-01 0").starts_with("ERR no-claim ")
    expect send("ann", "PAY p2 z c 2020-01-01 0").starts_with("ERR bad-payment ")
    send_all("ann", ["ROLLBACK"])
  })
}

test "any name after ADD's amount is an incident, and disconnecting ends the session" {
  with_server(() => {
    open_dock()
    send_all("bob", ["BEGIN dock", "ADD h 2028-06-01 1 200.50"])
    expect listing("bob", "PREVIEW") == """
      OK 1
      LOSS h 2028-06-01 - 1.00 - 200.50
      SHARE h customer 0.00 1.00 deductible a
      """

    close("bob")
    sign_in("bob", "bob")
    expect send("bob", "COMMIT").starts_with("ERR no-session ")
    expect send("bob", "CLAIMS dock") == "OK 2"
  })
}

test "an amendment stays in its session, even if a colleague commits the same terms" {
  with_server(() => {
    send_all("ann", ["LOAD barn 2026-01-01 a 0 50 1000"])
    commit("ann", "barn", ["ADD c 2026-02-01 20"])
    send_all("ann", ["BEGIN barn", "AMEND a 0 60 1000"])
    commit("bob", "barn", ["AMEND a 0 60 1000"])
    expect listing("ann", "PREVIEW") == "OK 0"
    commit("bob", "barn", ["AMEND a 0 70 1000"])
    expect send("ann", "COMMIT").starts_with("ERR stale ")
    expect listing("ann", "PREVIEW") == "OK 0\nTERMS a 0.00 0.00 70.00 60.00 1000.00 1000.00"
    send_all("ann", ["ROLLBACK"])
  })
}

// ## Pauses

test "a half-typed line doesn't lose the session" {
  with_server(() => {
    send_all("ann", ["LOAD barn 2026-01-01 a 0 50 800"])
    commit("ann", "barn", ["ADD c 2026-02-01 10"])
    send_all("ann", ["BEGIN barn"])
    expect type_in("ann", "REVISE c") == ""
    wait(75s)
    expect send("ann", " 20") == "OK"
    expect send("ann", "PREVIEW") == "OK 1" and send("ann", "COMMIT") == "OK"
  })
}

// A line may be cut more than once, and so take hours in all.
test "staff may pause for up to an hour, anywhere in what they type" {
  seed = each(0..6)
  with_server(() => {
    var rng = random.new(seed), replies = ""
    typed = "{load_acme}\r\nBEGIN acme\r\nADD fire 2026-02-01 30\r\nPREVIEW\r\nCOMMIT\r\n"
    var done = 0
    while done < typed.size {
      next = min(done + 1 + rng.below(20), typed.size)
      wait([2m, 20m, 59m][rng.below(3)], jumps: 10)
      replies.add(type_in("ann", typed[done..next]))
      done = next
    }

    expect replies == "OK\nOK\nOK\nOK 1\nOK\n"
    expect type_in("ann", "BEGIN") == ""
    wait(61m, jumps: 10)
    expect type_in("ann", "") == "BYE idle\n"
  })
}

test "a stranger has a minute to finish the first line, from its first byte" {
  silence = each(0s, 30m)
  with_server(() => {
    expect type_in("stranger", "") == ""
    wait(silence, jumps: 10)
    for key in ["A", "U", "T"] {
      expect type_in("stranger", key) == ""
      wait(18s)
    }

    expect type_in("stranger", "H") == ""
    wait(2s)
    expect type_in("stranger", "") == "BYE idle\n"
  })
}

test "a shutdown waits less than ten seconds for the rest of a line" {
  connection = each("ann", "stranger")
  with_server(() => {
    expect type_in(connection, "AU") == ""
    stop_within(10s)
  })
}

// Previews 300 claims on 16 layers, which is 5,100 rows and more than a connection holds unread.
fn preview_many_rows() {
  terms = List.filled_by(16, layer => "i{layer} 0 10 1000000000").join(" ")
  send_all("ann", ["LOAD tall 2026-01-01 {terms}", "BEGIN tall"])
  send_together("ann", List.filled_by(300, i => "ADD c{i} 2026-06-01 160"))
  expect send("ann", "PREVIEW") == "OK 300"
}

// A scene reads whatever is answered at once, so the requests go behind a LOAD on a slow disk.
fn send_and_look_away(requests: Str) {
  set_disk_fault(:slow(2s))
  expect type_in("ann", "{load_acme}\n{requests}") == ""
}

test "a pause in reading doesn't lose the session" {
  with_server(() => {
    preview_many_rows()
    send_and_look_away("FETCH 1000\n".repeat(6))
    wait(75s)
    fetched = type_in("ann", "")
    expect fetched.lines().count(line => not line.starts_with("OK")) == 5_100
    expect fetched.ends_with("\nOK end\n")
    expect send("ann", "COMMIT") == "OK"
  })
}

test "staff may leave any long listing unread for up to an hour, and get the same rows" {
  (request, pause) = (each("PREVIEW", "CLAIMS tall", "DUES tall"), each(2m, 59m))
  with_server(() => {
    preview_many_rows()
    send_all("ann", ["COMMIT", "BEGIN tall", "AMEND i0 160 0 0"])
    requests = "{request}\n{"FETCH 1000\n".repeat(6)}".repeat(2)
    at_once = type_in("ann", requests)
    send_and_look_away(requests)
    wait(pause, jumps: 10)
    expect type_in("ann", "") == "OK\n{at_once}"
    expect send("ann", "ROLLBACK") == "OK"
  })
}

test "someone who reads nothing for over an hour is cut off" {
  with_server(() => {
    preview_many_rows()
    send_and_look_away("FETCH 1000\n".repeat(6))
    wait(5s)
    wait(61m, jumps: 10)
    expect write_bytes("ann", "", 1s).is_closed()
  })
}

test "a shutdown waits less than ten seconds for someone who isn't reading" {
  with_server(() => {
    preview_many_rows()
    send_and_look_away("FETCH 1000\n".repeat(6))
    wait(30s)
    stop_within(10s)
  })
}
