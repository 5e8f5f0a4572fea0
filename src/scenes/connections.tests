// Signing in, pausing and being cut off.
import random
import server/scenarios { checkpoint, send_sigterm, set_disk_fault, wait, write_bytes }
import ../main { commit, preview, send, send_all, send_together, type_in, with_server }
import ./fixtures { load_acme }

with scenarios

// ## Signing in and typing

test "a client that doesn't sign in is cut off, and its commands aren't run" {
  (first_line, rejection) = each(("AUTH guess", "bad-token"), ("POLICIES acme", "sign-in"))
  with_server(() => {
    reply = write_bytes("stranger", "{first_line}\n{load_acme}\n", 1s)
    expect reply.bytes().starts_with("ERR {rejection} ") and reply.is_closed()
    expect send("ann", "POLICIES acme").starts_with("ERR no-tower ")
  })
}

test "a typing mistake doesn't cut off a client that has signed in" {
  with_server(() => {
    expect send("ann", "LAOD").starts_with("ERR unknown ")
    expect send("ann", load_acme) == "OK"
  })
}

test "a line that's too long closes the connection" {
  with_server(() => {
    expect send("ann", "POLICIES {"a".repeat(65_536)}") == "BYE too-long"
  })
}

test "a stranger has a minute to finish the first line, from its first byte" {
  silence = each(0s, 30m)
  with_server(() => {
    expect type_in("stranger", "") == ""
    wait(silence, jumps: 10)
    for key in ["A", "U", "T"] {
      expect type_in("stranger", key) == ""
      wait(18s)
    }

    expect type_in("stranger", "H") == ""
    wait(2s)
    expect type_in("stranger", "") == "BYE idle\n"
  })
}

test "a commit is confirmed at once, even if a slow request was sent along with it" {
  with_server(() => {
    send_all("ann", [load_acme])
    preview("ann", "acme", ["ADD a 2026-01-01 1"])
    set_disk_fault(:slow(4s))
    replies = write_bytes("ann", "COMMIT\nLOAD other 2026-01-01 alpha 0 1 1\n", 6s)
    expect send("bob", "CLAIMS acme") == "OK 1"
    expect replies.bytes() == "OK\n"
  })
}

// ## Pauses in typing

test "a session lasts through 59 minutes of silence, but not an hour" {
  with_server(() => {
    send_all("ann", [load_acme, "BEGIN acme", "ADD a 2026-01-01 1"])
    send_all("bob", ["BEGIN acme"])
    wait(59m, jumps: 10)
    expect send("ann", "PREVIEW") == "OK 1"
    wait(2m)
    goodbye = write_bytes("bob", "", 1s)
    expect goodbye.bytes() == "BYE idle\n" and goodbye.is_closed()
    expect send("ann", "COMMIT") == "OK"
  })
}

test "a half-typed line doesn't lose the session" {
  with_server(() => {
    send_all("ann", ["LOAD barn 2026-01-01 a 0 50 800"])
    commit("ann", "barn", ["ADD c 2026-02-01 10"])
    send_all("ann", ["BEGIN barn"])
    expect type_in("ann", "REVISE c") == ""
    wait(75s)
    expect send("ann", " 20") == "OK"
    expect send("ann", "PREVIEW") == "OK 1" and send("ann", "COMMIT") == "OK"
  })
}

// A line may be cut more than once, and so take hours in all.
test "staff may pause for up to an hour, anywhere in what they type" {
  seed = each(0..6)
  with_server(() => {
    var rng = random.new(seed), replies = ""
    typed = "{load_acme}\r\nBEGIN acme\r\nADD fire 2026-02-01 30\r\nPREVIEW\r\nCOMMIT\r\n"
    var done = 0
    while done < typed.size {
      next = min(done + 1 + rng.below(20), typed.size)
      wait([2m, 20m, 59m][rng.below(3)], jumps: 10)
      replies.add(type_in("ann", typed[done..next]))
      done = next
    }

    expect replies == "OK\nOK\nOK\nOK 1\nOK\n"
    expect type_in("ann", "BEGIN") == ""
    wait(61m, jumps: 10)
    expect type_in("ann", "") == "BYE idle\n"
  })
}

// ## Pauses in reading

// Previews 300 claims on 16 layers, which is 5,100 rows and more than a connection holds unread.
fn preview_many_rows() {
  terms = List.filled_by(16, layer => "i{layer} 0 10 1000000000").join(" ")
  send_all("ann", ["LOAD tall 2026-01-01 {terms}", "BEGIN tall"])
  send_together("ann", List.filled_by(300, i => "ADD c{i} 2026-06-01 160"))
  expect send("ann", "PREVIEW") == "OK 300"
}

// A scene reads whatever is answered at once, so the requests go behind a LOAD on a slow disk.
fn send_and_look_away(requests: Str) {
  set_disk_fault(:slow(2s))
  expect type_in("ann", "{load_acme}\n{requests}") == ""
}

test "a pause in reading doesn't lose the session" {
  with_server(() => {
    preview_many_rows()
    send_and_look_away("FETCH 1000\n".repeat(6))
    wait(75s)
    fetched = type_in("ann", "")
    expect fetched.lines().count(line => not line.starts_with("OK")) == 5_100
    expect fetched.ends_with("\nOK end\n")
    expect send("ann", "COMMIT") == "OK"
  })
}

test "staff may leave any long listing unread for up to an hour, and get the same rows" {
  (request, pause) = (each("PREVIEW", "CLAIMS tall", "DUES tall"), each(2m, 59m))
  with_server(() => {
    preview_many_rows()
    send_all("ann", ["COMMIT", "BEGIN tall", "AMEND i0 160 0 0"])
    requests = "{request}\n{"FETCH 1000\n".repeat(6)}".repeat(2)
    at_once = type_in("ann", requests)
    send_and_look_away(requests)
    wait(pause, jumps: 10)
    expect type_in("ann", "") == "OK\n{at_once}"
    expect send("ann", "ROLLBACK") == "OK"
  })
}

test "someone who reads nothing for over an hour is cut off" {
  with_server(() => {
    preview_many_rows()
    send_and_look_away("FETCH 1000\n".repeat(6))
    wait(5s)
    wait(61m, jumps: 10)
    expect write_bytes("ann", "", 1s).is_closed()
  })
}

// ## Shutdowns

fn stop_within(limit: Duration) {
  since = checkpoint()
  send_sigterm()
  expect since.exit_codes() == [0]
  expect checkpoint().at - since.at < limit.ms()
}

test "a shutdown doesn't wait for an idle client" {
  with_server(() => {
    expect send("ann", load_acme) == "OK"
    stop_within(1s)
  })
}

test "a shutdown waits less than ten seconds for the rest of a line" {
  connection = each("ann", "stranger")
  with_server(() => {
    expect type_in(connection, "AU") == ""
    stop_within(10s)
  })
}

test "a shutdown waits less than ten seconds for someone who isn't reading" {
  with_server(() => {
    preview_many_rows()
    send_and_look_away("FETCH 1000\n".repeat(6))
    wait(30s)
    stop_within(10s)
  })
}
