// These tests run the real main on a simulated network, disk and clock.
import server/scenarios { checkpoint, power_loss, send_sigterm, set_disk_fault, start, write_bytes }

with scenarios

fn with_server(scenario: fn()) {
  tokens = "TOKENS=ann:ann-0123456789abcdef,bob:bob-0123456789abcdef"
  scenarios.run(main, settings: [tokens, "--listen", "127.0.0.1:8090"], () => {
    sign_in("ann", "ann")
    sign_in("bob", "bob")
    scenario()
  })
}

fn sign_in(connection: Str, user: Str) {
  expect send(connection, "AUTH {user}-0123456789abcdef") == "OK {user}"
}

// Sends a request on the named connection, which stays open. Returns the reply, which is empty if
// there wasn't one.
fn send(connection: Str, request: Str) -> Text {
  write_bytes(connection, "{request}\n", 10s).bytes().utf8_lossy().trim_end()
}

const load_acme = "LOAD acme 2026-01-01 alpha 10 50 80 beta 0 100 100"

test "a client that doesn't sign in is cut off, and its commands aren't run" {
  (first_line, rejection) = each(("AUTH guess", "bad-token"), ("POLICIES acme", "sign-in"))
  with_server(() => {
    reply = write_bytes("stranger", "{first_line}\n{load_acme}\n", 1s)
    expect reply.bytes().starts_with("ERR {rejection} ") and reply.is_closed()
    expect send("ann", "POLICIES acme").starts_with("ERR no-tower ")
  })
}

test "a typing mistake doesn't cut off a client that has signed in" {
  with_server(() => {
    expect send("ann", "LAOD").starts_with("ERR unknown ")
    expect send("ann", load_acme) == "OK"
  })
}

test "a tower is loaded once, and survives a power failure" {
  with_server(() => {
    expect send("ann", "POLICIES acme").starts_with("ERR no-tower ")
    expect send("ann", load_acme) == "OK"
    expect send("ann", "LOAD acme 2026-01-01 gamma 0 1 1").starts_with("ERR tower-exists ")

    power_loss()
    start([])
    sign_in("later", "bob")
    expect send("later", "POLICIES acme") == """
      OK 2 2026-01-01
      alpha 10.00 50.00 80.00
      beta 0.00 100.00 100.00
      """
  })
}

test "a tower that can't be saved isn't loaded" {
  with_server(() => {
    set_disk_fault(:full)
    expect send("ann", load_acme).starts_with("ERR not-saved ")
    expect send("ann", "POLICIES acme").starts_with("ERR no-tower ")
  })
}

test "a line that's too long closes the connection" {
  with_server(() => {
    expect send("ann", "POLICIES {"a".repeat(65_536)}") == "BYE too-long"
  })
}

test "a shutdown doesn't wait for an idle client" {
  with_server(() => {
    expect send("ann", load_acme) == "OK"
    since = checkpoint()
    send_sigterm()
    expect since.exit_codes() == [0]
    expect checkpoint().at - since.at < 1000
  })
}
