// A scene runs the real main on a simulated network, disk and clock. This file has what they share,
// and scenes/ has the tests, in a file for each subject.
import server/scenarios { close, power_loss, start, write_bytes }

pub fn with_server(scenario: fn()) {
  tokens = "TOKENS=ann:ann-0123456789abcdef,bob:bob-0123456789abcdef"
  scenarios.run(main, settings: [tokens, "--listen", "127.0.0.1:8090"], () => {
    sign_in("ann", "ann")
    sign_in("bob", "bob")
    scenario()
  })
}

pub fn sign_in(connection: Str, user: Str) {
  expect send(connection, "AUTH {user}-0123456789abcdef") == "OK {user}"
}

// Sends a request on the named connection, which stays open. Returns the reply, which is empty if
// there wasn't one.
pub fn send(connection: Str, request: Str) -> Text {
  write_bytes(connection, "{request}\n", 10s).bytes().utf8_lossy().trim_end()
}

pub fn send_all(connection: Str, requests: [Str]) {
  for request in requests { expect send(connection, request).starts_with("OK") }
}

// Sends the requests without waiting for each reply, which is quicker if there are many.
pub fn send_together(connection: Str, requests: [Text]) {
  expect send(connection, requests.join("\n")).lines().count(line => line == "OK") == requests.size
}

// Sends text that needn't end a line, and returns what has arrived within a second.
pub fn type_in(connection: Str, text: Str) -> Text {
  write_bytes(connection, text, 1s).bytes().utf8_lossy()
}

// Returns the answer to a request that opens a cursor, and then all of its rows.
pub fn listing(connection: Str, request: Str) -> Text {
  answer = send(connection, request)
  fetched = send(connection, "FETCH 1000")
  "{answer}\n{fetched.strip_suffix("OK end") else panic("{request}: {answer}")}".trim_end()
}

// Begins a session, makes these edits and previews them.
pub fn preview(connection: Str, tower: Str, edits: [Str]) {
  send_all(connection, ["BEGIN {tower}"])
  send_all(connection, edits)
  send_all(connection, ["PREVIEW"])
}

pub fn commit(connection: Str, tower: Str, edits: [Str]) {
  preview(connection, tower, edits)
  expect send(connection, "COMMIT") == "OK"
}

// Cuts the power and starts the server again. Ann and Bob sign in on new connections.
pub fn restart() {
  power_loss()
  start([])
  for user in ["ann", "bob"] {
    close(user)
    sign_in(user, user)
  }
}
