// Handles one connection: it signs the client in, and then answers each line.
import error
import net
import tasks
import server/auth_throttle
import server/config
import server/listener
import ./protocol
import ./rejection { Rejection }
import ./session { Session }

const max_sign_in_size = 1_024
const max_sign_in_time = 1m  // from its first byte
const max_line_size = 65_536

// People take their time over a preview, and may stop partway through a line or a reply.
const max_pause = 1h

pub const options: listener.Options = listener.Options {
  idle_timeout: max_pause,
  shutdown_timeout: 10s,
}

pub fn handle_connection(edit connection: listener.Connection, tokens: config.Tokens) {
  user = sign_in(edit connection, tokens) else return
  connection.write_timeout = max_pause
  connection.send("OK {user}\n")
  var session = Session(user)
  loop {
    connection.flush()      // Otherwise a reply would wait for the requests that arrived behind it.
    connection.mark_idle()  // A shutdown doesn't wait for a connection that is between requests.
    line = connection.read_line(max_line_size)
    reply = session.run(protocol.parse(line)) catch e {
      match e {
        Rejection(reason) => "ERR {reason.explain()}"
        error.Error(failure) => {
          Log.line("can't save a change: {failure}")
          if failure.had_no_effect() {
            "ERR not-saved nothing was saved, so try again later"
          } else {
            "ERR unsure the change may have been saved, so look before you repeat it"
          }
        }
      }
    }

    connection.send("{reply}\n")
  }
}

// Returns the name of the member of staff, or none if the connection has to be closed. Anything but
// a valid AUTH closes it, since the client may be guessing or speaking some other protocol.
fn sign_in(edit connection: listener.Connection, tokens: config.Tokens) -> Text? {
  connection.mark_idle()
  connection.fill_buffer()
  line =
    tasks.limit_waits(max_sign_in_time, () => connection.read_line(max_sign_in_size)).utf8_lossy()
  ["AUTH", token] = line.words().list() else {
    connection.send("ERR sign-in begin with AUTH token\n")
    return none
  }

  match auth_throttle.verify_token_text(connection.socket, token, tokens) {
    :valid(user) => return user
    :invalid => connection.send("ERR bad-token that isn't anyone's token\n")
    :try_later => connection.send("ERR try-later there have been too many wrong tokens\n")
  }

  none
}

// The listener calls this whenever a connection ends, unless handle_connection returned normally.
pub fn send_goodbye(socket: net.Conn, reason: listener.EndReason) {
  match reason {
    :full => _ = Net.write(socket, "BYE full\n")
    :idle => _ = Net.write(socket, "BYE idle\n")
    :draining => _ = Net.write(socket, "BYE stopping\n")
    :too_long => _ = Net.write(socket, "BYE too-long\n")
    :stopped(_) | :closed | :aborted => {}
  }
}
