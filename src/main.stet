// TOKENS=name:token,… claims --listen HOST:PORT [--data DIR]
//
// Runs losses through stacks of insurance policies, and previews a revision before it's committed.
// README.md describes the protocol.
import cli
import net
import system
import tasks
import server/config
import server/listener
import server/saved_state
import ./draft { Draft }
import ./session { Session }
import ./state { database, State }
import ./talk

// Only a session's requests write, and only a commit saves a claim, a payment or new terms.
claim never uses saved_state.Database.change except [Session.run]
claim never uses State.save_claim except [Draft.commit]
claim never uses State.save_payment except [Draft.commit]
claim never uses State.save_policies except [Draft.commit]

data Options is cli.Cli {
  listen: net.Address,  // where clients connect
  data: cli.File?,      // the folder that holds the policies and claims (data by default)
}

fn serve(address: net.Address, tokens: config.Tokens) {
  has_listened = listener.serve(
    address.host,
    address.port,
    talk.options,
    port => Console.line("listening on {address.line_with_port(port)}"),
    connection => talk.handle_connection(edit connection, tokens),
    talk.send_goodbye,
  )
  if not has_listened { tasks.quit(1) }
}

fn main() {
  system.private_file_modes()  // so that this machine's other users can't read what it saves
  options = cli.read<Options>("claims")
  tokens = config.tokens_from_env("TOKENS")
  folder: Path = options.data?.path() else "data"
  with saved_state.Store = database.open_in(folder, saved_state.Options {}) {
    database.upkeep().run(() => serve(options.listen, tokens))
  }
}
