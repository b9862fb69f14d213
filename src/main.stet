// TOKENS=NAME:TOKEN,... cellplan --listen HOST:PORT [--data DIR]
//
// A server where radio engineers share one test network's cells. README.md has the protocol.
import cli
import net
import system
import tasks
import server/config
import server/listener
import server/saved_state
import ./cells { Name }
import ./state { database }
import ./talk

// There's one way to save a change, so the claims on that path cover them all.
claim never uses saved_state.Database.change except [talk.respond]
claim never uses talk.respond except [talk.handle_connection]

data Options is cli.Cli {
  listen: net.Address,  // where engineers connect
  data: cli.File?,      // the folder that holds the network (data by default)
}

fn read_tokens() -> config.Tokens {
  tokens = config.tokens_from_env("TOKENS")
  if tokens.names().any(name => Name.of(name) is none) {
    fail config.exit_error(2, "a name in TOKENS has to be 1 to 32 letters, digits, '-', '_' or '.'")
  }

  tokens
}

fn serve(address: net.Address, tokens: config.Tokens) {
  has_listened = listener.serve(
    address.host,
    address.port,
    talk.options,
    port => Console.line("listening on {address.line_with_port(port)}"),
    connection => talk.handle_connection(edit connection, tokens),
    talk.send_goodbye,
  )
  if not has_listened { tasks.quit(1) }
}

// The exit code is 2 for a bad setting, 3 if the data is in use, 4 if it's damaged, and 1 for any
// other failure.
fn main() {
  system.private_file_modes()  // so that this machine's other users can't read what it saves
  options = cli.read<Options>("cellplan")
  tokens = read_tokens()
  data: Path = options.data?.path() else "data"
  with saved_state.Store = database.open_in(data, saved_state.Options {}) {
    database.upkeep().run(() => serve(options.listen, tokens))
  }
}
