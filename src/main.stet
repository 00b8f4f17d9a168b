// TOKENS=NAME:TOKEN,… interviews --listen HOST:PORT [--data DIR]
//
// Checks survey answers as they're entered. README.md describes the protocol.
import cli
import net
import system
import tasks
import server/config
import server/listener
import server/saved_state
import ./state { database }
import ./talk

data Options is cli.Cli {
  listen: net.Address,  // where clients connect
  data: cli.File?,      // the folder that holds the interviews (data by default)
}

fn run_listener(address: net.Address, tokens: config.Tokens) {
  // The only way to the data is through a connection's check of its token, so not even a refusal
  // can depend on what's stored.
  claim never uses saved_state.Store except [talk.reserve_and_perform]
  claim never uses talk.reserve_and_perform except [talk.handle_connection]

  has_listened = listener.serve(
    address.host,
    address.port,
    talk.options,
    port => Console.line("listening on {address.line_with_port(port)}"),
    connection => talk.handle_connection(edit connection, tokens),
    talk.send_goodbye,
  )
  if not has_listened { tasks.quit(1) }
}

// The exit code is 2 for a bad setting, 3 if the data is in use, 4 if it's damaged, and 1 for any
// other failure.
fn main() {
  system.private_file_modes()  // so that this machine's other users can't read the answers
  options = cli.read<Options>("interviews")
  tokens = config.tokens_from_env("TOKENS")
  data: Path = options.data?.path() else "data"
  with saved_state.Store = database.open_in(data, saved_state.Options {}) {
    state.upgrade_old_interviews() catch e {
      Log.line("can't keep old interviews' records, so don't upgrade again yet: {e}")
    }

    database.upkeep().run(() => run_listener(options.listen, tokens))
  }
}
