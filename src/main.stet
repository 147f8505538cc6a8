// log-receiver --listen HOST:PORT [--data DIR]
//
// Keeps exact copies of growing log files. SENDERS and READERS hold the clients' tokens, as
// comma-separated name:token pairs, and QUOTAS limits what senders keep. README.md describes that,
// and PROTOCOL.md the protocol.
import cli
import net
import system
import tasks
import server/config
import server/listener
import server/saved_state
import server/saved_state_disk
import ./quotas
import ./reading
import ./sending
import ./state { database }
import ./sweeper
import ./talk { Clients }
import ./values { Name }

// Every change and every request goes through these functions, and so is covered by their claims.
claim never uses saved_state.Database.change except [state.change]
claim never uses state.change except [sending.Session.respond, sweeper.run]
claim never uses sending.Session.respond except [talk.serve]
claim never uses reading.respond except [talk.serve]

data Options is cli.Cli {
  listen: net.Address,  // where senders and readers connect
  data: cli.File?,      // the folder that holds the copies (data by default)
}

// A write is saved together with its drops, and there may be any number of those.
const store_options: saved_state.Options = saved_state.Options { max_change_bytes: system.no_limit }

fn read_clients() -> Clients {
  senders = config.tokens_from_env("SENDERS")
  readers = config.tokens_from_env("READERS")
  if (senders.names() + readers.names()).any(name => Name.of(name) is none) {
    fail config.exit_error(2, "a token's name has to be 1 to 255 visible ASCII characters")
  }

  Clients { senders, readers, quotas: quotas.from_env(senders) }
}

fn run_listener(address: net.Address, clients: Clients) {
  has_listened = listener.serve(
    address.host,
    address.port,
    talk.options,
    port => Console.line("listening on {address.line_with_port(port)}"),
    connection => talk.handle_connection(edit connection, clients),
    talk.send_goodbye,
    background: sweeper.run,
  )
  if not has_listened { tasks.quit(1) }
}

// The exit code is 2 for a bad setting, 3 if the data is in use, 4 if it's damaged, and 1 for any
// other failure.
fn main() {
  system.private_file_modes()  // so that this machine's other users can't read the logs
  options = cli.read<Options>("log-receiver")
  clients = read_clients()
  data: Path = options.data?.path() else "data"
  with saved_state.Store = saved_state_disk.open_in(database, data, store_options) {
    database.upkeep().run(() => run_listener(options.listen, clients))
  }
}
