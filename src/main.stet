// STAFF_TOKENS=name:token,… pricewatch --listen HOST:PORT --tables DIR [--data DIR]
//
// Collects field reports of market prices over TCP. README.md lists the commands.
import cli
import io
import net
import system
import tasks
import server/config
import server/listener
import server/saved_state
import ./privacy
import ./state { database }
import ./tables { Sources, Tables }
import ./talk

data Options is cli.Cli {
  listen: net.Address,  // where clients connect
  tables: cli.File,     // the folder that holds the four CSV tables
  data: cli.File?,      // the folder that holds the quotes (data by default)
}

fn load_tables(folder: Path) -> Tables {
  sources = Sources {
    markets: io.read_text("{folder}/markets.csv"),
    basket: io.read_text("{folder}/basket.csv"),
    measures: io.read_text("{folder}/measures.csv"),
    rates: io.read_text("{folder}/rates.csv"),
  } catch e {
    fail config.exit_error(2, "{e}")
  }

  tables.read(sources) catch e { fail config.exit_error(2, "{e.file}: {e.problem}") }
}

fn run_listener(address: net.Address, supplied: Tables, tokens: config.Tokens) {
  has_listened = listener.serve(
    address.host,
    address.port,
    talk.options,
    port => Console.line("listening on {address.line_with_port(port)}"),
    connection => talk.handle_connection(edit connection, supplied, tokens),
    talk.send_goodbye,
  )
  if not has_listened { tasks.quit(1) }
}

// The exit code is 2 for a bad setting or table, 3 if the data is in use, 4 if it's damaged, and 1
// for any other failure.
fn main() {
  system.private_file_modes()  // so that this machine's other users can't read what it saves
  options = cli.read<Options>("pricewatch")
  tokens = config.tokens_from_env("STAFF_TOKENS")
  supplied = load_tables(options.tables.path())
  data: Path = options.data?.path() else "data"
  with saved_state.Store = database.open_in(data, saved_state.Options {}) {
    database.upkeep().run(() => run_listener(options.listen, supplied, tokens))
  }
}
