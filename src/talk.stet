// Handles one connection. A report gets its reply only once it's safely on disk.
import cores
import error
import net
import server/listener
import server/rules
import ./commands
import ./protocol
import ./queries
import ./rejection { Rejection }
import ./state { database }
import ./tables { Tables }

const max_line_size = 1_024

pub const options: listener.Options = listener.Options {
  idle_timeout: 5m,
  request_read_timeout: 1m,
  shutdown_timeout: 4s,
}

pub fn handle_connection(edit connection: listener.Connection, tables: Tables) {
  loop {
    connection.mark_idle()  // A shutdown doesn't wait for a connection that is between requests.
    line = connection.read_line(max_line_size)
    if line.trim().is_empty() { continue }

    reply = respond(tables, line) catch e {
      match e {
        // The client may be speaking another protocol, so its later lines mustn't run as commands.
        Rejection(:command) => return connection.send("{error_line(:command)}\n")
        Rejection(reason) => error_line(reason)
        error.Error(failure) => {
          Log.line("can't save a change: {failure}")
          return connection.send("ERR down that may not have been saved, so send it again later\n")
        }
      }
    }

    connection.send("{reply}\n")
  }
}

fn error_line(reason: Rejection) -> Text { "ERR {reason.name} {reason.hint}" }

pub fn send_goodbye(socket: net.Conn, reason: listener.EndReason) {
  match reason {
    :full => _ = Net.write(socket, "{error_line(:busy)}\n")
    :too_long => _ = Net.write(socket, "ERR long a line has up to {max_line_size} bytes\n")
    :draining | :idle | :stopped(_) | :closed | :aborted => {}
  }
}

fn respond(tables: Tables, line: [u8]) -> Text {
  match protocol.parse(line, Clock.now()) {
    :command(command) =>
      database.change(rules.no_caller(), (state, _) => commands.run(edit state, tables, command))
    :query(query) => {
      // A large query takes turns with the other connections, and sees one moment's quotes.
      saved = database.state()
      cores.compute(() => queries.run(saved, tables, query)) else fail Rejection.busy
    }
  }
}
