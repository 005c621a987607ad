// Handles one connection. A report gets its reply only once it's safely on disk.
import cores
import error
import net
import server/auth_throttle
import server/config
import server/listener
import server/rules
import server/saved_state
import ./commands
import ./protocol { Command, Query, Request }
import ./queries
import ./rejection { Rejection }
import ./state { State, database }
import ./tables { Tables }

const max_line_size = 1_024

pub const options: listener.Options = listener.Options {
  idle_timeout: 5m,
  request_read_timeout: 1m,
  shutdown_timeout: 4s,
}

pub fn handle_connection(
  edit connection: listener.Connection,
  tables: Tables,
  tokens: config.Tokens,
) {
  // Until this connection has given a staff token, it changes nothing, and only gets the queries
  // that privacy.stet covers.
  claim before run_command(_, _) { has_signed_in() }
  claim before run_query(_, query) { has_signed_in() or not Request.query(query).is_for_staff() }
  claim never uses saved_state.Store except [run_command, run_query]

  var is_staff = false
  loop {
    connection.mark_idle()  // A shutdown doesn't wait for a connection that is between requests.
    line = connection.read_line(max_line_size)
    if line.trim().is_empty() { continue }

    reply = {
      request = protocol.parse(line, Clock.now())
      if request.is_for_staff() and not is_staff { fail Rejection.login }
      match request {
        :login(token) => {
          name = staff_name(connection.socket, token, tokens)
          is_staff = true
          "OK {name}"
        }
        :command(command) => run_command(tables, command)
        :query(query) => run_query(tables, query)
      }
    } catch e {
      match e {
        // The client may be speaking another protocol, or guessing tokens.
        Rejection(reason) if reason is :command | :token =>
          return connection.send("{error_line(reason)}\n")
        Rejection(reason) => error_line(reason)
        error.Error(failure) => {
          Log.line("can't save a change: {failure}")
          return connection.send("ERR down that may not have been saved, so send it again later\n")
        }
      }
    }

    connection.send("{reply}\n")
  }
}

spec fn has_signed_in() -> Bool { auth_throttle.verify_token_text returned :valid(_) }

fn error_line(reason: Rejection) -> Text { "ERR {reason.name} {reason.hint}" }

pub fn send_goodbye(socket: net.Conn, reason: listener.EndReason) {
  // A client that there's no room for is told to try again.
  claim if reason is :full { Net.write(bytes: "ERR busy try again later\n") called }

  match reason {
    :full => _ = Net.write(socket, "{error_line(:busy)}\n")
    :too_long => _ = Net.write(socket, "ERR long a line has up to {max_line_size} bytes\n")
    :draining | :idle | :stopped(_) | :closed | :aborted => {}
  }
}

fn staff_name(socket: net.Conn, token: Str, tokens: config.Tokens) -> Text {
  match auth_throttle.verify_token_text(socket, token, tokens) {
    :valid(name) => name
    :invalid => fail Rejection.token
    :try_later => fail Rejection.busy
  }
}

fn run_command(tables: Tables, command: Command) -> Text {
  database.change(rules.no_caller(), (state, _) => commands.run(edit state, tables, command))
}

// A large query takes turns with the other connections, and sees one moment's quotes.
fn run_query(tables: Tables, query: Query) -> Text {
  claim before queries.run(_, _, asked) { asked == query }
  claim never uses State.quotes_for except [queries.run]
  claim never uses saved_state.Database.change

  saved = database.state()
  cores.compute(() => queries.run(saved, tables, query)) else fail Rejection.busy
}
