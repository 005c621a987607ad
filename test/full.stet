// Fills the built server with buyers, under a low limit on open files.
import exec
import net
import tasks
import ./built_server { Rows, connect, login }

const busy = "ERR busy try again later"
const max_open_files = 200

// Returns what comes back next, which is empty if the server has closed the connection.
fn receive(client: net.Conn) -> Text { (client.next() else []).utf8_lossy() }

fn ask(client: net.Conn, request: Str) -> Text {
  client.add("{request}\n".bytes)
  receive(client)
}

fn check(reply: Str, expected: Str) {
  if reply != expected { panic("expected \"{expected}\", but got \"{reply}\"") }
}

fn check_turned_away(client: net.Conn, reply: Str) {
  check(reply, "{busy}\n")
  check(receive(client), "")
}

// Returns the buyers that got in, once one more has been turned away.
fn fill() -> List<net.Conn> {
  var buyers = List<net.Conn>()
  for _ in 0..max_open_files {
    buyer = connect()
    reply = ask(buyer, "PRICES hola")
    if not reply.starts_with("OK 1 ") {
      check_turned_away(buyer, reply)
      return buyers
    }

    buyers.push(buyer)
  }

  panic("the server never filled up")
}

fn main() {
  built_server.write_tables(Rows {})
  server = built_server.start([
    exec.ResourceLimit { resource: :files, soft: max_open_files, hard: max_open_files },
  ])
  staff = connect()
  check(ask(staff, login), "OK ann\n")

  // A client that hasn't sent a whole line after five seconds has to make way for a new one.
  (silent, typing) = (connect(), connect())
  typing.add("LOGIN ".bytes)
  _ = tasks.sleep(7s)

  var buyers = fill()
  check_turned_away(silent, receive(silent))
  check_turned_away(typing, receive(typing))

  late = connect()
  check_turned_away(late, ask(late, login))
  check(
    ask(staff, "REPORT hola amina maize 1 USD kg 2024-01-08"),
    "OK counted week=2024-01-08 price=1 unit=USD/kg\n",
  )

  // Each waits for the server to close its end too, so that there's room before the next step.
  for _ in 0..3 {
    buyer = buyers.pop() else panic("too few buyers got in")
    _ = Net.shutdown(buyer)
    check(receive(buyer), "")
  }

  check(ask(connect(), login), "OK ann\n")
  built_server.stop(server)
}
