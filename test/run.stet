// Runs the built server on real sockets, with many clients at once.
import net
import ./built_server { Rows, connect, login }

fn main() {
  built_server.write_tables(Rows { measures: ["maize,tin,,2"], rates: ["KES,2020-01-01,130"] })
  server = built_server.start()

  var clients = List<net.Conn>()
  for _ in 0..100 { clients.push(connect()) }
  for client in clients {
    client.add("{login}\n".bytes)
    if (client.next() else []) != "OK ann\n" { panic("a client couldn't sign in") }
  }

  for i, client in clients { client.add("REPORT hola v{i} maize 130 KES tin\n".bytes) }
  for client in clients {
    if not (client.next() else []).starts_with("OK counted ") { panic("a report wasn't saved") }
  }

  built_server.stop(server)
}
