// Runs the built server on real sockets, with many clients at once.
import exec
import io
import net
import settings
import unix

const token = "a-token-for-the-tests"

fn main() {
  program = Env.get("PROGRAM") else panic("PROGRAM isn't set")
  port = settings.port("PORT") else panic("PORT isn't set")
  io.save("markets.csv", "market\nhola\n")
  io.save("basket.csv", "item,quantity,unit\nmaize,50,kg\n")
  io.save("measures.csv", "item,measure,market,size\nmaize,tin,,2\n")
  io.save("rates.csv", "currency,from,rate\nUSD,2020-01-01,1\nKES,2020-01-01,130\n")
  command = exec.any_program(program, ["--listen", "127.0.0.1:{port}", "--tables", "."])
  tokens = exec.EnvVar { name: "STAFF_TOKENS", value: "ann:a-token-for-the-tests" }
  start = exec.Start { output: :pipe, error: :inherit, settings: [tokens] }
  :started(server) = exec.start(command, start) else panic("the server didn't start")
  if Exec.stream(server, :output)?.next() is none { panic("the server didn't start") }

  var clients = List<net.Conn>()
  for _ in 0..100 { clients.push(net.connect("127.0.0.1", port)) }
  for client in clients {
    client.add("LOGIN {token}\n".bytes)
    if (client.next() else []) != "OK ann\n" { panic("a client couldn't sign in") }
  }

  for i, client in clients { client.add("REPORT hola v{i} maize 130 KES tin\n".bytes) }
  for client in clients {
    if not (client.next() else []).starts_with("OK counted ") { panic("a report wasn't saved") }
  }

  // On Windows, :term is a kill.
  stopped = exec.stop(server, :term, 10s)
  if stopped is not :exited(0) and Process.system() is not :windows {
    panic("the server didn't stop cleanly")
  }
}
