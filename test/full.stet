// Fills the built server with buyers, under a low limit on open files.
import exec
import io
import net
import settings
import tasks

const login = "LOGIN a-token-for-the-tests"
const busy = "ERR busy try again later"
const max_open_files = 200

fn start_server(port: net.Port) -> exec.Child {
  program = Env.get("PROGRAM") else panic("PROGRAM isn't set")
  io.save("markets.csv", "market\nhola\n")
  io.save("basket.csv", "item,quantity,unit\nmaize,50,kg\n")
  io.save("measures.csv", "item,measure,market,size\n")
  io.save("rates.csv", "currency,from,rate\nUSD,2020-01-01,1\n")
  command = exec.any_program(program, ["--listen", "127.0.0.1:{port}", "--tables", "."])
  start = exec.Start {
    output: :pipe,
    error: :inherit,
    settings: [exec.EnvVar { name: "STAFF_TOKENS", value: "ann:a-token-for-the-tests" }],
    limits: [exec.ResourceLimit { resource: :files, soft: max_open_files, hard: max_open_files }],
  }

  :started(server) = exec.start(command, start) else panic("the server didn't start")
  if Exec.stream(server, :output)?.next() is none { panic("the server didn't start") }
  server
}

// Returns what comes back next, which is empty if the server has closed the connection.
fn receive(client: net.Conn) -> Text { (client.next() else []).utf8_lossy() }

fn ask(client: net.Conn, request: Str) -> Text {
  client.add("{request}\n".bytes)
  receive(client)
}

fn check(reply: Str, expected: Str) {
  if reply != expected { panic("expected \"{expected}\", but got \"{reply}\"") }
}

fn check_turned_away(client: net.Conn, reply: Str) {
  check(reply, "{busy}\n")
  check(receive(client), "")
}

// Returns the buyers that got in, once one more has been turned away.
fn fill(port: net.Port) -> List<net.Conn> {
  var buyers = List<net.Conn>()
  for _ in 0..max_open_files {
    buyer = net.connect("127.0.0.1", port)
    reply = ask(buyer, "PRICES hola")
    if not reply.starts_with("OK 1 ") {
      check_turned_away(buyer, reply)
      return buyers
    }

    buyers.push(buyer)
  }

  panic("the server never filled up")
}

fn main() {
  port = settings.port("PORT") else panic("PORT isn't set")
  server = start_server(port)
  staff = net.connect("127.0.0.1", port)
  check(ask(staff, login), "OK ann\n")

  // A client that hasn't sent a whole line after five seconds has to make way for a new one.
  (silent, typing) = (net.connect("127.0.0.1", port), net.connect("127.0.0.1", port))
  typing.add("LOGIN ".bytes)
  _ = tasks.sleep(7s)

  var buyers = fill(port)
  check_turned_away(silent, receive(silent))
  check_turned_away(typing, receive(typing))

  late = net.connect("127.0.0.1", port)
  check_turned_away(late, ask(late, login))
  check(
    ask(staff, "REPORT hola amina maize 1 USD kg 2024-01-08"),
    "OK counted week=2024-01-08 price=1 unit=USD/kg\n",
  )

  // Each waits for the server to close its end too, so that there's room before the next step.
  for _ in 0..3 {
    buyer = buyers.pop() else panic("too few buyers got in")
    _ = Net.shutdown(buyer)
    check(receive(buyer), "")
  }

  check(ask(net.connect("127.0.0.1", port), login), "OK ann\n")
  if exec.stop(server, :term, 10s) is not :exited(0) { panic("the server didn't stop cleanly") }
}
