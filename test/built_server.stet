// Starts and stops the built server, for the scripts here and in slow/. Each of those runs in an
// empty folder, with the server's path in PROGRAM and a free port in PORT.
import exec
import io
import net
import settings
import unix

const token: Literal = "a-token-for-the-tests"

// The server answers this with "OK ann".
pub const login = "LOGIN {token}"

// Each table's rows, without its heading. The rates come after that of the base currency, USD.
pub data Rows {
  markets: List<Text> = ["hola"],
  basket: List<Text> = ["maize,50,kg"],
  measures: List<Text> = [],
  rates: List<Text> = [],
}

pub fn write_tables(rows: Rows) {
  io.save("markets.csv", "market\n{rows.markets.join("\n")}")
  io.save("basket.csv", "item,quantity,unit\n{rows.basket.join("\n")}")
  io.save("measures.csv", "item,measure,market,size\n{rows.measures.join("\n")}")
  io.save("rates.csv", "currency,from,rate\nUSD,2020-01-01,1\n{rows.rates.join("\n")}")
}

fn port() -> net.Port { settings.port("PORT") else panic("PORT isn't set") }

// Returns once the server is listening.
pub fn start(take limits: List<exec.ResourceLimit> = []) -> exec.Child {
  program = Env.get("PROGRAM") else panic("PROGRAM isn't set")
  command = exec.any_program(program, ["--listen", "127.0.0.1:{port()}", "--tables", "."])
  tokens = exec.EnvVar { name: "STAFF_TOKENS", value: "ann:{token}" }
  options = exec.Start { output: :pipe, error: :inherit, settings: [tokens], limits }
  :started(server) = exec.start(command, options) else panic("the server didn't start")
  if Exec.stream(server, :output)?.next() is none { panic("the server didn't start") }
  server
}

pub fn connect() -> net.Conn { net.connect("127.0.0.1", port()) }

pub fn stop(take server: exec.Child) {
  // On Windows, :term is a kill.
  stopped = exec.stop(server, :term, 10s)
  if stopped is not :exited(0) and Process.system() is not :windows {
    panic("the server didn't stop cleanly")
  }
}
