// Checks that long waits end on time by the real clock. It needs a quiet machine, and takes two
// minutes:
//
//     stet build && PROGRAM=tmp/main PORT=7601 stet run slow/punctual.stet
import exec
import net
import settings
import server/listener

const max_lateness = 5ms

// Returns the first line of a reply that has to succeed.
fn send(edit connection: listener.Connection, line: Str) -> Text {
  connection.send("{line}\n")
  first = connection.read_line(1000).utf8_lossy()
  if first.starts_with("err ") { panic("`{line}` gave `{first}`") }
  if first != "ok" {
    while connection.read_line(1000) != "ok" {}
  }

  first
}

fn check_time(what: Str, started: MonotonicTime, expected: Duration) {
  lateness = Clock.monotonic() - started - expected
  Log.line("{what} was {lateness} late")
  if not (0s <= lateness <= max_lateness) { panic("{what} wasn't on time") }
}

fn try_long_waits(edit connection: listener.Connection) {
  tag = send(edit connection, "plug 1 peripheral bandwidth=8")
    .trim_prefix("event s1")
    .first_bytes(9)
  _ = send(edit connection, "configure h1{tag}")

  var started = Clock.monotonic()
  _ = send(edit connection, "transfer h1{tag} 55000")
  if not send(edit connection, "wait s2{tag} 60000").contains("completed") {
    panic("the transfer didn't complete")
  }

  check_time("the completion", started, 55s)

  started = Clock.monotonic()
  if send(edit connection, "wait s3{tag} 60000") != "ok" { panic("the wait didn't time out") }
  check_time("the timeout", started, 60s)
}

fn main() {
  program = Env.get("PROGRAM") else panic("PROGRAM isn't set")
  port = settings.port("PORT") else panic("PORT isn't set")
  command = exec.any_program(program, ["--listen", "127.0.0.1:{port}"])
  :started(server) = exec.start(command, exec.Start { output: :pipe, error: :inherit })
    else panic("the server didn't start")
  if Exec.stream(server, :output)?.next() is none { panic("the server didn't start") }

  socket = net.connect("127.0.0.1", port)
  var connection = listener.wrap_outgoing(socket.id(), 70s)
  try_long_waits(edit connection)
  _ = exec.stop(server, :term, 10s)
}
