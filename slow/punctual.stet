// Checks that long waits end on time by the real clock. It needs a quiet machine, and takes two
// minutes:
//
//     stet build && PROGRAM=tmp/main PORT=7601 stet run slow/punctual.stet
import exec
import server/listener
import /test/harness { demand, word }

const max_lateness = 5ms

fn check_time(what: Str, started: MonotonicTime, expected: Duration) {
  lateness = Clock.monotonic() - started - expected
  Log.line("{what} was {lateness} late")
  if not (0s <= lateness <= max_lateness) { panic("{what} wasn't on time") }
}

fn try_long_waits(edit connection: listener.Connection) {
  appeared = demand(edit connection, "plug 1 peripheral bandwidth=8", 2)[1]
  handle = word(appeared, 4)
  _ = demand(edit connection, "configure {handle}", 0)

  var started = Clock.monotonic()
  _ = demand(edit connection, "transfer {handle} 55000", 1)
  ended = demand(edit connection, "wait {word(appeared, 1)} 60000", 1)[0]
  if word(ended, 2) != "completed" { panic("the transfer didn't complete") }
  check_time("the completion", started, 55s)

  started = Clock.monotonic()
  _ = demand(edit connection, "wait {word(ended, 1)} 60000", 0)
  check_time("the timeout", started, 60s)
}

fn main() {
  server = harness.start(harness.server_command())
  socket = harness.connect()
  var connection = listener.wrap_outgoing(socket.id(), 70s)
  try_long_waits(edit connection)
  _ = exec.stop(server, :term, 10s)
}
