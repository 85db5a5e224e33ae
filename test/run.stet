// Tries the built server over real sockets.
import exec
import net
import tasks
import unix
import ./harness

// A scene can't close just its sending side, so this is tried here.
fn try_unfinished_line() {
  caller = harness.connect()
  caller.add("poll 9\nplug 3 peripheral".bytes)
  Net.shutdown(caller)
  if caller.next()?.utf8_lossy() != "err no-such-port\n" or caller.next() is not none {
    panic("just the line with a newline should be answered")
  }

  other = harness.connect()
  other.add("poll 3\n".bytes)
  polled = other.next() else panic("no reply")
  if not (polled.contains(" stamp=s0-") and polled.contains(" plugged=none")) {
    panic("a last line with no newline was carried out")
  }
}

fn main() {
  command = harness.server_command()
  server = harness.start(command)

  :started(second) = exec.start(command, exec.Start {}) else panic("a second server didn't start")
  if tasks.limit_waits(30s, () => exec.wait_for_end(second)) is not :exited(1) {
    panic("a taken port should give the exit code 1")
  }

  try_unfinished_line()

  var clients = List<net.Conn>(), winners = 0, stamp = ""
  for _ in 0..100 { clients.push(harness.connect()) }
  for client in clients { client.add("plug 1 peripheral\n".bytes) }
  for client in clients {
    reply = client.next() else panic("no reply")
    if reply.ends_with("ok\n") {
      winners += 1
      stamp = reply.utf8_lossy().lines()[1].words().list()[1]
    }
  }

  if winners != 1 { panic("{winners} callers got the same port") }

  // A caller who has closed its sending side is still answered, while the rest wait on.
  for client in clients[1..] { client.add("wait {stamp} 60000\n".bytes) }
  clients[0].add("wait {stamp} 200\n".bytes)
  Net.shutdown(clients[0])
  if clients[0].next()?.utf8_lossy() != "ok\n" {
    panic("a half-closed caller's wait wasn't answered")
  }

  // On Windows, :term is a kill.
  stopped = exec.stop(server, :term, 10s)
  if stopped is not :exited(0) and Process.system() is not :windows {
    panic("the server didn't stop cleanly")
  }
}
