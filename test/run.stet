// Tries the built server over real sockets.
import exec
import net
import tasks
import unix
import ./harness

fn main() {
  command = harness.server_command()
  server = harness.start(command)

  :started(second) = exec.start(command, exec.Start {}) else panic("a second server didn't start")
  if tasks.limit_waits(30s, () => exec.wait_for_end(second)) is not :exited(1) {
    panic("a taken port should give the exit code 1")
  }

  var clients = List<net.Conn>(), winners = 0, stamp = ""
  for _ in 0..100 { clients.push(harness.connect()) }
  for client in clients { client.add("plug 1 peripheral\n".bytes) }
  for client in clients {
    reply = client.next() else panic("no reply")
    if reply.ends_with("ok\n") {
      winners += 1
      stamp = reply.utf8_lossy().lines()[1].words().list()[1]
    }
  }

  if winners != 1 { panic("{winners} callers got the same port") }

  // A caller who has closed its sending side is still answered, while the rest wait on.
  for client in clients[1..] { client.add("wait {stamp} 60000\n".bytes) }
  clients[0].add("wait {stamp} 200\n".bytes)
  Net.shutdown(clients[0])
  if clients[0].next()?.utf8_lossy() != "ok\n" {
    panic("a half-closed caller's wait wasn't answered")
  }

  // On Windows, :term is a kill.
  stopped = exec.stop(server, :term, 10s)
  if stopped is not :exited(0) and Process.system() is not :windows {
    panic("the server didn't stop cleanly")
  }
}
