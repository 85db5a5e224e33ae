// Connects more callers than the built server has room for. Its path is in PROGRAM, and PORT is a
// free port.
import exec
import net
import settings
import tasks

// The server has room for fewer callers than it may open files.
const max_files = 128

fn ask(caller: net.Conn) -> Text {
  caller.add("poll 9\n".bytes)
  (caller.next() else panic("a caller was dropped with no reply")).utf8_lossy()
}

fn main() {
  program = Env.get("PROGRAM") else panic("PROGRAM isn't set")
  port = settings.port("PORT") else panic("PORT isn't set")
  line = `ulimit -n "$1" && exec "$0" --listen "$2"`
  command =
    exec.any_program("/bin/sh", ["-c", line, copy Str(program), "{max_files}", "127.0.0.1:{port}"])
  :started(server) = exec.start(command, exec.Start { output: :pipe, error: :inherit })
    else panic("the server didn't start")
  if Exec.stream(server, :output)?.next() is none { panic("the server didn't start") }

  var served = List<net.Conn>()
  loop {
    if served.size == max_files { panic("nobody was turned away") }
    caller = net.connect("127.0.0.1", port)
    reply = ask(caller)
    if reply == "err server-full\n" {
      if caller.next() is not none { panic("a caller who was turned away got more") }
      break
    }

    if reply != "err no-such-port\n" { panic("a caller got `{reply}`") }
    served.push(caller)
  }

  if served.is_empty() { panic("everybody was turned away") }
  for caller in served {
    if ask(caller) != "err no-such-port\n" { panic("a caller lost its place") }
  }

  _ = exec.stop(server, :term, 10s)
}
