// Connects more callers than the built server has room for.
import exec
import net
import ./harness

// The server has room for fewer callers than it may open files.
const max_files = 128

fn ask(caller: net.Conn) -> Text {
  caller.add("poll 9\n".bytes)
  (caller.next() else panic("a caller was dropped with no reply")).utf8_lossy()
}

fn main() {
  program = Env.get("PROGRAM") else panic("PROGRAM isn't set")
  line = `ulimit -n "$1" && exec "$0" --listen "$2"`
  arguments: List<Text> = ["-c", line, copy Str(program), "{max_files}", harness.address()]
  server = harness.start(exec.any_program("/bin/sh", arguments))

  var served = List<net.Conn>()
  loop {
    if served.size == max_files { panic("nobody was turned away") }
    caller = harness.connect()
    reply = ask(caller)
    if reply == "err server-full\n" {
      if caller.next() is not none { panic("a caller who was turned away got more") }
      break
    }

    if reply != "err no-such-port\n" { panic("a caller got `{reply}`") }
    served.push(caller)
  }

  if served.is_empty() { panic("everybody was turned away") }
  for caller in served {
    if ask(caller) != "err no-such-port\n" { panic("a caller lost its place") }
  }

  _ = exec.stop(server, :term, 10s)
}
