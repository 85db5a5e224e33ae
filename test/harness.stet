// Starts the built server for a script, and talks to it. The server's path is in PROGRAM, and PORT
// is a free port.
import exec
import net
import settings
import server/listener

const host = "127.0.0.1"

pub fn port() -> net.Port { settings.port("PORT") else panic("PORT isn't set") }

pub fn address() -> Text { "{host}:{port()}" }

pub fn server_command(options: [Text] = []) -> exec.Command {
  program = Env.get("PROGRAM") else panic("PROGRAM isn't set")
  exec.any_program(program, ["--listen", address()] + options)
}

// Returns once the server is listening. It's killed when the result is dropped.
pub fn start(command: exec.Command) -> exec.Child {
  :started(server) = exec.start(command, exec.Start { output: :pipe, error: :inherit })
    else panic("the server didn't start")
  if Exec.stream(server, :output)?.next() is none { panic("the server didn't start") }
  server
}

pub fn connect() -> net.Conn { net.connect(host, port()) }

// Returns the lines of the reply, including its last.
pub fn send(edit connection: listener.Connection, line: Str) -> List<Text> {
  connection.send("{line}\n")
  var reply = List<Text>()
  loop {
    reply.push(connection.read_line(1000).utf8_lossy())
    if reply[reply.size - 1].words().first() is some("ok" | "err") { return reply }
  }
}

// Sends a line that has to succeed with this many lines before its `ok`.
pub fn demand(edit connection: listener.Connection, line: Str, size: Int) -> List<Text> {
  reply = send(edit connection, line)
  if reply.last() != "ok" or reply.size != size + 1 {
    panic("`{line}` gave {reply.size} lines, ending with {reply.last_items(1)}")
  }

  reply
}

pub fn word(line: Str, at: Int) -> Text { line.words().get(at) else panic("`{line}` is too short") }
