// Lets a test talk to the real main on a simulated network and clock, where a wait costs nothing
// and a race can be repeated.
import tasks
import server/scenarios {
  Checkpoint, checkpoint, close, send_sigterm, write_bytes, write_bytes_until,
}
import ./main
import ./talker { Talker, is_token, tagged, untagged_lines }
import ./tokens { Run }

// A scene listens on for this long after any reply, even a poll's. So that much time passes between
// two sends.
pub const linger = 150ms

pub fn with_server(options: [Str] = [], scene: fn()) {
  listen: List<Str> = ["--listen", "127.0.0.1:8090"]
  scenarios.run(main.main, settings: listen + options, scene)
}

// A caller with a connection of its own, which opens at its first write.
pub type Client { name: Text, run: Run, pub readonly is_closed: Bool = false }

// This learns the run's tag on another connection, so that a test can choose a caller's first
// bytes.
pub fn Client.new(name: Str) -> Client {
  polled = write_bytes("tag", "poll 1\n", 1s).body
  close("tag")
  tag = polled.cut('-').1 else panic("a port's line has a stamp")
  Client { name, run: Run { tag: tag.cut(' ').0 } }
}

// Returns the lines that have come by the time of that many replies, a close or the timeout.
fn Client.exchange(edit self, text: Str, reply_count: Int, timeout: Duration) -> List<Text> {
  request = text.split('\n').map(line => tagged(line, @run)).join("\n")
  replies = write_bytes_until(@name, request, timeout, so_far => {
    so_far.body.lines().count(line => ends_reply(line)) >= reply_count
  })

  @is_closed = replies.is_closed()
  received = replies.bytes().utf8_lossy()
  expect is_well_formed(received, @run)
  untagged_lines(received, @run)
}

fn ends_reply(line: Str) -> Bool { line == "ok" or line.starts_with("err ") }

// Checks what `untagged_lines` hides: each line ends with just a newline, and each token has the
// tag.
fn is_well_formed(received: Str, run: Run) -> Bool {
  spaced = received.replace("=", " ")
  received.lines().map(line => "{line}\n").join("") == received
    and spaced.words().all(word => not is_token(word) or word.ends_with("-{run.tag}"))
}

// Adds no newline. Returns no lines if the reply takes over a second.
pub fn Client.write(edit self, text: Str) -> List<Text> { @exchange(text, 1, 1s) }

pub Client is Talker {
  fn send(edit self, line: Str) -> List<Text> { @write("{line}\n") }
}

// Returns the lines of all the replies, apart from each `ok`. The commands follow each other at the
// same instant, so a `wait` that times out puts an exact time between two of them.
pub fn Client.send_together(edit self, lines: [Str]) -> List<Text> {
  replies = @exchange(lines.join("\n") + "\n", lines.size, 70s)
  expect replies.count(line => ends_reply(line)) == lines.size
  replies.filter(line => line != "ok")
}

// Returns the lines that come within `timeout`, without sending anything.
pub fn Client.receive(edit self, timeout: Duration) -> List<Text> { @exchange("", 1, timeout) }

// Checks that the latest reply was sent `time` after `since`. Transit adds a millisecond or two,
// and can add another if the replies came in several pieces.
pub fn expect_took(since: Checkpoint, time: Duration, max_transit: Duration = 2ms) {
  transit = Duration.from_ms(checkpoint().at - since.at) - linger - time
  expect 1ms <= transit <= max_transit
}

// Sends each line from a new caller, all at once, and returns their replies. The test is repeated
// with the callers in different orders.
pub fn race(lines: [Str]) -> List<List<Text>> {
  clients = List.filled_by(lines.size, at => Client("racer {at}"))
  simulate(only: [], () => tasks.map_index(lines.size, at => {
    var client = copy clients[at]
    client.send(lines[at])
  }))
}

pub fn expect_prompt_shutdown() {
  since = checkpoint()
  send_sigterm()
  expect since.exit_codes() == [0]
  expect checkpoint().at - since.at < 1000
}
