// What a test can say to a rig, either directly (transcript.tests) or through a simulated server
// (scene.tests). Tokens are written without the run's tag, as in `h1` and `s1`.
import ./tokens { Run }

pub trait Talker {
  // Returns the lines of the reply.
  send(edit self, line: Str) -> List<Text>
}

// Sends lines that all have to succeed.
pub fn Talker.set_up(edit self, lines: [Str]) {
  for line in lines {
    if @send(line).last() != "ok" { panic("`{line}` was refused") }
  }
}

// Sends a line that has to succeed, and returns its events without their stamps.
pub fn Talker.events_of(edit self, line: Str) -> List<Text> {
  reply = @send(line)
  if reply.last() != "ok" { panic("`{line}` was refused") }
  reply[..reply.size - 1].map(event => event.words().list()[2..].join(" "))
}

// Polls a port, and returns the values of the named fields, with `-` for one that's missing.
pub fn Talker.fields(edit self, port: Str, names: Str) -> Text {
  words = @send("poll {port}")[0].words().map(word => "{word}")
  names.words()
    .map(name => words.filter_map(word => word.strip_prefix("{name}=")).first() else "-")
    .join(" ")
}

pub fn tagged(line: Str, run: Run) -> Text {
  line.split(' ').map(word => if is_token(word) { "{word}-{run.tag}" } else { "{word}" }).join(" ")
}

pub fn untagged_lines(reply: Str, run: Run) -> List<Text> {
  reply.replace("-{run.tag}", "").lines().map(line => "{line}")
}

pub fn is_token(word: Str) -> Bool {
  word.size > 1 and word[0] is 'h' | 's' | 't' and word[1].is_digit()
}
