// Lets a test talk to a rig as a caller would, with no server in between.
import ./commands
import ./hardware { Amounts, Hub }
import ./protocol
import ./rig { Rig }
import ./tokens { Run }

const run = Run { tag: "5e1f09c2" }
const root = Hub { ports: 4, budget: Amounts { power: 1000, bandwidth: 1000 } }

pub data Caller { rig: Rig, now: MonotonicTime = MonotonicTime.distant_past() }

pub fn Caller.new() -> Caller { Caller { rig: Rig(root) } }

// Returns the lines of the reply. Tokens are written without the run's tag, both here and in
// `line`, as in `h1` and `s1`.
pub fn Caller.send(edit self, line: Str) -> List<Text> {
  tagged = line.words().map(word => if is_token(word) { "{word}-{run.tag}" } else { "{word}" })
  reply = @carry_out(tagged.join(" ")) catch refusal { refusal.reply() }
  reply.replace("-{run.tag}", "").lines().map(reply_line => "{reply_line}")
}

// Sends a line that has to succeed, and returns its events without their stamps.
pub fn Caller.events_of(edit self, line: Str) -> List<Text> {
  reply = @send(line)
  if reply.last() != "ok" { panic("`{line}` was refused") }
  reply[..reply.size - 1].map(event => event.words().list()[2..].join(" "))
}

// Polls a port, and returns the values of the named fields, with `-` for one that's missing.
pub fn Caller.fields(edit self, port: Str, names: Str) -> Text {
  words = @send("poll {port}")[0].words().map(word => "{word}")
  names.words()
    .map(name => words.filter_map(word => word.strip_prefix("{name}=")).first() else "-")
    .join(" ")
}

// Sends lines that all have to succeed.
pub fn Caller.set_up(edit self, lines: [Str]) {
  for line in lines {
    if @send(line).last() != "ok" { panic("`{line}` was refused") }
  }
}

// Lets time pass, and returns the events that it brings.
pub fn Caller.wait(edit self, time: Duration) -> List<Text> {
  before = @rig.journal.last_stamp
  @now += time
  @rig.catch_up(@now)
  while @rig.is_behind(@now) { @rig.catch_up(@now) }

  @events_of("events s{before}")
}

fn Caller.carry_out(edit self, line: Str) -> Text {
  match protocol.parse(line, run) {
    :change(change) => commands.apply(edit @rig, change, run)
    :query(query) => commands.answer(@rig, query, run)
    :wait(_, _) => panic("only a server can wait")
  }
}

pub fn is_token(word: Str) -> Bool {
  word.size > 1 and word[0] is 'h' | 's' | 't' and word[1].is_digit()
}
