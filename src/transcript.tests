// Lets a test talk to a rig as a caller would, with no server in between.
import ./commands
import ./hardware { Amounts, Hub }
import ./protocol
import ./rig { Rig }
import ./talker { Talker, tagged, untagged_lines }
import ./tokens { Run }

const run = Run { tag: "5e1f09c2" }
const root = Hub { ports: 4, budget: Amounts { power: 1000, bandwidth: 1000 } }

pub data Caller { rig: Rig, now: MonotonicTime = MonotonicTime.distant_past() }

pub fn Caller.new() -> Caller { Caller { rig: Rig(root) } }

pub Caller is Talker {
  fn send(edit self, line: Str) -> List<Text> {
    reply = @carry_out(tagged(line, run)) catch refusal { refusal.reply() }
    untagged_lines(reply, run)
  }
}

// Lets time pass, and returns the events that it brings.
pub fn Caller.wait(edit self, time: Duration) -> List<Text> {
  before = @rig.journal.last_stamp
  @now += time
  @rig.catch_up(@now)
  while @rig.is_behind(@now) { @rig.catch_up(@now) }

  @events_of("events s{before}")
}

fn Caller.carry_out(edit self, line: Str) -> Text {
  match protocol.parse(line, run) {
    :change(change) => commands.apply(edit @rig, change, run)
    :query(query) => commands.answer(@rig, query, run)
    :wait(_, _) => panic("only a server can wait")
  }
}
