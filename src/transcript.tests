// Lets a test talk to a rig as a caller would, with no server in between.
import ./commands
import ./hardware { Amounts, Hub }
import ./protocol
import ./rig { Rig }
import ./talker { Talker, tagged, untagged_lines }
import ./tokens { Run }

const run = Run { tag: "5e1f09c2" }
const root = Hub { ports: 4, budget: Amounts { power: 1000, bandwidth: 1000 } }

pub data Caller { rig: Rig, now: MonotonicTime = MonotonicTime.distant_past() }

pub fn Caller.new() -> Caller { Caller { rig: Rig(root) } }

pub Caller is Talker {
  fn send(edit self, line: Str) -> List<Text> {
    reply = @carry_out(tagged(line, run)) catch refusal { refusal.reply() }
    untagged_lines(reply, run)
  }
}

// Lets time pass, and returns the events that it brings.
pub fn Caller.pass_time(edit self, time: Duration) -> List<Text> {
  before = @rig.journal.last_stamp
  @now += time
  @rig.play_batch(@now)
  while @rig.is_behind(@now) { @rig.play_batch(@now) }

  @events_of("events s{before}")
}

fn Caller.carry_out(edit self, line: Str) -> Text {
  match protocol.parse(line, run) {
    :change(change) => commands.apply(edit @rig, change, run)
    :query(query) => commands.answer(@rig, query, run)
    :wait(_, _) => panic("only a server can wait")
  }
}

pub const hub = "hub ports=2 max-power=500 max-bandwidth=500"

// h1 is a hub at 1, with the hub h2 at 1.1 and the peripheral h3 at 1.2. The peripheral h4 is at
// 1.1.2, and h5 is at 2. Only the hubs are configured.
pub fn with_tree() -> Caller {
  var caller = Caller()
  caller.set_up(["plug 1 {hub}", "configure h1", "plug 1.1 {hub}", "configure h2"])
  caller.set_up(["plug 1.2 peripheral", "plug 1.1.2 peripheral", "plug 2 peripheral"])
  caller
}
