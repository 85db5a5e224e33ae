// Gives the same commands to the real rig and the plain one, and compares them after each.
import random
import ./model { BenchAction, Cost, DriverAction, Gadget, PlainRig, Refused, Switch }
import ./talker { Talker }
import ./transcript { Caller }

data Pair {
  real: Caller = Caller(),
  plain: PlainRig = PlainRig(),
  // each port's last polled stamp, and the turn of that poll
  polls: Map<Text, (Text, Int)> = Map(),
  heard: List<Text> = [],          // the line that `events` should give for each event so far
  stamps: Map<Text, Int> = Map(),  // the latest of those at each port
}

const flag_names: List<Text> = ["connection", "overcurrent", "suspend", "sleep", "transfer"]

fn Pair.send(edit self, line: Str, mirror: fn(edit PlainRig) fails Refused) {
  mirror(edit @plain) catch refused {
    expect @real.send(line) == ["err {refused.reason}"]
    return
  }

  @compare_events(@real.events_of(line))
}

fn Pair.compare_events(edit self, events: [Text]) {
  expected = replace(edit @plain.events, [])
  expect events.sorted() == expected.sorted()

  // The plain rig has the completions in order, and each device's own events.
  for word in events.filter_map(event => event.words().get(2)) + ["completed"] {
    expect events.filter(event => event.words().has(word))
      == expected.filter(event => event.words().has(word))
  }

  // Nothing is heard of a hub's children once it has vanished.
  for at, event in events {
    ["vanished", hub, _] = event.words().list() else continue
    expect not events[at..].any(later => later.starts_with("vanished {hub}."))
  }

  for event in events {
    [what, port, ..] = event.words().list() else panic("an event names its port")
    @heard.push("event s{@heard.size + 1} {event}")
    @stamps[port] = @heard.size
    if what == "unplugged" {
      @stamps.retain((other, _) => not other.starts_with("{port}."))
    }
  }
}

fn Pair.compare_state(edit self) {
  lines = @plain.ports().map(port => @plain.port_line(port, @stamps.get(port) else 0))
  expect @real.send("poll") == lines + ["ok"]
  expect @real.send("changes") == lines.filter(line => not line.contains("flags=none")) + ["ok"]
  expect @real.send("budgets") == @plain.budget_lines() + ["ok"]
  expect @real.send("transfers") == @plain.transfer_lines() + ["ok"]
}

fn draw_cost(edit rng: random.Rng, unit: Int) -> Cost {
  Cost { power: unit * rng.below(5), bandwidth: unit * rng.below(5) }
}

fn Pair.plug(edit self, port: Str, edit rng: random.Rng) {
  var gadget = Gadget { needs: draw_cost(edit rng, 100) }
  var line = "plug {port} peripheral"
  if rng.below(2) == 0 {
    budget = draw_cost(edit rng, 300)
    gadget = Gadget { needs: draw_cost(edit rng, 25), budget }
    line = "plug {port} hub ports=2 max-power={budget.power} max-bandwidth={budget.bandwidth}"
  }

  line.add(" power={gadget.needs.power} bandwidth={gadget.needs.bandwidth}")
  @send(line, plain => plain.plug(port, gadget))
}

fn Pair.limit(edit self, port: Str, edit rng: random.Rng) {
  hub = if rng.below(4) == 0 { "root" } else { port }
  most = draw_cost(edit rng, 400)
  settings = rng.below(3)
  power: Int? = if settings == 0 { none } else { most.power }
  bandwidth: Int? = if settings == 1 { none } else { most.bandwidth }

  var line = "limit {hub}"
  if power is some(amount) { line.add(" max-power={amount}") }
  if bandwidth is some(amount) { line.add(" max-bandwidth={amount}") }
  @send(line, plain => plain.limit(hub, power, bandwidth))
}

fn Pair.transfer(edit self, handle: Int, bytes: Int) {
  reply = @real.send("transfer h{handle} {bytes}")
  @plain.transfer(handle, bytes) catch refused {
    expect reply == ["err {refused.reason}"]
    return
  }

  expect reply == ["queued t{@plain.last_job}", "ok"]
}

// Building up is likelier than tearing down, so that the trees get deep.
fn Pair.take_turn(edit self, edit rng: random.Rng) {
  @plain.turn += 1
  ports = @plain.ports() + ["1.2"]
  port = ports[rng.below(ports.size)]
  handle = (@plain.handle_at(port) else rng.below(20))
  match rng.below(35) {
    0..=4 => @plug(port, edit rng)
    5..=10 => @send("configure h{handle}", plain => plain.as_driver(:configure, handle))
    11..=13 => {
      action = DriverAction.all[rng.below(DriverAction.all.size)]
      @send("{action.name} h{handle}", plain => plain.as_driver(action, handle))
    }
    14..=16 => {
      action = BenchAction.all[rng.below(BenchAction.all.size)]
      @send("{action.name} {port}", plain => plain.at_bench(action, port))
    }
    17 | 18 => {
      to: Switch = if rng.below(4) == 0 { :off } else { :on }
      @send("switch {port} {to.name}", plain => plain.switch(port, to))
    }
    19 => {
      (count, gap_ms) = (1 + rng.below(3), 1 + rng.below(3))
      @send("bounce {port} {count} {gap_ms}", plain => plain.bounce(port, count, gap_ms))
    }
    20 | 21 => {
      ms = rng.below(8)
      for _ in 0..ms { @plain.tick() }
      @compare_events(@real.pass_time(Duration.from_ms(ms)))
    }
    22..=28 => {
      for _ in 0..=rng.below(4) {
        @transfer(handle, 1 + rng.below(if rng.below(4) == 0 { 5000 } else { 100 }))
      }
    }
    29 => {
      id = max(@plain.last_job + 1 - rng.below(8), 0)
      @send("cancel t{id}", plain => plain.cancel(id))
    }
    30..=32 => @limit(port, edit rng)
    else => @poll_or_clear(port, edit rng)
  }
}

// Other turns come between a poll and its clear.
fn Pair.poll_or_clear(edit self, port: Str, edit rng: random.Rng) {
  if @polls.swap_remove(port) is some((stamp, turn)) {
    named = List.filled_by(rng.below(4), _ => flag_names[rng.below(flag_names.size)])
    @send("clear {port} {stamp} {named.join(" ")}", plain => plain.clear(port, turn, named))
  } else if @plain.ports().has(port) {
    @polls[port] = (@real.fields(port, "stamp"), @plain.turn)
  }
}

test "the rig agrees with the plain one" {
  set_time_limit(120s)
  var rng = random.new(each(0..60)), pair = Pair {}
  for _ in 0..600 {
    pair.take_turn(edit rng)
    pair.compare_state()
  }

  expect pair.real.send("events") == pair.heard + ["ok"]
}
