// A slow, plain rig, written from the protocol's description. It calls none of the real one's code.
// It keeps one record for each port, and goes over them all again after each change.

pub data Cost { power: Int, bandwidth: Int }

// A hub has a budget, and two ports.
pub data Gadget { needs: Cost, budget: Cost? = none }

pub type Switch = on | off
pub type BenchAction = unplug | short | repair | sleep | wake
pub type DriverAction = configure | unconfigure | suspend | resume | ping

data Socket {
  gadget: Gadget? = none,
  switch: Switch = :on,
  has_short: Bool = false,
  edges: List<Int> = [],          // the times at which its contact has yet to open or close
  flags: Map<Text, Int> = Map(),  // each with the turn in which it was last raised
  session: Session? = none,
}

data Session {
  handle: Int,
  is_configured: Bool = false,
  is_suspended: Bool = false,
  is_asleep: Bool = false,
}

data Job { id: Int, port: Text, bytes: Int, bits_sent: Int = 0 }

pub data Refused { reason: Text }

pub type PlainRig {
  pub turn: Int = 0,
  pub events: List<Text> = [],
  sockets: Map<Text, Socket>,
  root_budget: Cost = Cost { power: 1000, bandwidth: 1000 },
  handles: Int = 0,
  jobs: List<Job> = [],  // the transfers that haven't ended, oldest first
  pub readonly last_job: Int = 0,
  now_ms: Int = 0,
}

pub fn PlainRig.new() -> PlainRig {
  PlainRig { sockets: Map.of(["1", "2", "3", "4"], port => ("{port}", Socket {})) }
}

pub fn PlainRig.ports(self) -> List<Text> { @sockets.keys().sorted() }

pub fn PlainRig.handle_at(self, port: Str) -> Int? { @sockets.get(port)?.session?.handle }

fn is_under(port: Str, hub: Str) -> Bool { hub == "root" or port.starts_with("{hub}.") }

fn PlainRig.socket(edit self, port: Str) -> edit Socket fails Refused {
  @sockets.get(port) else fail Refused { reason: "no-such-port" }
}

fn PlainRig.note(edit self, what: Str, port: Str, flag: Str, handle: Int? = none) {
  @events.push(if handle is some(number) { "{what} {port} h{number}" } else { "{what} {port}" })
  @sockets[port].flags[flag] = @turn
}

fn PlainRig.update(edit self) {
  for port in @ports() {
    (hub, number) = port.cut_last('.')
    is_fed = number is none or @sockets[hub].session?.is_configured == true
    if is_fed and @sockets[port].switch is :on and @sockets[port].has_short {
      @sockets[port].switch = :off
      @note("tripped", port, "overcurrent")
    }

    socket = @sockets[port]
    is_there =
      is_fed and socket.switch is :on and socket.gadget is not none and socket.edges.size % 2 == 0
    if is_there and socket.session is none {
      @handles += 1
      @sockets[port].session = Session { handle: @handles }
      @note("appeared", port, "connection", @handles)
    } else if not is_there and socket.session is some(session) {
      @end_jobs("aborted", port)
      @sockets[port].session = none
      @note("vanished", port, "connection", session.handle)
    }
  }
}

pub fn PlainRig.plug(edit self, port: Str, gadget: Gadget) {
  if @socket(port).gadget is not none { fail Refused { reason: "occupied" } }
  @sockets[port].gadget = gadget
  if gadget.budget is not none {
    for number in 1..=2 { @sockets["{port}.{number}"] = Socket {} }
  }

  @note("plugged", port, "connection")
  @update()
}

pub fn PlainRig.switch(edit self, port: Str, to: Switch) {
  @socket(port).switch = to
  @update()
}

pub fn PlainRig.bounce(edit self, port: Str, count: Int, gap_ms: Int) {
  if @socket(port).gadget is none { fail Refused { reason: "empty" } }
  @sockets[port].edges = List.filled_by(2 * count - 1, at => @now_ms + (at + 1) * gap_ms)
  @update()
}

pub fn PlainRig.tick(edit self) {
  @now_ms += 1
  for at in 0..@jobs.size {
    if @state(@jobs[at]) == "moving" { @jobs[at].bits_sent += @bandwidth(@jobs[at].port) }
  }

  for job in @jobs.filter(job => job.bits_sent >= 8 * job.bytes) { @end_job("completed", job) }

  for port in @ports() {
    if @sockets[port].edges.first() == @now_ms {
      _ = @sockets[port].edges.remove(0)
      @update()
    }
  }
}

pub fn PlainRig.clear(edit self, port: Str, polled_in_turn: Int, named: [Text]) {
  @socket(port).flags.retain((flag, turn) => {
    turn > polled_in_turn or not (named.is_empty() or named.has(flag))
  })
}

pub fn PlainRig.at_bench(edit self, action: BenchAction, port: Str) {
  socket = copy @socket(port)
  match action {
    :unplug => {
      if socket.gadget is none { fail Refused { reason: "empty" } }
      @sockets[port].gadget = none
      @sockets[port].edges = []
      @update()
      @sockets.retain((other, _) => not is_under(other, port))
      @note("unplugged", port, "connection")
    }
    :short | :repair => @sockets[port].has_short = action is :short
    :sleep | :wake => {
      if socket.session is none or socket.gadget?.budget is not none {
        fail Refused { reason: "no-peripheral" }
      }

      for other in @ports() {
        if action is :wake and (other == port or is_under(port, other)) {
          @set_suspended(other, false)
        }
      }

      @set_asleep(port, action is :sleep)
    }
  }

  @update()
}

fn PlainRig.port_of(self, handle: Int) -> Text {
  @ports().first_where(port => @handle_at(port) == handle) else fail Refused { reason: "gone" }
}

pub fn PlainRig.as_driver(edit self, action: DriverAction, handle: Int) {
  port = @port_of(handle)
  session = copy @session(port)
  if @is_under_suspended_hub(port) { fail Refused { reason: "suspended" } }
  if action is :configure | :unconfigure | :ping {
    if session.is_suspended { fail Refused { reason: "suspended" } }
    if session.is_asleep { fail Refused { reason: "asleep" } }
  }

  match action {
    :configure => @configure(port)
    :unconfigure => {
      @end_jobs("cancelled", port)
      @session(port).is_configured = false
    }
    :suspend => @set_suspended(port, true)
    :resume => {
      @set_suspended(port, false)
      @set_asleep(port, false)
    }
    :ping => {}
  }

  @update()
}

// Tries it, and takes it back if any hub at all is then overdrawn.
fn PlainRig.configure(edit self, port: Str) {
  @session(port).is_configured = true
  if @overdraft() is some(reason) {
    @session(port).is_configured = false
    fail Refused { reason }
  }
}

// This too is taken back if any hub is then overdrawn.
pub fn PlainRig.limit(edit self, hub: Str, power: Int?, bandwidth: Int?) {
  was = copy @budget(hub)
  if power is some(most) { @budget(hub).power = most }
  if bandwidth is some(most) { @budget(hub).bandwidth = most }
  if @overdraft() is some(reason) {
    @budget(hub) = was
    fail Refused { reason }
  }
}

fn PlainRig.budget(edit self, hub: Str) -> edit Cost fails Refused {
  if hub == "root" { return @root_budget }
  edit gadget = @socket(hub).gadget else fail Refused { reason: "empty" }
  gadget.budget else fail Refused { reason: "no-hub" }
}

fn PlainRig.overdraft(self) -> Text? {
  for (hub, budget) in @hubs().reversed() {
    used = @used(hub)
    if used.power > budget.power { return "over-budget {hub} power" }
    if used.bandwidth > budget.bandwidth { return "over-budget {hub} bandwidth" }
  }

  none
}

pub fn PlainRig.transfer(edit self, handle: Int, bytes: Int) {
  @as_driver(:ping, handle)
  port = @port_of(handle)
  if @sockets[port].gadget?.budget is not none { fail Refused { reason: "no-peripheral" } }
  if not @session(port).is_configured { fail Refused { reason: "unconfigured" } }
  if @bandwidth(port) == 0 { fail Refused { reason: "no-bandwidth" } }
  if @jobs.count(job => job.port == port) == 8 { fail Refused { reason: "queue-full" } }

  @last_job += 1
  @jobs.push(Job { id: @last_job, port, bytes })
}

pub fn PlainRig.cancel(edit self, id: Int) {
  job = copy (@jobs.first_where(job => job.id == id) else fail Refused { reason: "gone" })
  @end_job("cancelled", job)
}

fn PlainRig.end_jobs(edit self, how: Str, port: Str) {
  for job in @jobs.filter(job => job.port == port) { @end_job(how, job) }
}

fn PlainRig.end_job(edit self, how: Str, job: Job) {
  moved = if how == "completed" { job.bytes } else { job.bits_sent / 8 }
  @events.push("{how} {@owner(job)} t{job.id} moved={moved}")
  @sockets[job.port].flags["transfer"] = @turn
  @jobs.retain(other => other.id != job.id)
}

fn PlainRig.owner(self, job: Job) -> Text {
  "{job.port} h{@handle_at(job.port) else panic("a transfer outlived its device")}"
}

fn PlainRig.bandwidth(self, port: Str) -> Int { @sockets[port].gadget?.needs.bandwidth else 0 }

fn PlainRig.state(self, job: Job) -> Literal {
  if @jobs.any(other => other.port == job.port and other.id < job.id) { return "waiting" }
  session = @sockets[job.port].session
  is_stopped = session?.is_asleep == true or session?.is_suspended == true
  if is_stopped or @is_under_suspended_hub(job.port) { "paused" } else { "moving" }
}

pub fn PlainRig.transfer_lines(self) -> List<Text> {
  @jobs.map(
    job => "transfer t{job.id} {@owner(job)} state={@state(job)} moved={job.bits_sent / 8}/{job.bytes}"
  )
}

fn PlainRig.session(edit self, port: Str) -> edit Session {
  @sockets[port].session else panic("there's no device at {port}")
}

fn PlainRig.set_suspended(edit self, port: Str, to: Bool) {
  if @session(port).is_suspended == to { return }
  @session(port).is_suspended = to
  @note(if to { "suspended" } else { "resumed" }, port, "suspend", @handle_at(port))
}

fn PlainRig.set_asleep(edit self, port: Str, to: Bool) {
  if @session(port).is_asleep == to { return }
  @session(port).is_asleep = to
  @note(if to { "slept" } else { "woke" }, port, "sleep", @handle_at(port))
}

fn PlainRig.is_under_suspended_hub(self, port: Str) -> Bool {
  @sockets.any((hub, socket) => is_under(port, hub) and socket.session?.is_suspended == true)
}

fn PlainRig.hubs(self) -> List<(Text, Cost)> {
  var hubs: List<(Text, Cost)> = [("root", @root_budget)]
  for port in @ports() {
    if @handle_at(port) is not none and @sockets[port].gadget?.budget is some(budget) {
      hubs.push((port, budget))
    }
  }

  hubs
}

fn PlainRig.used(self, hub: Str) -> Cost {
  var used = Cost { power: 0, bandwidth: 0 }
  for port, socket in @sockets {
    if is_under(port, hub)
        and socket.session?.is_configured == true
        and socket.gadget is some(gadget) {
      used.power += gadget.needs.power
      used.bandwidth += gadget.needs.bandwidth
    }
  }

  used
}

pub fn PlainRig.budget_lines(self) -> List<Text> {
  @hubs().map(((hub, budget)) => {
    used = @used(hub)
    "hub {hub} power={used.power}/{budget.power} bandwidth={used.bandwidth}/{budget.bandwidth}"
  })
}

// Returns what a poll should say. The stamp is passed in, since the plain rig's events are in no
// particular order.
pub fn PlainRig.port_line(self, port: Str, stamp: Int) -> Text {
  socket = @sockets[port]
  flags = ["connection", "overcurrent", "suspend", "sleep", "transfer"].filter(
    flag => socket.flags.has(flag)
  )
  var line = "port {port} stamp=s{stamp}"
  line.add(" flags={if flags.is_empty() { "none" } else { flags.join(",") }}")
  line.add(" switch={socket.switch.name} short={say(socket.has_short)}")

  gadget = socket.gadget else return "{line} plugged=none"
  line.add(if gadget.budget is none { " plugged=peripheral" } else { " plugged=hub" })

  session = socket.session else return line
  line.add(
    " handle=h{session.handle} power={gadget.needs.power} bandwidth={gadget.needs.bandwidth}"
  )
  if gadget.budget is not none { line.add(" ports=2") }
  is_only_above = not session.is_suspended and @is_under_suspended_hub(port)
  suspended = if is_only_above { "above" } else { say(session.is_suspended) }
  "{line} configured={say(session.is_configured)} suspended={suspended} asleep={say(session.is_asleep)}"
}

fn say(is_so: Bool) -> Str {
  if is_so { "yes" } else { "no" }
}
