// Carries out a request on the rig, and words the reply.
import ./bus { Bus, Device }
import ./hardware { Amounts }
import ./journal { Event, Flag, Journal, Stamp }
import ./paths { PortPath }
import ./protocol { Change, Query }
import ./refusal { Refusal }
import ./rig { Rig }
import ./tokens { Run }
import ./transfers { Progress, TransferId }

// The change happens at the time that the rig has caught up to. The reply lists the events that it
// caused, or names the transfer that it started.
pub fn apply(edit rig: Rig, change: Change, run: Run) -> Text {
  // **Old handles.** A handle is retired when its device vanishes, and is refused from then on.
  claim rig.bus.follows(old rig.bus)
  claim if change.handle() is some(handle) and (old rig.bus).is_retired(handle) {
    fails Refusal.gone
  }

  // From the caller's side: no change is made with a handle that an event has said has vanished.
  claim every event in old rig.journal.history {
    if event.happening is :vanished and change.handle() == event.handle { fails }
  }

  // **Events.** The reply has each event that the change added to the history, in order.
  claim (old rig.journal.history).is_prefix_of(rig.journal.history)
  claim if succeeds {
    if change is :transfer(_, _) {
      rig.journal.history == old rig.journal.history
        and result == queued_reply(rig.transfers.last_id, run)
    } else {
      is_listing(result, rig.journal, old rig.journal.last_stamp, run)
    }
  }

  // **Flags.** A plug or an unplug raises one. Only the two changes in `may_lower` undo that.
  claim if succeeds and change is :plug(path, _) | :unplug(path) {
    rig.journal.is_raised_since(old rig.journal.last_stamp, path, :connection)
  }

  claim every port: PortPath {
    every flag: Flag {
      if (old rig.journal).raised_at(port, flag) is some(was)
          and not may_lower(change, port, flag, was) {
        rig.journal.raised_at(port, flag) is some(stamp) and stamp >= was
      }
    }
  }

  // A port's stamp never goes back, so a change still shows after another caller's clear.
  claim every port: PortPath {
    (change is :unplug(hub) and paths.is_below(port, hub))
      or rig.journal.port_stamp(port) >= (old rig.journal).port_stamp(port)
  }

  // **Maximums.** A hub keeps them until a `limit` names it, or it's unplugged with its branch.
  claim if succeeds {
    every hub: PortPath {
      match change {
        :limit(path, limits) if path == hub => rig.has_set_limits(old rig, hub, limits)
        :unplug(path) if path.is_prefix_of(hub) => rig.budget_at(hub) is none
        else => rig.keeps_budget(old rig, hub)
      }
    }
  }

  // A `limit` disturbs no device or transfer, and has no event or flag.
  claim if change is :limit(_, _) {
    rig.has_same_devices(old rig)
      and identical(rig.transfers, old rig.transfers)
      and identical(rig.journal, old rig.journal)
  }

  // **Refusals.** If a change had more events than the journal keeps, its draft would be dropped.
  claim if fails and not fails Refusal.events_lost { identical(rig, old rig) }

  before = rig.journal.last_stamp
  match change {
    :plug(path, model) => rig.plug(path, model)
    :unplug(path) => rig.unplug(path)
    :switch(path, is_on) => rig.switch(path, is_on)
    :short(path) => rig.set_short(path, true)
    :repair(path) => rig.set_short(path, false)
    :bounce(path, count, gap_ms) => rig.bounce(path, count, gap_ms)
    :sleep(path) => rig.sleep(path)
    :wake(path) => rig.wake(path)
    :limit(path, limits) => rig.limit(path, limits)
    :configure(handle) => rig.configure(handle)
    :unconfigure(handle) => rig.unconfigure(handle)
    :suspend(handle) => rig.suspend(handle)
    :resume(handle) => rig.resume(handle)
    :clear(path, seen, flags) => rig.clear(path, seen, flags)
    :transfer(handle, bytes) => return queued_reply(rig.transfer(handle, bytes), run)
    :cancel(id) => rig.cancel(id)
  }

  event_lines(rig.journal.events_after(before), run) + "ok\n"
}

spec fn may_lower(change: Change, port: PortPath, flag: Flag, raised_at: Stamp) -> Bool {
  match change {
    :clear(path, seen, flags) => path == port and flags.has(flag) and seen >= raised_at
    :unplug(hub) => paths.is_below(port, hub)
    else => false
  }
}

pub fn answer(rig: Rig, query: Query, run: Run) -> Text {
  claim if query is :ping(handle) and rig.bus.is_retired(handle) { fails Refusal.gone }
  claim every event in rig.journal.history {
    if event.happening is :vanished and query is :ping(handle) and handle == event.handle { fails }
  }

  // A ping is answered just when the device is there, awake and not in a suspended branch.
  claim if query is :ping(handle) {
    succeeds == any device in rig.bus.devices {
      device.handle == handle and rig.bus.can_answer_spec(device.path)
    }
  }

  // `events` gives all that were asked for, as long as they're among the last 10,000.
  claim if query is :events(after) {
    since = after else max(rig.journal.history.size - 10_000, 0)
    succeeds == (0 <= rig.journal.history.size - since <= 10_000)
      and if succeeds { is_listing(result, rig.journal, since, run) }
  }

  claim if query is :transfers {
    succeeds and result == transfer_lines(rig.transfers.list(), run) + "ok\n"
  }

  lines = match query {
    :poll(path) => port_line(rig, path, rig.bus.device_at(path), run)
    :poll_all => port_lines(rig, rig.port_paths(), run)
    :changes => {
      port_lines(
        rig,
        rig.port_paths().filter(path => not rig.journal.flags_up(path).is_empty()),
        run,
      )
    }
    :budgets => budget_lines(rig.bus)
    :transfers => transfer_lines(rig.transfers.list(), run)
    :events(after) => event_lines(rig.journal.events_after(after else rig.journal.horizon()), run)
    :ping(handle) => {
      _ = rig.reach(handle)
      ""
    }
  }

  lines + "ok\n"
}

spec fn is_listing(reply: Str, journal: Journal, after: Stamp, run: Run) -> Bool {
  after <= journal.history.size and reply == event_lines(journal.history[after..], run) + "ok\n"
}

fn event_lines(events: [Event], run: Run) -> Text {
  claim result.bytes == events.flat_map(event => event_line(event, run).bytes)

  events.map(event => event_line(event, run)).join("")
}

fn event_line(event: Event, run: Run) -> Text {
  var line = "event {run.stamp_text(event.stamp)} {event.happening.name} {paths.text(event.path)}"
  if event.handle is some(handle) { line.add(" {run.handle_text(handle)}") }
  if event.ending is some(ending) {
    line.add(" {run.transfer_text(ending.id)} moved={ending.moved}")
  }

  line + "\n"
}

fn queued_reply(id: TransferId, run: Run) -> Text { "queued {run.transfer_text(id)}\nok\n" }

fn transfer_lines(listed: [Progress], run: Run) -> Text {
  listed.map(progress => transfer_line(progress, run)).join("")
}

fn transfer_line(progress: Progress, run: Run) -> Text {
  Progress { id, path, handle, state, moved, bytes } = progress
  names = "{run.transfer_text(id)} {paths.text(path)} {run.handle_text(handle)}"
  "transfer {names} state={state.name} moved={moved}/{bytes}\n"
}

fn port_lines(rig: Rig, ports: [PortPath], run: Run) -> Text {
  devices = Map.of(rig.bus.devices, device => (device.path, device))
  ports.map(path => port_line(rig, path, devices.get(path), run)).join("")
}

fn port_line(rig: Rig, path: PortPath, on_bus: read Device?, run: Run) -> Text {
  port = rig.port(path)
  flags = rig.journal.flags_up(path).map(flag => flag.name)
  var line = "port {paths.text(path)} stamp={run.stamp_text(rig.journal.port_stamp(path))}"
  line.add(" flags={if flags.is_empty() { "none" } else { flags.join(",") }}")
  line.add(" switch={if port.is_switched_on { "on" } else { "off" }}")
  line.add(" short={yes_or_no(port.is_shorted)} plugged={port.plugged?.kind() else "none"}")
  if on_bus is some(device) { line.add(device_fields(rig.bus, device, run)) }
  line + "\n"
}

fn device_fields(bus: Bus, device: Device, run: Run) -> Text {
  needs = device.model.needs
  var fields =
    " handle={run.handle_text(device.handle)} power={needs.power} bandwidth={needs.bandwidth}"
  if device.model.hub is some(hub) { fields.add(" ports={hub.ports}") }
  is_below_suspended = not bus.suspended_on_way_to(device.path).is_empty()
  suspended = if device.is_suspended { "yes" } else if is_below_suspended { "above" } else { "no" }
  fields.add(" configured={yes_or_no(device.is_configured)} suspended={suspended}")
  fields + " asleep={yes_or_no(device.is_asleep)}"
}

fn budget_lines(bus: Bus) -> Text {
  var lines = budget_line(bus, [], bus.root_budget)
  for device in bus.devices.sorted_by(device => device.path) {
    if device.model.hub is some(hub) { lines.add(budget_line(bus, device.path, hub.budget)) }
  }

  lines
}

fn budget_line(bus: Bus, hub: PortPath, budget: Amounts) -> Text {
  power = "{bus.used(hub, :power)}/{budget.power}"
  bandwidth = "{bus.used(hub, :bandwidth)}/{budget.bandwidth}"
  "hub {paths.text(hub)} power={power} bandwidth={bandwidth}\n"
}

fn yes_or_no(is_so: Bool) -> Str {
  if is_so { "yes" } else { "no" }
}
