// What has happened at the rig's ports: the change flags on each, and the latest events in order.
import shared_state { Table, Visitor }
import ./bus { Handle }
import ./paths { PortPath }
import ./refusal { Refusal }
import ./transfers { TransferId }

const max_events = 10_000

// Events are numbered from 1, so the stamp 0 comes before them all.
pub type Stamp = Size

pub type Flag = connection | overcurrent | suspend | sleep | transfer

// Every event raises a flag on its port.
pub table Happening | flag: Flag {
  plugged           | :connection
  unplugged         | :connection
  appeared          | :connection
  vanished          | :connection
  tripped           | :overcurrent
  suspended         | :suspend
  resumed           | :suspend
  slept             | :sleep
  woke              | :sleep
  completed         | :transfer
  cancelled         | :transfer
  aborted           | :transfer
}

// The transfer that an event ends, and how many bytes it had moved.
pub data Ending { id: TransferId, moved: Int }

pub data Event {
  stamp: Stamp,
  path: PortPath,
  happening: Happening,
  handle: Handle? = none,
  ending: Ending? = none,
}

pub type Journal {
  pub readonly last_stamp: Stamp = 0,
  // every event of this run, which only claims can read
  pub readonly history: ProofOnly<List<Event>> = proof_only([]),
  // the latest of those, each at its `slot`. This isn't a Queue, whose size a proof can't follow.
  recent: Table<Size, Event> = Table(),
  // those that are up, and when each was last raised
  flags: Table<(PortPath, Flag), Stamp> = Table(),
  // each port's latest event, even if it was cleared
  port_stamps: Table<PortPath, Stamp> = Table(),
}
  claim @history.size == @last_stamp
  claim every at, event in @history { event.stamp == at + 1 }
  claim every stamp: Stamp {
    is_kept = stamp > 0 and @last_stamp - max_events < stamp <= @last_stamp
    if is_kept { @recent.get(slot(stamp)) == @history[stamp - 1] }
  }
  // A poll's stamp covers each flag that it shows, and is below the stamp of any later event.
  claim every port: PortPath {
    @port_stamp(port) <= @last_stamp and every flag: Flag {
      if @raised_at(port, flag) is some(stamp) { stamp <= @port_stamp(port) }
    }
  }
  // **Children first.** That's the order in which callers hear of devices vanishing.
  claim is_in_order(@history)
  // **Transfers.** None ends after its device has vanished.
  claim has_no_late_ending(@history)

// The handle that a caller who has followed these events believes is at the port.
pub spec fn handle_heard(events: [Event], port: PortPath) -> Handle? {
  last = events.last() else return none
  if last.path == port and last.happening is :appeared { return last.handle }
  if last.path == port and last.happening is :vanished { return none }
  handle_heard(events[..events.size - 1], port)
}

// The events that end a transfer.
pub spec fn endings(events: [Event]) -> [Event] {
  opaque
  events.filter(event => event.ending is not none)
}

pub spec fn has_vanished(events: [Event], handle: Handle?) -> Bool {
  opaque
  any event in events { event.happening is :vanished and event.handle == handle }
}

pub spec fn has_no_late_ending(events: [Event]) -> Bool {
  opaque
  every at, event in events {
    event.ending is none or not has_vanished(events[..at], event.handle)
  }
}

// Each event makes sense to a caller who has followed those before it.
spec fn is_in_order(events: [Event]) -> Bool {
  last = events.last() else return true
  earlier = events[..events.size - 1]
  is_in_order(earlier) and can_come_next(earlier, last.path, last.happening, last.handle)
}

// A device appears at a free port. It vanishes with the handle that it appeared with, and only
// after everything below it has.
spec fn can_come_next(
  earlier: [Event],
  path: PortPath,
  happening: Happening,
  handle: Handle?,
) -> Bool {
  match happening {
    :appeared => handle is not none and handle_heard(earlier, path) is none
    :vanished => {
      handle is not none and handle_heard(earlier, path) == handle and every port: PortPath {
        if paths.is_below(port, path) { handle_heard(earlier, port) is none }
      }
    }
    :plugged | :unplugged | :tripped | :suspended | :resumed | :slept | :woke => true
    :completed | :cancelled | :aborted => true
  }
}

pub fn Journal.new() -> Journal {
  claim result.history.size == 0

  Journal {}
}

pub fn Journal.visit_tables(edit self, edit visitor: Visitor) {
  @recent.visit(edit visitor)
  @flags.visit(edit visitor)
  @port_stamps.visit(edit visitor)
}

pub fn Journal.record(
  edit self,
  path: PortPath,
  happening: Happening,
  handle: Handle? = none,
  ending: Ending? = none,
) {
  proved require can_come_next(@history, path, happening, handle)
  proved require ending is none or not has_vanished(@history, handle)
  claim @history == old @history + [Event { stamp: @last_stamp, path, happening, handle, ending }]
  claim every port: PortPath {
    handle_heard(@history, port) == match happening {
      :appeared if port == path => handle
      :vanished if port == path => none
      else => handle_heard(old @history, port)
    }
  }

  claim endings(@history)
    == if ending is none {
      endings(old @history)
    } else {
      endings(old @history) + [Event { stamp: @last_stamp, path, happening, handle, ending }]
    }

  claim every other: Handle {
    has_vanished(@history, other)
      == (has_vanished(old @history, other) or (happening is :vanished and handle == other))
  }

  // **Flags.** An event raises its flag with a stamp that nobody has seen, and lowers none.
  claim @last_stamp == old @last_stamp + 1
  claim @raised_at(path, happening.flag) == @last_stamp and @port_stamp(path) == @last_stamp
  claim @follows(old self)
  claim every port: PortPath {
    if port == path {
      every flag: Flag {
        flag == happening.flag or @raised_at(port, flag) == (old self).raised_at(port, flag)
      }
    } else {
      @is_same_at(old self, port)
    }
  }

  @last_stamp += 1
  @flags.put((path, happening.flag), @last_stamp)
  @port_stamps.put(path, @last_stamp)

  event = Event { stamp: @last_stamp, path, happening, handle, ending }
  @history = proof_only(@history + [event])
  @recent.put(slot(@last_stamp), event)
}

// Once the journal is full, each new event replaces the oldest.
fn slot(stamp: Stamp) -> Size { stamp % max_events }

// ## Flags

// Returns none if the flag is down.
pub fn Journal.raised_at(self, path: PortPath, flag: Flag) -> Stamp? {
  try @flags.get((path, flag))
}

pub fn Journal.flags_up(self, path: PortPath) -> List<Flag> {
  Flag.all.filter(flag => @raised_at(path, flag) is not none)
}

pub fn Journal.port_stamp(self, path: PortPath) -> Stamp { @port_stamps.get(path) else 0 }

// The port has the flags and the stamp that it had in `earlier`.
pub spec fn Journal.is_same_at(self, earlier: Journal, port: PortPath) -> Bool {
  @port_stamp(port) == earlier.port_stamp(port)
    and every flag: Flag { @raised_at(port, flag) == earlier.raised_at(port, flag) }
}

// **Visibility.** A caller who last polled at `seen` finds the flag up, and can't clear it with
// that stamp.
pub spec fn Journal.is_raised_since(self, seen: Stamp, port: PortPath, flag: Flag) -> Bool {
  @raised_at(port, flag) is some(stamp) and stamp > seen
}

// Only events have happened since `earlier`.
pub spec fn Journal.follows(self, earlier: Journal) -> Bool {
  earlier.history.is_prefix_of(@history) and every port: PortPath { @follows_at(earlier, port) }
}

// Only transfers have ended since `earlier`.
pub spec fn Journal.adds_endings_to(self, earlier: Journal) -> Bool {
  @follows(earlier)
    and every handle: Handle {
      has_vanished(@history, handle) == has_vanished(earlier.history, handle)
    }
    and every port: PortPath {
      handle_heard(@history, port) == handle_heard(earlier.history, port)
    }
    and every event in @history {
      event.happening.flag is :transfer or earlier.history.has(event)
    }
}

// Each of the port's flags is as it was or has been raised again, and so it is with its stamp. If
// its device has changed, the connection flag shows that.
pub spec fn Journal.follows_at(self, earlier: Journal, port: PortPath) -> Bool {
  since = earlier.last_stamp
  has_same_device = handle_heard(@history, port) == handle_heard(earlier.history, port)
  (has_same_device or @is_raised_since(since, port, :connection))
    and (@port_stamp(port) == earlier.port_stamp(port) or @port_stamp(port) > since)
    and every flag: Flag {
      @raised_at(port, flag) == earlier.raised_at(port, flag) or @is_raised_since(since, port, flag)
    }
}

// `seen` is the stamp that the caller last polled. A flag that has been raised since stays up.
pub fn Journal.clear(edit self, path: PortPath, flag: Flag, seen: Stamp) {
  // **Clearing.** It lowers the flag if the caller has seen it, and never hides a later change.
  claim succeeds == (seen <= @last_stamp)
  claim @raised_at(path, flag)
    == if succeeds and (old self).raised_at(path, flag) is some(stamp) and stamp <= seen {
      none
    } else {
      (old self).raised_at(path, flag)
    }

  claim every port: PortPath {
    every other: Flag {
      (port == path and other == flag)
        or @raised_at(port, other) == (old self).raised_at(port, other)
    }
  }

  if seen > @last_stamp { fail Refusal.bad_stamp }
  if @raised_at(path, flag) is some(stamp) and stamp <= seen { @flags.remove((path, flag)) }
}

// Call this when a port no longer exists.
pub fn Journal.forget_port(edit self, path: PortPath) {
  claim @port_stamp(path) == 0 and every flag: Flag { @raised_at(path, flag) is none }
  claim every port: PortPath { port == path or @is_same_at(old self, port) }

  for flag in Flag.all { @flags.remove((path, flag)) }

  @port_stamps.remove(path)
}

// ## Events

// Returns the stamp that comes just before the oldest event that's still kept.
pub fn Journal.horizon(self) -> Stamp { max(@last_stamp - max_events, 0) }

// Returns all the events after `stamp`, and fails rather than leave any out.
pub fn Journal.events_after(self, stamp: Stamp) -> List<Event> {
  claim succeeds == (0 <= @last_stamp - stamp <= max_events)
  claim if succeeds { result == @history[stamp..] }

  if stamp > @last_stamp { fail Refusal.bad_stamp }
  if stamp < @horizon() { fail Refusal.events_lost }

  List.filled_by(@last_stamp - stamp, at => copy @recent.at(slot(stamp + at + 1)))
}
