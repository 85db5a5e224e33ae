// What has happened at the rig's ports: the change flags on each, and the latest events in order.
import shared_state { Queue, Table, Visitor }
import ./bus { Handle }
import ./paths { PortPath }
import ./refusal { Refusal }

const max_events = 10_000

// Events are numbered from 1, so the stamp 0 comes before them all.
pub type Stamp = Size

pub type Flag = connection | overcurrent | suspend | sleep

// Every event raises a flag on its port.
pub table Happening | flag: Flag {
  plugged           | :connection
  unplugged         | :connection
  appeared          | :connection
  vanished          | :connection
  tripped           | :overcurrent
  suspended         | :suspend
  resumed           | :suspend
  slept             | :sleep
  woke              | :sleep
}

pub data Event { stamp: Stamp, path: PortPath, happening: Happening, handle: Handle? = none }

pub type Journal {
  pub readonly last_stamp: Stamp = 0,
  recent: Queue<Event> = Queue(),
  // those that are up, and when each was last raised
  flags: Table<(PortPath, Flag), Stamp> = Table(),
  // each port's latest event, even if it was cleared
  port_stamps: Table<PortPath, Stamp> = Table(),
}

pub fn Journal.new() -> Journal { Journal {} }

pub fn Journal.visit_tables(edit self, edit visitor: Visitor) {
  @recent.visit(edit visitor)
  @flags.visit(edit visitor)
  @port_stamps.visit(edit visitor)
}

pub fn Journal.record(edit self, path: PortPath, happening: Happening, handle: Handle? = none) {
  // **Flags.** An event raises its flag with a stamp that nobody has seen, and lowers none.
  claim @last_stamp == old @last_stamp + 1
  claim @raised_at(path, happening.flag) == @last_stamp and @port_stamp(path) == @last_stamp
  claim @follows(old self)

  @last_stamp += 1
  @flags.put((path, happening.flag), @last_stamp)
  @port_stamps.put(path, @last_stamp)
  @recent.push_back(Event { stamp: @last_stamp, path, happening, handle })
  if @recent.size() > max_events { @recent.pop_front() }
}

// ## Flags

// Returns none if the flag is down.
pub fn Journal.raised_at(self, path: PortPath, flag: Flag) -> Stamp? {
  try @flags.get((path, flag))
}

pub fn Journal.flags_up(self, path: PortPath) -> List<Flag> {
  Flag.all.filter(flag => @raised_at(path, flag) is not none)
}

pub fn Journal.port_stamp(self, path: PortPath) -> Stamp { @port_stamps.get(path) else 0 }

// Only events have happened since `earlier`, so each flag is as it was or has been raised again.
pub spec fn Journal.follows(self, earlier: Journal) -> Bool {
  @last_stamp >= earlier.last_stamp and every port: PortPath {
    every flag: Flag {
      @raised_at(port, flag) == earlier.raised_at(port, flag)
        or (@raised_at(port, flag) is some(stamp) and stamp > earlier.last_stamp)
    }
  }
}

// `seen` is the stamp that the caller last polled. A flag that has been raised since stays up.
pub fn Journal.clear(edit self, path: PortPath, flag: Flag, seen: Stamp) {
  // **Clearing.** It lowers the flag if the caller has seen it, and never hides a later change.
  claim succeeds == (seen <= @last_stamp)
  claim @raised_at(path, flag)
    == if succeeds and (old self).raised_at(path, flag) is some(stamp) and stamp <= seen {
      none
    } else {
      (old self).raised_at(path, flag)
    }

  claim every port: PortPath {
    every other: Flag {
      (port == path and other == flag)
        or @raised_at(port, other) == (old self).raised_at(port, other)
    }
  }

  if seen > @last_stamp { fail Refusal.bad_stamp }
  if @raised_at(path, flag) is some(stamp) and stamp <= seen { @flags.remove((path, flag)) }
}

// Call this when a port no longer exists.
pub fn Journal.forget_port(edit self, path: PortPath) {
  for flag in Flag.all { @flags.remove((path, flag)) }

  @port_stamps.remove(path)
}

// ## Events

// Returns the stamp that comes just before the oldest event that's still kept.
pub fn Journal.horizon(self) -> Stamp { @last_stamp - @recent.size() }

// Returns all the events after `stamp`, and fails rather than leave any out.
pub fn Journal.events_after(self, stamp: Stamp) -> List<Event> {
  if stamp > @last_stamp { fail Refusal.bad_stamp }
  if stamp < @horizon() { fail Refusal.events_lost }

  var events = List<Event>()
  for at in (stamp - @horizon())..@recent.size() {
    events.push(@recent.get(at) else panic("the index is within the queue"))
  }

  events
}
