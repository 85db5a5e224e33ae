// What has happened at the rig's ports, in order.
import shared_state { Queue, Visitor }
import ./bus { Handle }
import ./paths { PortPath }
import ./refusal { Refusal }

const max_events = 10_000

// Events are numbered from 1, so the stamp 0 comes before them all.
pub type Stamp = Size

pub type Happening = plugged | unplugged | appeared | vanished

pub data Event { stamp: Stamp, path: PortPath, happening: Happening, handle: Handle? = none }

pub type Journal { pub readonly last_stamp: Stamp = 0, recent: Queue<Event> = Queue() }

pub fn Journal.new() -> Journal { Journal {} }

pub fn Journal.visit_tables(edit self, edit visitor: Visitor) { @recent.visit(edit visitor) }

pub fn Journal.record(edit self, path: PortPath, happening: Happening, handle: Handle? = none) {
  @last_stamp += 1
  @recent.push_back(Event { stamp: @last_stamp, path, happening, handle })
  if @recent.size() > max_events { @recent.pop_front() }
}

// Returns the stamp that comes just before the oldest event that's still kept.
pub fn Journal.horizon(self) -> Stamp { @last_stamp - @recent.size() }

// Returns all the events after `stamp`, and fails rather than leave any out.
pub fn Journal.events_after(self, stamp: Stamp) -> List<Event> {
  if stamp > @last_stamp { fail Refusal.bad_stamp }
  if stamp < @horizon() { fail Refusal.events_lost }

  var events = List<Event>()
  for at in (stamp - @horizon())..@recent.size() {
    events.push(@recent.get(at) else panic("the index is within the queue"))
  }

  events
}
