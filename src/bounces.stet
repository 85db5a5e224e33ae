// The contacts that are bouncing, and when each will next open or close.
import shared_state { Table, Visitor }
import ./paths { PortPath }

pub type BounceCount = Int where 1 <= it <= 50
pub type GapMs = Int where 1 <= it <= 60_000

// An edge is one opening or closing of a contact. The last one closes it.
data Bounce { edges_left: Size, next_edge: MonotonicTime, gap: Duration }

pub type Bounces { contacts: Table<PortPath, Bounce> = Table() }

pub fn Bounces.new() -> Bounces { Bounces {} }

pub fn Bounces.visit_tables(edit self, edit visitor: Visitor) { @contacts.visit(edit visitor) }

// Opens the contact now. This replaces any bounce that it was in the middle of.
pub fn Bounces.start(
  edit self,
  path: PortPath,
  count: BounceCount,
  gap_ms: GapMs,
  now: MonotonicTime,
) {
  gap = Duration.from_ms(gap_ms)
  @contacts.put(path, Bounce { edges_left: 2 * count - 1, next_edge: now + gap, gap })
}

pub fn Bounces.stop(edit self, path: PortPath) { @contacts.remove(path) }

pub fn Bounces.is_open(self, path: PortPath) -> Bool {
  @contacts.get(path) is some(bounce) and bounce.edges_left % 2 == 1
}

pub fn Bounces.has_due_edge(self, now: MonotonicTime) -> Bool {
  @contacts.any((_, bounce) => bounce.next_edge <= now)
}

// Carries out the earliest edge that's due, and returns its port. A tie goes to the lower path.
pub fn Bounces.take_due_edge(edit self, now: MonotonicTime) -> PortPath? {
  var earliest: (MonotonicTime, PortPath)? = none
  @contacts.each((path, bounce) => {
    if bounce.next_edge > now { return }
    if earliest is some((time, first)) {
      if time < bounce.next_edge or (time == bounce.next_edge and first < path) { return }
    }

    earliest = (bounce.next_edge, path)
  })

  (_, path) = try earliest
  edit bounce = @contacts.at_to_edit(path)
  bounce.edges_left -= 1
  bounce.next_edge += bounce.gap
  if bounce.edges_left == 0 { @stop(path) }
  path
}
