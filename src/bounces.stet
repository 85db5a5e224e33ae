// The contacts that are bouncing, and when each will next open or close.
import ./paths { PortPath }

pub type BounceCount = Int where 1 <= it <= 50
pub type GapMs = Int where 1 <= it <= 60_000

// An edge is one opening or closing of a contact. The last one closes it.
data Bounce { path: PortPath, edges_left: Size, next_edge: MonotonicTime, gap: Duration }

// The list is in order of the next edge, and a tie goes to the lower path.
pub type Bounces { contacts: List<Bounce> = [] }

pub fn Bounces.new() -> Bounces { Bounces {} }

pub spec fn Bounces.is_bouncing(self, port: PortPath) -> Bool {
  any bounce in @contacts { bounce.path == port }
}

// Opens the contact now. This replaces any bounce that it was in the middle of.
pub fn Bounces.start(
  edit self,
  path: PortPath,
  count: BounceCount,
  gap_ms: GapMs,
  now: MonotonicTime,
) {
  claim @is_open(path)
  claim every port: PortPath {
    port == path
      or (@is_open(port) == (old self).is_open(port)
        and @is_bouncing(port) == (old self).is_bouncing(port))
  }

  gap = Duration.from_ms(gap_ms)
  @contacts.retain(bounce => bounce.path != path)
  @schedule(Bounce { path, edges_left: 2 * count - 1, next_edge: now + gap, gap })
}

pub fn Bounces.stop_within(edit self, top: PortPath) {
  claim every port: PortPath {
    @is_open(port) == ((old self).is_open(port) and not top.is_prefix_of(port))
      and @is_bouncing(port) == ((old self).is_bouncing(port) and not top.is_prefix_of(port))
  }

  @contacts.retain(bounce => not paths.is_within(bounce.path, top))
}

pub fn Bounces.is_open(self, path: PortPath) -> Bool {
  @contacts.any(bounce => bounce.edges_left % 2 == 1 and bounce.path == path)
}

// Returns the distant future if no contact is bouncing.
pub fn Bounces.next_edge(self) -> MonotonicTime {
  @contacts.first()?.next_edge else MonotonicTime.distant_future()
}

// Carries out the earliest edge that's due, and returns its port.
pub fn Bounces.take_due_edge(edit self, now: MonotonicTime) -> PortPath? {
  claim every port: PortPath { result == port or @is_open(port) == (old self).is_open(port) }
  claim every port: PortPath {
    if result == port or @is_bouncing(port) { (old self).is_bouncing(port) }
  }

  if @next_edge() > now { return none }

  var bounce = @contacts.remove(0)
  bounce.edges_left -= 1
  bounce.next_edge += bounce.gap
  if bounce.edges_left > 0 { @schedule(bounce) }
  bounce.path
}

fn Bounces.schedule(edit self, take bounce: Bounce) {
  at = @contacts.partition_point(other => {
    other.next_edge < bounce.next_edge
      or (other.next_edge == bounce.next_edge and other.path < bounce.path)
  })

  @contacts.insert(at, bounce)
}
