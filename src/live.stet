// Runs the shared rig in real time, and wakes the tasks that are waiting on it.
import net
import shared_state { Tx }
import tasks
import server/listener
import ./commands
import ./journal { Stamp }
import ./protocol { Change, Query }
import ./rig { Rig, SharedRig }
import ./tokens { Run }

const event_added = tasks.Notify.new()
const change_applied = tasks.Notify.new()

pub fn apply(change: Change, run: Run) -> Text {
  now = catch_up()
  update((rig, tx) => {
    rig.move_clock(now)
    tx.wake_all(change_applied)
    commands.apply(edit rig, change, run)
  })
}

pub fn answer(query: Query, run: Run) -> Text {
  now = catch_up()

  // Moving the clock costs as much as a change, so it's skipped where the reply wouldn't show it.
  if query.shows_clock() { update((rig, _) => rig.move_clock(now)) }
  answer_as_played(query, run)
}

// Answers from the events that have been played so far, even if more are due.
pub fn answer_as_played(query: Query, run: Run) -> Text {
  shared_state.read(SharedRig, rig => commands.answer(rig, query, run))
}

// Every edit of the rig goes through here, so that waiting callers hear of any event.
fn update<R: Owned, E>(edit_rig: pure fn(edit Rig, edit Tx) -> R fails E) -> R fails E {
  shared_state.change(SharedRig, (rig, tx) => {
    before = rig.journal.last_stamp
    outcome = edit_rig(edit rig, edit tx)
    if rig.journal.last_stamp > before { tx.wake_all(event_added) }
    outcome
  })
}

fn play_batch(now: MonotonicTime) { update((rig, _) => rig.play_batch(now)) }

// Plays all the completions and bounces that are due, and returns the time up to which it has.
// Other tasks get a turn between batches.
fn catch_up() -> MonotonicTime {
  loop {
    now = Clock.monotonic()
    if is_behind(now) { play_batch(now) }
    if not is_behind(now) { return now }
    if not tasks.yield_now() { fail listener.EndReason.aborted }
  }
}

fn is_behind(now: MonotonicTime) -> Bool { shared_state.read(SharedRig, rig => rig.is_behind(now)) }

fn next_due() -> MonotonicTime { shared_state.read(SharedRig, rig => rig.next_due()) }

// Plays out each completion and bounce as it falls due, until it's canceled. Only waiting callers
// need this, since each request catches up for itself.
pub fn keep_time() {
  while tasks.yield_now() {
    due = next_due()
    now = Clock.monotonic()
    if due <= now {
      play_batch(now)
    } else {
      _ = change_applied.wait_until(most_of(due - now), () => next_due() < due)
    }
  }
}

// Linux may let a sleep run over by a thousandth of its length or more, which is 60 ms in a minute.
// So a long one stops a little short, and is followed by another.
fn most_of(time: Duration) -> Duration { time - time / 100 }

// Waits for as long as `seen` is the latest stamp, until the timeout. A shutdown cancels the wait,
// which ends the connection.
pub fn wait_for_event(edit connection: listener.Connection, seen: Stamp, timeout: Duration) {
  deadline = Clock.monotonic() + timeout
  _ = catch_up()
  if not is_latest(seen) { return }

  // The replies so far are complete, so a shutdown needn't reset the connection.
  connection.flush()
  connection.mark_idle()
  tasks.cancel_when(
    () => hold(edit connection, seen, deadline),
    () => { _ = net.Signal.wait_for_term() },
  )
}

fn hold(edit connection: listener.Connection, seen: Stamp, deadline: MonotonicTime) {
  loop {
    timeout = most_of(deadline - Clock.monotonic())
    match connection.wait_for(event_added, timeout, () => not is_latest(seen)) {
      :condition_met => return  // Catching up first could make the reply late.
      :timed_out => if Clock.monotonic() >= deadline { break }
      :peer_closed => {}  // The caller has stopped sending, but may still be reading.
    }
  }

  _ = catch_up()  // An event may be due just at the deadline.
}

fn is_latest(stamp: Stamp) -> Bool {
  shared_state.read(SharedRig, rig => rig.journal.last_stamp == stamp)
}
