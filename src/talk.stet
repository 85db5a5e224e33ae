// Handles one connection: it reads each line, carries it out, and sends the reply.
import net
import shared_state
import tasks
import server/listener
import ./commands
import ./protocol { Request }
import ./refusal { Refusal }
import ./rig { SharedRig }
import ./tokens { Run }

const max_line_size = 512
const listing_memory = 8 << 20  // enough to list every port of a full rig

pub const options: listener.Options = listener.Options {
  files_per_connection: 0,
  shutdown_timeout: 4s,
}

pub fn handle_connection(edit connection: listener.Connection, run: Run) {
  loop {
    connection.mark_idle()  // A shutdown doesn't wait for a connection that is between requests.
    line = connection.read_line(max_line_size)
    if line.trim().is_empty() { continue }

    reply = respond(edit connection, protocol.parse(line, run), run) catch Refusal(refusal) {
      // This closes the connection, since the caller may be speaking some other protocol.
      if refusal is :unknown_command { return connection.send(refusal.reply()) }
      refusal.reply()
    }

    connection.send(reply)
  }
}

fn respond(edit connection: listener.Connection, request: Request, run: Run) -> Text {
  if request is :query(:poll_all | :changes | :events(_) | :transfers) {
    connection.reserve_memory(listing_memory)
  }

  now = catch_up()
  match request {
    :change(change) => {
      shared_state.change(SharedRig, (rig, _) => {
        rig.catch_up(now)  // Nothing is due, so this only moves the clock.
        commands.apply(edit rig, change, run)
      })
    }
    :query(query) => {
      // No other query shows the time that has passed since the last event.
      if query is :transfers {
        shared_state.change(SharedRig, (rig, _) => rig.catch_up(now))
      }

      shared_state.read(SharedRig, rig => commands.answer(rig, query, run))
    }
  }
}

// Plays out the completions and bounces that are due, and returns the time up to which it has.
// Nobody can see the rig between requests, so doing this ahead of each one is as good as a timer.
fn catch_up() -> MonotonicTime {
  loop {
    now = Clock.monotonic()
    if not shared_state.read(SharedRig, rig => rig.is_behind(now)) { return now }
    shared_state.change(SharedRig, (rig, _) => rig.catch_up(now))
    if not tasks.yield_now() { fail listener.EndReason.aborted }
  }
}

// The listener calls this whenever a connection ends, unless handle_connection returned normally.
pub fn send_goodbye(socket: net.Conn, reason: listener.EndReason) {
  match reason {
    :full => _ = Net.write(socket, "err server-full\n")
    :too_long => _ = Net.write(socket, "err line-too-long\n")
    :draining | :idle | :stopped(_) | :closed | :aborted => {}
  }
}
