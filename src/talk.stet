// Handles one connection: it reads each line, carries it out, and sends the reply.
import net
import shared_state
import tasks
import server/listener
import ./commands
import ./live
import ./protocol { Query, Request }
import ./refusal { Refusal }
import ./rig { SharedRig }
import ./tokens { Run }

const max_line_size = 512
const listing_memory = 8 << 20  // enough to list every port of a full rig

pub const options: listener.Options = listener.Options {
  files_per_connection: 0,
  shutdown_timeout: 4s,
}

pub fn handle_connection(edit connection: listener.Connection, run: Run) {
  loop {
    connection.mark_idle()  // A shutdown doesn't wait for a connection that is between requests.
    line = connection.read_line(max_line_size)
    if line.trim().is_empty() { continue }

    reply = respond(edit connection, protocol.parse(line, run), run) catch Refusal(refusal) {
      // This closes the connection, since the caller may be speaking some other protocol.
      if refusal is :unknown_command { return connection.send(refusal.reply()) }
      refusal.reply()
    }

    connection.send(reply)
  }
}

fn respond(edit connection: listener.Connection, request: Request, run: Run) -> Text {
  match request {
    :change(change) => live.apply(change, run)
    :query(query) => {
      if query is :poll_all | :changes | :events(_) | :transfers {
        connection.reserve_memory(listing_memory)
      }

      now = live.catch_up()
      if query is :transfers { live.advance(now) }  // It alone shows the time between events.
      answer(query, run)
    }
    :wait(seen, timeout) => {
      live.wait_for_event(edit connection, seen, timeout)
      connection.reserve_memory(listing_memory)
      answer(:events(seen), run)
    }
  }
}

fn answer(query: Query, run: Run) -> Text {
  shared_state.read(SharedRig, rig => commands.answer(rig, query, run))
}

// The listener calls this whenever a connection ends, unless handle_connection returned normally.
pub fn send_goodbye(socket: net.Conn, reason: listener.EndReason) {
  match reason {
    :full => _ = Net.write(socket, "err server-full\n")
    :too_long => _ = Net.write(socket, "err line-too-long\n")
    :draining | :idle | :stopped(_) | :closed | :aborted => {}
  }
}
