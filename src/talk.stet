// Handles one connection: it reads each line, carries it out, and sends the reply.
import net
import tasks
import server/listener
import ./live
import ./protocol { Request }
import ./refusal { Refusal }
import ./tokens { Run }

const max_line_size = 512
const listing_memory = 8 << 20  // enough to list every port of a full rig

pub const options: listener.Options = listener.Options {
  files_per_connection: 0,
  shutdown_timeout: 4s,
}

pub fn handle_connection(edit connection: listener.Connection, run: Run) {
  loop {
    connection.mark_idle()  // A shutdown doesn't wait for a connection that is between requests.
    line = connection.read_line(max_line_size)
    if line.trim().is_empty() { continue }

    reply = respond(edit connection, protocol.parse(line, run), run) catch Refusal(refusal) {
      // This closes the connection, since the caller may be speaking some other protocol.
      if refusal is :unknown_command { return connection.send(refusal.reply()) }
      refusal.reply()
    }

    connection.send(reply)
  }
}

fn respond(edit connection: listener.Connection, request: Request, run: Run) -> Text {
  // The wait comes first, so that a waiting caller holds no memory.
  if request is :wait(seen, timeout) { live.wait_for_event(edit connection, seen, timeout) }
  if needs_listing_memory(request) { connection.reserve_memory(listing_memory) }

  match request {
    :change(change) => live.apply(change, run)
    :query(query) => live.answer(query, run)
    :wait(seen, _) => live.answer_as_played(:events(seen), run)  // Catching up could make it late.
  }
}

fn needs_listing_memory(request: Request) -> Bool {
  request is :wait(_, _) | :query(:poll_all | :changes | :events(_) | :transfers)
}

// The listener calls this whenever a connection ends, unless handle_connection returned normally.
pub fn send_goodbye(socket: net.Conn, reason: listener.EndReason) {
  match reason {
    :full => _ = Net.write(socket, "err server-full\n")
    :too_long => _ = Net.write(socket, "err line-too-long\n")
    :draining | :idle | :stopped(_) | :closed | :aborted => {}
  }
}
