// Handles one connection: it reads each line, carries it out, and sends the reply.
import net
import shared_state
import tasks
import server/listener
import ./commands
import ./protocol { Request }
import ./rig { SharedRig }
import ./tokens { Run }

const max_line_size = 512

pub const options: listener.Options = listener.Options {
  files_per_connection: 0,
  shutdown_timeout: 4s,
}

pub fn handle_connection(edit connection: listener.Connection, run: Run) {
  loop {
    connection.mark_idle()  // A shutdown doesn't wait for a connection that is between requests.
    line = connection.read_line(max_line_size)
    if line.trim().is_empty() { continue }

    reply = carry_out(protocol.parse(line, run), run) catch refusal {
      // This closes the connection, since the caller may be speaking some other protocol.
      if refusal is :unknown_command { return connection.send(refusal.reply()) }
      refusal.reply()
    }

    connection.send(reply)
  }
}

fn carry_out(request: Request, run: Run) -> Text {
  // This is a change of its own, so that it's kept even if the request is refused.
  now = Clock.monotonic()
  if shared_state.read(SharedRig, rig => rig.is_behind(now)) {
    shared_state.change(SharedRig, (rig, _) => rig.catch_up(now))
  }

  match request {
    :change(change) => {
      shared_state.change(SharedRig, (rig, _) => commands.apply(edit rig, change, run, now))
    }
    :query(query) => shared_state.read(SharedRig, rig => commands.answer(rig, query, run))
  }
}

// The listener calls this whenever a connection ends, unless handle_connection returned normally.
pub fn send_goodbye(socket: net.Conn, reason: listener.EndReason) {
  match reason {
    :full => _ = Net.write(socket, "err server-full\n")
    :too_long => _ = Net.write(socket, "err line-too-long\n")
    :draining | :idle | :stopped(_) | :closed | :aborted => {}
  }
}
