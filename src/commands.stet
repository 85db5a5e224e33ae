// Carries out a request on the rig, and words the reply.
import ./journal { Stamp }
import ./paths { PortPath }
import ./protocol { Change, Query }
import ./rig { Rig }
import ./tokens { Run }

// The reply lists the events that the change caused.
pub fn apply(edit rig: Rig, change: Change, run: Run) -> Text {
  before = rig.journal.last_stamp
  match change {
    :plug(path, model) => rig.plug(path, model)
    :unplug(path) => rig.unplug(path)
  }

  event_lines(rig, before, run) + "ok\n"
}

pub fn answer(rig: Rig, query: Query, run: Run) -> Text {
  lines = match query {
    :poll(path) => port_line(rig, path)
    :poll_all => rig.port_paths().map(path => port_line(rig, path)).join("")
    :events(after) => event_lines(rig, after else rig.journal.horizon(), run)
  }

  lines + "ok\n"
}

fn event_lines(rig: Rig, after: Stamp, run: Run) -> Text {
  var lines = ""
  for event in rig.journal.events_after(after) {
    lines.add(
      "event {run.stamp_text(event.stamp)} {event.happening.name} {paths.text(event.path)}\n"
    )
  }

  lines
}

fn port_line(rig: Rig, path: PortPath) -> Text {
  plugged = if rig.port(path).plugged is none { "none" } else { "peripheral" }
  "port {paths.text(path)} plugged={plugged}\n"
}
