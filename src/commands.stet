// Carries out a request on the rig, and words the lines that come before the reply's `ok`.
import ./paths { PortPath }
import ./protocol { Change, Query }
import ./rig { Rig }

pub fn apply(edit rig: Rig, change: Change) -> Text {
  match change {
    :plug(path, model) => rig.plug(path, model)
  }

  ""
}

pub fn answer(rig: Rig, query: Query) -> Text {
  match query {
    :poll(path) => port_line(rig, path)
    :poll_all => rig.port_paths().map(path => port_line(rig, path)).join("")
  }
}

fn port_line(rig: Rig, path: PortPath) -> Text {
  plugged = if rig.port(path).plugged is none { "none" } else { "peripheral" }
  "port {paths.text(path)} plugged={plugged}\n"
}
