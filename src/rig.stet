// The rig that all connections share. A change runs on a draft, so if it's refused or panics, the
// rig stays as it was.
import shared_state { SharedState, Table, Visitor }
import ./bus { Bus }
import ./hardware { Model, PortNumber }
import ./journal { Journal }
import ./paths { PortPath }
import ./refusal { Refusal }

pub shared port SharedRig = SharedState<Rig>

pub data Port { plugged: Model? = none }

pub type Rig {
  ports: Table<PortPath, Port> = Table(),
  pub readonly bus: Bus = Bus(),
  pub readonly journal: Journal = Journal(),
}

pub fn Rig.new(root_ports: PortNumber) -> Rig {
  var rig = Rig {}
  for number in 1..=root_ports { rig.ports.put([number], Port {}) }

  rig
}

fn Rig.visit_tables(edit self, edit visitor: Visitor) {
  @ports.visit(edit visitor)
  @journal.visit_tables(edit visitor)
}

pub fn new_shared(root_ports: PortNumber) -> SharedState<Rig> {
  shared_state.new(Rig(root_ports), Rig.visit_tables)
}

// Returns the path of every port, with each hub's own port just ahead of those below it.
pub fn Rig.port_paths(self) -> List<PortPath> { @ports.keys().sorted() }

pub fn Rig.port(self, path: PortPath) -> Port { @ports.get(path) else fail Refusal.no_such_port }

pub fn Rig.plug(edit self, path: PortPath, model: Model) {
  if @port(path).plugged is not none { fail Refusal.occupied }
  @ports.at_to_edit(path).plugged = model
  @journal.record(path, :plugged)
  @settle(path)
}

pub fn Rig.unplug(edit self, path: PortPath) {
  if @port(path).plugged is none { fail Refusal.empty }
  @ports.at_to_edit(path).plugged = none
  @settle(path)
  @journal.record(path, :unplugged)
}

// Makes a port's device appear on the bus or vanish from it, to match the state of the port.
fn Rig.settle(edit self, path: PortPath) {
  if @ports.at(path).plugged is some(model) {
    if @bus.device_at(path) is none { @journal.record(path, :appeared, @bus.connect(path, model)) }
  } else {
    for device in @bus.disconnect(path) { @journal.record(device.path, :vanished, device.handle) }
  }
}
