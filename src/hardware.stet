// What can be plugged into a port.

pub type PortNumber = Int where 1 <= it <= 16
pub type Amount = Int where 0 <= it <= 1_000_000_000

// Power is in milliamps, and bandwidth is in kilobits per second.
pub data Amounts { power: Amount, bandwidth: Amount }

pub type Resource = power | bandwidth

pub fn Amounts.get(self, resource: Resource) -> Amount {
  match resource {
    :power => @power
    :bandwidth => @bandwidth
  }
}

// The budget is shared by all the configured devices below the hub, at any depth.
pub data Hub { ports: PortNumber, budget: Amounts }

// New maximums for a hub. One that's none keeps its value.
pub data Limits { power: Amount?, bandwidth: Amount? }

pub fn Limits.applied_to(self, budget: Amounts) -> Amounts {
  Amounts { power: @power else budget.power, bandwidth: @bandwidth else budget.bandwidth }
}

// A make of device. It's a peripheral if `hub` is none, and takes its `needs` while it's
// configured.
pub data Model { needs: Amounts, hub: Hub? = none }

pub fn Model.kind(self) -> Literal {
  if @hub is none { "peripheral" } else { "hub" }
}

// A peripheral has no budget, so it stays as it is.
pub fn Model.with_budget(self, budget: Amounts) -> Model {
  Model { ..self, hub: @hub.map(hub => Hub { ..hub, budget }) }
}

pub spec fn Model.is_same_but_for_budget(self, other: Model) -> Bool {
  @needs == other.needs and @hub?.ports == other.hub?.ports
}
