// Why a command wasn't carried out. README.md explains each case to callers.
import ./hardware { Resource }
import ./paths { PortPath }

pub type Refusal =
  | unknown_command
  | bad_arguments
  | no_such_port
  | occupied
  | empty
  | rig_full
  | too_deep
  | no_peripheral
  | no_hub
  | gone
  | suspended
  | asleep
  | unconfigured
  | no_bandwidth
  | queue_full
  | over_budget(hub: PortPath, resource: Resource)
  | bad_stamp
  | events_lost

pub fn Refusal.reply(self) -> Text {
  reason: Text = match self {
    :unknown_command => "unknown-command"
    :bad_arguments => "bad-arguments"
    :no_such_port => "no-such-port"
    :occupied => "occupied"
    :empty => "empty"
    :rig_full => "rig-full"
    :too_deep => "too-deep"
    :no_peripheral => "no-peripheral"
    :no_hub => "no-hub"
    :gone => "gone"
    :suspended => "suspended"
    :asleep => "asleep"
    :unconfigured => "unconfigured"
    :no_bandwidth => "no-bandwidth"
    :queue_full => "queue-full"
    :over_budget(hub, resource) => "over-budget {paths.text(hub)} {resource.name}"
    :bad_stamp => "bad-stamp"
    :events_lost => "events-lost"
  }

  "err {reason}\n"
}
