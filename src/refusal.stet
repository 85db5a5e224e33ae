// Why a command wasn't carried out. README.md explains each case to callers.

pub type Refusal =
  | unknown_command
  | bad_arguments
  | no_such_port
  | occupied
  | empty
  | rig_full
  | too_deep
  | gone
  | bad_stamp
  | events_lost

pub fn Refusal.reply(self) -> Text { "err {@name.replace("_", "-")}\n" }
