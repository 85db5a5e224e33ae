// Why a command wasn't carried out. README.md explains each case to callers.

pub type Refusal = unknown_command | bad_arguments | no_such_port | occupied

pub fn Refusal.reply(self) -> Text {
  reason = match self {
    :unknown_command => "unknown-command"
    :bad_arguments => "bad-arguments"
    :no_such_port => "no-such-port"
    :occupied => "occupied"
  }

  "err {reason}\n"
}
