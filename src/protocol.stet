// Parses a caller's line.
import ./bounces { BounceCount, GapMs }
import ./bus { Handle }
import ./hardware { Amount, Amounts, Hub, Limits, Model, PortNumber }
import ./journal { Flag, Stamp }
import ./paths { PortPath }
import ./refusal { Refusal }
import ./tokens { Run }
import ./transfers { ByteCount, TransferId }

type WaitMs = Int where 0 <= it <= 60_000
type Settings = Map<Text, Amount>

pub type Request = change(Change) | query(Query) | wait(seen: Stamp, timeout: Duration)

pub type Change =
  | plug(PortPath, Model)
  | unplug(PortPath)
  | switch(path: PortPath, is_on: Bool)
  | short(PortPath)
  | repair(PortPath)
  | bounce(PortPath, BounceCount, GapMs)
  | sleep(PortPath)
  | wake(PortPath)
  | limit(PortPath, Limits)
  | configure(Handle)
  | unconfigure(Handle)
  | suspend(Handle)
  | resume(Handle)
  | clear(path: PortPath, seen: Stamp, flags: List<Flag>)
  | transfer(Handle, ByteCount)
  | cancel(TransferId)

pub spec fn Change.handle(self) -> Handle? {
  match self {
    :configure(handle) | :unconfigure(handle) | :suspend(handle) | :resume(handle) => handle
    :transfer(handle, _) => handle
    :plug(_, _) | :unplug(_) | :switch(_, _) | :short(_) | :repair(_) | :bounce(_, _, _) => none
    :sleep(_) | :wake(_) | :limit(_, _) | :clear(_, _, _) | :cancel(_) => none
  }
}

pub type Query =
  | poll(PortPath)
  | poll_all
  | changes
  | budgets
  | events(after: Stamp?)
  | ping(Handle)
  | transfers

// Returns whether time alone can change the reply, with no event or command.
pub fn Query.shows_clock(self) -> Bool {
  match self {
    :transfers => true
    :poll(_) | :poll_all | :changes | :budgets | :events(_) | :ping(_) => false
  }
}

pub fn parse(line: [u8], run: Run) -> Request {
  words = (line.utf8() else fail Refusal.unknown_command).words().list()
  [verb, ..] = words else fail Refusal.unknown_command
  arguments = words[1..]
  match verb {
    "plug" => {
      [port, kind, ..] = arguments else fail Refusal.bad_arguments
      :change(:plug(parse_path(port), parse_model(kind, arguments[2..])))
    }
    "unplug" => :change(:unplug(parse_path(only(arguments))))
    "switch" => match arguments {
      [port, "on"] => :change(:switch(parse_path(port), true))
      [port, "off"] => :change(:switch(parse_path(port), false))
      else => fail Refusal.bad_arguments
    }
    "short" => :change(:short(parse_path(only(arguments))))
    "repair" => :change(:repair(parse_path(only(arguments))))
    "bounce" => :change(parse_bounce(arguments))
    "sleep" => :change(:sleep(parse_path(only(arguments))))
    "wake" => :change(:wake(parse_path(only(arguments))))
    "limit" => :change(parse_limit(arguments))
    "configure" => :change(:configure(run.parse_handle(only(arguments))))
    "unconfigure" => :change(:unconfigure(run.parse_handle(only(arguments))))
    "suspend" => :change(:suspend(run.parse_handle(only(arguments))))
    "resume" => :change(:resume(run.parse_handle(only(arguments))))
    "clear" => {
      [port, stamp, ..] = arguments else fail Refusal.bad_arguments
      :change(:clear(parse_path(port), run.parse_stamp(stamp), parse_flags(arguments[2..])))
    }
    "transfer" => :change(parse_transfer(arguments, run))
    "cancel" => :change(:cancel(run.parse_transfer(only(arguments))))
    "poll" if arguments.is_empty() => :query(:poll_all)
    "poll" => :query(:poll(parse_path(only(arguments))))
    "changes" | "budgets" | "transfers" if not arguments.is_empty() => fail Refusal.bad_arguments
    "changes" => :query(:changes)
    "budgets" => :query(:budgets)
    "transfers" => :query(:transfers)
    "events" if arguments.is_empty() => :query(:events(none))
    "events" => :query(:events(run.parse_stamp(only(arguments))))
    "ping" => :query(:ping(run.parse_handle(only(arguments))))
    "wait" => parse_wait(arguments, run)
    else => fail Refusal.unknown_command
  }
}

fn only(arguments: [Str]) -> Str {
  [argument] = arguments else fail Refusal.bad_arguments
  argument
}

fn parse_path(word: Str) -> PortPath { paths.parse(word) else fail Refusal.bad_arguments }

fn parse_number(word: Str) -> Int { word.parse_digits(10) else fail Refusal.bad_arguments }

fn parse_bounce(arguments: [Str]) -> Change {
  [port, times, gap] = arguments else fail Refusal.bad_arguments
  count = BounceCount.of(parse_number(times)) else fail Refusal.bad_arguments
  gap_ms = GapMs.of(parse_number(gap)) else fail Refusal.bad_arguments
  :bounce(parse_path(port), count, gap_ms)
}

// The number is read first, so that a bad one is `bad-arguments` even with an earlier run's handle.
fn parse_transfer(arguments: [Str], run: Run) -> Change {
  [handle, count] = arguments else fail Refusal.bad_arguments
  bytes = ByteCount.of(parse_number(count)) else fail Refusal.bad_arguments
  :transfer(run.parse_handle(handle), bytes)
}

// The number is read first, so that a bad one is `bad-arguments` even with an earlier run's stamp.
fn parse_wait(arguments: [Str], run: Run) -> Request {
  [stamp, timeout] = arguments else fail Refusal.bad_arguments
  ms = WaitMs.of(parse_number(timeout)) else fail Refusal.bad_arguments
  :wait(run.parse_stamp(stamp), Duration.from_ms(ms))
}

// Naming no flags means all of them.
fn parse_flags(words: [Str]) -> List<Flag> {
  if words.is_empty() { return copy Flag.all[..] }
  words.map(word => Flag.from_name(word) else fail Refusal.bad_arguments)
}

fn parse_model(kind: Str, words: [Str]) -> Model {
  var settings = parse_settings(words)
  needs = Amounts {
    power: settings.swap_remove("power") else 0,
    bandwidth: settings.swap_remove("bandwidth") else 0,
  }

  hub: Hub? = match kind {
    "peripheral" => none
    "hub" => take_hub(edit settings)
    else => fail Refusal.bad_arguments
  }

  if not settings.is_empty() { fail Refusal.bad_arguments }
  Model { needs, hub }
}

fn take_hub(edit settings: Settings) -> Hub {
  count = settings.swap_remove("ports") else fail Refusal.bad_arguments
  ports = PortNumber.of(count) else fail Refusal.bad_arguments
  Limits { power: some(power), bandwidth: some(bandwidth) } =
    take_limits(edit settings) else fail Refusal.bad_arguments
  Hub { ports, budget: Amounts { power, bandwidth } }
}

fn parse_limit(arguments: [Str]) -> Change {
  [hub, _, ..] = arguments else fail Refusal.bad_arguments
  var settings = parse_settings(arguments[1..])
  limits = take_limits(edit settings)
  if not settings.is_empty() { fail Refusal.bad_arguments }
  :limit(if hub == "root" { [] } else { parse_path(hub) }, limits)
}

fn take_limits(edit settings: Settings) -> Limits {
  Limits {
    power: settings.swap_remove("max-power"),
    bandwidth: settings.swap_remove("max-bandwidth"),
  }
}

// Reads words such as `power=100`.
fn parse_settings(words: [Str]) -> Settings {
  var settings: Settings = Map()
  for word in words {
    (name, some(value)) = word.cut('=') else fail Refusal.bad_arguments
    if settings.has(name) { fail Refusal.bad_arguments }
    settings[name] = Amount.of(parse_number(value)) else fail Refusal.bad_arguments
  }

  settings
}
