// The rig's behavior, as its callers see it.
import ./talker { Talker }
import ./transcript { Caller, hub, with_tree }

test "a port holds one device at a time" {
  var caller = Caller()
  expect caller.send("unplug 1") == ["err empty"]
  expect caller.send("plug 1 peripheral") == ["event s1 plugged 1", "event s2 appeared 1 h1", "ok"]
  expect caller.send("plug 1 peripheral") == ["err occupied"]
  expect caller.send("unplug 1") == ["event s3 vanished 1 h1", "event s4 unplugged 1", "ok"]
  expect caller.send(each("plug 5 peripheral", "unplug 5", "poll 1.1")) == ["err no-such-port"]
}

test "events can be read again, from the start or after a stamp" {
  var caller = Caller()
  caller.set_up(["plug 1 peripheral"])
  expect caller.send("events") == ["event s1 plugged 1", "event s2 appeared 1 h1", "ok"]
  expect caller.send("events s1") == ["event s2 appeared 1 h1", "ok"]
  expect caller.send("events s2") == ["ok"]
  expect caller.send("events s3") == ["err bad-stamp"]
}

test "a replugged device has a new handle, and the old one is dead" {
  var caller = Caller()
  caller.set_up(["plug 1 peripheral", "ping h1", "unplug 1"])
  expect caller.send("ping h1") == ["err gone"]

  caller.set_up(["plug 1 peripheral", "ping h2"])
  expect caller.send(each("ping h0", "ping h1", "ping h3")) == ["err gone"]
}

test "a hub's devices appear only once it's configured" {
  var caller = Caller()
  caller.set_up(["plug 1 {hub}"])
  expect caller.events_of("plug 1.2 peripheral") == ["plugged 1.2"]
  expect caller.send("plug 1.3 peripheral") == ["err no-such-port"]
  expect caller.events_of("configure h1") == ["appeared 1.2 h2"]
  expect caller.events_of("configure h1").is_empty()
}

test "unplugging a hub removes its descendants, children first" {
  var caller = with_tree()
  expect caller.events_of("unplug 1")
    == ["vanished 1.1.2 h4", "vanished 1.2 h3", "vanished 1.1 h2", "vanished 1 h1", "unplugged 1"]
  expect caller.send("configure h{each(1..=4)}") == ["err gone"]
  expect caller.send("poll 1.1") == ["err no-such-port"]

  caller.set_up(["ping h5", "plug 1 {hub}"])
  expect caller.events_of("configure h6").is_empty()
}

test "unconfiguring a hub drops its devices, which come back with new handles" {
  var caller = with_tree()
  expect caller.events_of("unconfigure h1")
    == ["vanished 1.1.2 h4", "vanished 1.1 h2", "vanished 1.2 h3"]
  expect caller.events_of("configure h1") == ["appeared 1.1 h6", "appeared 1.2 h7"]
  expect caller.events_of("configure h6") == ["appeared 1.1.2 h8"]
}

test "the rig holds 1,024 devices, even if they're off the bus" {
  var caller = Caller(), free: List<Text> = ["1"]
  for at in 0..1024 {
    caller.set_up(["plug {free[at]} {hub}"])
    for number in 1..=2 { free.push("{free[at]}.{number}") }
  }

  expect caller.send("plug 2 peripheral") == ["err rig-full"]
  caller.set_up(["unplug {free[1023]}", "plug 2 peripheral"])
}

test "a port can be 16 deep, but a hub can't" {
  var caller = Caller()
  for depth in 0..15 { caller.set_up(["plug {"1.".repeat(depth)}1 {hub}"]) }

  expect caller.send("plug {"1.".repeat(15)}1 {hub}") == ["err too-deep"]
  caller.set_up(["plug {"1.".repeat(15)}1 peripheral"])
}

// Sends a query, and returns the path in each line of the reply.
fn listed_paths(edit caller: Caller, query: Str) -> Text {
  caller.send(query).filter_map(line => line.words().get(1)).join(" ")
}

test "listings and bounces go by the ports' numbers, so 2 comes before 10" {
  var caller = Caller()
  caller.set_up(["plug 1 hub ports=10 max-power=0 max-bandwidth=0", "configure h1"])
  caller.set_up(["plug 1.10 {hub}", "plug 2 {hub}", "plug 1.2 {hub}"])
  expect listed_paths(edit caller, "budgets") == "root 1 1.2 1.10 2"
  expect listed_paths(edit caller, "changes") == "1 1.2 1.10 2"
  expect listed_paths(edit caller, "poll")
    == "1 1.1 1.2 1.2.1 1.2.2 1.3 1.4 1.5 1.6 1.7 1.8 1.9 1.10 1.10.1 1.10.2 2 2.1 2.2 3 4"

  caller.set_up(["bounce 1.10 1 5", "bounce 1.2 1 5"])
  expect caller.wait(5ms) == ["appeared 1.2 h5", "appeared 1.10 h6"]
}

test "switching a port off and on is like an unplug and replug, but the branch stays wired" {
  var caller = with_tree()
  expect caller.events_of("switch 1.1 on").is_empty()
  expect caller.events_of("switch 1.1 off") == ["vanished 1.1.2 h4", "vanished 1.1 h2"]
  expect caller.fields("1.1", "switch plugged handle") == "off hub -"
  expect caller.events_of("switch 1.1 on") == ["appeared 1.1 h6"]
  expect caller.events_of("configure h6") == ["appeared 1.1.2 h7"]
  expect caller.send(each("switch 5 on", "short 5", "repair 5")) == ["err no-such-port"]
}

test "a short trips its own port, until it's repaired and switched on" {
  var caller = with_tree()
  expect caller.events_of("short 1.1") == ["tripped 1.1", "vanished 1.1.2 h4", "vanished 1.1 h2"]
  expect caller.fields("1.1", "flags switch short") == "connection,overcurrent off yes"
  caller.set_up(["ping h5", "clear 1.1 {caller.fields("1.1", "stamp")} overcurrent"])
  expect caller.fields("1.1", "flags") == "connection"

  expect caller.events_of("switch 1.1 on") == ["tripped 1.1"]
  expect caller.events_of("repair 1.1").is_empty()
  expect caller.events_of("switch 1.1 on") == ["appeared 1.1 h6"]
}

test "a short on a dead port waits for power" {
  var caller = Caller()
  caller.set_up(["plug 1 {hub}", "plug 1.1 peripheral", "plug 1.2 peripheral"])
  expect caller.events_of("short 1.1").is_empty()
  expect caller.events_of("configure h1") == ["tripped 1.1", "appeared 1.2 h2"]
}

test "a bouncing contact gives a new handle each time it closes, and ends closed" {
  var caller = Caller()
  expect caller.send("bounce 1 2 10") == ["err empty"]
  caller.set_up(["plug 1 peripheral"])
  expect caller.events_of("bounce 1 2 10") == ["vanished 1 h1"]
  expect caller.wait(9ms).is_empty()
  expect caller.wait(1ms) == ["appeared 1 h2"]
  expect caller.wait(1h) == ["vanished 1 h2", "appeared 1 h3"]
  expect caller.wait(1h).is_empty()
}

test "bounces that overlap play out in order of time, and then of port" {
  var caller = Caller()
  caller.set_up(["plug 1 peripheral", "plug 2 peripheral", "bounce 2 2 10", "bounce 1 1 20"])
  expect caller.wait(1s) == ["appeared 2 h3", "appeared 1 h4", "vanished 2 h3", "appeared 2 h5"]
}

test "unplugging ends the bounces in a branch" {
  var caller = with_tree()
  caller.set_up(["bounce 1.1.2 5 10", "bounce 1 5 10", "unplug 1"])
  expect caller.events_of("plug 1 peripheral") == ["plugged 1", "appeared 1 h6"]
  expect caller.wait(1s).is_empty()
}

test "a suspended branch doesn't answer until it's resumed from the top" {
  var caller = with_tree()
  expect caller.events_of("suspend h2") == ["suspended 1.1 h2"]
  expect caller.events_of("suspend h2").is_empty()
  expect caller.fields("1.1", "flags suspended") == "connection,suspend yes"
  expect caller.fields("1.1.2", "flags suspended") == "connection above"
  line = each("ping h2", "unconfigure h2", "ping h4", "configure h4", "suspend h4", "resume h4")
  expect caller.send(line) == ["err suspended"]

  caller.set_up(["ping h1", "ping h3"])
  expect caller.events_of("resume h2") == ["resumed 1.1 h2"]
  caller.set_up(["ping h4"])
}

test "a replug below a suspended hub is still seen, and doesn't resume it" {
  var caller = with_tree()
  caller.set_up(["suspend h1", "clear 1.2 {caller.fields("1.2", "stamp")}"])
  caller.set_up(["unplug 1.2", "plug 1.2 peripheral"])
  expect caller.fields("1.2", "flags handle suspended") == "connection h6 above"
  expect caller.send("ping h3") == ["err gone"]
}

test "a sleeping peripheral keeps its share of the budget, and the driver can wake it" {
  var caller = Caller()
  caller.set_up(["plug 1 peripheral power=600", "plug 2 peripheral power=600", "configure h1"])
  expect caller.events_of("sleep 1") == ["slept 1 h1"]
  expect caller.fields("1", "flags asleep") == "connection,sleep yes"
  expect caller.send("ping h1") == ["err asleep"]

  caller.set_up(["suspend h1"])
  expect caller.send("configure h2") == ["err over-budget root power"]
  expect caller.events_of("resume h1") == ["resumed 1 h1", "woke 1 h1"]
}

test "a peripheral that wakes resumes the hubs above it, and no other branch" {
  var caller = with_tree()
  caller.set_up(["suspend h3", "suspend h2", "suspend h1", "sleep 1.1.2"])
  expect caller.events_of("wake 1.1.2") == ["resumed 1 h1", "resumed 1.1 h2", "woke 1.1.2 h4"]
  expect caller.send("ping h3") == ["err suspended"]
  expect caller.send(each("sleep 1", "wake 1", "sleep 3", "wake 3")) == ["err no-peripheral"]
}
