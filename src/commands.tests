// The rig's behavior, as its callers see it.
import ./talker { Talker }
import ./transcript { Caller }

test "a port holds one device at a time" {
  var caller = Caller()
  expect caller.send("unplug 1") == ["err empty"]
  expect caller.send("plug 1 peripheral") == ["event s1 plugged 1", "event s2 appeared 1 h1", "ok"]
  expect caller.send("plug 1 peripheral") == ["err occupied"]
  expect caller.send("unplug 1") == ["event s3 vanished 1 h1", "event s4 unplugged 1", "ok"]
  expect caller.send(each("plug 5 peripheral", "unplug 5", "poll 1.1")) == ["err no-such-port"]
}

test "events can be read again, from the start or after a stamp" {
  var caller = Caller()
  caller.set_up(["plug 1 peripheral"])
  expect caller.send("events") == ["event s1 plugged 1", "event s2 appeared 1 h1", "ok"]
  expect caller.send("events s1") == ["event s2 appeared 1 h1", "ok"]
  expect caller.send("events s2") == ["ok"]
  expect caller.send("events s3") == ["err bad-stamp"]
}

test "a replugged device has a new handle, and the old one is dead" {
  var caller = Caller()
  caller.set_up(["plug 1 peripheral", "ping h1", "unplug 1"])
  expect caller.send("ping h1") == ["err gone"]

  caller.set_up(["plug 1 peripheral", "ping h2"])
  expect caller.send(each("ping h0", "ping h1", "ping h3")) == ["err gone"]
}

const hub = "hub ports=2 max-power=500 max-bandwidth=500"

// h1 is a hub at 1, with the hub h2 at 1.1 and the peripheral h3 at 1.2. The peripheral h4 is at
// 1.1.2, and h5 is at 2. Only the hubs are configured.
fn with_tree() -> Caller {
  var caller = Caller()
  caller.set_up(["plug 1 {hub}", "configure h1", "plug 1.1 {hub}", "configure h2"])
  caller.set_up(["plug 1.2 peripheral", "plug 1.1.2 peripheral", "plug 2 peripheral"])
  caller
}

test "a hub's devices appear only once it's configured" {
  var caller = Caller()
  caller.set_up(["plug 1 {hub}"])
  expect caller.events_of("plug 1.2 peripheral") == ["plugged 1.2"]
  expect caller.send("plug 1.3 peripheral") == ["err no-such-port"]
  expect caller.events_of("configure h1") == ["appeared 1.2 h2"]
  expect caller.events_of("configure h1").is_empty()
}

test "unplugging a hub removes its descendants, children first" {
  var caller = with_tree()
  expect caller.events_of("unplug 1")
    == ["vanished 1.1.2 h4", "vanished 1.2 h3", "vanished 1.1 h2", "vanished 1 h1", "unplugged 1"]
  expect caller.send("configure h{each(1..=4)}") == ["err gone"]
  expect caller.send("poll 1.1") == ["err no-such-port"]

  caller.set_up(["ping h5", "plug 1 {hub}"])
  expect caller.events_of("configure h6").is_empty()
}

test "unconfiguring a hub drops its devices, which come back with new handles" {
  var caller = with_tree()
  expect caller.events_of("unconfigure h1")
    == ["vanished 1.1.2 h4", "vanished 1.1 h2", "vanished 1.2 h3"]
  expect caller.events_of("configure h1") == ["appeared 1.1 h6", "appeared 1.2 h7"]
  expect caller.events_of("configure h6") == ["appeared 1.1.2 h8"]
}

test "the rig holds 1,024 devices, even if they're off the bus" {
  var caller = Caller(), free: List<Text> = ["1"]
  for at in 0..1024 {
    caller.set_up(["plug {free[at]} {hub}"])
    for number in 1..=2 { free.push("{free[at]}.{number}") }
  }

  expect caller.send("plug 2 peripheral") == ["err rig-full"]
  caller.set_up(["unplug {free[1023]}", "plug 2 peripheral"])
}

test "a port can be 16 deep, but a hub can't" {
  var caller = Caller()
  for depth in 0..15 { caller.set_up(["plug {"1.".repeat(depth)}1 {hub}"]) }

  expect caller.send("plug {"1.".repeat(15)}1 {hub}") == ["err too-deep"]
  caller.set_up(["plug {"1.".repeat(15)}1 peripheral"])
}

// Sends a query, and returns the path in each line of the reply.
fn listed_paths(edit caller: Caller, query: Str) -> Text {
  caller.send(query).filter_map(line => line.words().get(1)).join(" ")
}

test "listings and bounces go by the ports' numbers, so 2 comes before 10" {
  var caller = Caller()
  caller.set_up(["plug 1 hub ports=10 max-power=0 max-bandwidth=0", "configure h1"])
  caller.set_up(["plug 1.10 {hub}", "plug 2 {hub}", "plug 1.2 {hub}"])
  expect listed_paths(edit caller, "budgets") == "root 1 1.2 1.10 2"
  expect listed_paths(edit caller, "changes") == "1 1.2 1.10 2"
  expect listed_paths(edit caller, "poll")
    == "1 1.1 1.2 1.2.1 1.2.2 1.3 1.4 1.5 1.6 1.7 1.8 1.9 1.10 1.10.1 1.10.2 2 2.1 2.2 3 4"

  caller.set_up(["bounce 1.10 1 5", "bounce 1.2 1 5"])
  expect caller.wait(5ms) == ["appeared 1.2 h5", "appeared 1.10 h6"]
}

test "a device has to fit the budget of every hub above it" {
  var caller = Caller()
  caller.set_up(["plug 1 {hub} power=100", "configure h1"])
  caller.set_up(["plug 1.1 hub ports=4 power=50 max-power=900 max-bandwidth=20", "configure h2"])
  caller.set_up(["plug 1.1.1 peripheral power=451", "plug 1.1.2 peripheral power=451 bandwidth=21"])
  expect caller.send("configure h3") == ["err over-budget 1 power"]
  expect caller.send("configure h4") == ["err over-budget 1.1 bandwidth"]

  // An exact fit is enough, and configuring it again takes nothing more.
  caller.set_up(["plug 1.1.3 peripheral power=450 bandwidth=20", "configure h5", "configure h5"])
  expect caller.send("budgets") == [
    "hub root power=600/1000 bandwidth=20/1000",
    "hub 1 power=500/500 bandwidth=20/500",
    "hub 1.1 power=450/900 bandwidth=20/20",
    "ok",
  ]

  caller.set_up(["plug 2 peripheral power=401"])
  expect caller.send("configure h6") == ["err over-budget root power"]
  caller.set_up([each("unconfigure h5", "unconfigure h1", "unplug 1.1"), "configure h6"])
}

test "an unplug and replug between polls is visible, even if another caller clears the flag" {
  var caller = Caller()
  caller.set_up(["plug 1 peripheral", "clear 1 s2"])
  expect caller.fields("1", "stamp flags handle") == "s2 none h1"

  caller.set_up(["unplug 1", "plug 1 peripheral"])
  expect caller.fields("1", "stamp flags handle") == "s6 connection h2"
  expect caller.fields("1", "flags") == "connection"

  caller.set_up(["clear 1 s6 connection"])
  expect caller.fields("1", "stamp flags handle") == "s6 none h2"
}

test "a replug between a poll and its clear stays flagged" {
  var caller = Caller()
  caller.set_up(["plug 1 peripheral"])
  seen = caller.fields("1", "stamp")
  caller.set_up(["unplug 1", "plug 1 peripheral", "clear 1 {seen}"])
  expect caller.fields("1", "flags") == "connection"
  expect caller.send("clear 1 s7") == ["err bad-stamp"]
  expect caller.send("clear 5 s6") == ["err no-such-port"]
}

test "clear lowers each flag that's named, and no other" {
  var caller = Caller()
  caller.set_up(["plug 1 peripheral", "plug 2 peripheral", "sleep 1", "suspend h1", "short 1"])
  expect caller.fields("1", "stamp flags") == "s8 connection,overcurrent,suspend,sleep"

  caller.set_up(["clear 1 s8 sleep connection sleep"])
  expect caller.fields("1", "flags") == "overcurrent,suspend"
  caller.set_up([each("clear 1 s8", "clear 1 s8 overcurrent suspend")])
  expect caller.fields("1", "flags") == "none"
  expect caller.fields("2", "flags") == "connection"
}

test "changes lists just the flagged ports, even where a device has come and gone" {
  var caller = Caller()
  caller.set_up(["plug 3 peripheral", "unplug 3", "plug 1 peripheral", "clear 1 s6"])
  expect caller.send("changes").map(line => line.words().list().first_items(4).join(" "))
    == ["port 3 stamp=s4 flags=connection", "ok"]
}

test "a hub's ports keep their flags while it's dead, and a new hub's start with none" {
  var caller = with_tree()
  caller.set_up(["unconfigure h1"])
  expect caller.fields("1.1.2", "flags handle") == "connection -"

  caller.set_up(["unplug 1", "plug 1 {hub}"])
  expect caller.fields("1.1", "stamp flags") == "s0 none"
}

test "switching a port off and on is like an unplug and replug, but the branch stays wired" {
  var caller = with_tree()
  expect caller.events_of("switch 1.1 on").is_empty()
  expect caller.events_of("switch 1.1 off") == ["vanished 1.1.2 h4", "vanished 1.1 h2"]
  expect caller.fields("1.1", "switch plugged handle") == "off hub -"
  expect caller.events_of("switch 1.1 on") == ["appeared 1.1 h6"]
  expect caller.events_of("configure h6") == ["appeared 1.1.2 h7"]
  expect caller.send(each("switch 5 on", "short 5", "repair 5")) == ["err no-such-port"]
}

test "an unplug and replug is flagged even while the port is off" {
  var caller = Caller()
  caller.set_up([
    "switch 1 off", "plug 1 peripheral", "clear 1 s1", "unplug 1", "plug 1 peripheral",
  ])
  expect caller.fields("1", "flags handle") == "connection -"
}

test "a short trips its own port, until it's repaired and switched on" {
  var caller = with_tree()
  expect caller.events_of("short 1.1") == ["tripped 1.1", "vanished 1.1.2 h4", "vanished 1.1 h2"]
  expect caller.fields("1.1", "flags switch short") == "connection,overcurrent off yes"
  caller.set_up(["ping h5", "clear 1.1 {caller.fields("1.1", "stamp")} overcurrent"])
  expect caller.fields("1.1", "flags") == "connection"

  expect caller.events_of("switch 1.1 on") == ["tripped 1.1"]
  expect caller.events_of("repair 1.1").is_empty()
  expect caller.events_of("switch 1.1 on") == ["appeared 1.1 h6"]
}

test "a short on a dead port waits for power" {
  var caller = Caller()
  caller.set_up(["plug 1 {hub}", "plug 1.1 peripheral", "plug 1.2 peripheral"])
  expect caller.events_of("short 1.1").is_empty()
  expect caller.events_of("configure h1") == ["tripped 1.1", "appeared 1.2 h2"]
}

test "a bouncing contact gives a new handle each time it closes, and ends closed" {
  var caller = Caller()
  expect caller.send("bounce 1 2 10") == ["err empty"]
  caller.set_up(["plug 1 peripheral"])
  expect caller.events_of("bounce 1 2 10") == ["vanished 1 h1"]
  expect caller.wait(9ms).is_empty()
  expect caller.wait(1ms) == ["appeared 1 h2"]
  expect caller.wait(1h) == ["vanished 1 h2", "appeared 1 h3"]
  expect caller.wait(1h).is_empty()
}

test "bounces that overlap play out in order of time, and then of port" {
  var caller = Caller()
  caller.set_up(["plug 1 peripheral", "plug 2 peripheral", "bounce 2 2 10", "bounce 1 1 20"])
  expect caller.wait(1s) == ["appeared 2 h3", "appeared 1 h4", "vanished 2 h3", "appeared 2 h5"]
}

test "unplugging ends the bounces in a branch" {
  var caller = with_tree()
  caller.set_up(["bounce 1.1.2 5 10", "bounce 1 5 10", "unplug 1"])
  expect caller.events_of("plug 1 peripheral") == ["plugged 1", "appeared 1 h6"]
  expect caller.wait(1s).is_empty()
}

test "a suspended branch doesn't answer until it's resumed from the top" {
  var caller = with_tree()
  expect caller.events_of("suspend h2") == ["suspended 1.1 h2"]
  expect caller.events_of("suspend h2").is_empty()
  expect caller.fields("1.1", "flags suspended") == "connection,suspend yes"
  expect caller.fields("1.1.2", "flags suspended") == "connection above"
  line = each("ping h2", "unconfigure h2", "ping h4", "configure h4", "suspend h4", "resume h4")
  expect caller.send(line) == ["err suspended"]

  caller.set_up(["ping h1", "ping h3"])
  expect caller.events_of("resume h2") == ["resumed 1.1 h2"]
  caller.set_up(["ping h4"])
}

test "a replug below a suspended hub is still seen, and doesn't resume it" {
  var caller = with_tree()
  caller.set_up(["suspend h1", "clear 1.2 {caller.fields("1.2", "stamp")}"])
  caller.set_up(["unplug 1.2", "plug 1.2 peripheral"])
  expect caller.fields("1.2", "flags handle suspended") == "connection h6 above"
  expect caller.send("ping h3") == ["err gone"]
}

test "a sleeping peripheral keeps its share of the budget, and the driver can wake it" {
  var caller = Caller()
  caller.set_up(["plug 1 peripheral power=600", "plug 2 peripheral power=600", "configure h1"])
  expect caller.events_of("sleep 1") == ["slept 1 h1"]
  expect caller.fields("1", "flags asleep") == "connection,sleep yes"
  expect caller.send("ping h1") == ["err asleep"]

  caller.set_up(["suspend h1"])
  expect caller.send("configure h2") == ["err over-budget root power"]
  expect caller.events_of("resume h1") == ["resumed 1 h1", "woke 1 h1"]
}

test "a peripheral that wakes resumes the hubs above it, and no other branch" {
  var caller = with_tree()
  caller.set_up(["suspend h3", "suspend h2", "suspend h1", "sleep 1.1.2"])
  expect caller.events_of("wake 1.1.2") == ["resumed 1 h1", "resumed 1.1 h2", "woke 1.1.2 h4"]
  expect caller.send("ping h3") == ["err suspended"]
  expect caller.send(each("sleep 1", "wake 1", "sleep 3", "wake 3")) == ["err no-peripheral"]
}

test "limit changes just the maximums that it names, even to more than the hub above has" {
  var caller = with_tree()
  polled = caller.send("poll")
  expect caller.send("limit root max-power=0") == ["ok"]
  expect caller.send("limit 1.1 max-bandwidth=9000") == ["ok"]
  expect caller.send("poll") == polled
  expect caller.send("budgets") == [
    "hub root power=0/0 bandwidth=0/1000",
    "hub 1 power=0/500 bandwidth=0/500",
    "hub 1.1 power=0/500 bandwidth=0/9000",
    "ok",
  ]
}

test "limit needs a hub that's plugged in, whether or not its port has power" {
  var caller = with_tree()
  caller.set_up(["switch 1 {each("on", "off")}", "limit 1.1 max-power=5"])
  expect caller.send("limit 1.2 max-power=5") == ["err no-hub"]
  expect caller.send("limit 1.1.1 max-power=5") == ["err empty"]
  expect caller.send("limit {each("1.3", "1.2.1")} max-power=5") == ["err no-such-port"]
}

test "a hub's new maximums outlast its time off the bus" {
  var caller = with_tree()
  caller.set_up(["limit 1 max-power=7", each("bounce 1 2 10", "short 1", "switch 1 off")])
  caller.set_up(["limit 1 max-bandwidth=8", "limit 1.1 max-power=9", "repair 1", "switch 1 on"])
  _ = caller.wait(1s)
  caller.set_up(["configure {caller.fields("1", "handle")}"])
  expect caller.send("budgets")[1..]
    == ["hub 1 power=0/7 bandwidth=0/8", "hub 1.1 power=0/9 bandwidth=0/500", "ok"]
}

test "a maximum can come down to what the hub has given out, and no further" {
  var caller = with_tree()
  caller.set_up(["plug 1.1.1 peripheral power=300 bandwidth=40", "configure h6"])
  caller.set_up([each("transfer h6 1000", "sleep 1.1.1", "suspend h1")])

  name = each("root", "1", "1.1")
  budgets = caller.send("budgets")
  expect caller.send("limit {name} max-bandwidth={each(39, 41)} max-power=299")
    == ["err over-budget {name} power"]
  expect caller.send("limit {name} max-power=301 max-bandwidth=39")
    == ["err over-budget {name} bandwidth"]
  expect caller.send("budgets") == budgets

  expect caller.send("limit {name} max-power=300 max-bandwidth=40") == ["ok"]
  expect caller.send("budgets").has("hub {name} power=300/300 bandwidth=40/40")
}

test "a hub's own needs don't hold up its maximums" {
  var caller = Caller()
  caller.set_up(["plug 1 {hub} power=100 bandwidth=100", "configure h1"])
  expect caller.send("limit 1 max-power=0 max-bandwidth=0") == ["ok"]
}
