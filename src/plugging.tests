// Plugging and unplugging, and the handles of the devices that come and go.
import server/scenarios
import ./scene { Client, race, with_server }
import ./talker { Talker }
import ./transcript { Caller, hub, with_tree }

test "a port holds one device at a time" {
  var caller = Caller()
  expect caller.send("unplug 1") == ["err empty"]
  expect caller.send("plug 1 peripheral") == ["event s1 plugged 1", "event s2 appeared 1 h1", "ok"]
  expect caller.send("plug 1 peripheral") == ["err occupied"]
  expect caller.send("unplug 1") == ["event s3 vanished 1 h1", "event s4 unplugged 1", "ok"]
  expect caller.send(each("plug 5 peripheral", "unplug 5", "poll 1.1")) == ["err no-such-port"]
}

test "one caller sees what another has plugged in" with scenarios {
  with_server(() => {
    var bench = Client("bench"), driver = Client("driver")
    expect bench.events_of("plug 2 peripheral power=100") == ["plugged 2", "appeared 2 h1"]
    expect driver.fields("2", "handle") == "h1" and driver.fields("1", "handle") == "-"
    expect driver.send("ping h1") == ["ok"]
  })
}

test "of the callers that plug into one port at once, just one gets it" with scenarios {
  with_server(() => {
    replies = race(["plug 1 peripheral", "plug 1 peripheral", "plug 1 peripheral"])
    expect replies.count(reply => reply.last() == "ok") == 1
    expect replies.count(reply => reply == ["err occupied"]) == 2
  })
}

test "a replugged device has a new handle, and the old one is dead" {
  var caller = Caller()
  caller.set_up(["plug 1 peripheral", "ping h1", "unplug 1"])
  expect caller.send("ping h1") == ["err gone"]

  caller.set_up(["plug 1 peripheral", "ping h2"])
  expect caller.send(each("ping h0", "ping h1", "ping h3")) == ["err gone"]
}

test "a hub's devices appear only once it's configured" {
  var caller = Caller()
  caller.set_up(["plug 1 {hub}"])
  expect caller.events_of("plug 1.2 peripheral") == ["plugged 1.2"]
  expect caller.send("plug 1.3 peripheral") == ["err no-such-port"]
  expect caller.events_of("configure h1") == ["appeared 1.2 h2"]
  expect caller.events_of("configure h1").is_empty()
}

test "unplugging a hub removes its descendants, children first" {
  var caller = with_tree()
  expect caller.events_of("unplug 1")
    == ["vanished 1.1.2 h4", "vanished 1.2 h3", "vanished 1.1 h2", "vanished 1 h1", "unplugged 1"]
  expect caller.send("configure h{each(1..=4)}") == ["err gone"]
  expect caller.send("poll 1.1") == ["err no-such-port"]

  caller.set_up(["ping h5", "plug 1 {hub}"])
  expect caller.events_of("configure h6").is_empty()
}

test "unconfiguring a hub drops its devices, which come back with new handles" {
  var caller = with_tree()
  expect caller.events_of("unconfigure h1")
    == ["vanished 1.1.2 h4", "vanished 1.1 h2", "vanished 1.2 h3"]
  expect caller.events_of("configure h1") == ["appeared 1.1 h6", "appeared 1.2 h7"]
  expect caller.events_of("configure h6") == ["appeared 1.1.2 h8"]
}

test "the rig holds 1,024 devices, even if they're off the bus" {
  var caller = Caller(), free: List<Text> = ["1"]
  for at in 0..1024 {
    caller.set_up(["plug {free[at]} {hub}"])
    for number in 1..=2 { free.push("{free[at]}.{number}") }
  }

  expect caller.send("plug 2 peripheral") == ["err rig-full"]
  caller.set_up(["unplug {free[1023]}", "plug 2 peripheral"])
}

test "a port can be 16 deep, but a hub can't" {
  var caller = Caller()
  for depth in 0..15 { caller.set_up(["plug {"1.".repeat(depth)}1 {hub}"]) }

  expect caller.send("plug {"1.".repeat(15)}1 {hub}") == ["err too-deep"]
  caller.set_up(["plug {"1.".repeat(15)}1 peripheral"])
}
