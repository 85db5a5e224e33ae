// The rig's behavior, as its callers see it.
import ./transcript { Caller }

test "a port holds one device at a time" {
  var caller = Caller()
  expect caller.send("unplug 1") == ["err empty"]
  expect caller.send("plug 1 peripheral") == ["event s1 plugged 1", "event s2 appeared 1 h1", "ok"]
  expect caller.send("plug 1 peripheral") == ["err occupied"]
  expect caller.send("unplug 1") == ["event s3 vanished 1 h1", "event s4 unplugged 1", "ok"]
  expect caller.send(each("plug 5 peripheral", "unplug 5", "poll 1.1")) == ["err no-such-port"]
}

test "events can be read again, from the start or after a stamp" {
  var caller = Caller()
  caller.set_up(["plug 1 peripheral"])
  expect caller.send("events") == ["event s1 plugged 1", "event s2 appeared 1 h1", "ok"]
  expect caller.send("events s1") == ["event s2 appeared 1 h1", "ok"]
  expect caller.send("events s2") == ["ok"]
  expect caller.send("events s3") == ["err bad-stamp"]
}

test "a replugged device has a new handle, and the old one is dead" {
  var caller = Caller()
  caller.set_up(["plug 1 peripheral", "ping h1", "unplug 1"])
  expect caller.send("ping h1") == ["err gone"]

  caller.set_up(["plug 1 peripheral", "ping h2"])
  expect caller.send(each("ping h0", "ping h1", "ping h3")) == ["err gone"]
}
