// Switching a port's power, and the shorts that trip it.
import ./talker { Talker }
import ./transcript { Caller, hub, with_tree }

test "switching a port off and on is like an unplug and replug, but the branch stays wired" {
  var caller = with_tree()
  expect caller.events_of("switch 1.1 on").is_empty()
  expect caller.events_of("switch 1.1 off") == ["vanished 1.1.2 h4", "vanished 1.1 h2"]
  expect caller.fields("1.1", "switch plugged handle") == "off hub -"
  expect caller.events_of("switch 1.1 on") == ["appeared 1.1 h6"]
  expect caller.events_of("configure h6") == ["appeared 1.1.2 h7"]
  expect caller.send(each("switch 5 on", "short 5", "repair 5")) == ["err no-such-port"]
}

test "a short trips its own port, until it's repaired and switched on" {
  var caller = with_tree()
  expect caller.events_of("short 1.1") == ["tripped 1.1", "vanished 1.1.2 h4", "vanished 1.1 h2"]
  expect caller.fields("1.1", "flags switch short") == "connection,overcurrent off yes"
  caller.set_up(["ping h5", "clear 1.1 {caller.fields("1.1", "stamp")} overcurrent"])
  expect caller.fields("1.1", "flags") == "connection"

  expect caller.events_of("switch 1.1 on") == ["tripped 1.1"]
  expect caller.events_of("repair 1.1").is_empty()
  expect caller.events_of("switch 1.1 on") == ["appeared 1.1 h6"]
}

test "a short on a dead port waits for power" {
  var caller = Caller()
  caller.set_up(["plug 1 {hub}", "plug 1.1 peripheral", "plug 1.2 peripheral"])
  expect caller.events_of("short 1.1").is_empty()
  expect caller.events_of("configure h1") == ["tripped 1.1", "appeared 1.2 h2"]
}

test "a short and a switch outlast an unplug" {
  var caller = Caller()
  caller.set_up(["plug 1 peripheral", "short 1", "unplug 1"])
  expect caller.send("plug 1 peripheral bandwidth=8") == ["event s6 plugged 1", "ok"]
  expect caller.send("poll 1")[0]
    == "port 1 stamp=s6 flags=connection,overcurrent switch=off short=yes plugged=peripheral"
  expect caller.events_of("switch 1 on") == ["tripped 1"]

  caller.set_up(["repair 1"])
  expect caller.events_of("switch 1 on") == ["appeared 1 h2"]
}
