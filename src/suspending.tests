// Suspended branches and sleeping peripherals.
import ./talker { Talker }
import ./transcript { Caller, with_tree }

test "a suspended branch doesn't answer until it's resumed from the top" {
  var caller = with_tree()
  expect caller.events_of("suspend h2") == ["suspended 1.1 h2"]
  expect caller.events_of("suspend h2").is_empty()
  expect caller.fields("1.1", "flags suspended") == "connection,suspend yes"
  expect caller.fields("1.1.2", "flags suspended") == "connection above"
  line = each("ping h2", "unconfigure h2", "ping h4", "configure h4", "suspend h4", "resume h4")
  expect caller.send(line) == ["err suspended"]

  caller.set_up(["ping h1", "ping h3"])
  expect caller.events_of("resume h2") == ["resumed 1.1 h2"]
  caller.set_up(["ping h4"])
}

test "a replug below a suspended hub is still seen, and doesn't resume it" {
  var caller = with_tree()
  caller.set_up(["suspend h1", "clear 1.2 {caller.fields("1.2", "stamp")}"])
  caller.set_up(["unplug 1.2", "plug 1.2 peripheral"])
  expect caller.fields("1.2", "flags handle suspended") == "connection h6 above"
  expect caller.send("ping h3") == ["err gone"]
}

test "a short below a suspended hub trips, and doesn't resume it" {
  var caller = with_tree()
  caller.set_up(["suspend h1"])
  expect caller.events_of("short 1.2") == ["tripped 1.2", "vanished 1.2 h3"]
  expect caller.send("ping h1") == ["err suspended"]
}

test "a sleeping peripheral keeps its share of the budget, and the driver can wake it" {
  var caller = Caller()
  caller.set_up(["plug 1 peripheral power=600", "plug 2 peripheral power=600", "configure h1"])
  expect caller.events_of("sleep 1") == ["slept 1 h1"]
  expect caller.fields("1", "flags asleep") == "connection,sleep yes"
  expect caller.send("ping h1") == ["err asleep"]

  caller.set_up(["suspend h1"])
  expect caller.send("configure h2") == ["err over-budget root power"]
  expect caller.events_of("resume h1") == ["resumed 1 h1", "woke 1 h1"]
}

test "a peripheral that wakes resumes the hubs above it, and no other branch" {
  var caller = with_tree()
  caller.set_up(["suspend h3", "suspend h2", "suspend h1", "sleep 1.1.2"])
  expect caller.events_of("wake 1.1.2") == ["resumed 1 h1", "resumed 1.1 h2", "woke 1.1.2 h4"]
  expect caller.send("ping h3") == ["err suspended"]
  expect caller.send(each("sleep 1", "wake 1", "sleep 3", "wake 3")) == ["err no-peripheral"]
}
