// The change flags on each port, and clearing them.
import server/scenarios
import ./scene { Client, race, with_server }
import ./talker { Talker }
import ./transcript { Caller, hub, with_tree }

test "an unplug and replug between polls is visible, even if another caller clears the flag" {
  var caller = Caller()
  caller.set_up(["plug 1 peripheral", "clear 1 s2"])
  expect caller.fields("1", "stamp flags handle") == "s2 none h1"

  caller.set_up(["unplug 1", "plug 1 peripheral"])
  expect caller.fields("1", "stamp flags handle") == "s6 connection h2"
  expect caller.fields("1", "flags") == "connection"

  caller.set_up(["clear 1 s6 connection"])
  expect caller.fields("1", "stamp flags handle") == "s6 none h2"
}

test "an unplug and replug is flagged even while the port is off" {
  var caller = Caller()
  caller.set_up([
    "switch 1 off", "plug 1 peripheral", "clear 1 s1", "unplug 1", "plug 1 peripheral",
  ])
  expect caller.fields("1", "flags handle") == "connection -"
}

test "a bounce without power raises no flag" {
  var caller = Caller()
  caller.set_up(["plug 1 peripheral", "switch 1 off", "clear 1 s3"])
  expect caller.events_of("bounce 1 2 50").is_empty()
  expect caller.pass_time(500ms).is_empty()
  expect caller.send("poll 1")[0]
    == "port 1 stamp=s3 flags=none switch=off short=no plugged=peripheral"
  expect caller.events_of("switch 1 on") == ["appeared 1 h2"]
}

test "a replug between a poll and its clear stays flagged" {
  var caller = Caller()
  caller.set_up(["plug 1 peripheral"])
  seen = caller.fields("1", "stamp")
  caller.set_up(["unplug 1", "plug 1 peripheral", "clear 1 {seen}"])
  expect caller.fields("1", "flags") == "connection"
  expect caller.send("clear 1 s7") == ["err bad-stamp"]
  expect caller.send("clear 5 s6") == ["err no-such-port"]
}

test "a clear that races with a replug never hides it" with scenarios {
  with_server(() => {
    var bench = Client("bench")
    bench.set_up(["plug 1 peripheral"])
    replies = race(["clear 1 {bench.fields("1", "stamp")}", "unplug 1\nplug 1 peripheral"])
    expect replies.all(reply => reply.last() == "ok")
    expect bench.fields("1", "flags") == "connection"
  })
}

test "clear lowers each flag that's named, and no other" {
  var caller = Caller()
  caller.set_up(["plug 1 peripheral", "plug 2 peripheral", "sleep 1", "suspend h1", "short 1"])
  expect caller.fields("1", "stamp flags") == "s8 connection,overcurrent,suspend,sleep"

  caller.set_up(["clear 1 s8 sleep connection sleep"])
  expect caller.fields("1", "flags") == "overcurrent,suspend"
  caller.set_up([each("clear 1 s8", "clear 1 s8 overcurrent suspend")])
  expect caller.fields("1", "flags") == "none"
  expect caller.fields("2", "flags") == "connection"
}

test "changes lists just the flagged ports, even where a device has come and gone" {
  var caller = Caller()
  caller.set_up(["plug 3 peripheral", "unplug 3", "plug 1 peripheral", "clear 1 s6"])
  expect caller.send("changes").map(line => line.words().list().first_items(4).join(" "))
    == ["port 3 stamp=s4 flags=connection", "ok"]
}

test "a hub's ports keep their flags while it's dead, and a new hub's start with none" {
  var caller = with_tree()
  caller.set_up(["unconfigure h1"])
  expect caller.fields("1.1.2", "flags handle") == "connection -"

  caller.set_up(["unplug 1", "plug 1 {hub}"])
  expect caller.fields("1.1", "stamp flags") == "s0 none"
}

test "a trip that nobody saw goes with its hub, and stays in the events" {
  var caller = Caller()
  caller.set_up(["plug 2 {hub}", "configure h1", "plug 2.1 peripheral", "suspend h1", "short 2.1"])
  caller.set_up(["unplug 2", "plug 2 {hub}"])
  expect caller.send("poll 2.1")[0]
    == "port 2.1 stamp=s0 flags=none switch=on short=no plugged=none"
  expect caller.fields("2", "stamp flags handle suspended") == "s11 connection,suspend h3 no"
  expect caller.events_of("events s5") == [
    "tripped 2.1", "vanished 2.1 h2", "vanished 2 h1", "unplugged 2", "plugged 2", "appeared 2 h3",
  ]
}
