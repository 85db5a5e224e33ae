// Transfers, as a caller sees them.
import server/scenarios
import ./scene { Client, race, with_server }
import ./talker { Talker }
import ./transcript { Caller }

// h1 is a hub at 1, with the peripherals h2 at 1.1 and h3 at 1.2. h2 moves 3 bytes a millisecond,
// and h3 moves 1. All are configured, and the last stamp is s6.
fn with_peripherals() -> Caller {
  var caller = Caller()
  caller.set_up(["plug 1 hub ports=4 max-power=500 max-bandwidth=12000", "configure h1"])
  caller.set_up(["plug 1.1 peripheral bandwidth=24", "plug 1.2 peripheral bandwidth=8"])
  caller.set_up(["configure h2", "configure h3"])
  caller
}

test "a transfer is refused as a ping would be, and then for what its device lacks" {
  var caller = Caller()
  caller.set_up(["plug 1 hub ports=1 max-power=0 max-bandwidth=0", "plug 2 peripheral"])
  caller.set_up(["suspend h1", "sleep 2"])
  expect caller.send("transfer h9 100") == ["err gone"]
  expect caller.send("transfer h1 100") == ["err suspended"]
  expect caller.send("transfer h2 100") == ["err asleep"]

  caller.set_up(["resume h1", "resume h2"])
  expect caller.send("transfer h1 100") == ["err no-peripheral"]
  expect caller.send("transfer h2 100") == ["err unconfigured"]
  caller.set_up(["configure h2"])
  expect caller.send("transfer h2 100") == ["err no-bandwidth"]
}

test "a device has room for 8 transfers, and a refusal uses up no ID" {
  var caller = with_peripherals()
  for id in 1..=8 {
    expect caller.send("transfer h2 3") == ["queued t{id}", "ok"]
  }

  expect caller.send("transfer h2 3") == ["err queue-full"]
  expect caller.send("transfer h3 3") == ["queued t9", "ok"]
  expect caller.wait(1ms) == ["completed 1.1 h2 t1 moved=3"]
  expect caller.send("transfer h2 3") == ["queued t10", "ok"]
}

test "a device runs its transfers in turn, and only whole milliseconds count" {
  var caller = with_peripherals()
  caller.set_up(["transfer h2 1000", "transfer h3 5000", "transfer h2 300"])
  expect caller.wait(100_999us).is_empty()
  expect caller.send("transfers") == [
    "transfer t1 1.1 h2 state=moving moved=300/1000",
    "transfer t2 1.2 h3 state=moving moved=100/5000",
    "transfer t3 1.1 h2 state=waiting moved=0/300",
    "ok",
  ]

  expect caller.wait(233ms).is_empty()
  expect caller.wait(1us) == ["completed 1.1 h2 t1 moved=1000"]
  expect caller.wait(99_999us).is_empty()
  expect caller.wait(1us) == ["completed 1.1 h2 t3 moved=300"]
}

test "the slowest transfer takes three months, and the shortest a millisecond" {
  var caller = Caller()
  caller.set_up(["plug 1 peripheral bandwidth=1", "plug 2 peripheral bandwidth=999"])
  caller.set_up(["configure h1", "configure h2", "transfer h1 1000000000", "transfer h2 1"])
  expect caller.wait(999us).is_empty()
  expect caller.wait(1us) == ["completed 2 h2 t2 moved=1"]
  expect caller.wait(7_999_999_998ms).is_empty()
  expect caller.send("transfers")[0] == "transfer t1 1 h1 state=moving moved=999999999/1000000000"
  expect caller.wait(1ms) == ["completed 1 h1 t1 moved=1000000000"]
}

test "at the same instant completions go first, lowest ID first, and then bounce edges" {
  var caller = with_peripherals()
  caller.set_up(["plug 2 peripheral", "bounce 2 2 10"])
  caller.set_up(["transfer h2 45", "transfer h3 20", "transfer h2 15"])
  expect caller.wait(1s) == [
    "appeared 2 h5",
    "completed 1.1 h2 t1 moved=45",
    "completed 1.2 h3 t2 moved=20",
    "completed 1.1 h2 t3 moved=15",
    "vanished 2 h5",
    "appeared 2 h6",
  ]
}

test "whatever makes a device vanish aborts its transfers just before" {
  var caller = with_peripherals()
  caller.set_up(["transfer h2 3000", "transfer h2 3000"])
  _ = caller.wait(500ms)

  port = each("1", "1.1")
  cause = each(
    "unplug {port}",
    "short {port}",
    "switch {port} off",
    "bounce {port} 1 5",
    "unconfigure h1",
  )
  expect caller.events_of(cause)
    .join(", ")
    .contains("aborted 1.1 h2 t1 moved=1500, aborted 1.1 h2 t2 moved=0, vanished 1.1 h2")
  expect caller.send("transfers") == ["ok"]
}

test "a bounce aborts a transfer at the time of its edge, however late that's played" {
  var caller = Caller()
  caller.set_up(["plug 1 peripheral bandwidth=8", "bounce 1 2 100"])
  _ = caller.wait(130ms)
  caller.set_up(["configure h2", "transfer h2 71"])
  expect caller.wait(1h) == ["aborted 1 h2 t1 moved=70", "vanished 1 h2", "appeared 1 h3"]
}

test "unconfiguring a peripheral cancels its transfers, and no other's" {
  var caller = with_peripherals()
  caller.set_up(["transfer h2 3000", "transfer h3 60", "transfer h2 3000"])
  _ = caller.wait(50ms)
  expect caller.events_of("unconfigure h2")
    == ["cancelled 1.1 h2 t1 moved=150", "cancelled 1.1 h2 t3 moved=0"]
  expect caller.wait(1h) == ["completed 1.2 h3 t2 moved=60"]
}

test "the end of a transfer raises a flag, which is listed last" {
  var caller = with_peripherals()
  caller.set_up(["transfer h2 3", "transfer h2 3"])
  expect caller.fields("1.1", "stamp flags") == "s4 connection"

  _ = caller.wait(2ms)
  caller.set_up(["sleep 1.1", "clear 1.1 s7 transfer"])
  expect caller.fields("1.1", "flags") == "connection,sleep,transfer"
  caller.set_up([each("clear 1.1 s8", "clear 1.1 s8 transfer connection")])
  expect caller.fields("1.1", "flags") == "sleep"
}

test "a paused transfer goes on from where it stopped" {
  var caller = with_peripherals()
  caller.set_up(["transfer h2 3000", "transfer h2 3000"])
  _ = caller.wait(200ms)
  caller.set_up([each("sleep 1.1", "suspend h2", "suspend h1")])
  expect caller.wait(5s).is_empty()
  expect caller.send("transfers") == [
    "transfer t1 1.1 h2 state=paused moved=600/3000",
    "transfer t2 1.1 h2 state=waiting moved=0/3000",
    "ok",
  ]

  caller.set_up(["wake 1.1"])
  expect caller.wait(799ms).is_empty()
  expect caller.wait(1ms) == ["completed 1.1 h2 t1 moved=3000"]
}

test "a transfer stays paused until the last cause has ended" {
  var caller = with_peripherals()
  caller.set_up(["transfer h2 3", "transfer h3 1", each("sleep 1.1", "suspend h2")])
  caller.set_up(["suspend h1", "resume h1"])
  expect caller.wait(1s) == ["completed 1.2 h3 t2 moved=1"]

  caller.set_up(["resume h2"])
  expect caller.wait(1ms) == ["completed 1.1 h2 t1 moved=3"]
}

test "parts of a millisecond add up across pauses" {
  var caller = with_peripherals()
  caller.set_up(["transfer h2 3000"])
  for _ in 0..10 {
    _ = caller.wait(450us)
    caller.set_up(["suspend h2"])
    _ = caller.wait(700us)
    caller.set_up(["resume h2"])
  }

  expect caller.send("transfers")[0] == "transfer t1 1.1 h2 state=moving moved=12/3000"
}

test "cancelling a moving transfer starts the next, and a waiting one leaves the oldest alone" {
  var caller = with_peripherals()
  caller.set_up(["transfer h2 300", "transfer h2 300", "transfer h2 300"])
  _ = caller.wait(10ms)
  expect caller.events_of("cancel t2") == ["cancelled 1.1 h2 t2 moved=0"]
  _ = caller.wait(10ms)
  expect caller.events_of("cancel t1") == ["cancelled 1.1 h2 t1 moved=60"]
  expect caller.wait(99ms).is_empty()
  expect caller.wait(1ms) == ["completed 1.1 h2 t3 moved=300"]
  expect caller.send("cancel t{each(0..=4)}") == ["err gone"]
}

test "cancelling a paused transfer leaves the next one paused" {
  var caller = with_peripherals()
  caller.set_up(["transfer h2 300", "transfer h2 300"])
  _ = caller.wait(10ms)
  caller.set_up([each("sleep 1.1", "suspend h1")])
  expect caller.events_of("cancel t1") == ["cancelled 1.1 h2 t1 moved=30"]
  expect caller.wait(1h).is_empty()
  expect caller.send("transfers") == ["transfer t2 1.1 h2 state=paused moved=0/300", "ok"]
}

test "a transfer ends once, though cancels race with an unplug" with scenarios {
  with_server(() => {
    var bench = Client("bench")
    bench.set_up(["plug 1 peripheral bandwidth=8", "configure h1", "transfer h1 1000000"])
    replies = race(["cancel t1", "cancel t1", "unplug 1"])
    expect replies.count(reply => reply[0].contains(" t1 ")) == 1
    expect bench.send("events").count(line => line.contains(" t1 ")) == 1
    expect bench.send("transfers") == ["ok"]
  })
}
