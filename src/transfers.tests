// Transfers, as a caller sees them.
import server/scenarios { checkpoint, wait }
import ./scene { Client, expect_took, race, with_server }
import ./talker { Talker }
import ./transcript { Caller }

// h1 is a hub at 1, with the peripherals h2 at 1.1 and h3 at 1.2. h2 moves 3 bytes a millisecond,
// and h3 moves 1. All are configured, and the last stamp is s6.
fn plug_peripherals(edit talker: any Talker) {
  talker.set_up(["plug 1 hub ports=4 max-power=500 max-bandwidth=12000", "configure h1"])
  talker.set_up(["plug 1.1 peripheral bandwidth=24", "plug 1.2 peripheral bandwidth=8"])
  talker.set_up(["configure h2", "configure h3"])
}

fn with_peripherals() -> Caller {
  var caller = Caller()
  plug_peripherals(edit caller)
  caller
}

// ## Queueing

test "a transfer is refused as a ping would be, and then for what its device lacks" {
  var caller = Caller()
  caller.set_up(["plug 1 hub ports=1 max-power=0 max-bandwidth=0", "plug 2 peripheral"])
  caller.set_up(["suspend h1", "sleep 2"])
  expect caller.send("transfer h9 100") == ["err gone"]
  expect caller.send("transfer h1 100") == ["err suspended"]
  expect caller.send("transfer h2 100") == ["err asleep"]

  caller.set_up(["resume h1", "resume h2"])
  expect caller.send("transfer h1 100") == ["err no-peripheral"]
  expect caller.send("transfer h2 100") == ["err unconfigured"]
  caller.set_up(["configure h2"])
  expect caller.send("transfer h2 100") == ["err no-bandwidth"]
}

test "the server says why a transfer is refused" with scenarios {
  with_server(() => {
    var client = Client("a")
    plug_peripherals(edit client)
    expect client.send("plug 1.3 peripheral")[1] == "event s8 appeared 1.3 h4"
    expect client.send("transfer h4 100") == ["err unconfigured"]

    client.set_up(["configure h4"])
    expect client.send("transfer h4 100") == ["err no-bandwidth"]
    expect client.send("transfer h1 100") == ["err no-peripheral"]
    expect client.send("transfer h9 100") == ["err gone"]
    expect client.send("transfer h2 0") == ["err bad-arguments"]
  })
}

test "a device has room for 8 transfers, and a refusal uses up no ID" {
  var caller = with_peripherals()
  for id in 1..=8 {
    expect caller.send("transfer h2 3") == ["queued t{id}", "ok"]
  }

  expect caller.send("transfer h2 3") == ["err queue-full"]
  expect caller.send("transfer h3 3") == ["queued t9", "ok"]
  expect caller.pass_time(1ms) == ["completed 1.1 h2 t1 moved=3"]
  expect caller.send("transfer h2 3") == ["queued t10", "ok"]
}

// ## Completing

test "a device runs its transfers in turn, and only whole milliseconds count" {
  var caller = with_peripherals()
  caller.set_up(["transfer h2 1000", "transfer h3 5000", "transfer h2 300"])
  expect caller.pass_time(100_999us).is_empty()
  expect caller.send("transfers") == [
    "transfer t1 1.1 h2 state=moving moved=300/1000",
    "transfer t2 1.2 h3 state=moving moved=100/5000",
    "transfer t3 1.1 h2 state=waiting moved=0/300",
    "ok",
  ]

  expect caller.pass_time(233ms).is_empty()
  expect caller.pass_time(1us) == ["completed 1.1 h2 t1 moved=1000"]
  expect caller.pass_time(99_999us).is_empty()
  expect caller.pass_time(1us) == ["completed 1.1 h2 t3 moved=300"]
}

test "transfers move and complete by the server's clock" with scenarios {
  with_server(() => {
    var client = Client("a")
    plug_peripherals(edit client)
    since = checkpoint()
    replies = client.send_together([
      "transfer h2 1000",
      "transfer h2 300",
      "wait s6 100",
      "transfers",
      "wait s6 5000",
      "transfers",
      "wait s7 5000",
      "wait s8 200",
    ])
    expect replies == [
      "queued t1",
      "queued t2",
      "transfer t1 1.1 h2 state=moving moved=300/1000",
      "transfer t2 1.1 h2 state=waiting moved=0/300",
      "event s7 completed 1.1 h2 t1 moved=1000",
      "transfer t2 1.1 h2 state=moving moved=0/300",
      "event s8 completed 1.1 h2 t2 moved=300",
    ]
    expect_took(since, 334ms + 100ms + 200ms, max_transit: 3ms)
  })
}

test "the slowest transfer takes three months, and the shortest a millisecond" {
  var caller = Caller()
  caller.set_up(["plug 1 peripheral bandwidth=1", "plug 2 peripheral bandwidth=999"])
  caller.set_up(["configure h1", "configure h2", "transfer h1 1000000000", "transfer h2 1"])
  expect caller.pass_time(999us).is_empty()
  expect caller.pass_time(1us) == ["completed 2 h2 t2 moved=1"]
  expect caller.pass_time(7_999_999_998ms).is_empty()
  expect caller.send("transfers")[0] == "transfer t1 1 h1 state=moving moved=999999999/1000000000"
  expect caller.pass_time(1ms) == ["completed 1 h1 t1 moved=1000000000"]
}

test "at the same instant completions go first, lowest ID first, and then bounce edges" {
  var caller = with_peripherals()
  caller.set_up(["plug 2 peripheral", "bounce 2 2 10"])
  caller.set_up(["transfer h2 45", "transfer h3 20", "transfer h2 15"])
  expect caller.pass_time(1s) == [
    "appeared 2 h5",
    "completed 1.1 h2 t1 moved=45",
    "completed 1.2 h3 t2 moved=20",
    "completed 1.1 h2 t3 moved=15",
    "vanished 2 h5",
    "appeared 2 h6",
  ]
}

test "completions and edges keep their order while nobody is calling" with scenarios {
  with_server(() => {
    var client = Client("a")
    client.set_up(["plug 1 peripheral bandwidth=8"])

    // The contact closes at 1 s and opens again at 2 s, just as t1 completes.
    since = checkpoint()
    replies = client.send_together([
      "bounce 1 2 1000",
      "wait s3 5000",
      "wait s4 500",
      "configure h2",
      "transfer h2 500",
      "transfer h2 10",
    ])
    expect replies == ["event s3 vanished 1 h1", "event s4 appeared 1 h2", "queued t1", "queued t2"]
    expect_took(since, 1500ms)

    wait(3500ms)
    expect client.send("events s4") == [
      "event s5 completed 1 h2 t1 moved=500",
      "event s6 aborted 1 h2 t2 moved=0",
      "event s7 vanished 1 h2",
      "event s8 appeared 1 h3",
      "ok",
    ]
  })
}

test "the end of a transfer raises a flag, which is listed last" {
  var caller = with_peripherals()
  caller.set_up(["transfer h2 3", "transfer h2 3"])
  expect caller.fields("1.1", "stamp flags") == "s4 connection"

  _ = caller.pass_time(2ms)
  caller.set_up(["sleep 1.1", "clear 1.1 s7 transfer"])
  expect caller.fields("1.1", "flags") == "connection,sleep,transfer"
  caller.set_up([each("clear 1.1 s8", "clear 1.1 s8 transfer connection")])
  expect caller.fields("1.1", "flags") == "sleep"
}

test "clearing one completion doesn't hide the next" with scenarios {
  with_server(() => {
    var client = Client("a")
    plug_peripherals(edit client)
    client.set_up(["transfer h2 3", "transfer h2 3"])
    expect client.fields("1.1", "stamp flags") == "s8 connection,transfer"

    polled = client.send("poll 1.1")
    client.set_up(["clear 1.1 s7 transfer"])
    expect client.send("poll 1.1") == polled
    client.set_up(["clear 1.1 s8 transfer"])
    expect client.fields("1.1", "flags") == "connection"
  })
}

// ## Aborting

test "whatever makes a device vanish aborts its transfers just before" {
  var caller = with_peripherals()
  caller.set_up(["transfer h2 3000", "transfer h2 3000"])
  _ = caller.pass_time(500ms)

  port = each("1", "1.1")
  cause = each(
    "unplug {port}",
    "short {port}",
    "switch {port} off",
    "bounce {port} 1 5",
    "unconfigure h1",
  )
  expect caller.events_of(cause)
    .join(", ")
    .contains("aborted 1.1 h2 t1 moved=1500, aborted 1.1 h2 t2 moved=0, vanished 1.1 h2")
  expect caller.send("transfers") == ["ok"]
}

test "a bounce aborts a transfer at the time of its edge, however late that's played" {
  var caller = Caller()
  caller.set_up(["plug 1 peripheral bandwidth=8", "bounce 1 2 100"])
  _ = caller.pass_time(130ms)
  caller.set_up(["configure h2", "transfer h2 71"])
  expect caller.pass_time(1h) == ["aborted 1 h2 t1 moved=70", "vanished 1 h2", "appeared 1 h3"]
}

test "a short at a hub aborts the transfers below it, as far as they've got" with scenarios {
  with_server(() => {
    var client = Client("a")
    plug_peripherals(edit client)
    replies =
      client.send_together(["transfer h2 3000", "transfer h2 3000", "wait s6 500", "short 1"])
    expect replies == [
      "queued t1",
      "queued t2",
      "event s7 tripped 1",
      "event s8 vanished 1.2 h3",
      "event s9 aborted 1.1 h2 t1 moved=1500",
      "event s10 aborted 1.1 h2 t2 moved=0",
      "event s11 vanished 1.1 h2",
      "event s12 vanished 1 h1",
    ]
    expect client.send("transfers") == ["ok"]
  })
}

// ## Cancelling

test "unconfiguring a peripheral cancels its transfers, and no other's" {
  var caller = with_peripherals()
  caller.set_up(["transfer h2 3000", "transfer h3 60", "transfer h2 3000"])
  _ = caller.pass_time(50ms)
  expect caller.events_of("unconfigure h2")
    == ["cancelled 1.1 h2 t1 moved=150", "cancelled 1.1 h2 t3 moved=0"]
  expect caller.pass_time(1h) == ["completed 1.2 h3 t2 moved=60"]
}

test "cancelling a moving transfer starts the next, and a waiting one leaves the oldest alone" {
  var caller = with_peripherals()
  caller.set_up(["transfer h2 300", "transfer h2 300", "transfer h2 300"])
  _ = caller.pass_time(10ms)
  expect caller.events_of("cancel t2") == ["cancelled 1.1 h2 t2 moved=0"]
  _ = caller.pass_time(10ms)
  expect caller.events_of("cancel t1") == ["cancelled 1.1 h2 t1 moved=60"]
  expect caller.pass_time(99ms).is_empty()
  expect caller.pass_time(1ms) == ["completed 1.1 h2 t3 moved=300"]
  expect caller.send("cancel t{each(0..=4)}") == ["err gone"]
}

test "cancelling a paused transfer leaves the next one paused" {
  var caller = with_peripherals()
  caller.set_up(["transfer h2 300", "transfer h2 300"])
  _ = caller.pass_time(10ms)
  caller.set_up([each("sleep 1.1", "suspend h1")])
  expect caller.events_of("cancel t1") == ["cancelled 1.1 h2 t1 moved=30"]
  expect caller.pass_time(1h).is_empty()
  expect caller.send("transfers") == ["transfer t2 1.1 h2 state=paused moved=0/300", "ok"]
}

test "each cancelled transfer of a full queue has moved for just the time that it ran"
    with scenarios {
  with_server(() => {
    var client = Client("a")
    plug_peripherals(edit client)
    nine: List<Str> = List.filled(9, "transfer h2 3000")
    expect client.send_together(nine + ["wait s6 100", "sleep 1.1"])
      == List.filled_by(8, at => "queued t{1 + at}") + ["err queue-full", "event s7 slept 1.1 h2"]

    wait(1s)
    expect client.send_together(["cancel t1", "cancel t1"])
      == ["event s8 cancelled 1.1 h2 t1 moved=300", "err gone"]

    events = client.send_together(["resume h2", "wait s9 50", "unconfigure h2"])
    expect events[..2] == ["event s9 woke 1.1 h2", "event s10 cancelled 1.1 h2 t2 moved=150"]
    expect events[2..]
      == List.filled_by(6, at => "event s{11 + at} cancelled 1.1 h2 t{3 + at} moved=0")
    expect client.send_together(["configure h2", "transfer h2 1"]) == ["queued t9"]
  })
}

test "a transfer ends once, though cancels race with an unplug" with scenarios {
  with_server(() => {
    var bench = Client("bench")
    bench.set_up(["plug 1 peripheral bandwidth=8", "configure h1", "transfer h1 1000000"])
    replies = race(["cancel t1", "cancel t1", "unplug 1"])
    expect replies.count(reply => reply[0].contains(" t1 ")) == 1
    expect bench.send("events").count(line => line.contains(" t1 ")) == 1
    expect bench.send("transfers") == ["ok"]
  })
}

// ## Pausing

test "a paused transfer goes on from where it stopped" {
  var caller = with_peripherals()
  caller.set_up(["transfer h2 3000", "transfer h2 3000"])
  _ = caller.pass_time(200ms)
  caller.set_up([each("sleep 1.1", "suspend h2", "suspend h1")])
  expect caller.pass_time(5s).is_empty()
  expect caller.send("transfers") == [
    "transfer t1 1.1 h2 state=paused moved=600/3000",
    "transfer t2 1.1 h2 state=waiting moved=0/3000",
    "ok",
  ]

  caller.set_up(["wake 1.1"])
  expect caller.pass_time(799ms).is_empty()
  expect caller.pass_time(1ms) == ["completed 1.1 h2 t1 moved=3000"]
}

test "a pause puts off a completion by the server's clock" with scenarios {
  with_server(() => {
    var client = Client("a")
    plug_peripherals(edit client)
    expect client.send_together(["transfer h2 3000", "wait s6 200", "suspend h1"])
      == ["queued t1", "event s7 suspended 1 h1"]

    wait(5s)
    expect client.send_together(["transfers", "transfer h2 1"])
      == ["transfer t1 1.1 h2 state=paused moved=600/3000", "err suspended"]

    since = checkpoint()
    expect client.send_together(["wake 1.1", "wait s8 5000"])
      == ["event s8 resumed 1 h1", "event s9 completed 1.1 h2 t1 moved=3000"]
    expect_took(since, 800ms, max_transit: 3ms)
  })
}

test "a transfer stays paused until the last cause has ended" {
  var caller = with_peripherals()
  caller.set_up(["transfer h2 3", "transfer h3 1", each("sleep 1.1", "suspend h2")])
  caller.set_up(["suspend h1", "resume h1"])
  expect caller.pass_time(1s) == ["completed 1.2 h3 t2 moved=1"]

  caller.set_up(["resume h2"])
  expect caller.pass_time(1ms) == ["completed 1.1 h2 t1 moved=3"]
}

test "parts of a millisecond add up across pauses" {
  var caller = with_peripherals()
  caller.set_up(["transfer h2 3000"])
  for _ in 0..10 {
    _ = caller.pass_time(450us)
    caller.set_up(["suspend h2"])
    _ = caller.pass_time(700us)
    caller.set_up(["resume h2"])
  }

  expect caller.send("transfers")[0] == "transfer t1 1.1 h2 state=moving moved=12/3000"
}
