// Changing a hub's maximums.
import server/scenarios { checkpoint }
import ./scene { Client, expect_took, race, with_server }
import ./talker { Talker }
import ./transcript { Caller, hub, with_tree }

test "limit changes just the maximums that it names, even to more than the hub above has" {
  var caller = with_tree()
  polled = caller.send("poll")
  expect caller.send("limit root max-power=0") == ["ok"]
  expect caller.send("limit 1.1 max-bandwidth=9000") == ["ok"]
  expect caller.send("poll") == polled
  expect caller.send("budgets") == [
    "hub root power=0/0 bandwidth=0/1000",
    "hub 1 power=0/500 bandwidth=0/500",
    "hub 1.1 power=0/500 bandwidth=0/9000",
    "ok",
  ]
}

test "limit needs a hub that's plugged in, whether or not its port has power" {
  var caller = with_tree()
  caller.set_up(["switch 1 {each("on", "off")}", "limit 1.1 max-power=5"])
  expect caller.send("limit 1.2 max-power=5") == ["err no-hub"]
  expect caller.send("limit 1.1.1 max-power=5") == ["err empty"]
  expect caller.send("limit {each("1.3", "1.2.1")} max-power=5") == ["err no-such-port"]
}

test "a hub's new maximums outlast its time off the bus" {
  var caller = with_tree()
  caller.set_up(["limit 1 max-power=7", each("bounce 1 2 10", "short 1", "switch 1 off")])
  caller.set_up(["limit 1 max-bandwidth=8", "limit 1.1 max-power=9", "repair 1", "switch 1 on"])
  _ = caller.pass_time(1s)
  caller.set_up(["configure {caller.fields("1", "handle")}"])
  expect caller.send("budgets")[1..]
    == ["hub 1 power=0/7 bandwidth=0/8", "hub 1.1 power=0/9 bandwidth=0/500", "ok"]
}

test "a maximum can come down to what the hub has given out, and no further" {
  var caller = with_tree()
  caller.set_up(["plug 1.1.1 peripheral power=300 bandwidth=40", "configure h6"])
  caller.set_up([each("transfer h6 1000", "sleep 1.1.1", "suspend h1")])

  name = each("root", "1", "1.1")
  budgets = caller.send("budgets")
  expect caller.send("limit {name} max-bandwidth={each(39, 41)} max-power=299")
    == ["err over-budget {name} power"]
  expect caller.send("limit {name} max-power=301 max-bandwidth=39")
    == ["err over-budget {name} bandwidth"]
  expect caller.send("budgets") == budgets

  expect caller.send("limit {name} max-power=300 max-bandwidth=40") == ["ok"]
  expect caller.send("budgets").has("hub {name} power=300/300 bandwidth=40/40")
}

test "a hub's own needs don't hold up its maximums" {
  var caller = Caller()
  caller.set_up(["plug 1 {hub} power=100 bandwidth=100", "configure h1"])
  expect caller.send("limit 1 max-power=0 max-bandwidth=0") == ["ok"]
}

// ## On a running server

// h1 is a hub at 1, which takes 100 mA and has 500 mA and 12000 kbit/s to give. Below it, h2 takes
// 300 mA and moves a byte each millisecond. h3 would take 400 mA and 4000 kbit/s, but isn't
// configured. The last stamp is s6.
fn with_loaded_hub() -> Client {
  var client = Client("a")
  client.set_up([
    "plug 1 hub ports=4 power=100 max-power=500 max-bandwidth=12000",
    "configure h1",
    "plug 1.1 peripheral power=300 bandwidth=8",
    "configure h2",
    "plug 1.2 peripheral power=400 bandwidth=4000",
  ])
  client
}

test "raising a maximum makes room for a refused device, once the driver asks again"
    with scenarios {
  with_server(() => {
    var client = with_loaded_hub()
    expect client.send("configure h3") == ["err over-budget 1 power"]
    expect client.send_together(["limit 1 max-power=900", "budgets"])
      == ["hub root power=400/2000 bandwidth=8/480000", "hub 1 power=300/900 bandwidth=8/12000"]
    expect client.fields("1.2", "configured") == "no"
    expect client.send("configure h3") == ["ok"]
  })
}

test "a lowered root refuses a device that its own hub can afford" with scenarios {
  with_server(() => {
    var client = with_loaded_hub()
    client.set_up(["limit 1 max-power=900", "configure h3", "unconfigure h3"])
    expect client.send("limit root max-bandwidth=3000 max-power=1500") == ["ok"]
    expect client.send("configure h3") == ["err over-budget root bandwidth"]
    expect client.send("budgets")
      == ["hub root power=400/1500 bandwidth=8/3000", "hub 1 power=300/900 bandwidth=8/12000", "ok"]
  })
}

test "limit raises no flag, and doesn't delay a transfer" with scenarios {
  with_server(() => {
    var client = with_loaded_hub()
    client.set_up(["clear 1 s6"])
    since = checkpoint()
    replies = client.send_together([
      "transfer h2 1000",
      "wait s6 400",
      "limit 1 max-bandwidth=6000",
      "wait s6 5000",
    ])
    expect replies == ["queued t1", "event s7 completed 1.1 h2 t1 moved=1000"]
    expect_took(since, 1s)
    expect client.fields("1", "stamp flags handle configured") == "s2 none h1 yes"
  })
}

test "limit works on a suspended hub, and doesn't resume it" with scenarios {
  with_server(() => {
    var client = with_loaded_hub()
    expect client.events_of("suspend h1") == ["suspended 1 h1"]
    expect client.send("limit 1 max-power=800") == ["ok"]
    expect client.send("ping h2") == ["err suspended"]
  })
}

test "a hub that was switched off comes back with its new maximums" with scenarios {
  with_server(() => {
    var client = with_loaded_hub()
    client.set_up(["limit 1 max-bandwidth=6000", "suspend h1"])
    expect client.events_of("switch 1 off").last() == "vanished 1 h1"
    expect client.send("limit 1 max-power=700") == ["ok"]
    expect client.events_of("switch 1 on") == ["appeared 1 h4"]
    expect client.send("budgets")
      == ["hub root power=0/2000 bandwidth=0/480000", "hub 1 power=0/700 bandwidth=0/6000", "ok"]
  })
}

test "a hub's new maximums go when it's unplugged, and the root's stay" with scenarios {
  with_server(() => {
    var client = with_loaded_hub()
    for name in ["root", "1"] {
      client.set_up(["limit {name} max-power=1500 max-bandwidth=3000"])
    }

    client.set_up(["unplug 1", "plug 1 hub ports=2 max-power=100 max-bandwidth=200"])
    expect client.send("budgets")
      == ["hub root power=0/1500 bandwidth=0/3000", "hub 1 power=0/100 bandwidth=0/200", "ok"]
  })
}

test "the server says why a limit is refused" with scenarios {
  with_server(() => {
    var client = with_loaded_hub()
    client.set_up(["plug 2 peripheral"])
    expect client.send("limit 2 max-power=5") == ["err no-hub"]
    expect client.send("limit 3 max-power=5") == ["err empty"]
    expect client.send("limit 9 max-power=5") == ["err no-such-port"]

    malformed = [
      "limit 1",
      "limit 9",
      "limit 1 ports=3",
      "limit 1 max-power=5 max-power=6",
      "limit root max-power=1000000001",
    ]
    for line in malformed { expect client.send(line) == ["err bad-arguments"] }
  })
}

test "a limit that races with a configure can't overdraw a hub" with scenarios {
  with_server(["--max-power", "500"], () => {
    var bench = Client("bench")
    bench.set_up(["plug 1 peripheral power=200"])
    replies = race(["configure h1", "limit root max-power=199", "limit root max-bandwidth=7"])
    expect replies.sorted() == [["err over-budget root power"], ["ok"], ["ok"]]

    power = if replies[0] == ["ok"] { "200/500" } else { "0/199" }
    expect bench.send("budgets") == ["hub root power={power} bandwidth=0/7", "ok"]
  })
}
