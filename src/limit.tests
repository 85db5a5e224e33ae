// Changing a hub's maximums.
import server/scenarios
import ./scene { Client, race, with_server }
import ./talker { Talker }
import ./transcript { Caller, hub, with_tree }

test "limit changes just the maximums that it names, even to more than the hub above has" {
  var caller = with_tree()
  polled = caller.send("poll")
  expect caller.send("limit root max-power=0") == ["ok"]
  expect caller.send("limit 1.1 max-bandwidth=9000") == ["ok"]
  expect caller.send("poll") == polled
  expect caller.send("budgets") == [
    "hub root power=0/0 bandwidth=0/1000",
    "hub 1 power=0/500 bandwidth=0/500",
    "hub 1.1 power=0/500 bandwidth=0/9000",
    "ok",
  ]
}

test "limit needs a hub that's plugged in, whether or not its port has power" {
  var caller = with_tree()
  caller.set_up(["switch 1 {each("on", "off")}", "limit 1.1 max-power=5"])
  expect caller.send("limit 1.2 max-power=5") == ["err no-hub"]
  expect caller.send("limit 1.1.1 max-power=5") == ["err empty"]
  expect caller.send("limit {each("1.3", "1.2.1")} max-power=5") == ["err no-such-port"]
}

test "a hub's new maximums outlast its time off the bus" {
  var caller = with_tree()
  caller.set_up(["limit 1 max-power=7", each("bounce 1 2 10", "short 1", "switch 1 off")])
  caller.set_up(["limit 1 max-bandwidth=8", "limit 1.1 max-power=9", "repair 1", "switch 1 on"])
  _ = caller.wait(1s)
  caller.set_up(["configure {caller.fields("1", "handle")}"])
  expect caller.send("budgets")[1..]
    == ["hub 1 power=0/7 bandwidth=0/8", "hub 1.1 power=0/9 bandwidth=0/500", "ok"]
}

test "a maximum can come down to what the hub has given out, and no further" {
  var caller = with_tree()
  caller.set_up(["plug 1.1.1 peripheral power=300 bandwidth=40", "configure h6"])
  caller.set_up([each("transfer h6 1000", "sleep 1.1.1", "suspend h1")])

  name = each("root", "1", "1.1")
  budgets = caller.send("budgets")
  expect caller.send("limit {name} max-bandwidth={each(39, 41)} max-power=299")
    == ["err over-budget {name} power"]
  expect caller.send("limit {name} max-power=301 max-bandwidth=39")
    == ["err over-budget {name} bandwidth"]
  expect caller.send("budgets") == budgets

  expect caller.send("limit {name} max-power=300 max-bandwidth=40") == ["ok"]
  expect caller.send("budgets").has("hub {name} power=300/300 bandwidth=40/40")
}

test "a hub's own needs don't hold up its maximums" {
  var caller = Caller()
  caller.set_up(["plug 1 {hub} power=100 bandwidth=100", "configure h1"])
  expect caller.send("limit 1 max-power=0 max-bandwidth=0") == ["ok"]
}

test "a limit that races with a configure can't overdraw a hub" with scenarios {
  with_server(["--max-power", "500"], () => {
    var bench = Client("bench")
    bench.set_up(["plug 1 peripheral power=200"])
    replies = race(["configure h1", "limit root max-power=199", "limit root max-bandwidth=7"])
    expect replies.sorted() == [["err over-budget root power"], ["ok"], ["ok"]]

    power = if replies[0] == ["ok"] { "200/500" } else { "0/199" }
    expect bench.send("budgets") == ["hub root power={power} bandwidth=0/7", "ok"]
  })
}
