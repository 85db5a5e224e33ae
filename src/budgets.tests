// How hubs share out their power and bandwidth. limit.tests changes their maximums.
import server/scenarios
import ./scene { Client, race, with_server }
import ./talker { Talker }
import ./transcript { Caller, hub }

test "a device has to fit the budget of every hub above it" {
  var caller = Caller()
  caller.set_up(["plug 1 {hub} power=100", "configure h1"])
  caller.set_up(["plug 1.1 hub ports=4 power=50 max-power=900 max-bandwidth=20", "configure h2"])
  caller.set_up(["plug 1.1.1 peripheral power=451", "plug 1.1.2 peripheral power=451 bandwidth=21"])
  expect caller.send("configure h3") == ["err over-budget 1 power"]
  expect caller.send("configure h4") == ["err over-budget 1.1 bandwidth"]

  // An exact fit is enough, and configuring it again takes nothing more.
  caller.set_up(["plug 1.1.3 peripheral power=450 bandwidth=20", "configure h5", "configure h5"])
  expect caller.send("budgets") == [
    "hub root power=600/1000 bandwidth=20/1000",
    "hub 1 power=500/500 bandwidth=20/500",
    "hub 1.1 power=450/900 bandwidth=20/20",
    "ok",
  ]

  caller.set_up(["plug 2 peripheral power=401"])
  expect caller.send("configure h6") == ["err over-budget root power"]
  caller.set_up([each("unconfigure h5", "unconfigure h1", "unplug 1.1"), "configure h6"])
}

test "callers that configure at once can't overdraw a hub" with scenarios {
  with_server(["--max-power", "500"], () => {
    var bench = Client("bench")
    for port in 1..=3 { bench.set_up(["plug {port} peripheral power=200"]) }

    replies = race(["configure h1", "configure h2", "configure h3"])
    expect replies.sorted() == [["err over-budget root power"], ["ok"], ["ok"]]
    expect bench.send("budgets") == ["hub root power=400/500 bandwidth=0/480000", "ok"]
  })
}
