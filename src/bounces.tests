// Bouncing contacts.
import server/scenarios { checkpoint, close, wait }
import ./scene { Client, expect_took, linger, with_server }
import ./talker { Talker }
import ./transcript { Caller, with_tree }

test "a bouncing contact gives a new handle each time it closes, and ends closed" {
  var caller = Caller()
  expect caller.send("bounce 1 2 10") == ["err empty"]
  caller.set_up(["plug 1 peripheral"])
  expect caller.events_of("bounce 1 2 10") == ["vanished 1 h1"]
  expect caller.pass_time(9ms).is_empty()
  expect caller.pass_time(1ms) == ["appeared 1 h2"]
  expect caller.pass_time(1h) == ["vanished 1 h2", "appeared 1 h3"]
  expect caller.pass_time(1h).is_empty()
}

test "bounces that overlap play out in order of time, and then of port" {
  var caller = Caller()
  caller.set_up(["plug 1 peripheral", "plug 2 peripheral", "bounce 2 2 10", "bounce 1 1 20"])
  expect caller.pass_time(1s)
    == ["appeared 2 h3", "appeared 1 h4", "vanished 2 h3", "appeared 2 h5"]
}

test "unplugging ends the bounces in a branch" {
  var caller = with_tree()
  caller.set_up(["bounce 1.1.2 5 10", "bounce 1 5 10", "unplug 1"])
  expect caller.events_of("plug 1 peripheral") == ["plugged 1", "appeared 1 h6"]
  expect caller.pass_time(1s).is_empty()
}

test "a contact bounces by the clock, with no caller connected" with scenarios {
  with_server(() => {
    var bench = Client("bench"), driver = Client("driver")
    bench.set_up(["plug 1 peripheral", "bounce 1 2 5000"])
    expect bench.fields("1", "handle") == "-"
    close("bench")

    wait(16s)
    expect driver.send("ping h1") == ["err gone"]
    expect driver.fields("1", "handle") == "h3"
  })
}

test "a bounce is timed from when it's asked for" with scenarios {
  with_server(() => {
    var bench = Client("bench")
    bench.set_up(["plug 1 peripheral"])
    wait(10s)
    bench.set_up(["bounce 1 1 2000"])

    // These polls come 1850 ms and 2200 ms after the bounce.
    wait(1850ms - linger)
    expect bench.fields("1", "handle") == "-"
    wait(350ms - linger)
    expect bench.fields("1", "handle") == "h2"
  })
}

test "a new bounce replaces the old" with scenarios {
  with_server(() => {
    var bench = Client("bench")
    bench.set_up(["plug 1 peripheral"])
    expect bench.send("bounce 1 5 60000") == ["event s3 vanished 1 h1", "ok"]

    since = checkpoint()
    expect bench.send_together(["bounce 1 1 200", "wait s3 5000"]) == ["event s4 appeared 1 h2"]
    expect_took(since, 200ms)
    expect bench.send_together(["wait s4 60000"]).is_empty()
  })
}
