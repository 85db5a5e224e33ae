// The server, as its callers see it.
import server/scenarios { checkpoint, close, kill, send_sigterm, start, wait }
import ./scene { Client, expect_took, linger, race, with_server }
import ./talker { Talker }

test "the root hub has 8 ports, 2000 mA and 480000 kbit/s by default" with scenarios {
  with_server(() => {
    var client = Client("a")
    expect client.send("budgets") == ["hub root power=0/2000 bandwidth=0/480000", "ok"]
    expect client.fields("8", "plugged") == "none" and client.send("poll 9") == ["err no-such-port"]
  })
}

test "--ports sets how many ports the root hub has" with scenarios {
  with_server(["--ports", "3"], () => {
    var client = Client("a")
    expect client.fields("3", "plugged") == "none" and client.send("poll 4") == ["err no-such-port"]
  })
}

test "--max-bandwidth limits what the root hub gives out" with scenarios {
  with_server(["--max-bandwidth", "1000"], () => {
    var client = Client("a")
    client.set_up(["plug 1 peripheral bandwidth=1001", "plug 2 peripheral bandwidth=1000"])
    expect client.send("configure h1") == ["err over-budget root bandwidth"]
    expect client.send("configure h2") == ["ok"]
    expect client.send("budgets") == ["hub root power=0/2000 bandwidth=1000/1000", "ok"]
  })
}

test "a handle or an ID from before a restart doesn't name a new one" with scenarios {
  with_server(() => {
    lines: List<Str> = ["plug 1 peripheral bandwidth=8", "configure h1", "transfer h1 5000"]
    var earlier = Client("earlier")  // It goes on using the first run's tag.
    earlier.set_up(lines)
    kill()
    close("earlier")
    start([])

    var later = Client("later")
    later.set_up(lines)
    for line in ["ping h1", "cancel t1"] { expect earlier.send(line) == ["err gone"] }
    expect later.send("ping h1") == ["ok"]
    expect later.send("cancel t1").last() == "ok"
  })
}

test "a contact bounces by the clock, with no caller connected" with scenarios {
  with_server(() => {
    var bench = Client("bench"), driver = Client("driver")
    bench.set_up(["plug 1 peripheral", "bounce 1 2 5000"])
    expect bench.fields("1", "handle") == "-"
    close("bench")

    wait(16s)
    expect driver.send("ping h1") == ["err gone"]
    expect driver.fields("1", "handle") == "h3"
  })
}

test "a bounce is timed from when it's asked for" with scenarios {
  with_server(() => {
    var bench = Client("bench")
    bench.set_up(["plug 1 peripheral"])
    wait(10s)
    bench.set_up(["bounce 1 1 2000"])

    // These polls come 1850 ms and 2200 ms after the bounce.
    wait(1850ms - linger)
    expect bench.fields("1", "handle") == "-"
    wait(350ms - linger)
    expect bench.fields("1", "handle") == "h2"
  })
}

test "bad arguments and blank lines leave the connection open" with scenarios {
  with_server(() => {
    var client = Client("a")
    expect client.send("plug 1\n\r\npoll 9\r") == ["err bad-arguments", "err no-such-port"]
    expect client.send(" \t\npoll 9") == ["err no-such-port"]
  })
}

test "a line can be 512 bytes, and no more" with scenarios {
  with_server(() => {
    var client = Client("a")
    expect client.send("poll 9".pad_end(512)) == ["err no-such-port"]
    expect client.send("poll 9".pad_end(513)) == ["err line-too-long"]
  })
}

test "a line that isn't a command closes the connection" with scenarios {
  with_server(() => {
    var unknown = Client("a"), long = Client("b")
    expect unknown.send("HELO there\npoll") == ["err unknown-command"] and unknown.is_closed
    expect long.send("poll {"1".repeat(600)}") == ["err line-too-long"] and long.is_closed
  })
}

test "a caller who's silent for a minute is dropped, and the rig stays as it was" with scenarios {
  with_server(() => {
    var bench = Client("bench"), driver = Client("driver")
    bench.set_up(["plug 1 peripheral"])
    expect bench.receive(58s).is_empty() and not bench.is_closed
    expect bench.receive(4s).is_empty() and bench.is_closed
    expect driver.send("ping h1") == ["ok"]
  })
}

fn expect_prompt_shutdown() {
  since = checkpoint()
  send_sigterm()
  expect since.exit_codes() == [0]
  expect checkpoint().at - since.at < 1000
}

test "a shutdown doesn't wait for an idle caller" with scenarios {
  with_server(() => {
    var client = Client("a")
    expect client.send("poll 9") == ["err no-such-port"]
    expect_prompt_shutdown()
  })
}

test "a transfer ends once, though cancels race with an unplug" with scenarios {
  with_server(() => {
    var bench = Client("bench")
    bench.set_up(["plug 1 peripheral bandwidth=8", "configure h1", "transfer h1 1000000"])
    replies = race(["cancel t1", "cancel t1", "unplug 1"])
    expect replies.count(reply => reply[0].contains(" t1 ")) == 1
    expect bench.send("events").count(line => line.contains(" t1 ")) == 1
    expect bench.send("transfers") == ["ok"]
  })
}

test "an event answers every waiting caller, and a change with no event answers none"
    with scenarios {
  with_server(() => {
    var bench = Client("bench"), waiters = [Client("a"), Client("b"), Client("c")]
    bench.set_up(["plug 1 peripheral"])
    for edit waiter in waiters { expect waiter.send("wait s2 60000").is_empty() }

    expect bench.send("configure h1\nplug 1 peripheral") == ["ok", "err occupied"]
    expect waiters[0].receive(1s).is_empty()

    unplugged = bench.send("unplug 1")
    for edit waiter in waiters { expect waiter.receive(1ms) == unplugged }
  })
}

test "a wait that races with an event never misses it" with scenarios {
  with_server(() => {
    replies = race(["wait s0 60000", "plug 1 peripheral", "wait s0 60000"])
    expect replies.all(reply => reply == ["event s1 plugged 1", "event s2 appeared 1 h1", "ok"])
  })
}

test "a waiting caller hears on time of a transfer that began during its wait" with scenarios {
  with_server(() => {
    var bench = Client("bench"), waiter = Client("waiter")
    bench.set_up(["plug 1 peripheral bandwidth=8", "configure h1", "transfer h1 50000"])
    bench.set_up(["plug 2 peripheral bandwidth=8", "configure h2"])
    expect waiter.send("wait s4 60000").is_empty()

    since = checkpoint()
    bench.set_up(["transfer h2 700"])
    expect waiter.receive(5s) == ["event s5 completed 2 h2 t2 moved=700", "ok"]
    expect_took(since, 700ms)
  })
}

test "a wait holds back the replies to later lines, and not to earlier ones" with scenarios {
  with_server(() => {
    var client = Client("a")
    expect client.send("poll 9\nwait s0 5000\nunplug 1") == ["err no-such-port"]
    expect client.send("poll 9").is_empty()
    expect client.receive(5s) == ["ok", "err empty", "err no-such-port"]
  })
}

test "a wait of 0 ms answers at once" with scenarios {
  with_server(() => {
    var bench = Client("bench"), waiter = Client("waiter")
    since = checkpoint()
    expect waiter.send("wait s0 0") == ["ok"]
    expect_took(since, 0s)

    plugged = bench.send("plug 1 peripheral")
    expect waiter.send("wait s0 0") == plugged
  })
}

test "a waiting caller's minute of silence starts at the reply" with scenarios {
  with_server(() => {
    var client = Client("a")
    client.set_up(["poll 1"])
    wait(50s)
    expect client.send("wait s0 60000").is_empty()
    expect client.receive(60s) == ["ok"]
    expect client.receive(58s).is_empty() and not client.is_closed
    expect client.receive(4s).is_empty() and client.is_closed
  })
}

test "a shutdown doesn't wait for a waiting caller" with scenarios {
  behind = each("", "poll", "poll 9\n")
  later = each("", "poll 9\n")
  with_server(() => {
    var client = Client("a")
    expect client.write("wait s0 60000\n{behind}").is_empty()
    expect client.write(later).is_empty()
    expect_prompt_shutdown()
    expect client.receive(1s).is_empty() and client.is_closed
  })
}
