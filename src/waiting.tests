// The `wait` command.
import server/scenarios { checkpoint, wait }
import ./scene { Client, expect_prompt_shutdown, expect_took, race, with_server }
import ./talker { Talker }

test "a wait of 0 ms answers at once" with scenarios {
  with_server(() => {
    var bench = Client("bench"), waiter = Client("waiter")
    since = checkpoint()
    expect waiter.send("wait s0 0") == ["ok"]
    expect_took(since, 0s)

    plugged = bench.send("plug 1 peripheral")
    expect waiter.send("wait s0 0") == plugged
  })
}

test "a stamp that hasn't been given out is refused at once" with scenarios {
  with_server(() => {
    var client = Client("a")
    since = checkpoint()
    expect client.send("wait s99 5000") == ["err bad-stamp"]
    expect_took(since, 0s)
  })
}

test "the longest wait ends on time, and its caller can go on" with scenarios {
  with_server(() => {
    var client = Client("a")
    client.set_up(["plug 1 peripheral"])
    since = checkpoint()
    expect client.send_together(["wait s2 60000"]).is_empty()
    expect_took(since, 60s)
    expect client.fields("1", "stamp") == "s2"
  })
}

test "a waiting caller hears at once of another caller's change" with scenarios {
  with_server(() => {
    var bench = Client("bench"), waiter = Client("waiter")
    bench.set_up(["plug 1 peripheral"])
    expect waiter.send("wait s2 60000").is_empty()

    unplugged = bench.send("unplug 1")
    expect unplugged == ["event s3 vanished 1 h1", "event s4 unplugged 1", "ok"]
    since = checkpoint()
    expect waiter.receive(1s) == unplugged
    expect_took(since, 0s)
  })
}

test "an event answers every waiting caller, and a change with no event answers none"
    with scenarios {
  with_server(() => {
    var bench = Client("bench"), waiters = [Client("a"), Client("b"), Client("c")]
    bench.set_up(["plug 1 peripheral"])
    for edit waiter in waiters { expect waiter.send("wait s2 60000").is_empty() }

    expect bench.send("configure h1\nplug 1 peripheral") == ["ok", "err occupied"]
    expect waiters[0].receive(1s).is_empty()

    unplugged = bench.send("unplug 1")
    for edit waiter in waiters { expect waiter.receive(1ms) == unplugged }
  })
}

test "a wait that races with an event never misses it" with scenarios {
  with_server(() => {
    replies = race(["wait s0 60000", "plug 1 peripheral", "wait s0 60000"])
    expect replies.all(reply => reply == ["event s1 plugged 1", "event s2 appeared 1 h1", "ok"])
  })
}

test "a waiting caller hears on time of a transfer that began during its wait" with scenarios {
  with_server(() => {
    var bench = Client("bench"), waiter = Client("waiter")
    bench.set_up(["plug 1 peripheral bandwidth=8", "configure h1", "transfer h1 50000"])
    bench.set_up(["plug 2 peripheral bandwidth=8", "configure h2"])
    expect waiter.send("wait s4 60000").is_empty()

    since = checkpoint()
    bench.set_up(["transfer h2 700"])
    expect waiter.receive(5s) == ["event s5 completed 2 h2 t2 moved=700", "ok"]
    expect_took(since, 700ms)
  })
}

test "a wait holds back the replies to later lines, and not to earlier ones" with scenarios {
  with_server(() => {
    var client = Client("a")
    expect client.send("poll 9\nwait s0 5000\nunplug 1") == ["err no-such-port"]
    expect client.send("poll 9").is_empty()
    expect client.receive(5s) == ["ok", "err empty", "err no-such-port"]
  })
}

test "a waiting caller's minute of silence starts at the reply" with scenarios {
  with_server(() => {
    var client = Client("a")
    client.set_up(["poll 1"])
    wait(50s)
    expect client.send("wait s0 60000").is_empty()
    expect client.receive(60s) == ["ok"]
    expect client.receive(58s).is_empty() and not client.is_closed
    expect client.receive(4s).is_empty() and client.is_closed
  })
}

test "a shutdown doesn't wait for a waiting caller" with scenarios {
  behind = each("", "poll", "poll 9\n")
  later = each("", "poll 9\n")
  with_server(() => {
    var client = Client("a")
    expect client.write("wait s0 60000\n{behind}").is_empty()
    expect client.write(later).is_empty()
    expect_prompt_shutdown()
    expect client.receive(1s).is_empty() and client.is_closed
  })
}
