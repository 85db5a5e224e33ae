// The server's options, restarts and shutdown.
import server/scenarios { close, kill, start }
import ./scene { Client, expect_prompt_shutdown, with_server }
import ./talker { Talker }

test "the root hub has 8 ports, 2000 mA and 480000 kbit/s by default" with scenarios {
  with_server(() => {
    var client = Client("a")
    expect client.send("budgets") == ["hub root power=0/2000 bandwidth=0/480000", "ok"]
    expect client.fields("8", "plugged") == "none" and client.send("poll 9") == ["err no-such-port"]
  })
}

test "--ports sets how many ports the root hub has" with scenarios {
  with_server(["--ports", "3"], () => {
    var client = Client("a")
    expect client.fields("3", "plugged") == "none" and client.send("poll 4") == ["err no-such-port"]
  })
}

test "--max-bandwidth limits what the root hub gives out" with scenarios {
  with_server(["--max-bandwidth", "1000"], () => {
    var client = Client("a")
    client.set_up(["plug 1 peripheral bandwidth=1001", "plug 2 peripheral bandwidth=1000"])
    expect client.send("configure h1") == ["err over-budget root bandwidth"]
    expect client.send("configure h2") == ["ok"]
    expect client.send("budgets") == ["hub root power=0/2000 bandwidth=1000/1000", "ok"]
  })
}

test "a handle or an ID from before a restart doesn't name a new one" with scenarios {
  with_server(() => {
    lines: List<Str> = ["plug 1 peripheral bandwidth=8", "configure h1", "transfer h1 5000"]
    var earlier = Client("earlier")  // It goes on using the first run's tag.
    earlier.set_up(lines)
    kill()
    close("earlier")
    start([])

    var later = Client("later")
    later.set_up(lines)
    for line in ["ping h1", "cancel t1"] { expect earlier.send(line) == ["err gone"] }
    expect later.send("ping h1") == ["ok"]
    expect later.send("cancel t1").last() == "ok"
  })
}

test "a shutdown doesn't wait for an idle caller" with scenarios {
  with_server(() => {
    var client = Client("a")
    expect client.send("poll 9") == ["err no-such-port"]
    expect_prompt_shutdown()
  })
}
