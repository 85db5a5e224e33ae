// How a connection's lines are read, and when it's closed.
import server/scenarios
import ./scene { Client, with_server }
import ./talker { Talker }

test "bad arguments and blank lines leave the connection open" with scenarios {
  with_server(() => {
    var client = Client("a")
    expect client.send("plug 1\n\r\npoll 9\r") == ["err bad-arguments", "err no-such-port"]
    expect client.send(" \t\npoll 9") == ["err no-such-port"]
  })
}

test "a line can be 512 bytes, and no more" with scenarios {
  with_server(() => {
    var client = Client("a")
    expect client.send("poll 9".pad_end(512)) == ["err no-such-port"]
    expect client.send("poll 9".pad_end(513)) == ["err line-too-long"]
  })
}

test "a line that isn't a command closes the connection" with scenarios {
  with_server(() => {
    var unknown = Client("a"), long = Client("b")
    expect unknown.send("HELO there\npoll") == ["err unknown-command"] and unknown.is_closed
    expect long.send("poll {"1".repeat(600)}") == ["err line-too-long"] and long.is_closed
  })
}

test "a web page can't work the rig" with scenarios {
  with_server(() => {
    var page = Client("page"), driver = Client("driver")
    expect page.send("POST / HTTP/1.1\r\n\r\nplug 3 peripheral").is_empty() and page.is_closed
    expect driver.fields("3", "stamp plugged") == "s0 none"
  })
}

test "a caller who's silent for a minute is dropped, and the rig stays as it was" with scenarios {
  with_server(() => {
    var bench = Client("bench"), driver = Client("driver")
    bench.set_up(["plug 1 peripheral"])
    expect bench.receive(58s).is_empty() and not bench.is_closed
    expect bench.receive(4s).is_empty() and bench.is_closed
    expect driver.send("ping h1") == ["ok"]
  })
}
