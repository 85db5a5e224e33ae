// These tests run the real main on a simulated network and clock, so a wait takes no time and a
// race can be repeated.
import tasks
import server/scenarios { checkpoint, close, kill, send_sigterm, start, wait, write_bytes }

fn with_server(scenario: fn()) {
  scenarios.run(
    main,
    settings: ["--listen", "127.0.0.1:8090", "--ports", "3", "--max-power", "500"],
    scenario,
  )
}

// Sends a line on the named connection, which stays open, and returns the lines of the reply.
fn send(connection: Str, line: Str) -> List<Text> {
  write_bytes(connection, "{line}\n", 1s).bytes().utf8_lossy().lines().map(reply => "{reply}")
}

// Plugs a device in, and returns its handle.
fn plug(arguments: Str) -> Text {
  appeared = send("bench", "plug {arguments}")[1]
  appeared.words().last() else panic("an event has words")
}

// Polls a port, and returns one field of its line.
fn field(port: Str, name: Str) -> Text? {
  line = send("driver", "poll {port}")[0]
  try line.words().filter_map(word => word.strip_prefix("{name}=")).first()
}

test "one caller sees what another has plugged in" with scenarios {
  with_server(() => {
    handle = plug("2 peripheral power=100")
    expect field("2", "handle") == handle and field("1", "handle") is none
    expect send("driver", "ping {handle}") == ["ok"]
    expect send("driver", "poll 4") == ["err no-such-port"]
  })
}

test "the root hub has 8 ports, 2000 mA and 480000 kbit/s by default" with scenarios {
  scenarios.run(main, settings: ["--listen", "127.0.0.1:8090"], () => {
    expect send("a", "budgets") == ["hub root power=0/2000 bandwidth=0/480000", "ok"]
    expect field("8", "plugged") == "none" and send("a", "poll 9") == ["err no-such-port"]
  })
}

test "--max-bandwidth limits what the root hub gives out" with scenarios {
  scenarios.run(main, settings: ["--listen", "127.0.0.1:8090", "--max-bandwidth", "1000"], () => {
    expect send("a", "configure {plug("1 peripheral bandwidth=1001")}")
      == ["err over-budget root bandwidth"]
    expect send("a", "configure {plug("2 peripheral bandwidth=1000")}") == ["ok"]
    expect send("a", "budgets") == ["hub root power=0/2000 bandwidth=1000/1000", "ok"]
  })
}

test "a handle from before a restart doesn't name a new device" with scenarios {
  with_server(() => {
    old_handle = plug("1 peripheral")
    kill()
    close("bench")
    start([])

    new_handle = plug("1 peripheral")
    expect send("driver", "ping {old_handle}") == ["err gone"]
    expect send("driver", "ping {new_handle}") == ["ok"]
  })
}

test "of the callers that plug into one port at once, just one gets it" with scenarios {
  with_server(() => {
    replies = simulate(only: [], () => tasks.map_index(3, i => send("{i}", "plug 1 peripheral")))
    expect replies.count(reply => reply.last() == "ok") == 1
    expect replies.count(reply => reply == ["err occupied"]) == 2
  })
}

test "callers that configure at once can't overdraw a hub" with scenarios {
  with_server(() => {
    handles = List.filled_by(3, at => plug("{at + 1} peripheral power=200"))
    replies =
      simulate(only: [], () => tasks.map(handles, handle => send(handle, "configure {handle}")))
    expect replies.sorted() == [["err over-budget root power"], ["ok"], ["ok"]]
    expect send("a", "budgets") == ["hub root power=400/500 bandwidth=0/480000", "ok"]
  })
}

test "a limit that races with a configure can't overdraw a hub" with scenarios {
  with_server(() => {
    handle = plug("1 peripheral power=200")
    lines: List<Text> = [
      "configure {handle}",
      "limit root max-power=199",
      "limit root max-bandwidth=7",
    ]
    replies = simulate(only: [], () => tasks.map_index(3, i => send("{i}", lines[i])))
    expect replies.sorted() == [["err over-budget root power"], ["ok"], ["ok"]]

    power = if replies[0] == ["ok"] { "200/500" } else { "0/199" }
    expect send("a", "budgets") == ["hub root power={power} bandwidth=0/7", "ok"]
  })
}

test "a clear that races with a replug never hides it" with scenarios {
  with_server(() => {
    _ = plug("1 peripheral")
    seen = field("1", "stamp") else panic("a port has a stamp")
    lines: List<Text> = ["clear 1 {seen}", "unplug 1\nplug 1 peripheral"]
    replies = simulate(only: [], () => tasks.map_index(2, i => send("{i}", lines[i])))
    expect replies.all(reply => reply.last() == "ok")
    expect field("1", "flags") == "connection"
  })
}

test "a contact bounces by the clock, with no caller connected" with scenarios {
  with_server(() => {
    first_handle = plug("1 peripheral")
    expect send("bench", "bounce 1 2 5000").last() == "ok"
    expect field("1", "handle") is none
    close("bench")
    close("driver")

    wait(16s)
    expect send("driver", "ping {first_handle}") == ["err gone"]
    expect field("1", "handle")?.starts_with("h3-") == true
  })
}

test "a bounce is timed from when it's asked for" with scenarios {
  with_server(() => {
    _ = plug("1 peripheral")
    wait(10s)
    expect send("bench", "bounce 1 1 2000").last() == "ok"
    wait(1.7s)  // Each reply also takes 100 ms.
    expect field("1", "handle") is none
    wait(200ms)
    expect field("1", "handle") is not none
  })
}

test "bad arguments and blank lines leave the connection open" with scenarios {
  with_server(() => {
    expect send("a", "plug 1\n\r\npoll 4\r") == ["err bad-arguments", "err no-such-port"]
    expect send("a", " \t\npoll 4") == ["err no-such-port"]
  })
}

test "a line can be 512 bytes, and no more" with scenarios {
  with_server(() => {
    expect send("a", "poll 4".pad_end(512)) == ["err no-such-port"]
    expect send("a", "poll 4".pad_end(513)) == ["err line-too-long"]
  })
}

test "a line that isn't a command closes the connection" with scenarios {
  with_server(() => {
    unknown = write_bytes("a", "HELO there\npoll\n", 1s)
    expect unknown.bytes() == "err unknown-command\n" and unknown.is_closed()

    long = write_bytes("b", "poll {"1".repeat(600)}\n", 1s)
    expect long.bytes() == "err line-too-long\n" and long.is_closed()
  })
}

test "a caller who's silent for a minute is dropped, and the rig stays as it was" with scenarios {
  with_server(() => {
    handle = plug("1 peripheral")
    expect not write_bytes("bench", "", 58s).is_closed()

    dropped = write_bytes("bench", "", 4s)
    expect dropped.is_closed() and dropped.bytes().is_empty()
    expect send("driver", "ping {handle}") == ["ok"]
  })
}

test "a shutdown doesn't wait for an idle caller" with scenarios {
  with_server(() => {
    expect send("a", "poll 4") == ["err no-such-port"]
    since = checkpoint()
    send_sigterm()
    expect since.exit_codes() == [0]
    expect checkpoint().at - since.at < 1000
  })
}

test "a transfer's ID from before a restart doesn't name a new one" with scenarios {
  with_server(() => {
    old_id = start_transfer(plug_configured("1"), 5000)
    kill()
    close("bench")
    start([])

    new_id = start_transfer(plug_configured("1"), 5000)
    expect send("bench", "cancel {old_id}") == ["err gone"]
    expect send("bench", "cancel {new_id}").last() == "ok"
  })
}

// Returns the handle of a peripheral that moves a byte each millisecond.
fn plug_configured(port: Str) -> Text {
  handle = plug("{port} peripheral bandwidth=8")
  expect send("bench", "configure {handle}") == ["ok"]
  handle
}

fn start_transfer(handle: Str, bytes: Int) -> Text {
  send("bench", "transfer {handle} {bytes}")[0].trim_prefix("queued ")
}

fn stamp_at(port: Str) -> Text { field(port, "stamp") else panic("a port has a stamp") }

// Returns what happened in each of a reply's events, and its other lines whole.
fn gist(reply: [Text]) -> List<Text> {
  reply.map(line => if line.starts_with("event ") { "{line.words().list()[2]}" } else { line })
}

// Returns the lines that come within `timeout`, without sending anything.
fn receive(connection: Str, timeout: Duration) -> List<Text> {
  write_bytes(connection, "", timeout).bytes().utf8_lossy().lines().map(line => "{line}")
}

test "a transfer ends once, though cancels race with an unplug" with scenarios {
  with_server(() => {
    id = start_transfer(plug_configured("1"), 1_000_000)
    lines: List<Text> = ["cancel {id}", "cancel {id}", "unplug 1"]
    replies = simulate(only: [], () => tasks.map_index(3, i => send("{i}", lines[i])))
    expect replies.count(reply => reply[0].contains(id)) == 1
    expect send("a", "events").count(line => line.contains(id)) == 1
    expect send("a", "transfers") == ["ok"]
  })
}

test "an event answers every waiting caller, and a change with no event answers none"
    with scenarios {
  with_server(() => {
    handle = plug("1 peripheral")
    seen = stamp_at("1")
    for name in ["a", "b", "c"] { expect send(name, "wait {seen} 60000").is_empty() }

    expect send("bench", "configure {handle}\nplug 1 peripheral") == ["ok", "err occupied"]
    expect receive("a", 1s).is_empty()

    unplugged = send("bench", "unplug 1")
    for name in ["a", "b", "c"] { expect receive(name, 1ms) == unplugged }
  })
}

test "a wait that races with an event never misses it" with scenarios {
  with_server(() => {
    waiting = "wait {stamp_at("1")} 60000"
    lines: List<Text> = [waiting, "plug 1 peripheral", waiting]
    replies = simulate(only: [], () => tasks.map_index(3, i => send("{i}", lines[i])))
    expect replies.all(reply => gist(reply) == ["plugged", "appeared", "ok"])
  })
}

test "a waiting caller hears on time of a transfer that began during its wait" with scenarios {
  with_server(() => {
    _ = start_transfer(plug_configured("1"), 50_000)
    handle = plug_configured("2")
    expect send("a", "wait {stamp_at("2")} 60000").is_empty()

    since = checkpoint()
    _ = start_transfer(handle, 700)
    expect gist(receive("a", 5s)) == ["completed", "ok"]

    // A scene takes this much longer over any reply, even a poll's.
    expect 151 <= checkpoint().at - since.at - 700 <= 152
  })
}

test "a wait holds back the replies to later lines, and not to earlier ones" with scenarios {
  with_server(() => {
    expect send("a", "poll 4\nwait {stamp_at("1")} 5000\nunplug 1") == ["err no-such-port"]
    expect send("a", "poll 4").is_empty()
    expect receive("a", 5s) == ["ok", "err empty", "err no-such-port"]
  })
}

test "a wait of 0 ms answers at once" with scenarios {
  with_server(() => {
    seen = stamp_at("1")
    since = checkpoint()
    expect send("a", "wait {seen} 0") == ["ok"]
    expect 151 <= checkpoint().at - since.at <= 152

    plugged = send("bench", "plug 1 peripheral")
    expect send("a", "wait {seen} 0") == plugged
  })
}

test "a waiting caller's minute of silence starts at the reply" with scenarios {
  with_server(() => {
    seen = stamp_at("1")
    wait(50s)
    expect send("driver", "wait {seen} 60000").is_empty()
    expect receive("driver", 60s) == ["ok"]
    expect not write_bytes("driver", "", 58s).is_closed()
    expect write_bytes("driver", "", 4s).is_closed()
  })
}

test "a shutdown doesn't wait for a waiting caller" with scenarios {
  behind = each("", "poll", "poll 4\n")
  later = each("", "poll 4\n")
  with_server(() => {
    expect write_bytes("a", "wait {stamp_at("1")} 60000\n{behind}", 1s).bytes().is_empty()
    expect write_bytes("a", later, 1s).bytes().is_empty()
    since = checkpoint()
    send_sigterm()
    expect since.exit_codes() == [0]
    expect checkpoint().at - since.at < 1000

    last = write_bytes("a", "", 1s)
    expect last.is_closed() and last.bytes().is_empty()
  })
}
