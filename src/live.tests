// A long session of limits, against the real main on a simulated clock.
//
// Lines that are sent together follow each other at the same instant. So a `wait` that times out
// puts an exact time between two of them.
import server/scenarios { checkpoint, write_bytes, write_bytes_until }
import ./main
import ./talker { is_token }

// Tokens are written without the run's tag, and replies without their `ok`.
data Client { name: Text, tag: Text, took_ms: Int = 0 }

fn connect(name: Str) -> Client {
  polled = write_bytes(name, "poll 8\n", 1s).bytes().utf8_lossy()
  Client { name, tag: polled.trim_prefix("port 8 stamp=s0").first_bytes(9) }
}

fn Client.tagged(self, line: Str) -> Text {
  line.words().map(word => if is_token(word) { "{word}{@tag}" } else { "{word}" }).join(" ") + "\n"
}

fn Client.exchange(edit self, request: Str, reply_count: Int) -> List<Text> {
  since = checkpoint()
  replies = write_bytes_until(@name, request, 70s, so_far => {
    so_far.body.lines().count(line => line == "ok" or line.starts_with("err ")) == reply_count
  })

  @took_ms = checkpoint().at - since.at
  replies.body.replace(@tag, "").lines().filter(line => line != "ok").map(line => "{line}")
}

fn Client.send(edit self, lines: [Str]) -> List<Text> {
  @exchange(lines.map(line => @tagged(line)).join(""), lines.size)
}

// A scene listens on for 150 ms after any reply, even a poll's, and its transit takes 1 to 3 ms. So
// it can't time a reply that comes sooner than that after another.
fn Client.expect_took(self, ms: Int) { expect 151 <= @took_ms - ms <= 153 }

fn see_retry_after_raising(edit client: Client) {
  plugged = client.send([
    "plug 1 hub ports=4 power=100 max-power=500 max-bandwidth=12000",
    "configure h1",
    "plug 1.1 peripheral power=300 bandwidth=8",
    "configure h2",
    "plug 1.2 peripheral power=400 bandwidth=4000",
  ])
  expect plugged.size == 6 and plugged.last() == "event s6 appeared 1.2 h3"
  expect client.send(["configure h3"]) == ["err over-budget 1 power"]
  expect client.send(["limit 1 max-power=900", "budgets"])
    == ["hub root power=400/2000 bandwidth=8/480000", "hub 1 power=300/900 bandwidth=8/12000"]
  expect client.send(["poll 1.2"])[0].contains(" configured=no ")
  expect client.send(["configure h3"]).is_empty()
}

fn see_root_lowered(edit client: Client) {
  expect client.send(["unconfigure h3", "limit root max-bandwidth=3000 max-power=1500"]).is_empty()
  expect client.send(["configure h3"]) == ["err over-budget root bandwidth"]
  expect client.send(["budgets"])
    == ["hub root power=400/1500 bandwidth=8/3000", "hub 1 power=300/900 bandwidth=8/12000"]
}

fn see_limit_during_transfer(edit client: Client) {
  replies = client.send([
    "clear 1 s6",
    "transfer h2 1000",
    "wait s6 400",
    "limit 1 max-bandwidth=6000",
    "poll 1",
    "wait s6 5000",
  ])
  expect replies.size == 3 and replies[0] == "queued t1"
  expect [" stamp=s2 flags=none ", " handle=h1 ", " configured=yes "].all(
    part => replies[1].contains(part)
  )
  expect replies[2] == "event s7 completed 1.1 h2 t1 moved=1000"
  client.expect_took(1000)
}

fn see_limit_while_suspended(edit client: Client) {
  expect client.send(["suspend h1", "limit 1 max-power=800"]) == ["event s8 suspended 1 h1"]
  expect client.send(["ping h2"]) == ["err suspended"]
}

fn see_limit_while_off(edit client: Client) {
  expect client.send(["switch 1 off"]).last() == "event s11 vanished 1 h1"
  expect client.send(["limit 1 max-power=700", "switch 1 on"]) == ["event s12 appeared 1 h4"]
  expect client.send(["budgets"])
    == ["hub root power=0/1500 bandwidth=0/3000", "hub 1 power=0/700 bandwidth=0/6000"]
}

fn see_limits_go_with_hub(edit client: Client) {
  _ = client.send(["unplug 1", "plug 1 hub ports=2 max-power=100 max-bandwidth=200"])
  expect client.send(["budgets"])
    == ["hub root power=0/1500 bandwidth=0/3000", "hub 1 power=0/100 bandwidth=0/200"]
}

fn see_limit_refusals(edit client: Client) {
  _ = client.send(["plug 2 peripheral"])
  expect client.send(["limit 2 max-power=5", "limit 3 max-power=5", "limit 9 max-power=5"])
    == ["err no-hub", "err empty", "err no-such-port"]

  malformed: List<Str> = [
    "limit 1",
    "limit 9",
    "limit 1 ports=3",
    "limit 1 max-power=5 max-power=6",
    "limit root max-power=1000000001",
  ]
  for line in malformed { expect client.send([line]) == ["err bad-arguments"] }
}

test "a caller runs one tree under different budgets" with scenarios {
  scenarios.run(main.main, settings: ["--listen", "127.0.0.1:8090"], () => {
    var client = connect("driver")
    see_retry_after_raising(edit client)
    see_root_lowered(edit client)
    see_limit_during_transfer(edit client)
    see_limit_while_suspended(edit client)
    see_limit_while_off(edit client)
    see_limits_go_with_hub(edit client)
    see_limit_refusals(edit client)
  })
}
