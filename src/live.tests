// Long sessions of transfers, waits and limits, against the real main on a simulated clock.
//
// Lines that are sent together follow each other at the same instant. So a `wait` that times out
// puts an exact time between two of them.
import server/scenarios { checkpoint, wait, write_bytes, write_bytes_until }
import ./main
import ./talker { is_token }

// Tokens are written without the run's tag, and replies without their `ok`.
data Client { name: Text, tag: Text, took_ms: Int = 0 }

fn connect(name: Str) -> Client {
  polled = write_bytes(name, "poll 8\n", 1s).bytes().utf8_lossy()
  Client { name, tag: polled.trim_prefix("port 8 stamp=s0").first_bytes(9) }
}

fn Client.tagged(self, line: Str) -> Text {
  line.words().map(word => if is_token(word) { "{word}{@tag}" } else { "{word}" }).join(" ") + "\n"
}

fn Client.exchange(edit self, request: Str, reply_count: Int) -> List<Text> {
  since = checkpoint()
  replies = write_bytes_until(@name, request, 70s, so_far => {
    so_far.body.lines().count(line => line == "ok" or line.starts_with("err ")) == reply_count
  })

  @took_ms = checkpoint().at - since.at
  replies.body.replace(@tag, "").lines().filter(line => line != "ok").map(line => "{line}")
}

fn Client.send(edit self, lines: [Str]) -> List<Text> {
  @exchange(lines.map(line => @tagged(line)).join(""), lines.size)
}

// A scene listens on for 150 ms after any reply, even a poll's, and its transit takes 1 to 3 ms. So
// it can't time a reply that comes sooner than that after another.
fn Client.expect_took(self, ms: Int) { expect 151 <= @took_ms - ms <= 153 }

fn see_refusals(edit client: Client) {
  plugged = client.send([
    "plug 1 hub ports=4 max-power=500 max-bandwidth=12000",
    "configure h1",
    "plug 1.1 peripheral bandwidth=24",
    "plug 1.2 peripheral",
  ])
  expect plugged.last() == "event s6 appeared 1.2 h3"
  expect client.send(["transfer h3 100"]) == ["err unconfigured"]
  expect client.send(["configure h2", "configure h3", "transfer h3 100"]) == ["err no-bandwidth"]
  expect client.send(["transfer h1 100"]) == ["err no-peripheral"]
  expect client.send(["transfer h9 100"]) == ["err gone"]
  expect client.send(["transfer h2 0"]) == ["err bad-arguments"]
}

fn see_completions(edit client: Client) {
  lines: List<Str> = [
    "transfer h2 1000", "transfer h2 300", "wait s6 100", "transfers", "wait s6 5000", "transfers",
    "wait s7 5000", "wait s8 200",
  ]
  expect client.send(lines) == [
    "queued t1",
    "queued t2",
    "transfer t1 1.1 h2 state=moving moved=300/1000",
    "transfer t2 1.1 h2 state=waiting moved=0/300",
    "event s7 completed 1.1 h2 t1 moved=1000",
    "transfer t2 1.1 h2 state=moving moved=0/300",
    "event s8 completed 1.1 h2 t2 moved=300",
  ]
  client.expect_took(634)

  polled = client.send(["poll 1.1"])
  expect polled[0].contains(" stamp=s8 flags=connection,transfer ")
  expect client.send(["clear 1.1 s7 transfer", "poll 1.1"]) == polled
  expect client.send(["clear 1.1 s8 transfer", "poll 1.1"])[0].contains(" flags=connection ")
}

fn see_pause(edit client: Client) {
  expect client.send(["transfer h2 3000", "wait s8 200", "suspend h1"])
    == ["queued t3", "event s9 suspended 1 h1"]
  wait(5s)
  expect client.send(["transfers", "transfer h2 1"])
    == ["transfer t3 1.1 h2 state=paused moved=600/3000", "err suspended"]
  expect client.send(["wake 1.1", "wait s10 5000"])
    == ["event s10 resumed 1 h1", "event s11 completed 1.1 h2 t3 moved=3000"]
  client.expect_took(800)
}

fn see_cancels(edit client: Client) {
  nine: List<Str> = List.filled(9, "transfer h2 3000")
  expect client.send(nine + ["wait s11 100", "sleep 1.1"])
    == List.filled_by(8, at => "queued t{4 + at}") + ["err queue-full", "event s12 slept 1.1 h2"]
  wait(1s)
  expect client.send(["cancel t4", "cancel t4"])
    == ["event s13 cancelled 1.1 h2 t4 moved=300", "err gone"]

  events = client.send(["resume h2", "wait s14 50", "unconfigure h2"])
  expect events[..2] == ["event s14 woke 1.1 h2", "event s15 cancelled 1.1 h2 t5 moved=150"]
  expect events[2..]
    == List.filled_by(6, at => "event s{16 + at} cancelled 1.1 h2 t{6 + at} moved=0")
}

fn see_aborts(edit client: Client) {
  expect client.send([
    "configure h2", "transfer h2 3000", "transfer h2 3000", "wait s21 500", "short 1",
  ])
    == [
      "queued t12",
      "queued t13",
      "event s22 tripped 1",
      "event s23 vanished 1.2 h3",
      "event s24 aborted 1.1 h2 t12 moved=1500",
      "event s25 aborted 1.1 h2 t13 moved=0",
      "event s26 vanished 1.1 h2",
      "event s27 vanished 1 h1",
    ]
  expect client.send(["transfers"]).is_empty()
}

fn see_bounce(edit client: Client) {
  expect client.send(["plug 2 peripheral bandwidth=8"])
    == ["event s28 plugged 2", "event s29 appeared 2 h4"]
  lines: List<Str> = [
    "bounce 2 2 1000", "wait s30 5000", "wait s31 500", "configure h5", "transfer h5 500",
    "transfer h5 10",
  ]
  expect client.send(lines)
    == ["event s30 vanished 2 h4", "event s31 appeared 2 h5", "queued t14", "queued t15"]
  client.expect_took(1500)

  wait(3500ms)
  expect client.send(["events s31"]) == [
    "event s32 completed 2 h5 t14 moved=500",
    "event s33 aborted 2 h5 t15 moved=0",
    "event s34 vanished 2 h5",
    "event s35 appeared 2 h6",
  ]
}

fn see_another_caller(edit client: Client) {
  var other = connect("other")
  expect write_bytes(client.name, client.tagged("wait s35 60000"), 1s).bytes().is_empty()
  unplugged = other.send(["unplug 2"])
  expect unplugged == ["event s36 vanished 2 h6", "event s37 unplugged 2"]
  expect client.exchange("", 1) == unplugged
  client.expect_took(0)

  expect client.send(["wait s99 5000"]) == ["err bad-stamp"]
  client.expect_took(0)
  expect client.send(["wait s37 60000"]).is_empty()
  client.expect_took(60_000)
  expect client.send(["poll 2"])[0].starts_with("port 2 stamp=s37 ")
}

test "a caller starts, pauses, cancels, loses and waits for transfers" with scenarios {
  scenarios.run(main.main, settings: ["--listen", "127.0.0.1:8090"], () => {
    var client = connect("driver")
    see_refusals(edit client)
    see_completions(edit client)
    see_pause(edit client)
    see_cancels(edit client)
    see_aborts(edit client)
    see_bounce(edit client)
    see_another_caller(edit client)
  })
}

fn see_retry_after_raising(edit client: Client) {
  plugged = client.send([
    "plug 1 hub ports=4 power=100 max-power=500 max-bandwidth=12000",
    "configure h1",
    "plug 1.1 peripheral power=300 bandwidth=8",
    "configure h2",
    "plug 1.2 peripheral power=400 bandwidth=4000",
  ])
  expect plugged.size == 6 and plugged.last() == "event s6 appeared 1.2 h3"
  expect client.send(["configure h3"]) == ["err over-budget 1 power"]
  expect client.send(["limit 1 max-power=900", "budgets"])
    == ["hub root power=400/2000 bandwidth=8/480000", "hub 1 power=300/900 bandwidth=8/12000"]
  expect client.send(["poll 1.2"])[0].contains(" configured=no ")
  expect client.send(["configure h3"]).is_empty()
}

fn see_root_lowered(edit client: Client) {
  expect client.send(["unconfigure h3", "limit root max-bandwidth=3000 max-power=1500"]).is_empty()
  expect client.send(["configure h3"]) == ["err over-budget root bandwidth"]
  expect client.send(["budgets"])
    == ["hub root power=400/1500 bandwidth=8/3000", "hub 1 power=300/900 bandwidth=8/12000"]
}

fn see_limit_during_transfer(edit client: Client) {
  replies = client.send([
    "clear 1 s6",
    "transfer h2 1000",
    "wait s6 400",
    "limit 1 max-bandwidth=6000",
    "poll 1",
    "wait s6 5000",
  ])
  expect replies.size == 3 and replies[0] == "queued t1"
  expect [" stamp=s2 flags=none ", " handle=h1 ", " configured=yes "].all(
    part => replies[1].contains(part)
  )
  expect replies[2] == "event s7 completed 1.1 h2 t1 moved=1000"
  client.expect_took(1000)
}

fn see_limit_while_suspended(edit client: Client) {
  expect client.send(["suspend h1", "limit 1 max-power=800"]) == ["event s8 suspended 1 h1"]
  expect client.send(["ping h2"]) == ["err suspended"]
}

fn see_limit_while_off(edit client: Client) {
  expect client.send(["switch 1 off"]).last() == "event s11 vanished 1 h1"
  expect client.send(["limit 1 max-power=700", "switch 1 on"]) == ["event s12 appeared 1 h4"]
  expect client.send(["budgets"])
    == ["hub root power=0/1500 bandwidth=0/3000", "hub 1 power=0/700 bandwidth=0/6000"]
}

fn see_limits_go_with_hub(edit client: Client) {
  _ = client.send(["unplug 1", "plug 1 hub ports=2 max-power=100 max-bandwidth=200"])
  expect client.send(["budgets"])
    == ["hub root power=0/1500 bandwidth=0/3000", "hub 1 power=0/100 bandwidth=0/200"]
}

fn see_limit_refusals(edit client: Client) {
  _ = client.send(["plug 2 peripheral"])
  expect client.send(["limit 2 max-power=5", "limit 3 max-power=5", "limit 9 max-power=5"])
    == ["err no-hub", "err empty", "err no-such-port"]

  malformed: List<Str> = [
    "limit 1",
    "limit 9",
    "limit 1 ports=3",
    "limit 1 max-power=5 max-power=6",
    "limit root max-power=1000000001",
  ]
  for line in malformed { expect client.send([line]) == ["err bad-arguments"] }
}

test "a caller runs one tree under different budgets" with scenarios {
  scenarios.run(main.main, settings: ["--listen", "127.0.0.1:8090"], () => {
    var client = connect("driver")
    see_retry_after_raising(edit client)
    see_root_lowered(edit client)
    see_limit_during_transfer(edit client)
    see_limit_while_suspended(edit client)
    see_limit_while_off(edit client)
    see_limits_go_with_hub(edit client)
    see_limit_refusals(edit client)
  })
}
