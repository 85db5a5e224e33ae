// What the listings give, and in what order.
import ./talker { Talker }
import ./transcript { Caller, hub }

test "events can be read again, from the start or after a stamp" {
  var caller = Caller()
  caller.set_up(["plug 1 peripheral"])
  expect caller.send("events") == ["event s1 plugged 1", "event s2 appeared 1 h1", "ok"]
  expect caller.send("events s1") == ["event s2 appeared 1 h1", "ok"]
  expect caller.send("events s2") == ["ok"]
  expect caller.send("events s3") == ["err bad-stamp"]
}

// Sends a query, and returns the path in each line of the reply.
fn listed_paths(edit caller: Caller, query: Str) -> Text {
  caller.send(query).filter_map(line => line.words().get(1)).join(" ")
}

test "listings and bounces go by the ports' numbers, so 2 comes before 10" {
  var caller = Caller()
  caller.set_up(["plug 1 hub ports=10 max-power=0 max-bandwidth=0", "configure h1"])
  caller.set_up(["plug 1.10 {hub}", "plug 2 {hub}", "plug 1.2 {hub}"])
  expect listed_paths(edit caller, "budgets") == "root 1 1.2 1.10 2"
  expect listed_paths(edit caller, "changes") == "1 1.2 1.10 2"
  expect listed_paths(edit caller, "poll")
    == "1 1.1 1.2 1.2.1 1.2.2 1.3 1.4 1.5 1.6 1.7 1.8 1.9 1.10 1.10.1 1.10.2 2 2.1 2.2 3 4"

  caller.set_up(["bounce 1.10 1 5", "bounce 1.2 1 5"])
  expect caller.pass_time(5ms) == ["appeared 1.2 h5", "appeared 1.10 h6"]
}
