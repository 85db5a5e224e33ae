const run = Run { tag: "5e1f09c2" }

test "a model's settings come in any order, and its needs default to nothing" {
  camera = Model { needs: Amounts { power: 250, bandwidth: 9000 } }
  expect parse("plug 1.2 peripheral bandwidth=9000 power=250", run)
    == :change(:plug([1, 2], camera))

  dongle = Model { needs: Amounts { power: 0, bandwidth: 0 } }
  expect parse("  plug   3 peripheral ", run) == :change(:plug([3], dongle))
}

test "the largest numbers that README.md allows are accepted" {
  most = Amounts { power: 1_000_000_000, bandwidth: 1_000_000_000 }
  needs = "power=1000000000 bandwidth=1000000000"
  expect parse("plug 16 hub ports=16 {needs} max-power=1000000000 max-bandwidth=1000000000", run)
    == :change(:plug([16], Model { needs: most, hub: Hub { ports: 16, budget: most } }))
  expect parse("limit root max-power=1000000000 max-bandwidth=1000000000", run)
    == :change(:limit([], Limits { power: 1_000_000_000, bandwidth: 1_000_000_000 }))
  expect parse("bounce 1 50 60000", run) == :change(:bounce([1], 50, 60_000))
  expect parse("transfer h1-5e1f09c2 1000000000", run) == :change(:transfer(1, 1_000_000_000))
  expect parse("wait s1-5e1f09c2 60000", run) == :wait(1, 60s)
}

test "a word too many is refused" {
  line = each(
    "plug 1 peripheral",
    "{each("unplug", "short", "repair", "sleep", "wake", "poll")} 1",
    "switch 1 {each("on", "off")}",
    "bounce 1 3 10",
    "limit {each("root", "1")} max-power=1",
    "{each("configure", "unconfigure", "suspend", "resume", "ping")} h1-5e1f09c2",
    "clear 1 s1-5e1f09c2 sleep",
    "events s1-5e1f09c2",
    "transfer h1-5e1f09c2 1",
    "cancel t1-5e1f09c2",
    "wait s1-5e1f09c2 0",
    each("changes", "budgets", "transfers"),
  )
  expect parse(line, run) succeeds
  expect parse("{line} 1", run) fails :bad_arguments
}

test "a command with the wrong arguments is refused" {
  line = each(
    "plug 1",
    "plug 0 peripheral",
    "plug 1 toaster",
    "plug 1 peripheral power",
    "plug 1 peripheral power=-1",
    "plug 1 peripheral power=1000000001",
    "plug 1 peripheral power=1 power=1",
    "plug 1 peripheral color=1",
    "plug 1 peripheral ports=2",
    "plug 1 hub max-power=1 max-bandwidth=1",
    "plug 1 hub ports=2 max-power=1",
    "plug 1 hub ports=0 max-power=1 max-bandwidth=1",
    "plug 1 hub ports=17 max-power=1 max-bandwidth=1",
    "poll 1 2",
    "budgets 1",
    "clear 1",
    "clear 1 s1-5e1f09c2 everything",
    "switch 1",
    "switch 1 maybe",
    "bounce 1 3",
    "bounce 1 0 10",
    "bounce 1 51 10",
    "bounce 1 3 0",
    "bounce 1 3 60001",
    "unplug",
    "unplug root",
    "limit {each("", "root", "1", "max-power=5", "0 max-power=5", "root.1 max-power=5")}",
    "limit 1 {each("ports=3", "power=5", "max-power=5 ports=3", "max-power=5 max-power=5")}",
    "limit 1 {each("max-power", "max-bandwidth")}{each("", "=", "=-1", "=1000000001")}",
    "events 7",
    "wait s1-5e1f09c2 {each("", "-1", "5s", "60001")}",
    "wait s1-00000000 60001",
    "transfer h1-5e1f09c2 {each("", "0", "-1", "1.5", "1000000001", "99999999999999999999")}",
    "transfer h1-00000000 0",
    "transfer t1-5e1f09c2 1",
  )
  expect parse(line, run) fails :bad_arguments
}

expect parse(each("", "PLUG 1 peripheral", "GET / HTTP/1.1"), run) fails :unknown_command
expect parse([0xff], run) fails :unknown_command
