# Hotplug test rig

This is a TCP server for testing how driver software handles devices appearing and vanishing, even in the middle of I/O. It plays a tree of switchable hubs and pretend peripherals on an invented bus, where they share power and bandwidth. All callers share one rig, so a test script can pull plugs on one connection while the driver polls on another.

## Running it
Build the server and start it. It runs until you press Ctrl-C.

```sh
stet build
tmp/main --listen 127.0.0.1:7600
```

The root hub has 8 ports, 2000 mA and 480000 kbit/s, unless you set `--ports`, `--max-power` or `--max-bandwidth`. The rig is kept in memory, so it's empty each time the server starts. There's no sign-in, and whoever can reach the server can use the whole rig, so listen only where you trust every caller.

### Unplugging a device during a transfer
With the server newly started, paste this into a second terminal. It plugs a peripheral into a hub, starts a five-second transfer, and pulls the hub out after 100 ms.

```sh
bash <<'END'
exec 3<>/dev/tcp/127.0.0.1/7600

# Sends a command, and prints it with its reply.
ask() {
  echo "> $*"
  echo "$*" >&3
  while read -r line <&3; do
    echo "$line"
    if [[ $line == ok || $line == err* ]]; then break; fi
  done
}

# The names of devices, events and transfers end with a tag that's new each time
# the server starts. This reads it from a port's stamp.
tag=$(ask poll 1 | sed -n 's/.* stamp=s0-\([^ ]*\) .*/\1/p')

ask plug 1 hub ports=4 max-power=500 max-bandwidth=12000
ask configure h1-$tag
ask plug 1.2 peripheral power=100 bandwidth=8
ask configure h2-$tag
ask transfer h2-$tag 5000
ask wait s4-$tag 100
ask unplug 1
ask ping h2-$tag
END
```

It prints the following, with another tag and perhaps a few more bytes moved. The transfer is aborted, the peripheral vanishes before its hub does, and its handle no longer works.

```text
> plug 1 hub ports=4 max-power=500 max-bandwidth=12000
event s1-5e1f09c2 plugged 1
event s2-5e1f09c2 appeared 1 h1-5e1f09c2
ok
> configure h1-5e1f09c2
ok
> plug 1.2 peripheral power=100 bandwidth=8
event s3-5e1f09c2 plugged 1.2
event s4-5e1f09c2 appeared 1.2 h2-5e1f09c2
ok
> configure h2-5e1f09c2
ok
> transfer h2-5e1f09c2 5000
queued t1-5e1f09c2
ok
> wait s4-5e1f09c2 100
ok
> unplug 1
event s5-5e1f09c2 aborted 1.2 h2-5e1f09c2 t1-5e1f09c2 moved=100
event s6-5e1f09c2 vanished 1.2 h2-5e1f09c2
event s7-5e1f09c2 vanished 1 h1-5e1f09c2
event s8-5e1f09c2 unplugged 1
ok
> ping h2-5e1f09c2
err gone
```

You can also type commands into any line client, such as `nc 127.0.0.1 7600`.

## The protocol
A request is one line of words. The reply is either `err REASON`, or any number of lines and then `ok`. A command that changes the rig lists the events that it caused, and one that's refused changes nothing.

- A **port** is named by its path. `1.2` is port 2 of the hub in the root hub's port 1.
- A device **appears** on the bus when its contact is closed, its port is switched on, and its hub is configured. When any of those ends, it **vanishes** with everything below it, children first.
- A **handle** names a device from when it appears until it vanishes. A device that comes back has a new handle, and is unconfigured and awake.
- A **stamp** names an event, and later events have higher numbers.
- An **ID** names a transfer. They run `t1`, `t2`… across the rig, have the same tag, and are never reused.

| At the bench | |
|-|-|
| `plug PORT peripheral [power=MA] [bandwidth=KBPS]` | Plugs in a device, which needs that much while it's configured. The default is 0 |
| `plug PORT hub ports=N max-power=MA max-bandwidth=KBPS [power=MA] [bandwidth=KBPS]` | The same for a hub. All the configured devices below it, at any depth, share its maximums |
| `unplug PORT` | Takes a device away. A hub takes its ports, their flags and their devices with it |
| `switch PORT on`, `switch PORT off` | Switches a port's power, and leaves everything plugged in |
| `short PORT` | Shorts a port. Whenever it has power, it trips and switches itself off |
| `repair PORT` | Ends the short. A port that tripped stays off until it's switched on |
| `bounce PORT COUNT MS` | Opens the contact now and closes it again, COUNT times, with MS milliseconds between edges |
| `sleep PORT` | Sends a peripheral to sleep |
| `wake PORT` | Wakes a peripheral, which resumes itself and every suspended hub above it |
| `limit HUB [max-power=MA] [max-bandwidth=KBPS]` | Changes one or both of a hub's maximums, at once. HUB is `root`, or the port that the hub is plugged into |

| As the driver | |
|-|-|
| `poll [PORT]` | Gives a `port` line for one port, or for all |
| `changes` | Gives one for each port that has a flag up |
| `clear PORT STAMP [FLAG…]` | Lowers those flags, or all. Pass the stamp that you polled: a flag that has been raised since stays up |
| `configure HANDLE` | Reserves the device's needs, if every hub above it can afford them |
| `unconfigure HANDLE` | Gives them back |
| `suspend HANDLE` | Suspends a device and the branch below it, which keep what they've reserved |
| `resume HANDLE` | Undoes that, and wakes a sleeping peripheral |
| `ping HANDLE` | Says `ok` if the device is there, awake and not suspended |
| `budgets` | Gives `hub PATH power=USED/MAX bandwidth=USED/MAX` for `root` and each hub on the bus |
| `events [STAMP]` | Gives the events after that stamp, or all of the last 10,000 |
| `wait STAMP MS` | Answers as `events STAMP` does. If there's no such event yet, it holds its reply until there is one, or gives just `ok` after MS |
| `transfer HANDLE BYTES` | Queues a transfer, and replies `queued ID`. It causes no event |
| `cancel ID` | Ends a transfer, whether it's moving, paused or waiting |
| `transfers` | Gives `transfer ID PORT HANDLE state=STATE moved=N/BYTES` for each that hasn't ended, lowest ID first |

A `port` line has the port's path and then `stamp` (of its latest event), `flags`, `switch`, `short` and `plugged`. If a device is on the bus there, it goes on with `handle`, `power`, `bandwidth`, a hub's `ports`, `configured`, `suspended` (`yes`, `no` or `above`) and `asleep`.

An event is `event STAMP WHAT PORT [HANDLE] [ID moved=N]`, and raises a flag on its port:

| Flag | Raised by |
|-|-|
| `connection` | `plugged`, `unplugged`, `appeared`, `vanished` |
| `overcurrent` | `tripped` |
| `suspend` | `suspended`, `resumed` |
| `sleep` | `slept`, `woke` |
| `transfer` | `completed`, `cancelled`, `aborted` |

| `err` | Means |
|-|-|
| `bad-arguments` | A word is missing, unknown or out of range |
| `no-such-port`, `occupied`, `empty` | The port doesn't exist, already has a device, or has none |
| `no-peripheral` | The bus has no peripheral at that port, or the handle is a hub's |
| `no-hub` | `limit` named a port that has a peripheral plugged in |
| `gone` | The handle names no device, or the ID's transfer has ended or never began |
| `over-budget HUB power`, `over-budget HUB bandwidth` | This is the nearest hub that can't afford the device. For `limit`, the hub has already given out more than the new maximum |
| `suspended`, `asleep` | The device can't answer. Resume a branch from the top down |
| `unconfigured`, `no-bandwidth`, `queue-full` | The peripheral isn't configured, reserves no bandwidth, or already has 8 transfers |
| `bad-stamp` | The stamp hasn't been given out in this run |
| `events-lost` | Some events after that stamp are no longer kept, so poll instead |
| `rig-full` | The rig already holds 1,024 devices |
| `too-deep` | A hub's path has at most 15 numbers, to leave room for its ports |
| `unknown-command`, `line-too-long`, `server-full` | The server then closes the connection |

A hub has 1 to 16 ports, a path has at most 16 numbers, an amount is at most 1,000,000,000, and a line is at most 512 bytes. A bounce's COUNT is 1 to 50, and its MS is 1 to 60,000. A transfer's BYTES is 1 to 1,000,000,000, and a wait's MS is 0 to 60,000. A connection that's silent for a minute is closed, which doesn't affect the rig. A caller who's in a `wait` isn't silent, and its minute starts at the reply.

### Changing a hub's maximums
`limit` works on any hub that's plugged in, even if it's suspended, unconfigured or off the bus, and may give it more than the hub above it has. It causes no event, and leaves every device and transfer as it was, so a device that was refused stays unconfigured until the driver asks again. The maximums last until the hub is unplugged, and the root's until the server stops.

A maximum can't go below the USED that `budgets` shows for it, so unconfigure devices first. `limit` is refused as `bad-arguments`, `no-such-port`, `empty`, `no-hub` or `over-budget`, in that order.

### Transfers
`transfer` is refused as `ping` would be, and then as `no-peripheral`, `unconfigured`, `no-bandwidth` or `queue-full`, in that order.

A device runs its transfers one at a time, oldest first, at its reserved bandwidth. One takes BYTES × 8 ÷ KBPS milliseconds, rounded up. Until then, it has moved its whole milliseconds of running time × KBPS ÷ 8 bytes, rounded down. The oldest is `moving`, or `paused` while the device is asleep or in a suspended branch, and the others are `waiting`.

Each ends with one event:
- `completed`, when it has moved all its bytes
- `cancelled`, by `cancel` or by `unconfigure` of its peripheral
- `aborted`, just before its device's `vanished`, whatever the cause

Completions and bounce edges happen in order of time, even while nobody is calling. At the same instant completions go first, lowest ID first.

## What's proved
`stet prove` shows that these hold within a run, after any commands, completions and bounces in any order.

- **Budgets.** The configured devices below a hub, or the root, never need more power or bandwidth than it has. While a device is awake and not in a suspended branch, `configure` is only refused if a hub above it can't afford it, and `unconfigure` always gives its share back.
- **Maximums.** A `limit` sets the maximums that it gives, and no others. The hub keeps them until another `limit` names it, or until it or a hub above it is unplugged. `limit` succeeds just when it names a hub that has given out no more than the new maximums. It leaves every device with its handle and state, and the transfers, flags and events as they were.
- **Ports and the bus.** A device is on the bus just when it's plugged in, its contact is closed, its port is on and not shorted, and its hub is configured. A shorted port never has power.
- **Unplugging.** It takes the whole branch away. Every port that's outside the branch keeps its device, switch, short, flags and stamp.
- **Children first.** A caller who follows the events knows just which handle is at each port, and never hears that a hub has vanished before everything below it has, whatever the cause. The reply to a change lists all its events in order, and `events` gives all that are asked for, if they're among the last 10,000.
- **Old handles.** No two devices get the same handle. Once a device has vanished, `ping`, `configure`, `unconfigure`, `suspend`, `resume` and `transfer` all refuse its handle as `gone`. `ping` is answered just when the device is there, awake and not in a suspended branch.
- **Changes are visible.** If a command or a bounce changes what's plugged into a port, or which handle is there, the port's `connection` flag is raised with a new stamp, unless the port itself goes with an unplugged hub. A hub with new maximums is still the same hub. A port's stamp never goes back while the port exists.
- **Flags stay up.** Only two things lower a flag: unplugging a hub above its port, and `clear`. A `clear` lowers just the flags that it names, apart from any that were raised after its stamp.
- **No transfer is lost.** Each one that was queued is either listed once by `transfers`, or has had just one event that ends it. That event names its own device, and a `completed` has all the bytes that were queued.
- **Transfers and hotplugging.** Only a configured peripheral on the bus has transfers, and at most 8. The event that ends each one comes before its device's `vanished`.
- **Speed.** The `moved` of a listing or an event is never more than BYTES, or than the device's reserved bandwidth allows in the transfer's running time. That time grows with the rig's clock, and only while the transfer is its device's oldest and the device is awake and not in a suspended branch.
- **Refusals.** A refused change leaves the rig as it was. The proof leaves out a command that causes over 10,000 events, which the server would undo and refuse as `events-lost`.

No rule rests on a check at run time. It isn't proved that a command never panics, but one that did would change nothing, and end only its own connection. A panic in the timer that plays completions and bounces would end the server.

## What's only tested
The proofs start from a parsed command, and end at the rig's state and the events in a reply. Only tests check the following.

- **Requests.** Lines and the server's options are read correctly. Each command calls the rig's method of that name, and `transfer` and `cancel` act on the handle, BYTES or ID that they're given.
- **Replies.** A reply has the right words, including all that `poll`, `changes` and `budgets` show, and the order and `state` that `transfers` shows. A `transfer` or a `limit` gets the right refusal, and `over-budget` names the right hub.
- **What a command does.** `switch`, `short`, `repair` and `bounce` set the port as asked, and `suspend`, `resume`, `sleep` and `wake` set the device as asked. A command has no other effect, so a `plug` doesn't end a short, and a `repair` doesn't make a device vanish and come back.
- **Flags.** Trips, suspending, sleep and the ends of transfers raise their flags.
- **Time.** The rig's clock follows the real one, and a bouncing contact opens and closes when it should.
- **Transfers.** They do complete, on time and in order, and `moved` is exact until then. When a device vanishes, its transfers end as `aborted` just before it does, oldest first.
- **Waiting.** A `wait` answers at the right time, with the right events, and holds up nobody.
- **Connections.** They're closed when they should be, and several callers' commands take effect one at a time.
- **Restarts.** The handles, stamps and IDs of an earlier run are refused, which rests on the random tag.
- **The largest change.** Even unplugging a full rig, with every queue full, causes fewer than 10,000 events.

`stet test --scripts` runs the tests. They compare the rig with a plain model on random commands, race several callers against each other, and fill the built server to its limits of devices, transfers and callers. slow/punctual.stet, which you run by hand, times long waits by the real clock.

## The source
In src/, talk.stet handles a connection, live.stet keeps the rig in step with real time and holds waiting callers, protocol.stet parses a line, and commands.stet words the reply. rig.stet has the rig's clock, what each command does, and the claims that every command has to keep. It relies on wiring.stet for ports and what follows from their state, bus.stet for handles and budgets, journal.stet for flags and events, transfers.stet for the queues, and bounces.stet for bouncing contacts.

The tests in src/ are filed by subject, as in flags.tests, limit.tests and waiting.tests, and each sets up its own rig. A test talks to it either directly, as a `Caller` from transcript.tests, or through a simulated server, as a `Client` from scene.tests. Both have the helpers in talker.tests. rig.tests compares the rig with the plain one in model.tests. The scripts in test/ run the built server, which they start through harness.stet.
