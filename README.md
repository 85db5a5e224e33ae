# Hotplug test rig

A TCP server that plays a tree of switchable hubs and pretend peripherals, for testing how driver software handles devices appearing and vanishing. All callers share one rig, so a test script can pull plugs on one connection while the driver polls on another.

    stet build
    tmp/main --listen 127.0.0.1:7600

The root hub has 8 ports, 2000 mA and 480000 kbit/s, unless you set `--ports`, `--max-power` or `--max-bandwidth`. The rig is kept in memory. There's no sign-in, so listen only where you trust every caller.

## A session
Connect with any line client, such as `nc 127.0.0.1 7600`. Lines marked `>` are the caller's. The tag `5e1f09c2` differs each time the server starts, so use the one that you're given.

    > plug 1 hub ports=4 power=100 max-power=500 max-bandwidth=12000
    event s1-5e1f09c2 plugged 1
    event s2-5e1f09c2 appeared 1 h1-5e1f09c2
    ok
    > configure h1-5e1f09c2
    ok
    > plug 1.2 peripheral power=600 bandwidth=8000
    event s3-5e1f09c2 plugged 1.2
    event s4-5e1f09c2 appeared 1.2 h2-5e1f09c2
    ok
    > configure h2-5e1f09c2
    err over-budget 1 power
    > unplug 1
    event s5-5e1f09c2 vanished 1.2 h2-5e1f09c2
    event s6-5e1f09c2 vanished 1 h1-5e1f09c2
    event s7-5e1f09c2 unplugged 1
    ok
    > changes
    port 1 stamp=s7-5e1f09c2 flags=connection switch=on short=no plugged=none
    ok
    > clear 1 s7-5e1f09c2
    ok
    > ping h2-5e1f09c2
    err gone

## The protocol
A request is one line of words. The reply is either `err REASON`, or any number of lines and then `ok`. A command that changes the rig lists the events that it caused, and one that's refused changes nothing.

- A **port** is named by its path. `1.2` is port 2 of the hub in the root hub's port 1.
- A device **appears** on the bus when its contact is closed, its port is switched on, and its hub is configured. When any of those ends, it **vanishes** with everything below it, children first.
- A **handle** names a device from when it appears until it vanishes. A device that comes back has a new handle, and is unconfigured and awake.
- A **stamp** names an event, and later events have higher numbers.

| At the bench | |
|-|-|
| `plug PORT peripheral [power=MA] [bandwidth=KBPS]` | Plugs in a device, which needs that much while it's configured. The default is 0 |
| `plug PORT hub ports=N max-power=MA max-bandwidth=KBPS [power=MA] [bandwidth=KBPS]` | The same for a hub. All the configured devices below it, at any depth, share its maximums |
| `unplug PORT` | Takes a device away. A hub takes its ports, their flags and their devices with it |
| `switch PORT on`, `switch PORT off` | Switches a port's power, and leaves everything plugged in |
| `short PORT` | Shorts a port. Whenever it has power, it trips and switches itself off |
| `repair PORT` | Ends the short. A port that tripped stays off until it's switched on |
| `bounce PORT COUNT MS` | Opens the contact now and closes it again, COUNT times, with MS milliseconds between edges |
| `sleep PORT` | Sends a peripheral to sleep |
| `wake PORT` | Wakes a peripheral, which resumes itself and every suspended hub above it |

| As the driver | |
|-|-|
| `poll [PORT]` | Gives a `port` line for one port, or for all |
| `changes` | Gives one for each port that has a flag up |
| `clear PORT STAMP [FLAG…]` | Lowers those flags, or all. Pass the stamp that you polled: a flag that has been raised since stays up |
| `configure HANDLE` | Reserves the device's needs, if every hub above it can afford them |
| `unconfigure HANDLE` | Gives them back |
| `suspend HANDLE` | Suspends a device and the branch below it, which keep what they've reserved |
| `resume HANDLE` | Undoes that, and wakes a sleeping peripheral |
| `ping HANDLE` | Says `ok` if the device is there, awake and not suspended |
| `budgets` | Gives `hub PATH power=USED/MAX bandwidth=USED/MAX` for `root` and each hub on the bus |
| `events [STAMP]` | Gives the events after that stamp, or all of the last 10,000 |

A `port` line has the port's path and then `stamp` (of its latest event), `flags`, `switch`, `short` and `plugged`. If a device is on the bus there, it goes on with `handle`, `power`, `bandwidth`, a hub's `ports`, `configured`, `suspended` (`yes`, `no` or `above`) and `asleep`.

An event is `event STAMP WHAT PORT [HANDLE]`, and raises a flag on its port:

| Flag | Raised by |
|-|-|
| `connection` | `plugged`, `unplugged`, `appeared`, `vanished` |
| `overcurrent` | `tripped` |
| `suspend` | `suspended`, `resumed` |
| `sleep` | `slept`, `woke` |

| `err` | Means |
|-|-|
| `bad-arguments` | A word is missing, unknown or out of range |
| `no-such-port`, `occupied`, `empty` | The port doesn't exist, already has a device, or has none |
| `no-peripheral` | The bus has no peripheral at that port |
| `gone` | The handle names no device |
| `over-budget HUB power`, `over-budget HUB bandwidth` | This is the nearest hub that can't afford the device |
| `suspended`, `asleep` | The device can't answer. Resume a branch from the top down |
| `bad-stamp` | The stamp hasn't been given out in this run |
| `events-lost` | Some events after that stamp are no longer kept, so poll instead |
| `rig-full`, `too-deep` | The rig holds 1,024 devices, and a path has at most 16 numbers |
| `unknown-command`, `line-too-long`, `server-full` | The server then closes the connection |

A hub has 1 to 16 ports, an amount is at most 1,000,000,000, and a line is at most 512 bytes. A bounce's COUNT is 1 to 50, and its MS is 1 to 60,000. A connection that's silent for a minute is closed, which doesn't affect the rig.

## What's proved
- The configured devices below a hub, or the root, never need more power or bandwidth than it has. The bus only refuses to configure a device if a hub above it can't afford it.
- Unplugging takes the whole branch off the bus, and nothing else. The bus lists what vanished children first. That the events keep this order is only tested.
- Within a run, no two devices get the same handle, and the bus never finds a device by a handle that has vanished. Across a restart that rests on the random tag, and is only tested.
- A plug or an unplug raises its port's `connection` flag with a new stamp, and clearing with an older stamp leaves a flag up. That the other commands raise the right flags and lower none, and that a poll shows them, is only tested.

Two things that these rely on are checked on every call: a device only appears in a free port of a configured hub, and a hub is only unconfigured once its devices have vanished.

The rest is only tested, including parsing, replies, switches, shorts, bounces, suspending and sleep. The tests compare the rig with a plain model on random commands, race several callers against each other, and fill the built server to its limits.

## The source
In src/, talk.stet handles a connection, protocol.stet parses a line, and commands.stet words the reply. rig.stet has the ports and what each command does to them. It relies on bus.stet for handles and budgets, journal.stet for flags and events, and bounces.stet for timing.
