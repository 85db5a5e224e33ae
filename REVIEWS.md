# Reviews

## 2027-01-07, of 8003789
**No bug found.** All of this was tried on the built server.

- **Rules that meet.** 100,000 random commands against a new model, with `limit` at and around what's in use. Each reply agreed, and so did `poll`, `changes`, `budgets`, `transfers` and `wait` after it. That model has no clock, so it leaves out `moved`, completions and a bounce's later edges.
- **Time.** Completions, bounce edges and a 60 s `wait` each came within about a millisecond. A transfer lost no time over 300 pauses. A silent caller was dropped, and one that had just waited wasn't.
- **Callers at once.** Eight raced plugs, transfers, bounces and `limit`, while a ninth followed by `wait`. It heard all 31,136 events in order, and just one end for each of 9,174 transfers.
- **Waiters.** Ones that closed, half-closed, reset or sent 100,000 more lines held up nobody. One event reached 3,000 waiters in 32 ms. Just after they had all connected it took 2 s, which seems to be the server library letting new callers in gradually.
- **The largest rigs.** 1,024 hubs with 16,400 ports, paths of 16 numbers, and 7,576 transfers that were completed, and as many aborted by one unplug. No listing or unplug took over 25 ms. With some 950 contacts bouncing, another caller waited 38 ms at most.
- **Odd text and restarts.** CR LF, tabs, leading zeros, huge numbers, bad UTF-8, lines of 512 and 513 bytes, HTTP, a shutdown during a `wait`, and an earlier run's handles, stamps and IDs.

### For the owner to decide
**Should `limit` go below what a hub has given out?** This is the open question in NOTES.md. With 300 mA configured below hub 1, `limit 1 max-power=200` gives `err over-budget 1 power`, where the ticket has `ok`. So a script can't cut a budget under a running driver until something is unconfigured. It isn't counted as a bug, since the refusal is plain, changes nothing and keeps rule 1.

### What's called proved
In a scratch copy, `stet prove` still passed with all four of these slips. The program has none of them, and README.md should list them as only tested.
- `transfer` queues at most 7 bytes, whatever BYTES is.
- `cancel` goes by another ID than the one that it's given.
- `moved` stays at 0 until a transfer completes.
- `wait` answers with all the events, whatever its stamp is.

## 2027-01-07, of 4d324a1
**No bug found.** This looked where the review above didn't. All but the first were tried on the built server.

- **Rules that meet in time.** 200,000 random commands, with listings between them, against a new model that has a clock. The server was a scratch copy whose clock could be set by hand. Every reply agreed, including each `moved`, some 10,000 completions and 4,400 ties among completions and bounce edges. The clock often stopped just on an event, or a microsecond short of it.
- **A caller who sends thousands of lines at once.** Bursts of `suspend`, `wake`, `limit`, `cancel`, `bounce`, `budgets` and `changes` on a full rig held up another caller for 3 ms at most. Before an unknown command or an overlong line, all 2,000 replies arrived, and no line after it was carried out.
- **Bounce storms beside full queues.** With 47 to 960 contacts bouncing at gaps of 1 to 50 ms, and 8 transfers on every peripheral, the count of events was exact each time. A caller following 950 such contacts by `wait` missed nothing.
- **Waiting on a busy server.** While three callers kept listing 16,400 ports and a fourth never read its replies, a completion was never early, and 35 ms late at most. Waiters that had half-closed or reset used no processor time. When the server was full, newcomers got `server-full` and no waiter lost its place.
- **Slow callers.** Blank lines alone, a line typed over 77 s, half a line behind a 60 s `wait`, and two 40 s waits before a half-close all kept their connections and got their replies.
- **Options, memory and stopping.** Bad options and a port in use gave clear errors. With `STET_MEMORY=32M`, a full rig was listed and unplugged, and 100 waiters were answered. Memory stayed at 6 MB over 288,000 events. SIGINT and SIGTERM each stopped the server cleanly, during a `wait` and during a storm.

### For the owner to decide
The question above about `limit` is still open.

**Should a caller who's already waiting ever get `events-lost`?** Eight callers each sent 500 pairs of `unconfigure` and `configure` at once, for hubs with 16 devices. That made over 10,000 events in the 10 ms before a waiter's turn came, and in three runs of six it got `err events-lost`. With four such callers it never did. It isn't counted as a bug, since `wait` answers as `events` does, and the refusal says to poll.
