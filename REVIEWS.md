# Reviews

## 2027-01-07, of 8003789
**No bug found.** All of this was tried on the built server.

- **Rules that meet.** 100,000 random commands against a new model, with `limit` at and around what's in use. Each reply agreed, and so did `poll`, `changes`, `budgets`, `transfers` and `wait` after it. That model has no clock, so it leaves out `moved`, completions and a bounce's later edges.
- **Time.** Completions, bounce edges and a 60 s `wait` each came within about a millisecond. A transfer lost no time over 300 pauses. A silent caller was dropped, and one that had just waited wasn't.
- **Callers at once.** Eight raced plugs, transfers, bounces and `limit`, while a ninth followed by `wait`. It heard all 31,136 events in order, and just one end for each of 9,174 transfers.
- **Waiters.** Ones that closed, half-closed, reset or sent 100,000 more lines held up nobody. One event reached 3,000 waiters in 32 ms. Just after they had all connected it took 2 s, which seems to be the server library letting new callers in gradually.
- **The largest rigs.** 1,024 hubs with 16,400 ports, paths of 16 numbers, and 7,576 transfers that were completed, and as many aborted by one unplug. No listing or unplug took over 25 ms. With some 950 contacts bouncing, another caller waited 38 ms at most.
- **Odd text and restarts.** CR LF, tabs, leading zeros, huge numbers, bad UTF-8, lines of 512 and 513 bytes, HTTP, a shutdown during a `wait`, and an earlier run's handles, stamps and IDs.

### For the owner to decide
**Should `limit` go below what a hub has given out?** This is the open question in NOTES.md. With 300 mA configured below hub 1, `limit 1 max-power=200` gives `err over-budget 1 power`, where the ticket has `ok`. So a script can't cut a budget under a running driver until something is unconfigured. It isn't counted as a bug, since the refusal is plain, changes nothing and keeps rule 1.

### What's called proved
In a scratch copy, `stet prove` still passed with all four of these slips. The program has none of them, and README.md should list them as only tested.
- `transfer` queues at most 7 bytes, whatever BYTES is.
- `cancel` goes by another ID than the one that it's given.
- `moved` stays at 0 until a transfer completes.
- `wait` answers with all the events, whatever its stamp is.
