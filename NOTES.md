# Notes

## What must always hold
1. No hub ever gives out more power or bandwidth than it has. A device is configured only if every hub above it can afford it. A `limit` below what the hub has given out is refused as `over-budget`, and changes nothing.
2. When I unplug a hub, everything below it goes too, children first, and nothing else does.
3. An unplug and replug between two polls is always visible.
4. Once a device has vanished, its handle never works again.
5. A change flag stays up until it's cleared, and clearing what I've seen never hides a change that I haven't.
6. A refused command changes nothing.
7. A device is on the bus just when it's plugged in, its contact is closed, its port is on and not shorted, and its hub is configured.
8. A transfer ends at most once, with one event, and is listed by `transfers` until then. None is ever lost.
9. Only a configured peripheral on the bus has transfers. When I hear that a device has vanished, I've already heard the end of each of its transfers.
10. A transfer never moves more than its BYTES, nor faster than its device's reserved bandwidth, nor while it's paused.
11. A waiting caller holds up no other caller, nor a shutdown.
12. Once `limit` has answered `ok`, the hub has those maximums until another `limit` changes them or it's unplugged. No other hub's maximums change.
13. `limit` never makes a device vanish, and never ends a transfer. It causes no event and raises no flag.

## Other rules

### Budgets
- A hub has no power supply of its own. Its own needs count against the hubs above it, and not against its own maximums.
- A sleeping device keeps its share, as a suspended one does, so that waking can never overdraw a hub.
- If a hub is short of both power and bandwidth, `over-budget` names power.

### Flags and events
- Flags belong to the port, and not to a caller. So once one caller clears a replug's flag, another's `changes` leaves that port out, and only `poll` (by its stamp and handle) or `events` shows the replug.
- A hub's ports and their flags last just while it's plugged in, with or without power. After a replug they're at stamp 0 with no flags, even if one had a trip that nobody saw. The replug is flagged on the hub's own port, and the rest is only in `events`.
- `switch`, `short`, `repair`, `bounce`, `configure` and `unconfigure` raise a flag only by what follows from them, such as a trip, a device vanishing or a transfer ending. So on a port without power a bounce raises none, though an unplug and replug does.
- Asking for what's already so, such as configuring a configured device, causes no event. It succeeds, unless the command would be refused anyway as `suspended` or `asleep`.

### Ports and bounces
- A short and a switch belong to the port, so they outlast an unplug.
- The rig doesn't debounce, since that's the driver's job. Each closing of a contact gives a new handle.
- A new bounce replaces the one in progress on that port, and an unplug ends it. Edges at the same instant go in order of path.
- The rig doesn't refuse more bounces than it can play in real time. With hundreds of contacts bouncing every 20 ms or faster, a request can wait a second or two, even an `unplug` that would end them. No edge is skipped.

### Suspending and sleep
- Plugs, shorts and bounces still take effect below a suspended hub, and don't resume it.
- `wake` resumes the suspended hubs above a peripheral even if it's awake, as a key press would.
- A pause loses none of a transfer's running time, not even part of a millisecond. Only the total is rounded.
- `unconfigure` is refused for a suspended or sleeping peripheral, so it cancels no paused transfer. `cancel` does.

### Callers
- A `wait` goes on whether its caller sends more lines, which are carried out after its reply, or stops sending, since a script may still be reading. So a caller who has left keeps a connection's place until the wait ends. A shutdown closes the connection with no reply, since an early `ok` would say that MS had passed with no event.
- A caller who's already waiting gets `events-lost`, as `events` would, if over 10,000 events come before its reply.
- A BYTES or MS that's out of range is `bad-arguments`, whatever the handle or the stamp.
- Blank lines get no reply, and a last line with no newline isn't carried out.
- A connection that begins as HTTP does is closed with no reply, so that a web page can't work the rig.
- After a restart, the rig refuses the handles, stamps and transfer IDs of earlier runs. It tells them apart by a random tag, which two runs share once in four billion times.
