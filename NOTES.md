# Notes

## Open questions
SPEC.md is a short brief, so the protocol and these answers are ours.
- **Should callers sign in?** The spec names no accounts, so whoever can reach the port can use the whole rig, and all callers share one rig.
- **Should the rig outlast a restart?** We assume not. It starts empty, and refuses the handles and stamps of earlier runs. It tells them apart by a random tag, which two runs share once in four billion times.
- **Does a suspended or sleeping device give its share back?** We assume not, so that waking can never overdraw a hub.
- **Can a hub have a power supply of its own?** We assume not, since the spec says that *every* hub above a device has to afford it.
- **Should each caller have its own flags?** We assume not, since the spec keeps them on the port. So once one caller clears a replug's flag, another's `changes` leaves that port out, and only `poll` (by its stamp and handle) or `events` shows the replug.
- **Should a port's flags outlast the unplugging of its hub?** We assume not. After the hub is replugged, its ports are at stamp 0 with no flags, even if one had a trip that nobody saw. The replug is flagged on the hub's own port, and the rest is only in `events`.
- **Should a bounce on a port without power raise a flag?** We assume not, since nothing appears or vanishes. An unplug and replug there does raise one.
- **Should `wake` do nothing to a peripheral that's awake?** We assume that it still resumes the suspended hubs above it, as a key press would.
- **Should a silent caller keep its connection?** We assume not, after a minute. So a script that sleeps through a longer bounce has to poll or reconnect.
- **Should the rig refuse more bounces than it can play in real time?** We assume not. With hundreds of contacts bouncing every 20 ms or faster, a request can wait a second or two, even an `unplug` that would end them. No edge is skipped.

## What must always hold
1. No hub ever gives out more power or bandwidth than it has. A device is configured only if every hub above it can afford it.
2. When I unplug a hub, everything below it goes too, children first, and nothing else does.
3. An unplug and replug between two polls is always visible.
4. Once a device has vanished, its handle never works again.
5. A change flag stays up until it's cleared, and clearing what I've seen never hides a change that I haven't.
6. A refused command changes nothing.
7. A device is on the bus just when it's plugged in, its contact is closed, its port is on and not shorted, and its hub is configured.

## Other rules
- Power and bandwidth are both checked at the nearest hub first, and power before bandwidth.
- A hub's own needs count against the hubs above it, and not against its own budget. An unconfigured device takes nothing.
- Asking for what's already so, such as configuring a configured device, causes no event. It succeeds, unless the command would be refused anyway as `suspended` or `asleep`.
- `switch`, `short`, `repair`, `configure` and `unconfigure` raise no flag themselves. What follows from them does, such as a trip or a device vanishing.
- A hub's ports and their flags last while it's plugged in, even without power.
- A short and a switch belong to the port, so they outlast an unplug.
- Plugs, shorts and bounces still take effect below a suspended hub, and don't resume it.
- The rig doesn't debounce, since that's the driver's job. Each closing of a contact gives a new handle.
- A new bounce replaces the one in progress on that port, and an unplug ends it. Edges at the same instant go in order of path.
- Blank lines get no reply, and a last line with no newline isn't carried out.
- A connection that begins as HTTP does is closed with no reply, so that a web page can't work the rig.
