# Notes

## Open questions
SPEC.md is a short brief, so the protocol and these answers are ours.
- **Should callers sign in?** The spec names no accounts, so whoever can reach the port can use the whole rig, and all callers share one rig.
- **Should the rig outlast a restart?** We assume not. It starts empty, and refuses the handles and stamps of earlier runs. It tells them apart by a random tag, which two runs share once in four billion times.
- **Does a suspended or sleeping device give its share back?** We assume not, so that waking can never overdraw a hub.
- **Can a hub have a power supply of its own?** We assume not, since the spec says that *every* hub above a device has to afford it.

## What must always hold
1. No hub ever gives out more power or bandwidth than it has. A device is configured only if every hub above it can afford it.
2. When I unplug a hub, everything below it goes too, children first, and nothing else does.
3. An unplug and replug between two polls is always visible.
4. Once a device has vanished, its handle never works again.
5. A change flag stays up until it's cleared, and clearing what I've seen never hides a change that I haven't.
6. A refused command changes nothing.
7. A device is on the bus just when it's plugged in, its contact is closed, its port is on and not shorted, and its hub is configured.

## Other rules
- Power and bandwidth are both checked at the nearest hub first, and power before bandwidth.
- A hub's own needs count against the hubs above it, and not against its own budget. An unconfigured device takes nothing.
- Asking for what's already so, such as configuring a configured device, succeeds and causes no event.
- `switch`, `short`, `repair`, `configure` and `unconfigure` raise no flag themselves. What follows from them does, such as a trip or a device vanishing.
- Clearing a flag clears it for every caller. The port's stamp stays, so another caller can still tell that something happened.
- A hub's ports and their flags last while it's plugged in, even without power. A newly plugged hub's ports start with no flags, at stamp 0.
- A short and a switch belong to the port, so they outlast an unplug.
- Plugs, shorts and bounces still take effect below a suspended hub, and don't resume it.
- The rig doesn't debounce, since that's the driver's job. Each closing of a contact gives a new handle.
- A new bounce replaces the one in progress on that port, and an unplug ends it. Edges at the same instant go in order of path.
- Blank lines get no reply.
