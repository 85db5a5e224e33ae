# Notes

## Open questions
SPEC.md is a short brief, so the protocol and these answers are ours.
- **Should callers sign in?** The spec names no accounts, so whoever can reach the port can use the whole rig, and all callers share one rig.
- **Should the rig outlast a restart?** We assume not. It starts empty, and refuses the handles of earlier runs.
- **Does a suspended or sleeping device give its share back?** We assume not, so that waking can never overdraw a hub.
- **Can a hub have a power supply of its own?** We assume not, since the spec says that *every* hub above a device has to afford it.

## What must always hold
1. No hub ever gives out more power or bandwidth than it has. A device is configured only if every hub above it can afford it.
2. When I unplug a hub, everything below it goes too, children first, and nothing else does.
3. An unplug and replug between two polls is always visible.
4. Once a device has vanished, its handle never works again.
5. A change flag stays up until it's cleared, and clearing what I've seen never hides a change that I haven't.
6. A refused command changes nothing.
