# Notes

## Open questions
- **Should routes survive a restart?** SPEC.md doesn't ask for it, so nothing is saved, and a restarted server has every screen dark.
- **Who may switch?** SPEC.md has no users, so anyone who can reach the port may change any screen.
- **May a screen that wasn't named be moved to other cables, to make room?** On real frames that makes its picture jump, so it counts as an interruption, and the request is refused.

## Rules that must always hold
1. A tie line or a converter carries exactly one source, or is free. It's free as soon as no screen needs it.
2. A screen that I didn't name keeps its picture, over the very same cables.
3. My group of changes happens whole, or nothing changes.
4. After an OK, each screen that I named shows the source that I asked for, over cables that exist, in a format that it accepts.
5. I'm never told that there's no path, or no room, when there is.
6. Every changed connection is reported, once and in order, so a panel that follows the reports knows what the frames are doing.
