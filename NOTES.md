# Notes

## Open questions
- **Should routes survive a restart?** SPEC.md doesn't ask for it, so nothing is saved, and a restarted server has every screen dark.
- **Who may switch?** SPEC.md has no users, so anyone who can reach the port may change any screen.
- **May a screen that wasn't named be moved to other cables, to make room?** On real frames that makes its picture jump, so it counts as an interruption, and the request is refused.
- **May a named screen that has its source already be moved, if it's in nobody's way?** When one such screen has to make room, the others are routed afresh too, and one with a shorter path now free will jump to it. The alternative is to move as few as possible, which takes more searching.
- **Is `too-complex` acceptable?** SPEC.md refuses a group only for want of a path. The search has an allowance because other panels wait for it, so a group that fits could still be refused. The alternative is to search for longer in the background, and to start again if the connections change meanwhile.

## Rules that must always hold
1. A tie line or a converter carries exactly one source, or is free. It's free as soon as no screen needs it.
2. A screen that I didn't name keeps its picture, over the very same cables.
3. My group of changes happens whole, or nothing changes.
4. After an OK, each screen that I named shows the source that I asked for, over cables that exist, in a format that it accepts.
5. I'm never told that there's no path, or no room, when there is.
6. Every changed connection is reported, once and in order, so a panel that follows the reports knows what the frames are doing.
7. Every line or converter that `overbooked` names is one that some member could use.

## Other rules that a user would notice
- A group may use the lines and converters that its own screens give up, so two screens can swap sources on a full plant.
- The order of a group's members may affect which lines they get. It doesn't affect whether they fit, unless the answer is `too-complex`.
- Named screens that already show their sources stay as they are, if a way is found to fit the rest of the group around them. If not, any of them may be moved. So naming a screen is how to let it make room.
- Each screen gets the path that adds the fewest lines and converters, unless another member needs it. The group's total isn't always the least possible.
- Among equally short paths, the server prefers links that carried the source already, then no second line to one frame, then no conversion, and then links that accept fewer formats. On a path that adds more than 12 links, many of a later preference may outweigh one of an earlier.
- A connection is reported when its picture changes, even if it's joined to the same input as before.
- A TAKE that changes nothing gets OK, with no report and no new revision.
- If several members can't be made, a `no-path` is reported before a `busy`.
- Whether a member could use a line is judged link by link, by frames and formats. So a way to it and on from it counts even if it doubles back, or passes another line twice.
- A blank line is ignored, and a line that never gets its ending isn't run.
