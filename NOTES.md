# Notes

## Open questions
None.

## Rules that must always hold
1. A tie line or a converter carries exactly one source, or is free. It's free as soon as no screen needs it.
2. A screen that I didn't name keeps its picture, over the very same cables. It's never moved to make room.
3. My group of changes happens whole, or nothing changes. After an OK, each screen that I named shows the source that I asked for, over cables that exist, in a format that it accepts.
4. I'm never told that there's no path, or no room, when there is. A group that fits may get `too-complex`, as rarely as README.md gives. But it's never refused for the sake of keeping screens in place, or if making its screens dark and then sending its members singly, in its order, would make them all.
5. `overbooked` names at least one link, and only links that some member could use. Together they're really too few: the group would still be refused if every other link that it may use could carry any number of pictures. A large group needn't get the fewest possible.
6. A named screen that has its source already is moved only if the group can't be made with it, and the earlier ones that stay, left in place. So it's never moved to mend its own route, or to shorten another's. The one exception is that the allowance may run out, which has to be rare for a scene of 40 screens.
7. A new route passes no line or converter that it could skip without taking another link or changing another screen's route. If moving one member to an equally short path would let another take a shorter one, that's done, within the limit that README.md gives for large groups.
8. Every changed connection is reported, once and in order, so a panel that follows the reports knows what the frames are doing.
9. Recalling a scene is the same as taking its members, and saving or forgetting one never changes a connection.
10. A tie line or a converter that's out of service carries nothing, so I can unplug it once DISABLE gets OK. TAKE and RECALL answer as they would on a plant without just the links that are out of service now.
11. With `--data`, the next start on the same plant has whatever any panel has been told: cables, scenes, revision and just which links are out of service. A group or a scene is never half saved, and a request that got `ERR not-saved` never takes effect, even after a restart. An OK means the same even if the folder has been moved, replaced, emptied or restored, within the limits that README.md gives.
12. Whatever was done to the plant, the server starts with only connections that are right for it, and drops no screen whose route is still right.

## Other rules that a user would notice
Paths:
- A group may use the links in service that no unnamed screen holds. That includes those that its own screens give up, so two screens can swap sources on a full plant.
- The order of a group's members may affect which lines they get. It doesn't affect whether they fit, unless the answer is `too-complex`.
- Each screen gets the path that adds the fewest links, unless another member needs it. A link that it shares with another member isn't counted, and members that are fed from one input move together.
- A group's total of links isn't always the least possible: no member takes a longer path just to shorten another's, and two aren't moved at once to shorten a third's.
- Among equally short paths, the server prefers links that carried the source already, then no tie line into a frame that the source had reached before this path, then no conversion, and then links that accept fewer formats. So one path may take two lines into a frame that's new to its source. These preferences give way to rule 7, and on a path that adds more than 12 links, many of a later one may outweigh one of an earlier.
- If a source is at a screen's frame already in several formats that it accepts, the screen gets the one that has passed the fewest links.
- In settling which screens stay, one screen may use a third of what's left of the allowance.

Requests and replies:
- A blank line is ignored, and a line that never gets its ending isn't run.
- A request with several mistakes is told of the first in its wording, or else of its first unknown name, and only then of `too-many-scenes`. A word that couldn't be a name is a mistake of wording, so it gets `bad-arguments`.
- If several members can't be made, a `no-path` is reported before a `busy`.
- For `overbooked`, a member could use a link if, with everything free, its source could reach the link in a format that it accepts, and the picture could go on to its screen. That's judged link by link, so a way counts even if it doubles back, or passes another line twice.
- `overbooked` names a link that's in use just if it has the same frames and formats as a free one that it names.
- A connection is reported when its picture changes, even if it's joined to the same input as before. A TAKE that changes nothing gets OK, and brings no report.
- On a plant with no destinations, `SAVE name` stores a scene with no members, and recalling it gets OK.

The data folder:
- A TAKE, RECALL, DISABLE or ENABLE that changes nothing has nothing to save, so it gets OK even on a full disk. It does get `ERR not-saved` after a swap, and while the server can't tell whether an earlier change was saved.
- After a swap, panels can still look things up. If the folder itself is still in place, and the only file that's wrong is the one that a change writes anew, that change is saved.
- On an edited plant, a name stays out of service even if it has passed to a link of the other kind, or between other frames.
- A data folder counts as unreadable if one of its files is damaged, if it has scenes and no routes, or if it has a link both in use and out of service. Files that aren't the server's are ignored.
- The server also exits with 1 if it can't set up a new data folder, or can't save that screens were dropped or that a missing link is no longer out of service. It prints `dropped` only once that's saved.
