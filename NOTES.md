# Notes

## Open questions
None.

## Rules that must always hold
1. A tie line or a converter carries exactly one source, or is free. It's free as soon as no screen needs it.
2. A screen that I didn't name keeps its picture, over the very same cables. It's never moved to make room.
3. My group of changes happens whole, or nothing changes.
4. After an OK, each screen that I named shows the source that I asked for, over cables that exist, in a format that it accepts.
5. I'm never told that there's no path, or no room, when there is. I may be told `too-complex` for a group that fits, which is acceptable as rarely as README.md gives it.
6. Every changed connection is reported, once and in order, so a panel that follows the reports knows what the frames are doing.
7. Every line or converter that `overbooked` names is one that some member could use, and together they're really too few: the group would still be refused if every other link that it may use could carry any number of pictures. A large group needn't get the fewest possible.
8. A named screen that has its source already is moved only if the group can't be made with it, and the earlier ones that stay, left in place, unless the allowance ran out. It's acceptable that it does so, rarely, for a scene of 40 screens.
9. Trying to keep screens in place never costs me a group that would have been made.
10. With `--data`, whatever any panel has been told survives a restart on the same plant: cables, scenes, revision and just which links are out of service. A group or a scene is never half saved.
11. A change that got `ERR not-saved` never appears, even after a restart.
12. Recalling a scene is the same as taking its members, and saving or forgetting one never changes a connection.
13. Whatever was done to the plant, the server starts with only connections that are right for it, and drops no screen whose route is still right.
14. A tie line or a converter that's out of service carries nothing, so I can unplug it once DISABLE gets OK.
15. TAKE and RECALL answer as they would on a plant without what's out of service. While nothing is, it makes no difference to any answer that something once was.
16. A new route passes no line or converter that it could skip without taking another link or changing another screen's route. No screen is moved to mend a route that it already has.
17. My group is never refused if making its screens dark, and then sending its members singly in its order, would make them all.
18. With `--data`, an OK means that the next start will have the change, with all else that panels were told. That holds even if the folder has been moved, replaced, emptied or restored, apart from the limit in README.md.
19. If moving one member to an equally short path would let another take a shorter one, that's done, within the limit that README.md gives for large groups. A screen that stays on its cables isn't moved for this.

## Other rules that a user would notice
- A group may use the lines and converters that its own screens give up, so two screens can swap sources on a full plant.
- The order of a group's members may affect which lines they get, and which screens stay. It doesn't affect whether they fit, unless the answer is `too-complex`.
- Each screen gets the path that adds the fewest lines and converters, unless another member needs it. The group's total isn't always the least possible: no member takes a longer path just to shorten another's, and two aren't moved at once to shorten a third's.
- A path's length is the number of links that it adds, so one that shares a converter or a line with another member is shorter for it. Members that are fed from one input move together.
- Among equally short paths, the server prefers links that carried the source already, then no second line to one frame, then no conversion, and then links that accept fewer formats. These give way to rules 16 and 19. On a path that adds more than 12 links, many of a later preference may outweigh one of an earlier.
- If a source is at a screen's frame already in several formats that it accepts, the screen gets the one that has passed the fewest links.
- A connection is reported when its picture changes, even if it's joined to the same input as before.
- A TAKE that changes nothing gets OK, with no report and no new revision.
- If several members can't be made, a `no-path` is reported before a `busy`.
- Whether a member could use a line is judged link by link, by frames and formats. So a way to it and on from it counts even if it doubles back, or passes another line twice.
- The links that a group may use are those in service that no unnamed screen holds, and `overbooked` names the fewest of those. It also names links in use that are just like one of them, with the same frames and formats, but no other link that's in use.
- A blank line is ignored, and a line that never gets its ending isn't run.
- A SAVE with a mistake is told of that, and not of `too-many-scenes`.
- On a plant with no destinations, `SAVE name` stores a scene with no members, and recalling it gets OK.
- A TAKE, RECALL, DISABLE or ENABLE that changes nothing has nothing to save, so it gets OK even on a full disk. It does get `ERR not-saved` if the folder or its files have been swapped.
- While the server can't tell whether a change was saved, every DISABLE and ENABLE gets `ERR not-saved`, even one that asks for what's already so, and DISABLED has its connection closed.
- DISABLE of a link that's in use is refused even if a spare line is free.
- A word that couldn't be a device's name gets `bad-arguments` from DISABLE and ENABLE, and not `unknown-link`.
- On an edited plant, a name stays out of service as long as any tie line or converter has it, even one of the other kind or between other frames.
- After a swap, panels can still look things up. If the folder itself is still in place, and the only file that's wrong is the one that a change writes anew, that change is saved.
- A data folder counts as unreadable if one of its files is damaged, or if it has scenes and no routes. Files that aren't the server's are ignored.
- The server also exits with 1 if it can't set up a new data folder, or can't save that screens were dropped or that a missing link is no longer out of service. It prints `dropped` only once that's saved.
