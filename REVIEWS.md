# Reviews

## 2027-01-06, at 9dc3a6c

### What was tried
All of it was on the built server, over TCP. Only what's listed under Bugs went wrong.
- About 990,000 random TAKEs and RECALLs on 6,000 small plants, mixed with DISABLE, ENABLE and 9,000 kills, many followed by an edited plant. A new model that tries every cabling judged refusals, routes, who stays, reports and drops. It didn't judge the choice among equally short paths.
- Saving, darkening and recalling about 6,000 full scenes, on plants of 6 to 64 frames.
- The largest plants, including 3,072 screens behind 1,023 links, with 256 scenes. That one started in 0.7 s.
- Eight watching panels that race until a kill, connections reset during saves, and odd lines.
- Failed syncs, renames and removals, files cut at every length, a folder reached through a link, and one replaced while in use.

### Bugs, worst first

**1. A screen that accepts its source as it is gets put behind a converter, and other requests are then refused.**

Input: the conference plant, with a second HDMI source, `guest`, in `hall`.

    > TAKE recorder=lectern projector=lectern
    CONNECTED hall hall-to-sdi lectern lectern hdmi
    CONNECTED hall hall-core-1 hall-to-sdi lectern sdi
    CONNECTED core recorder hall-core-1 lectern sdi
    CONNECTED hall projector hall-to-sdi lectern sdi
    OK 1
    > TAKE recorder=guest
    ERR busy recorder

The right answer has `CONNECTED hall projector lectern lectern hdmi`, and then `OK 2`. The projector is on the lectern's frame and accepts HDMI. SPEC.md puts in a converter "where needed", and NOTES.md prefers no conversion. The server does give that answer if the projector is named first.

It shows in two other ways:
- On the unedited conference plant, that first TAKE and then `TAKE recorder=-` leave the converter held, and `DISABLE hall-to-sdi` gets `ERR in-use hall-to-sdi`. Taking the projector again doesn't free it.
- Move the converter to `core`, and let `hall-core-1` accept HDMI too. After `TAKE stage-monitor=lectern projector=lectern` and `TAKE stage-monitor=-`, the projector's picture goes to `core` and back, over three links where it needs none. `TAKE stage-monitor=signage` gets `ERR busy stage-monitor`.

**2. On a larger plant, a scene that was live when it was saved often can't be recalled.**

Input: the script below. On a plant of 17 frames and 340 devices, it lights 126 screens one at a time, sends `SAVE all`, makes every screen dark, and sends `RECALL all`.

The right answer is OK, since the scene fits: its members, sent singly again, are all made in 0.07 s. Rule 5 allows `too-complex` for a group that fits only as rarely as README.md gives it, about 1 in 20,000.

The server answers `ERR too-complex`, after 2 s. With the seeds 0 to 39, it does so for **5 of 40** scenes, and with `n = 31` (137 to 188 lit screens) for **21 of 40**. On random plants of 32 frames and 6 formats, it refused 14 of 14. Another order, which README.md suggests, helped in none of 20 tries on four refused scenes. The smallest that was refused had 110 lit screens.

```python
import json, random, socket, subprocess
n, M, rng = 17, ["m0", "m1", "m2"], random.Random(3)
R, screens = range(n), [f"d{i}" for i in range(10 * n)]
with open("plant.json", "w") as file: json.dump({
  "frames": [f"f{i}" for i in R], "formats": M,
  "sources": [dict(name=f"s{i}", frame=f"f{i}", format=M[i % 3]) for i in R],
  "destinations": [dict(name=d, frame=f"f{i % n}", accepts=[M[i % 3]]) for i, d in enumerate(screens)],
  "tie_lines": [{"name": f"t{i}-{j}", "from": f"f{i}", "to": f"f{(i + j) % n}", "accepts": M}
    for i in R for j in range(1, 7)],
  "converters": [dict(name=f"c{i}-{j}", frame=f"f{i}", accepts=[M[j]], produces=M[(j + 1) % 3])
    for i in R for j in range(3)]}, file)
server = subprocess.Popen("tmp/main --listen 127.0.0.1:9990 --plant plant.json".split(), stdout=subprocess.PIPE)
server.stdout.readline()
panel = socket.create_connection(("127.0.0.1", 9990)).makefile("rw")
def ask(request):
  print(request, file=panel, flush=True)
  return next(line for line in panel if line.startswith(("OK", "ERR")))
for d in screens: any(ask(f"TAKE {d}=s{rng.randrange(n)}").startswith("OK") for _ in range(3))
print(ask("SAVE all"), ask("TAKE " + " ".join(d + "=-" for d in screens)), ask("RECALL all"))
server.kill()
```

**3. If the data folder is replaced while in use, a second server is let in, and a change that got OK is lost.**

Input: run server A on the conference plant, with `--data D`. Put a copy in the folder's place, as restoring a backup would: `mv D D.old; cp -a D.old D`. Start server B on `D`. Send A `DISABLE core-annex-1`, and B `TAKE overflow-left=signage`. Kill both, and start one again.

Either B should exit with 1, or A should refuse the change, since whatever a panel was told has to survive a restart (rule 10).

Both get OK. After the restart, `core-annex-1` is in service and carries `signage`, though the technician was told that it could be unplugged.

One server is enough for a related case. After `rm -r D; mkdir D`, `SAVE b` gets OK, but the next start exits with 1, because there's no `switcher.routes`.

**4. A stray file can stop the server from starting (minor).**

Input: a good data folder, to which someone adds a file named `4A.scene`.

The server should start, since it never writes that name, and NOTES.md says that files which aren't the server's are ignored.

It exits with 1, and blames a file that isn't there: `"D/4a.scene": no such file or folder`.

### Known gaps, for the owner to decide
- **Adding one screen to a large scene can move many others.** README.md allows that once the allowance runs out, but gives figures only for 40 screens. On bug 2's plants, six TAKEs each named 96 to 127 lit screens as they were, and one new screen. They moved 3, 8, 13, 18, 27 and 75 screens. In at least three of them, the first screen that was moved could have stayed. The reply doesn't say that the allowance ran out.
- **`too-complex` holds up every panel for longer than README.md's half second.** It took 2 s on bug 2's plant, and over 3 s on larger ones.
- **A flaky line that's in use can't be disabled,** even with a spare line free, until its screens go dark or get another source. This is the open question in NOTES.md.
- **Deleted files can go unnoticed.** A scene whose file was deleted is gone with no warning. If there are no scenes, deleting `switcher.routes` makes the server start empty, with everything back in service.
