# Reviews

## 2027-01-06, at 9dc3a6c

### What was tried
All of it was on the built server, over TCP. Only what's listed under Bugs went wrong.
- About 990,000 random TAKEs and RECALLs on 6,000 small plants, mixed with DISABLE, ENABLE and 9,000 kills, many followed by an edited plant. A new model that tries every cabling judged refusals, routes, who stays, reports and drops. It didn't judge the choice among equally short paths.
- Saving, darkening and recalling about 6,000 full scenes, on plants of 6 to 64 frames.
- The largest plants, including 3,072 screens behind 1,023 links, with 256 scenes. That one started in 0.7 s.
- Eight watching panels that race until a kill, connections reset during saves, and odd lines.
- Failed syncs, renames and removals, files cut at every length, a folder reached through a link, and one replaced while in use.

### Bugs, worst first

**1. A screen that accepts its source as it is gets put behind a converter, and other requests are then refused.**

Input: the conference plant, with a second HDMI source, `guest`, in `hall`.

    > TAKE recorder=lectern projector=lectern
    CONNECTED hall hall-to-sdi lectern lectern hdmi
    CONNECTED hall hall-core-1 hall-to-sdi lectern sdi
    CONNECTED core recorder hall-core-1 lectern sdi
    CONNECTED hall projector hall-to-sdi lectern sdi
    OK 1
    > TAKE recorder=guest
    ERR busy recorder

The right answer has `CONNECTED hall projector lectern lectern hdmi`, and then `OK 2`. The projector is on the lectern's frame and accepts HDMI. SPEC.md puts in a converter "where needed", and NOTES.md prefers no conversion. The server does give that answer if the projector is named first.

It shows in two other ways:
- On the unedited conference plant, that first TAKE and then `TAKE recorder=-` leave the converter held, and `DISABLE hall-to-sdi` gets `ERR in-use hall-to-sdi`. Taking the projector again doesn't free it.
- Move the converter to `core`, and let `hall-core-1` accept HDMI too. After `TAKE stage-monitor=lectern projector=lectern` and `TAKE stage-monitor=-`, the projector's picture goes to `core` and back, over three links where it needs none. `TAKE stage-monitor=signage` gets `ERR busy stage-monitor`.

**2. On a larger plant, a scene that was live when it was saved often can't be recalled.**

Input: the script below. On a plant of 17 frames and 340 devices, it lights 126 screens one at a time, sends `SAVE all`, makes every screen dark, and sends `RECALL all`.

The right answer is OK, since the scene fits: its members, sent singly again, are all made in 0.07 s. Rule 5 allows `too-complex` for a group that fits only as rarely as README.md gives it, about 1 in 20,000.

The server answers `ERR too-complex`, after 2 s. With the seeds 0 to 39, it does so for **5 of 40** scenes, and with `n = 31` (137 to 188 lit screens) for **21 of 40**. On random plants of 32 frames and 6 formats, it refused 14 of 14. Another order, which README.md suggests, helped in none of 20 tries on four refused scenes. The smallest that was refused had 110 lit screens.

```python
import json, random, socket, subprocess
n, M, rng = 17, ["m0", "m1", "m2"], random.Random(3)
R, screens = range(n), [f"d{i}" for i in range(10 * n)]
with open("plant.json", "w") as file: json.dump({
  "frames": [f"f{i}" for i in R], "formats": M,
  "sources": [dict(name=f"s{i}", frame=f"f{i}", format=M[i % 3]) for i in R],
  "destinations": [dict(name=d, frame=f"f{i % n}", accepts=[M[i % 3]]) for i, d in enumerate(screens)],
  "tie_lines": [{"name": f"t{i}-{j}", "from": f"f{i}", "to": f"f{(i + j) % n}", "accepts": M}
    for i in R for j in range(1, 7)],
  "converters": [dict(name=f"c{i}-{j}", frame=f"f{i}", accepts=[M[j]], produces=M[(j + 1) % 3])
    for i in R for j in range(3)]}, file)
server = subprocess.Popen("tmp/main --listen 127.0.0.1:9990 --plant plant.json".split(), stdout=subprocess.PIPE)
server.stdout.readline()
panel = socket.create_connection(("127.0.0.1", 9990)).makefile("rw")
def ask(request):
  print(request, file=panel, flush=True)
  return next(line for line in panel if line.startswith(("OK", "ERR")))
for d in screens: any(ask(f"TAKE {d}=s{rng.randrange(n)}").startswith("OK") for _ in range(3))
print(ask("SAVE all"), ask("TAKE " + " ".join(d + "=-" for d in screens)), ask("RECALL all"))
server.kill()
```

**3. If the data folder is replaced while in use, a second server is let in, and a change that got OK is lost.**

Input: run server A on the conference plant, with `--data D`. Put a copy in the folder's place, as restoring a backup would: `mv D D.old; cp -a D.old D`. Start server B on `D`. Send A `DISABLE core-annex-1`, and B `TAKE overflow-left=signage`. Kill both, and start one again.

Either B should exit with 1, or A should refuse the change, since whatever a panel was told has to survive a restart (rule 10).

Both get OK. After the restart, `core-annex-1` is in service and carries `signage`, though the technician was told that it could be unplugged.

One server is enough for a related case. After `rm -r D; mkdir D`, `SAVE b` gets OK, but the next start exits with 1, because there's no `switcher.routes`.

**4. A stray file can stop the server from starting (minor).**

Input: a good data folder, to which someone adds a file named `4A.scene`.

The server should start, since it never writes that name, and NOTES.md says that files which aren't the server's are ignored.

It exits with 1, and blames a file that isn't there: `"D/4a.scene": no such file or folder`.

### Known gaps, for the owner to decide
- **Adding one screen to a large scene can move many others.** README.md allows that once the allowance runs out, but gives figures only for 40 screens. On bug 2's plants, six TAKEs each named 96 to 127 lit screens as they were, and one new screen. They moved 3, 8, 13, 18, 27 and 75 screens. In at least three of them, the first screen that was moved could have stayed. The reply doesn't say that the allowance ran out.
- **`too-complex` holds up every panel for longer than README.md's half second.** It took 2 s on bug 2's plant, and over 3 s on larger ones.
- **A flaky line that's in use can't be disabled,** even with a spare line free, until its screens go dark or get another source. This is the open question in NOTES.md.
- **Deleted files can go unnoticed.** A scene whose file was deleted is gone with no warning. If there are no scenes, deleting `switcher.routes` makes the server start empty, with everything back in service.

## 2027-01-07, at 863b3b2

This looked where the review above didn't. The code is the same, so its four bugs are still open.

### What was tried
All of it was on the built server. Only what's listed below went wrong.
- 2.8 million random TAKEs on 47,000 small plants. A new model judged whether `overbooked` names what's really short, and whether a lone screen gets the preferred one of its equally short paths.
- Saving, darkening and recalling 52,000 scenes of up to 40 screens, on stars, twin hubs and rings of up to ten frames. Every one was made.
- On those plants, 223 groups that moved 959 screens, each sent again with a moved screen left in place. None was made that way, though 59 got `too-complex`.
- 20 odd or faulty plant files, and odd paths for `--data`.
- The longest lines, half-closed connections, HTTP and telnet openings, both kinds of panel stalling in mid-line, 500 watching panels, bursts of requests, and a shutdown.
- A request repeated while the server can't tell whether it was saved, and the costliest group that I could build.

### Bugs, worst first

**1. `overbooked` can blame a line that isn't short, and leave out the converter that is.**

Input: this plant, and `TAKE rec1=mac rec2=pc`.

```json
{ "frames": ["hall", "core"], "formats": ["sdi", "hdmi", "vga"],
  "sources": [
    { "name": "mac", "frame": "hall", "format": "hdmi" },
    { "name": "pc", "frame": "hall", "format": "vga" }],
  "destinations": [
    { "name": "rec1", "frame": "core", "accepts": ["sdi"] },
    { "name": "rec2", "frame": "core", "accepts": ["sdi"] }],
  "tie_lines": [
    { "name": "line-1", "from": "hall", "to": "core", "accepts": ["hdmi", "vga"] },
    { "name": "line-2", "from": "hall", "to": "core", "accepts": ["hdmi", "sdi"] }],
  "converters": [
    { "name": "to-sdi", "frame": "core", "accepts": ["hdmi", "vga"], "produces": "sdi" }] }
```

The right answer is `ERR overbooked to-sdi`, since README.md says that the links named are "where the plant ran short". There's a line for each laptop, and only one converter. With a second converter the group is made, and with a third line it's still refused.

The server answers `ERR overbooked line-1`, which sends the technician to the wrong cable. It names `to-sdi` if the members come in the other order.

Of 60,600 random `overbooked` answers, 1,082 were like this: the group had enough of the links that were named, more of them wouldn't have helped, and more of one other link would.

**2. A screen is sent through two needless converters, to leave a line to a member that doesn't need it. Other requests are then refused.**

Input: this plant, `TAKE rec=cam tv=mac`, and then `TAKE monitor=pc`.

```json
{ "frames": ["hall", "core"], "formats": ["sdi", "hdmi", "vga"],
  "sources": [
    { "name": "cam", "frame": "hall", "format": "sdi" },
    { "name": "mac", "frame": "hall", "format": "hdmi" },
    { "name": "pc", "frame": "hall", "format": "vga" }],
  "destinations": [
    { "name": "rec", "frame": "core", "accepts": ["sdi"] },
    { "name": "tv", "frame": "core", "accepts": ["hdmi"] },
    { "name": "monitor", "frame": "hall", "accepts": ["sdi"] }],
  "tie_lines": [
    { "name": "line-1", "from": "hall", "to": "core", "accepts": ["sdi", "hdmi"] },
    { "name": "line-2", "from": "hall", "to": "core", "accepts": ["sdi", "vga"] }],
  "converters": [
    { "name": "to-sdi", "frame": "hall", "accepts": ["hdmi", "vga"], "produces": "sdi" },
    { "name": "to-hdmi", "frame": "core", "accepts": ["sdi"], "produces": "hdmi" }] }
```

The right answer puts `cam` on `line-2` and `mac` on `line-1`, with no converter, and then makes the second TAKE. SPEC.md puts in a converter "where needed". NOTES.md gives each screen the path with the fewest links "unless another member needs it", and `rec` doesn't need `line-1`, since `line-2` is as good by every preference. NOTES.md also says that a group's total isn't always the least, but here no member gains anything.

The server puts `cam` on `line-1`, and sends `mac` through `to-sdi`, `line-2` and `to-hdmi`, from HDMI to SDI and back. The second TAKE gets `ERR busy monitor`. Sending the group again changes nothing. From dark, `TAKE tv=mac rec=cam` gets the right answer.

Unlike bug 1 of the review above, this is between two sources, and no link is shared.

**3. A path can take two lines into one frame, when an equally short one doesn't (minor).**

Input: the frames `a` to `d`, with `cam` (SDI) in `a`, `tv` (HDMI) in `b`, and an SDI to HDMI converter in `c`. The tie lines, named for their ends, are `ab`, `bc` and `dc` (SDI), `ad` (SDI and HDMI) and `cb` (HDMI). Send `TAKE tv=cam`.

The right path is `ad`, `dc`, the converter and `cb`, since NOTES.md ranks "no second line to one frame" above "links that accept fewer formats".

The server takes `ab`, `bc`, the converter and `cb`, and so holds both lines into `b`. Of 367,000 lone screens, 58 got such a path, and 3 missed only the preference for fewer formats. None got a longer path than it needed.

### Known gaps, for the owner to decide
- **A repeated request can get `ERR not-saved`, and yet be in force after a restart.** With `hall-core-1` out of service, I made every sync fail from the second one of `ENABLE hall-core-1`. That connection was closed with no reply, and the same request on a new one got `ERR not-saved`. After a kill and a restart, the line was in service, and the next TAKE used it. It's the first request that took effect, and the ticket keeps this behavior, but a panel that retries would take rule 11 to mean that it hadn't.
- **Without `--data`, an OK waits for the requests that were sent along with it.** A one-screen TAKE, followed at once by ten RECALLs that got `too-complex`, had its OK after 12 s. Another panel could see the change after 3 s. With `--data`, the OK took 0.2 s.
- **A refusal can hold up every panel for 7 s,** where README.md gives nearly 4 s. That was `busy`, for 2,030 screens and one that already had its source, on 2,020 tie lines of 16 formats.
- **Two small things.** One panel's burst of 120,000 small TAKEs got a watching panel `fell-behind`, though that watcher may just have been slow. `--data x/../y`, where there's no `x`, exits with 1 and "access is denied".
