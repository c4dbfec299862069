// These tests run the real main on a simulated network and clock.
import codec
import crc
import io
import json
import tasks
import server/scenarios {
  checkpoint, close, kill, power_loss, read_file_bytes, remove_file, run_command, send_sigterm,
  set_disk_fault, start, wait, write_bytes, write_file,
}
import ./plant { Name, Source }
import ./samples
import ./server_tests/panels {
  Camera, Screen, ask, implied_status, in_any_order, member_text, receive, send,
}
import ./server_tests/rehearsals {
  SampleChange, begin_repairs, everything, finish_line_repair, keynote_lines, opening_takes,
  rehearse, rehearse_with_a_line_out, restart_on, under_repair,
}

with scenarios

pub const data_folder: Path = "show/data"
pub const routes_file = "{data_folder}/switcher.routes"
const options = "--listen 127.0.0.1:8090 --plant plant.json"
pub const options_with_data = "{options} --data {data_folder}"

pub fn with_server(scenario: fn()) { with_plant(samples.conference_json, scenario) }
pub fn with_plant(plant: Str, scenario: fn()) { with_options(options, plant, scenario) }

pub fn with_data(plant: Str = samples.conference_json, scenario: fn()) {
  with_options(options_with_data, plant, scenario)
}

fn with_options(line: Str, plant: Str, scenario: fn()) {
  scenarios.run(main, settings: line.words().list(), files: [("plant.json", plant)], scenario)
}

test "LIST describes the plant" {
  with_server(() => {
    reply = send("a", "LIST\r\n")
    lines = reply.lines()
    expect lines.size == 22 and lines[0] == "FRAME hall" and lines[21] == "OK 0"
    expect lines.has("SOURCE hall lectern hdmi")
    expect lines.has("DESTINATION hall projector sdi,hdmi")
    expect lines.has("TIE core core-annex-2 sdi annex")
    expect lines.has("CONVERTER annex annex-to-hdmi sdi,vga hdmi")
  })
}

test "TAKE reports each connection that it changed, and other panels can look them up" {
  with_server(() => {
    path = """
      CONNECTED hall hall-to-sdi lectern lectern hdmi
      CONNECTED hall hall-core-1 hall-to-sdi lectern sdi
      CONNECTED core recorder hall-core-1 lectern sdi
      """
    expect send("a", "TAKE recorder=lectern\n") == "{path}\nOK 1\n"
    expect send("a", "TAKE recorder=lectern\n") == "OK 1\n"
    expect send("b", "PATH recorder\n") == "{path}\nOK 1\n"
    expect send("b", "PATH projector\n") == "OK 1\n"
    expect send("b", "TAKE recorder=- projector=lectern\n") == """
      CONNECTED hall projector lectern lectern hdmi
      DISCONNECTED hall hall-to-sdi
      DISCONNECTED hall hall-core-1
      DISCONNECTED core recorder
      OK 2\n
      """
    expect send("a", "STATUS\n") == "CONNECTED hall projector lectern lectern hdmi\nOK 2\n"
  })
}

test "a refused request is told why, and changes nothing" {
  with_server(() => {
    _ = send("a", "TAKE overflow-left=stage-cam overflow-right=crowd-cam\n")
    before = send("a", "STATUS\n")
    for (request, reason) in [
      ("TAKE projector=lectern attic=lectern", "unknown-destination attic"),
      ("TAKE projector=lectern recorder=dvd", "unknown-source dvd"),
      ("TAKE projector=lectern projector=-", "named-twice projector"),
      ("TAKE projector=lectern recorder=old-laptop", "no-path recorder"),
      ("TAKE projector=lectern recorder=lectern", "busy recorder"),
      ("TAKE overflow-left=lectern recorder=stage-cam", "overbooked hall-core-1 hall-core-2"),
      ("TAKE hall-core-1=-", "unknown-destination hall-core-1"),
      ("PATH lectern", "unknown-destination lectern"),
    ] {
      expect send("a", "{request}\nSTATUS\n") == "ERR {reason}\n{before}"
    }
  })
}

test "of several mistakes, the first in the wording is told, and then the first unknown name" {
  with_server(() => {
    for (request, reason) in [
      ("TAKE projector=lectern projector", "bad-arguments"),
      ("SAVE s projector=lectern projector", "named-twice projector"),
      ("TAKE projector=lectern projector=", "named-twice projector"),
      ("SAVE s projector projector=", "named-twice projector"),
      ("TAKE projector recorder=- recorder=-", "bad-arguments"),
      ("TAKE attic=lectern projector", "bad-arguments"),
      ("SAVE s attic projector=ghost", "unknown-destination attic"),
      ("SAVE s projector=ghost attic", "unknown-source ghost"),
    ] {
      expect send("a", "{request}\n") == "ERR {reason}\n"
    }

    expect send("a", "SCENES\n") == "OK 0\n"
  })
}

fn between_talks(scenario: fn()) {
  with_plant(json.encode(samples.hall_and_foyer()), () => {
    _ = send("desk", opening_takes)
    scenario()
  })
}

// Expects just these changes, in any order, both in the reply and in a watching panel's report.
fn expect_next_scene(members: Str, changes: [Str]) {
  between_talks(() => {
    _ = send("watcher", "WATCH\n")
    reply = send("desk", "TAKE {members}\n")
    lines = reply.lines()
    expect in_any_order(reply) == in_any_order("{changes.join("\n")}\nOK 5")
      and lines.last() == "OK 5"
    expect receive("watcher")
      == lines[..changes.size].map(line => "* {line}\n").join("") + "* REVISION 5\n"
  })
}

test "a named screen that's in nobody's way stays, though a shorter path is free" {
  members = each("left=cam1 recorder=cam1 right=laptop", "middle=cam2 left=cam1 right=laptop")
  expect_next_scene(members, [
    "CONNECTED hall plain cam1 cam1 sdi",
    "CONNECTED foyer left plain cam1 sdi",
    "CONNECTED hall dual1 laptop laptop hdmi",
    "CONNECTED foyer right dual1 laptop hdmi",
  ])
}

test "of two screens that could make room, the one that's named first stays" {
  expect_next_scene("left=cam1 middle=cam2 right=laptop", [
    "CONNECTED hall plain cam2 cam2 sdi",
    "CONNECTED foyer middle plain cam2 sdi",
    "CONNECTED hall dual2 laptop laptop hdmi",
    "CONNECTED foyer right dual2 laptop hdmi",
  ])
}

test "a screen that's named first moves if it has to, and the later ones still stay" {
  expect_next_scene("recorder=cam1 left=cam1 middle=cam2 desk1=cam2", [
    "CONNECTED hall direct cam1 cam1 sdi",
    "CONNECTED annex recorder direct cam1 sdi",
    "CONNECTED hall up cam2 cam2 sdi",
    "CONNECTED core desk1 up cam2 sdi",
    "DISCONNECTED core down",
  ])
}

test "screens that aren't named don't make room" {
  between_talks(() => {
    before = send("desk", "STATUS\n")
    expect before.ends_with("OK 4\n")
    expect send("desk", "TAKE recorder=cam1 right=laptop\n") == "ERR busy right\n"
    expect send("desk", "STATUS\n") == before
  })
}

test "a projector isn't put behind the converter that the recorder needs" {
  var plant = samples.conference()
  plant.sources.push(Source { name: "guest", frame: "hall", format: "hdmi" })
  with_plant(json.encode(plant), () => {
    revision = each(1, 2)
    separator = if revision == 1 { " " } else { "\nTAKE " }
    reply = send("a", "TAKE recorder=lectern{separator}projector=lectern\n")
    expect reply.ends_with("OK {revision}\n")
    connections = reply.lines().filter(line => not line.starts_with("OK")).join("\n")
    expect in_any_order(connections) == """
      CONNECTED core recorder hall-core-1 lectern sdi
      CONNECTED hall hall-core-1 hall-to-sdi lectern sdi
      CONNECTED hall hall-to-sdi lectern lectern hdmi
      CONNECTED hall projector lectern lectern hdmi
      """

    next = send("a", "TAKE recorder=guest\n")
    expect next.ends_with("OK {revision + 1}\n") and not next.contains("projector")
  })
}

test "a projector's picture doesn't go to another frame and back" {
  var plant = samples.conference()
  plant.converters[0].frame = "core"
  plant.tie_lines[0].accepts.push("hdmi")
  with_plant(json.encode(plant), () => {
    _ = send("a", "TAKE stage-monitor=lectern projector=lectern\n")
    expect send("a", "PATH projector\n") == "CONNECTED hall projector lectern lectern hdmi\nOK 1\n"
    expect in_any_order(send("a", "TAKE stage-monitor=-\n")) == """
      DISCONNECTED core core-hall-1
      DISCONNECTED core hall-to-sdi
      DISCONNECTED hall hall-core-1
      DISCONNECTED hall stage-monitor
      OK 2
      """
    expect send("a", "DISABLE hall-to-sdi\n") == "OK 2\n"
    expect send("a", "TAKE stage-monitor=signage\n").ends_with("OK 3\n")
  })
}

fn with_hall_and_core(devices: [Str], scenario: fn()) {
  with_plant(json.encode(samples.sketch(devices, frames: ["hall", "core"])), scenario)
}

test "a camera leaves the only HDMI line to the laptop, which then needs no converter" {
  devices = [
    "SOURCE hall cam sdi",
    "SOURCE hall mac hdmi",
    "SOURCE hall pc vga",
    "DESTINATION core rec sdi",
    "DESTINATION core tv hdmi",
    "DESTINATION hall monitor sdi",
    "TIE hall line-1 sdi,hdmi core",
    "TIE hall line-2 sdi,vga core",
    "CONVERTER hall to-sdi hdmi,vga sdi",
    "CONVERTER core to-hdmi sdi hdmi",
  ]
  with_hall_and_core(devices, () => {
    expect in_any_order(send("a", "TAKE {each("rec=cam tv=mac", "tv=mac rec=cam")}\n")) == """
      CONNECTED core rec line-2 cam sdi
      CONNECTED core tv line-1 mac hdmi
      CONNECTED hall line-1 mac mac hdmi
      CONNECTED hall line-2 cam cam sdi
      OK 1
      """
    expect send("a", "TAKE monitor=pc\n")
      == "CONNECTED hall to-sdi pc pc vga\nCONNECTED hall monitor to-sdi pc sdi\nOK 2\n"
  })
}

test "a path may take two lines into a frame that its source wasn't in before" {
  plant = samples.sketch([
    "SOURCE a cam sdi",
    "DESTINATION b tv hdmi",
    "CONVERTER c k sdi hdmi",
    "TIE a ab sdi b",
    "TIE b bc sdi c",
    "TIE d dc sdi c",
    "TIE a ad sdi,hdmi d",
    "TIE c cb hdmi b",
  ])
  with_plant(json.encode(plant), () => {
    expect send("a", "TAKE tv=cam\n") == """
      CONNECTED a ab cam cam sdi
      CONNECTED b bc ab cam sdi
      CONNECTED c k bc cam sdi
      CONNECTED c cb k cam hdmi
      CONNECTED b tv cb cam hdmi
      OK 1\n
      """
  })
}

test "two laptops with two lines and one converter are short of a converter" {
  devices = [
    "SOURCE hall mac hdmi",
    "SOURCE hall pc vga",
    "DESTINATION core rec1 sdi",
    "DESTINATION core rec2 sdi",
    "TIE hall line-1 hdmi,vga core",
    "TIE hall line-2 hdmi,sdi core",
    "CONVERTER core to-sdi hdmi,vga sdi",
  ]
  with_hall_and_core(devices, () => {
    expect send("a", "TAKE rec1=mac rec2=pc\nTAKE rec2=pc rec1=mac\n")
      == "ERR overbooked to-sdi\n".repeat(2)
  })
}

test "three cameras are short of both SDI lines, though the lines aren't alike" {
  devices = [
    "SOURCE hall cam1 sdi",
    "SOURCE hall cam2 sdi",
    "SOURCE hall cam3 sdi",
    "DESTINATION core left sdi",
    "DESTINATION core middle sdi",
    "DESTINATION core right sdi",
    "TIE hall line-1 sdi core",
    "TIE hall line-2 sdi,hdmi core",
    "TIE hall line-3 vga core",
  ]
  with_hall_and_core(devices, () => {
    expect send("a", "TAKE left=cam1 middle=cam2 right=cam3\n") == "ERR overbooked line-1 line-2\n"
  })
}

test "a VGA line isn't blamed when SDI cameras are short of lines" {
  with_plant(json.encode(samples.hall_and_foyer()), () => {
    expect send("a", "TAKE desk1=cam1 desk2=cam2 desk3=cam3\n") == "ERR overbooked up\n"
    expect send("a", "STATUS\n") == "OK 0\n"
  })
}

test "a group that's too hard to settle is told so, and changes nothing" {
  set_time_limit(120s)

  // 16 laptops want 15 converters. Their screens are in their own frame, so counting finds nothing.
  var devices = List<Text>(), frames: List<Name> = ["a"]
  for n in 0..16 {
    devices.extend(["SOURCE a s{n} hdmi", "DESTINATION a d{n} sdi"])
  }

  for n in 0..15 {
    frames.push(Name("f{n}"))
    devices.push("TIE a out{n} hdmi f{n}")
    devices.push("CONVERTER f{n} c{n} hdmi sdi")
    devices.push("TIE f{n} back{n} sdi a")
  }

  plant = samples.sketch(devices, frames)
  members = List.filled_by(16, n => "d{n}=s{n}")
  with_plant(json.encode(plant), () => {
    expect send("a", "TAKE {members.join(" ")}\nSTATUS\n") == "ERR too-complex\nOK 0\n"
    expect send("a", "TAKE {members[1..].join(" ")}\n").ends_with("OK 1\n")
  })
}

test "when three panels want the last two tie lines at once, two of them get one each" {
  with_server(() => {
    members = ["recorder=lectern", "overflow-left=stage-cam", "overflow-right=crowd-cam"]
    replies =
      simulate(only: [], () => tasks.map(members, member => send(member, "TAKE {member}\n")))
    expect replies.count(reply => reply.starts_with("ERR busy")) == 1
    for line in ["hall-core-1", "hall-core-2"] {
      expect replies.count(reply => reply.contains("CONNECTED hall {line}")) == 1
    }
  })
}

test "a watching panel gets the present connections, and then each change as it happens" {
  with_server(() => {
    first = send("desk", "TAKE projector=lectern\n")
    expect send("watcher", "WATCH\n") == first

    _ = send("desk", "TAKE projector=- recorder=signage\nTAKE recorder=signage\nTAKE recorder=x\n")
    expect receive("watcher") == """
      * CONNECTED core recorder signage signage sdi
      * DISCONNECTED hall projector
      * REVISION 2\n
      """
    expect send("watcher", "TAKE recorder=-\n") == """
      * DISCONNECTED core recorder
      * REVISION 3
      DISCONNECTED core recorder
      OK 3\n
      """
    expect receive("desk") == ""
  })
}

test "a second WATCH doubles no report, and a new picture on the same input is reported" {
  with_server(() => {
    expect send("a", "WATCH\n") == "OK 0\n"
    _ = send("b", "TAKE recorder=stage-cam\n")
    expect send("a", "WATCH\n") == """
      * CONNECTED hall hall-core-1 stage-cam stage-cam sdi
      * CONNECTED core recorder hall-core-1 stage-cam sdi
      * REVISION 1
      CONNECTED hall hall-core-1 stage-cam stage-cam sdi
      CONNECTED core recorder hall-core-1 stage-cam sdi
      OK 1\n
      """

    _ = send("b", "TAKE recorder=crowd-cam\n")
    expect receive("a") == """
      * CONNECTED hall hall-core-1 crowd-cam crowd-cam sdi
      * CONNECTED core recorder hall-core-1 crowd-cam sdi
      * REVISION 2\n
      """
  })
}

// Sends a script's lines one at a time, and returns all that arrived after its WATCH.
fn play(panel: Str, script: Str) -> Text {
  var received = ""
  for line in script.lines() {
    if line == "WATCH" { received.clear() }
    received.add(send(panel, "{line}\n"))
  }

  received
}

test "panels that switch and watch at once each hear of every change, once and in order" {
  with_server(() => {
    scripts = [
      "WATCH\nTAKE lobby-tv=lectern recorder=stage-cam\nTAKE lobby-tv=old-laptop",
      "TAKE overflow-left=crowd-cam\nWATCH\nTAKE recorder=- overflow-left=signage",
      "TAKE recorder=lectern\nTAKE projector=signage overflow-right=stage-cam\nWATCH",
    ]
    received = simulate(only: [], () => tasks.map_index(3, at => play("panel-{at}", scripts[at])))

    status = send("late", "STATUS\n")
    for at, script in scripts {
      expect implied_status(received[at] + receive("panel-{at}")) == in_any_order(status)
    }
  })
}

type Request = switch(Screen, Camera) | status | watch | mistake
type Burst = List<Request> where 1 <= it.size <= 4

fn Request.line(self) -> Text {
  match self {
    :switch(screen, camera) => "TAKE {member_text(screen, camera)}\n"
    :status => "STATUS\n"
    :watch => "WATCH\n"
    :mistake => "TAKE nothing\n"
  }
}

test "whatever watching panels send at once, each gets every reply and the same reports" (
  bursts: [Burst; 3],
) {
  with_server(() => {
    for at in 0..3 { expect send("panel-{at}", "WATCH\n") == "OK 0\n" }
    early = simulate(only: [], () => tasks.map_index(3, at => {
      send("panel-{at}", bursts[at].map(request => request.line()).join(""))
    }))

    received = List.filled_by(3, at => early[at] + receive("panel-{at}"))
    reports = received.map(text => text.lines().filter(line => line.starts_with("* ")).join("\n"))
    status = in_any_order(send("late", "STATUS\n"))
    for at, text in received {
      expect implied_status("OK 0\n" + text) == status
      expect reports[at] == reports[0]
      expect text.lines().count(line => line.starts_with("OK ") or line.starts_with("ERR "))
        == bursts[at].size
    }
  })
}

test "a report doesn't disturb a line that's half sent, or give it more time" {
  with_server(() => {
    expect send("watcher", "WATCH\nPATH proj") == "OK 0\n"
    connected = "CONNECTED hall projector lectern lectern hdmi\n"
    _ = send("desk", "TAKE projector=lectern\n")
    expect receive("watcher") == "* {connected}* REVISION 1\n"
    expect send("watcher", "ector\nPATH proj") == "{connected}OK 1\n"

    wait(20s)
    _ = send("desk", "TAKE projector=-\n")
    wait(11s)
    expect receive("watcher") == "* DISCONNECTED hall projector\n* REVISION 2\nBYE too-slow\n"
  })
}

test "a panel that stops reading holds nobody up, and then catches up" {
  with_server(() => {
    expect send("stalled", "WATCH\n") == "OK 0\n"
    for _ in 0..10 {
      _ = send("desk", "TAKE lobby-tv=-\nTAKE lobby-tv=lectern\n".repeat(30))
    }

    status = send("desk", "STATUS\n")
    expect status.ends_with("OK 599\n")
    expect implied_status("OK 0\n" + receive("stalled")) == in_any_order(status)
  })
}

test "a panel that reads nothing for a minute is dropped, and what it got has no gap" {
  with_server(() => {
    expect send("stalled", "WATCH\n") == "OK 0\n"
    for _ in 0..10 {
      _ = send("desk", "TAKE lobby-tv=lectern\nTAKE lobby-tv=-\n".repeat(30))
    }

    wait(61s)
    rest = write_bytes("stalled", "", 1s)
    ends = rest.bytes().utf8_lossy().lines().filter(line => line.starts_with("* REVISION"))
    expect rest.is_closed() and ends.size < 600
    expect ends.map(line => Text(line)) == List.filled_by(ends.size, n => "* REVISION {n + 1}")
  })
}

test "a panel that falls too far behind is told so, and is never left with a gap" {
  devices = List.filled_by(500, n => "DESTINATION a d{n} sdi") + ["SOURCE a cam sdi"]
  with_plant(json.encode(samples.sketch(devices)), () => {
    expect send("stalled", "WATCH\n") == "OK 0\n"
    for round in 1..=120 {
      source = if round % 2 == 1 { "cam" } else { "-" }
      members = List.filled_by(500, n => "d{n}={source}").join(" ")
      expect send("desk", "TAKE {members}\n").ends_with("OK {round}\n")
    }

    rest = write_bytes("stalled", "", 1s)
    text = rest.bytes().utf8_lossy()
    whole_reports = text.count("* REVISION")
    expect text.ends_with("* REVISION {whole_reports}\nBYE fell-behind\n") and rest.is_closed()
  })
}

test "a group that's cut off by a lost connection isn't made" {
  with_server(() => {
    expect send("a", "TAKE projector=lectern") == ""
    close("a")
    expect send("b", "STATUS\n") == "OK 0\n"
  })
}

test "bad arguments and blank lines leave a connection open, but a line that isn't a command closes it" {
  with_server(() => {
    reply = write_bytes("a", "LIST all\n \nHELLO\nLIST\n", 1s)
    expect reply.bytes() == "ERR bad-arguments\nERR unknown-command\n"
    expect reply.is_closed()
  })
}

test "a panel may be silent for days, but not in the middle of a line" {
  with_server(() => {
    expect send("quiet", "LIST\n").ends_with("OK 0\n")
    expect send("slow", "LI") == ""
    wait(30s)
    expect receive("slow") == "BYE too-slow\n"
    wait(48h)
    expect send("quiet", "LIST\n").ends_with("OK 0\n")
  })
}

test "a shutdown doesn't wait for an idle panel" {
  with_server(() => {
    _ = send("a", each("LIST\n", "WATCH\n"))
    since = checkpoint()
    send_sigterm()
    expect since.exit_codes() == [0]
    expect checkpoint().at - since.at < 1000
    expect receive("a") == "BYE shutdown\n"
  })
}

test "the server doesn't start with a mistake in its plant, and says what it is" {
  plant = samples.conference_json.replace(`"to": "hall"`, `"to": "hal"`)
  scenarios.run(main, autostart: false, files: [("plant.json", plant)], () => {
    outcome = run_command(options)
    expect outcome.exit_code == 2
    expect outcome.stderr == "error: --plant: the device core-hall-1 names an unknown frame, hal\n"
  })
}

test "scenes are shared by all panels, and only RECALL switches anything" { with_server(rehearse) }

test "a scene needn't fit, and is unknown once it's forgotten" {
  with_server(() => {
    rehearse()
    expect send("a", "SAVE cams overflow-right=stage-cam lobby-tv=crowd-cam\n") == "OK 1\n"
    expect send("a", "RECALL cams\n") == "ERR overbooked hall-core-1 hall-core-2\n"
    expect send("a", "FORGET cams\n") == "OK 1\n"
    expect send("a", "RECALL cams\nSCENE cams\nFORGET cams\n")
      == "ERR unknown-scene cams\n".repeat(3)
    expect receive("watcher") == ""
  })
}

test "a SAVE with a mistake gets TAKE's error, and leaves the scene as it was" {
  with_server(() => {
    rehearse()
    members = "MEMBER recorder lectern\nMEMBER projector stage-cam\nMEMBER overflow-left lectern"
    for (request, reason) in [
      ("SAVE keynote projector=ghost", "unknown-source ghost"),
      ("SAVE keynote projector hall-core-1", "unknown-destination hall-core-1"),
      ("SAVE keynote projector projector=lectern", "named-twice projector"),
      ("SAVE projector=lectern", "bad-arguments"),
    ] {
      expect send("a", "{request}\nSCENE keynote\n") == "ERR {reason}\n{members}\nOK 1\n"
    }
  })
}

test "a SAVE with no members takes every destination as it is, in LIST's order" {
  with_server(() => {
    rehearse()
    expect send("a", "SAVE projector\nSCENE projector\n") == """
      OK 1
      MEMBER projector stage-cam
      MEMBER stage-monitor -
      MEMBER recorder lectern
      MEMBER overflow-left lectern
      MEMBER overflow-right -
      MEMBER lobby-tv -
      OK 1\n
      """
  })
}

test "when three panels want the 256th scene at once, one gets it, and any can still be replaced" {
  with_server(() => {
    saves = List.filled_by(255, n => "SAVE s{n} projector\n")
    expect send("a", saves.join("")) == "OK 0\n".repeat(255)
    replies = tasks.map(["x", "y", "z"], name => send(name, "SAVE {name}\n"))
    expect replies.sorted().join("") == "ERR too-many-scenes\nERR too-many-scenes\nOK 0\n"
    expect send("a", "SAVE extra attic\n") == "ERR unknown-destination attic\n"
    expect send("a", "SAVE s0 recorder\nSCENE s0\n") == "OK 0\nMEMBER recorder -\nOK 0\n"
    expect send("a", "FORGET s0\nSAVE Z\n") == "OK 0\nOK 0\n"
    expect send("a", "SCENES\n").starts_with("SCENE Z\nSCENE s1\nSCENE s10\nSCENE s100\n")
  })
}

// All that a watching panel hears as it makes these groups, each by the lines that `ask` gives.
fn heard_from(groups: [Text], ask: fn(Int) -> Text) -> Text {
  var heard = ""
  with_server(() => {
    for at, group in groups { expect send("a", "SAVE s{at} {group}\n") == "OK 0\n" }
    heard = send("a", "WATCH\n" + List.filled_by(groups.size, ask).join(""))
  })

  heard
}

type Members = List<(Screen, Camera)> where 1 <= it.size <= 6

test "recalling scenes gets the same replies and reports as taking their members" (
  drawn: [Members; 5],
) {
  groups = drawn.map(members => Map.of_pairs(members).map(member_text).join(" "))
  expect heard_from(groups, at => "RECALL s{at}\n")
    == heard_from(groups, at => "TAKE {groups[at]}\n")
}

test "groups do without a link from DISABLE until ENABLE" {
  with_server(() => {
    begin_repairs()
    finish_line_repair()
  })
}

test "a refused DISABLE or ENABLE is told why, and changes nothing" {
  with_server(() => {
    begin_repairs()
    status = send("a", "STATUS\n")
    for (request, reason) in [
      ("DISABLE projector", "unknown-link projector"),
      ("DISABLE recorder", "unknown-link recorder"),
      ("ENABLE ghost", "unknown-link ghost"),
      ("DISABLE hall-core-2", "in-use hall-core-2"),
      ("DISABLE", "bad-arguments"),
      ("DISABLE core-annex-1 core-annex-2", "bad-arguments"),
      ("DISABLED all", "bad-arguments"),
    ] {
      expect send("a", "{request}\nDISABLED\nSTATUS\n") == "ERR {reason}\n{under_repair}{status}"
    }
  })
}

test "DISABLE doesn't move a screen, even to a spare line" {
  with_server(() => {
    path = send("a", "TAKE recorder=stage-cam\n")
    expect send("a", "DISABLE hall-core-1\nENABLE hall-core-1\nPATH recorder\n")
      == "ERR in-use hall-core-1\nOK 1\n{path}"

    _ = send("a", "TAKE recorder=-\n")
    expect send("a", "DISABLE hall-core-1\n") == "OK 2\n"
    expect send("a", "TAKE recorder=stage-cam\n").starts_with("CONNECTED hall hall-core-2 ")
  })
}

fn restart_in_each_way() {
  match each(0..3) {
    0 => kill()
    1 => power_loss()
    else => send_sigterm()
  }

  start([])
}

const right_path = """
  CONNECTED hall hall-core-2 stage-cam stage-cam sdi
  CONNECTED core core-annex-2 hall-core-2 stage-cam sdi
  CONNECTED annex overflow-right core-annex-2 stage-cam sdi
  """

// Leaves `overflow-right` on the second line to the annex, and the scene `all`, at revision 3.
fn rehearse_and_save_all() {
  rehearse()
  expect ask("TAKE overflow-right=stage-cam\n").ends_with("OK 2\n")
  expect ask("TAKE overflow-left=-\n").ends_with("OK 3\n")
  expect ask("SAVE all\nSAVE cams\nFORGET cams\n") == "OK 3\n".repeat(3)
}

test "after a restart the cables, the scenes and the revision are as they were" {
  with_data(scenario: () => {
    rehearse_and_save_all()
    status = ask("STATUS\n")
    members = ask("SCENE all\nSCENE annex\nSCENE keynote\n")
    restart_in_each_way()
    expect ask("STATUS\n") == status and status.count("CONNECTED") == 7
    expect ask("PATH overflow-right\n") == "{right_path}\nOK 3\n"
    expect ask("SCENES\n") == "SCENE all\nSCENE annex\nSCENE keynote\nOK 3\n"
    expect ask("SCENE all\nSCENE annex\nSCENE keynote\n") == members
    expect ask("SCENE all\n") == """
      MEMBER projector stage-cam
      MEMBER stage-monitor -
      MEMBER recorder lectern
      MEMBER overflow-left -
      MEMBER overflow-right stage-cam
      MEMBER lobby-tv -
      OK 3\n
      """

    expect send("late", "WATCH\n") == status
    _ = ask("TAKE projector=-\n")
    expect receive("late") == "* DISCONNECTED hall projector\n* REVISION 4\n"
  })
}

test "scenes whose names differ only in case are saved and forgotten apart" {
  with_data(scenario: () => {
    expect ask("SAVE talk projector=lectern\nSAVE Talk projector=stage-cam\n") == "OK 0\nOK 0\n"
    kill()
    start([])
    expect ask("SCENES\nFORGET Talk\n") == "SCENE Talk\nSCENE talk\nOK 0\nOK 0\n"
    kill()
    start([])
    expect ask("SCENES\nSCENE talk\n") == "SCENE talk\nOK 0\nMEMBER projector lectern\nOK 0\n"
  })
}

test "a screen whose line was removed is dropped for good, and the scenes stay as saved" {
  with_data(scenario: () => {
    rehearse_and_save_all()
    annex = ask("SCENE annex\n")
    var smaller = samples.conference()
    smaller.tie_lines.retain(line => line.name != "core-annex-2")
    smaller.sources.retain(source => source.name != "signage")
    expect restart_on(smaller) == "dropped overflow-right"

    status = in_any_order("{keynote_lines.lines()[..4].join("\n")}\nOK 4")
    expect in_any_order(ask("STATUS\n")) == status
    expect ask("RECALL annex\n") == "ERR unknown-source signage\n"
    expect ask("SCENE annex\n") == annex.replace("OK 3", "OK 4")

    expect restart_on(samples.conference()) == ""
    expect in_any_order(ask("STATUS\n")) == status
    expect ask("RECALL all\n") == "{right_path.replace("core-annex-2", "core-annex-1")}\nOK 5\n"
  })
}

test "removed screens are dropped too, all in one revision, even if a link takes one's name" {
  with_data(scenario: () => {
    rehearse()
    var edited = samples.conference()
    edited.destinations.retain(screen => screen.name == "projector")
    edited.tie_lines[2].name = "recorder"
    expect in_any_order(restart_on(edited)) == "dropped overflow-left\ndropped recorder"
    expect ask("STATUS\n") == "CONNECTED hall projector stage-cam stage-cam sdi\nOK 2\n"
    expect ask("RECALL keynote\n") == "ERR unknown-destination recorder\n"

    edited.destinations.clear()
    expect restart_on(edited) == "dropped projector"
    expect ask("SAVE none\nSCENE none\nRECALL none\n") == "OK 3\n".repeat(3)
  })
}

test "after a restart a scene still keeps the screen that it names first" {
  with_data(json.encode(samples.hall_and_foyer()), () => {
    _ = ask(opening_takes)
    expect ask("SAVE next middle left right=laptop\n") == "OK 4\n"
    start([])
    expect in_any_order(ask("RECALL next\n")) == """
      CONNECTED foyer left plain cam1 sdi
      CONNECTED foyer right dual1 laptop hdmi
      CONNECTED hall dual1 laptop laptop hdmi
      CONNECTED hall plain cam1 cam1 sdi
      OK 5
      """
  })
}

test "a second server can't use the folder, and the first goes on to its limit of scenes" {
  with_data(scenario: () => {
    rehearse_and_save_all()
    start([])
    second = run_command(options_with_data.replace("8090", "8091"))
    expect second.exit_code == 1 and second.stderr.contains("another server is using")

    // Each save takes about 17 ms on the simulated disk.
    saves = List.filled_by(253, n => "SAVE s{n + 1} projector\n")
    expect write_bytes("many", saves.join(""), 10s).bytes().utf8_lossy() == "OK 3\n".repeat(253)
    expect ask("SAVE s254 projector\n") == "ERR too-many-scenes\n"
    expect ask("SAVE keynote recorder\nSCENE keynote\n") == "OK 3\nMEMBER recorder lectern\nOK 3\n"
  })
}

test "after a restart the same links are out of service, and groups still do without them" {
  with_data(scenario: () => {
    begin_repairs()
    restart_in_each_way()
    expect ask("TAKE overflow-left=crowd-cam\nRECALL lobby\n")
      == "ERR busy overflow-left\nERR no-path lobby-tv\n"
    finish_line_repair()
  })
}

test "a link that was removed is in service when it comes back, even if a screen had its name" {
  with_data(scenario: () => {
    begin_repairs()
    finish_line_repair()
    var edited = samples.conference()
    edited.converters.retain(converter => converter.name != "annex-to-hdmi")
    if each(false, true) { edited.destinations[0].name = "annex-to-hdmi" }
    expect restart_on(edited) == "" and ask("DISABLED\n") == "OK 2\n"

    expect restart_on(samples.conference()) == "" and ask("DISABLED\n") == "OK 2\n"
    expect ask("RECALL lobby\n") == """
      CONNECTED core core-annex-2 signage signage sdi
      CONNECTED annex annex-to-hdmi core-annex-2 signage sdi
      CONNECTED annex lobby-tv annex-to-hdmi signage hdmi
      OK 3\n
      """
  })
}

test "a name stays out of service if it passes from a converter to a tie line" {
  with_data(scenario: () => {
    begin_repairs()
    var edited = samples.conference()
    edited.converters.clear()
    edited.tie_lines[2].name = "annex-to-hdmi"
    expect restart_on(edited) == "" and ask("DISABLED\n") == under_repair
  })
}

// What the server wrote for `TAKE recorder=stage-cam`, before it had DISABLE.
const older_routes = """
  9eae2d8d83aa33d1598eb9a2051732ad36cf3ca396aca34973746167652d63616d4b68616c6c2d
  636f72652d31437364694973746167652d63616d4468616c6c4973746167652d63616d48726563
  6f72646572437364694b68616c6c2d636f72652d3144636f726561487265636f7264657201
  """

test "a folder from before DISABLE loads, with everything in service" {
  with_data(scenario: () => {
    kill()
    write_file(routes_file, codec.from_hex(older_routes.replace("\n", "")) else panic("it's hex"))
    start([])
    expect ask("DISABLED\nSTATUS\n") == """
      OK 1
      CONNECTED hall hall-core-1 stage-cam stage-cam sdi
      CONNECTED core recorder hall-core-1 stage-cam sdi
      OK 1\n
      """
  })
}

test "without a data folder nothing is written, and nothing outlasts the server" {
  with_server(() => {
    writes = scenarios.count_writes_containing("lectern")
    rehearse()
    expect scenarios.count_writes_containing("lectern") == writes
    start([])
    expect ask("STATUS\nSCENES\n") == "OK 0\nOK 0\n"
  })
}

const annex_file = "{data_folder}/616e6e6578.scene"

test "a change that can't be saved is refused, and nobody ever learns of it" {
  with_data(scenario: () => {
    rehearse_with_a_line_out()
    before = everything()
    set_disk_fault(each(:full, :error))
    for change in SampleChange.all.filter(change => change.takes_room) {
      expect ask(change.request) == "ERR not-saved\n"
    }

    expect ask("RECALL keynote\n") == "OK 1\n"
    expect ask("DISABLE core-hall-1\nENABLE hall-core-2\n") == "OK 1\nOK 1\n"
    expect everything() == before and receive("watcher") == ""

    set_disk_fault(:ok)
    if each(true, false) {
      kill()
      start([])
    }

    expect everything() == before
    expect ask(SampleChange.switch.request).ends_with("OK 2\n")
  })
}

test "a scene isn't forgotten on a disk that can't sync" {
  with_data(scenario: () => {
    rehearse()
    before = everything()
    set_disk_fault(:error)
    expect ask("FORGET annex\n") == "ERR not-saved\n" and everything() == before
    set_disk_fault(:ok)
    start([])
    expect everything() == before
  })
}

test "a change that may have been saved gets no reply, and nobody is told anything until it's undone" {
  with_data(scenario: () => {
    rehearse_with_a_line_out()
    before = everything()
    set_disk_fault(:error_after(1))
    for panel, request in [each(SampleChange.all).request, "STATUS\n", "SCENES\n", "DISABLED\n"] {
      reply = write_bytes("panel-{panel}", request, 1s)
      expect reply.bytes().is_empty() and reply.is_closed()
    }

    expect ask("TAKE projector=-\n") == "ERR not-saved\n"
    expect ask("DISABLE core-hall-1\nENABLE hall-core-2\n") == "ERR not-saved\n".repeat(2)

    set_disk_fault(:ok)
    expect everything() == before and receive("watcher") == ""
    if each(true, false) { kill() } else { power_loss() }
    start([])
    expect everything() == before
  })
}

test "on a slow disk nobody hears of a change early, and a shutdown lets it finish" {
  with_data(scenario: () => {
    expect send("watcher", "WATCH\n") == "OK 0\n"
    set_disk_fault(:slow(300ms))
    expect write_bytes("a", "TAKE projector=lectern\nSAVE new\n", 100ms).bytes().is_empty()
    expect write_bytes("watcher", "", 100ms).bytes().is_empty()
    send_sigterm()
    expect receive("a")
      == "CONNECTED hall projector lectern lectern hdmi\nOK 1\nOK 1\nBYE shutdown\n"
  })
}

test "a new scene is undone in the end, however far each try gets" {
  with_data(scenario: () => {
    for request in ["SAVE new\n", "SCENES\n"] {
      set_disk_fault(:error_after(1))
      expect ask(request) == ""
    }

    set_disk_fault(:ok)
    expect ask("SCENES\n") == "OK 0\n"
  })
}

// A simulation may cancel a connection as a shutdown does. Its goodbye is no reply or report.
fn answer_to(connection: Str, text: Str) -> Text {
  send(connection, text).trim_suffix("BYE shutdown\n")
}

test "whatever fails, a change happens wholly or not at all, and what panels were told holds" {
  change = each(SampleChange.all).request
  var expected_reply = "", after = ""
  with_server(() => {
    rehearse_with_a_line_out()
    expected_reply = ask(change)
    after = everything()
  })

  with_data(scenario: () => {
    rehearse_with_a_line_out()
    before = everything()
    (reply, report) =
      simulate(() => tasks.all(() => answer_to("a", change), () => answer_to("watcher", "")))
    now = everything()
    if reply == "ERR not-saved\n" {
      expect now == before and report == ""
    } else if reply != "" or report != "" {
      expect now == after and (reply == expected_reply or reply == "")
    } else {
      expect now == before or now == after
    }

    // What the last look showed has now been told to a panel too.
    power_loss()
    start([])
    expect everything() == now
  })
}

test "whatever fails while panels change things at once, each change that got OK is kept" {
  with_data(scenario: () => {
    requests = ["TAKE projector=lectern", "TAKE recorder=signage", "SAVE new"]
    replies = simulate(() => tasks.map(requests, request => answer_to(request, "{request}\n")))
    now = everything()
    for at, trace in ["hall projector", "core recorder", "SCENE new"] {
      if replies[at] != "" {
        expect now.contains(trace) == (replies[at] != "ERR not-saved\n")
      }
    }

    expect now.contains("OK {now.count("CONNECTED")}\n")
    power_loss()
    start([])
    expect everything() == now
  })
}

test "whatever fails while DISABLE and TAKE race for a line, they never both get it" {
  with_data(scenario: () => {
    requests = ["DISABLE core-hall-1", "TAKE projector=signage", "DISABLE hall-to-sdi"]
    replies = simulate(() => tasks.map(requests, request => answer_to(request, "{request}\n")))
    now = everything()
    traces = ["DISABLED core-hall-1", "CONNECTED core core-hall-1", "DISABLED hall-to-sdi"]
    expect not (now.contains(traces[0]) and now.contains(traces[1]))
    for at, trace in traces {
      if replies[at] != "" { expect now.contains(trace) != replies[at].starts_with("ERR") }
    }

    power_loss()
    start([])
    expect everything() == now
  })
}

test "whatever fails while a start drops a screen and forgets a link, both are for good" {
  with_data(scenario: () => {
    begin_repairs()
    kill()
    write_file("plant.json", samples.conference_json.replace("hall-core-", "spare-"))
    simulate(() => start([]))
    expected = "OK 2\nDISABLED annex-to-hdmi\nOK 2\n"
    expect ask("STATUS\nDISABLED\n") == expected
    expect restart_on(samples.conference()) == "" and ask("STATUS\nDISABLED\n") == expected
  })
}

test "the server doesn't start if it can't save that a link is forgotten" {
  with_data(scenario: () => {
    begin_repairs()
    kill()
    write_file("plant.json", samples.conference_json.replace("hall-core-1", "hall-core-3"))
    set_disk_fault(:full)
    expect run_command(options_with_data).exit_code == 1

    // With nothing to forget, there's nothing to write.
    write_file("plant.json", samples.conference_json)
    start([])
    expect ask("DISABLED\n") == under_repair
  })
}

test "whatever fails while a screen is being dropped, the revision goes up just once" {
  with_data(scenario: () => {
    rehearse()
    kill()
    write_file("plant.json", samples.conference_json.replace("core-annex-1", "core-annex-3"))
    simulate(() => start([]))
    status = ask("STATUS\n")
    expect in_any_order(status) == in_any_order("{keynote_lines.lines()[..4].join("\n")}\nOK 2")
    expect restart_on(samples.conference()) == "" and ask("STATUS\n") == status
  })
}

test "the server doesn't start on a damaged folder, and says which file is at fault" {
  with_data(scenario: () => {
    rehearse()
    before = everything()
    kill()
    file = each(routes_file, annex_file)
    whole = read_file_bytes(file) else panic("it was saved")
    var altered = copy whole
    altered[whole.size - 2] ^= 1
    for damaged in [altered[..], whole[..whole.size / 2], whole[..0]] {
      write_file(file, damaged)
      outcome = run_command(options_with_data)
      expect outcome.exit_code == 1 and outcome.stderr.contains(file.trim_prefix("{data_folder}/"))
    }

    write_file(file, whole)
    start([])
    expect everything() == before
  })
}

test "the server doesn't start on a folder that has a link both in use and out of service" {
  with_data(scenario: () => {
    begin_repairs()
    kill()
    whole = read_file_bytes(routes_file) else panic("it was saved")
    body = whole[4..].replace("hall-core-1", "hall-core-2")
    write_file(routes_file, concat([crc.crc32(0, body).be_bytes(), body]))
    outcome = run_command(options_with_data)
    expect outcome.exit_code == 1 and outcome.stderr.contains("is damaged")
  })
}

test "the server doesn't start if the routes have gone missing, or the folder is a file" {
  with_data(scenario: () => {
    rehearse()
    kill()
    remove_file(routes_file)
    expect run_command(options_with_data).exit_code == 1
    expect run_command(options_with_data.replace(data_folder.display(), "plant.json")).exit_code
      == 1
  })
}

test "a plant with a mistake, or a drop that can't be saved, leaves the folder as it was" {
  with_data(scenario: () => {
    rehearse()
    before = everything()
    kill()
    write_file("plant.json", samples.conference_json.replace("core-annex-1", "core-annex-2"))
    expect run_command(options_with_data).exit_code == 2

    write_file("plant.json", samples.conference_json.replace("core-annex-1", "core-annex-3"))
    set_disk_fault(:full)
    outcome = run_command(options_with_data)
    expect outcome.exit_code == 1 and not outcome.stderr.contains("dropped")

    set_disk_fault(:ok)
    expect restart_on(samples.conference()) == "" and everything() == before
  })
}

// By name, the contents of each.
type Files = Map<Text, List<u8>>

fn back_up() -> Files {
  scenarios.main_host().run_function(() => {
    Map.of(io.list_names(data_folder), name => (name, io.read("{data_folder}/{name}"))) catch _ {
      panic("the folder can't be read")
    }
  })
}

type Swap = new_folder | emptied_first | copied_over

fn put_in_place(files: Files, swap: Swap) {
  for name, _ in back_up() {
    if swap is :emptied_first { remove_file("{data_folder}/{name}") }
  }

  if swap is :new_folder {
    move_folder(data_folder, "show/old")
    scenarios.main_host().run_function(() => {
      io.make_folders(data_folder) catch _ { panic("the folder can't be made") }
    })
  }

  for name, contents in files { write_file("{data_folder}/{name}", contents) }
}

fn move_folder(from: Path, to: Path) {
  scenarios.main_host().run_function(() => {
    io.rename(from, to) catch _ { panic("the folder can't be moved") }
  })
}

test "once a copy is in the folder's place, only a server that started on the copy saves there" {
  with_data(scenario: () => {
    projector = "CONNECTED hall projector stage-cam stage-cam sdi\n"
    expect ask("TAKE projector=stage-cam\n") == "{projector}OK 1\n"
    put_in_place(back_up(), :new_folder)
    second = scenarios.start_command(options_with_data.replace("8090", "9000"))
    wait(1s)

    since = checkpoint()
    expect ask("DISABLE core-annex-1\n") == "ERR not-saved\n"
    expect since.was_logged("has been moved or replaced")
    scenarios.connect_to("b", 9000)
    taken = send("b", "TAKE overflow-left=signage\n")
    expect taken.ends_with("OK 2\n")

    second.signal(:kill)
    kill()
    start([])
    expect ask("STATUS\nDISABLED\n") == "{projector}{taken}OK 2\n"
  })
}

test "a file that the server would never write stops neither a change nor a start" {
  with_data(scenario: () => {
    write_file(
      "{data_folder}/{each("4A.scene", "4a.SCENE", "2e.scene", ".scene", "notes.txt")}",
      "hello",
    )
    expect ask("SAVE new\n") == "OK 0\n"
    start([])
    expect ask("SCENES\n") == "SCENE new\nOK 0\n"
  })
}

test "a scene isn't saved into an older backup, or into an empty folder" {
  with_data(scenario: () => {
    backup = if each(true, false) { back_up() } else { Files() }
    expect ask("TAKE projector=stage-cam\n").ends_with("OK 1\n")
    put_in_place(backup, each(Swap.new_folder, Swap.emptied_first))
    expect ask("SAVE b\nSCENES\n") == "ERR not-saved\nOK 1\n"
  })
}

test "once the routes file is deleted, nothing is saved until a change writes that file anew" {
  with_data(scenario: () => {
    status = ask("TAKE projector=stage-cam\n")
    remove_file(routes_file)
    expect ask("SAVE b\nTAKE projector=stage-cam\n") == "ERR not-saved\n".repeat(2)
    expect ask("DISABLE hall-core-1\nSAVE b\n") == "OK 1\n".repeat(2)

    kill()
    start([])
    expect status == "CONNECTED hall projector stage-cam stage-cam sdi\nOK 1\n"
    expect ask("STATUS\nDISABLED\nSCENES\n")
      == "{status}DISABLED hall-core-1\nOK 1\nSCENE b\nOK 1\n"
  })
}

test "a backup that's restored as README.md says brings back just what it had" {
  with_data(scenario: () => {
    _ = ask("TAKE projector=stage-cam\n")
    send_sigterm()
    backup = back_up()
    start([])
    expect ask("DISABLE hall-core-1\nSAVE b\nTAKE projector=-\n")
      == "OK 1\nOK 1\nDISCONNECTED hall projector\nOK 2\n"

    send_sigterm()
    put_in_place(backup, :new_folder)
    start([])
    expect ask("DISABLED\nSCENES\n") == "OK 1\n".repeat(2)
    expect ask("STATUS\n") == "CONNECTED hall projector stage-cam stage-cam sdi\nOK 1\n"
    expect ask("TAKE recorder=stage-cam\n") == """
      CONNECTED hall hall-core-1 stage-cam stage-cam sdi
      CONNECTED core recorder hall-core-1 stage-cam sdi
      OK 2\n
      """
  })
}

// STATUS has no set order, and a group that changes nothing may change it.
fn with_status_sorted(replies: Str) -> Text {
  (connections, rest) = replies.cut_text("OK ")
  "{in_any_order(connections)}\nOK {rest else panic("STATUS wasn't answered")}"
}

test "whatever is put in the folder's place, and however, a change gets OK only if a start has it all" {
  set_time_limit(120s)

  // This DISABLE and this RECALL may have nothing to save.
  requests = SampleChange.all.map(change => change.request) + ["DISABLE core-hall-1\n"]
  (since_backup, request) = (each(requests), each(requests + ["RECALL keynote\n"]))
  var usual_reply = ""
  with_server(() => {
    rehearse_with_a_line_out()
    _ = ask(since_backup)
    usual_reply = ask(request)
  })

  with_data(scenario: () => {
    rehearse_with_a_line_out()
    backup = match each(0..3) {
      0 => back_up()
      1 => back_up().filter((name, _) => name.ends_with(".routes"))
      else => Files()
    }

    _ = ask(since_backup)
    before = everything()
    put_in_place(backup, each(Swap.all))
    swapped = back_up()

    since = checkpoint()
    reply = ask(request)
    told = everything()
    if reply == "ERR not-saved\n" {
      expect since.was_logged("couldn't save a change: ")
        and since.was_logged(data_folder.display())
      expect told == before and back_up() == swapped
      return
    }

    expect reply == usual_reply
    if reply.starts_with("ERR") { return }
    kill()
    start([])
    expect with_status_sorted(everything()) == with_status_sorted(told)
  })
}

test "a swap during a slow save is noticed, and saving goes on once the folder is back" {
  with_data(scenario: () => {
    set_disk_fault(:slow(300ms))
    expect write_bytes("a", "TAKE projector=lectern\n", 100ms).bytes().is_empty()
    set_disk_fault(:ok)
    put_in_place(back_up(), :new_folder)
    expect receive("a") == "ERR not-saved\n"

    move_folder(data_folder, "show/copy")
    expect ask("SAVE new\nSTATUS\n") == "ERR not-saved\nOK 0\n"
    move_folder("show/old", data_folder)
    expect ask("SAVE new\n") == "OK 0\n"
    start([])
    expect ask("STATUS\nSCENES\n") == "OK 0\nSCENE new\nOK 0\n"
  })
}
