// TAKE, and the requests that look up what it did.
import json
import tasks
import server/scenarios
import /src/main { with_plant, with_server }
import /src/plant { Name, Source }
import /src/samples
import ./panels { in_any_order, receive, send }
import ./rehearsals { opening_takes }

with scenarios

// ## Requests and refusals

test "LIST describes the plant" {
  with_server(() => {
    reply = send("a", "LIST\r\n")
    lines = reply.lines()
    expect lines.size == 22 and lines[0] == "FRAME hall" and lines[21] == "OK 0"
    expect lines.has("SOURCE hall lectern hdmi")
    expect lines.has("DESTINATION hall projector sdi,hdmi")
    expect lines.has("TIE core core-annex-2 sdi annex")
    expect lines.has("CONVERTER annex annex-to-hdmi sdi,vga hdmi")
  })
}

test "TAKE reports each connection that it changed, and other panels can look them up" {
  with_server(() => {
    path = """
      CONNECTED hall hall-to-sdi lectern lectern hdmi
      CONNECTED hall hall-core-1 hall-to-sdi lectern sdi
      CONNECTED core recorder hall-core-1 lectern sdi
      """
    expect send("a", "TAKE recorder=lectern\n") == "{path}\nOK 1\n"
    expect send("a", "TAKE recorder=lectern\n") == "OK 1\n"
    expect send("b", "PATH recorder\n") == "{path}\nOK 1\n"
    expect send("b", "PATH projector\n") == "OK 1\n"
    expect send("b", "TAKE recorder=- projector=lectern\n") == """
      CONNECTED hall projector lectern lectern hdmi
      DISCONNECTED hall hall-to-sdi
      DISCONNECTED hall hall-core-1
      DISCONNECTED core recorder
      OK 2\n
      """
    expect send("a", "STATUS\n") == "CONNECTED hall projector lectern lectern hdmi\nOK 2\n"
  })
}

test "a refused request is told why, and changes nothing" {
  with_server(() => {
    _ = send("a", "TAKE overflow-left=stage-cam overflow-right=crowd-cam\n")
    before = send("a", "STATUS\n")
    for (request, reason) in [
      ("TAKE projector=lectern attic=lectern", "unknown-destination attic"),
      ("TAKE projector=lectern recorder=dvd", "unknown-source dvd"),
      ("TAKE projector=lectern projector=-", "named-twice projector"),
      ("TAKE projector=lectern recorder=old-laptop", "no-path recorder"),
      ("TAKE projector=lectern recorder=lectern", "busy recorder"),
      ("TAKE overflow-left=lectern recorder=stage-cam", "overbooked hall-core-1 hall-core-2"),
      ("TAKE hall-core-1=-", "unknown-destination hall-core-1"),
      ("PATH lectern", "unknown-destination lectern"),
    ] {
      expect send("a", "{request}\nSTATUS\n") == "ERR {reason}\n{before}"
    }
  })
}

test "of several mistakes, the first in the wording is told, and then the first unknown name" {
  with_server(() => {
    for (request, reason) in [
      ("TAKE projector=lectern projector", "bad-arguments"),
      ("SAVE s projector=lectern projector", "named-twice projector"),
      ("TAKE projector=lectern projector=", "named-twice projector"),
      ("SAVE s projector projector=", "named-twice projector"),
      ("TAKE projector recorder=- recorder=-", "bad-arguments"),
      ("TAKE attic=lectern projector", "bad-arguments"),
      ("SAVE s attic projector=ghost", "unknown-destination attic"),
      ("SAVE s projector=ghost attic", "unknown-source ghost"),
    ] {
      expect send("a", "{request}\n") == "ERR {reason}\n"
    }

    expect send("a", "SCENES\n") == "OK 0\n"
  })
}

test "when three panels want the last two tie lines at once, two of them get one each" {
  with_server(() => {
    members = ["recorder=lectern", "overflow-left=stage-cam", "overflow-right=crowd-cam"]
    replies =
      simulate(only: [], () => tasks.map(members, member => send(member, "TAKE {member}\n")))
    expect replies.count(reply => reply.starts_with("ERR busy")) == 1
    for line in ["hall-core-1", "hall-core-2"] {
      expect replies.count(reply => reply.contains("CONNECTED hall {line}")) == 1
    }
  })
}

// ## Which screens stay

fn between_talks(scenario: fn()) {
  with_plant(json.encode(samples.hall_and_foyer()), () => {
    _ = send("desk", opening_takes)
    scenario()
  })
}

// Expects just these changes, in any order, both in the reply and in a watching panel's report.
fn expect_next_scene(members: Str, changes: [Str]) {
  between_talks(() => {
    _ = send("watcher", "WATCH\n")
    reply = send("desk", "TAKE {members}\n")
    lines = reply.lines()
    expect in_any_order(reply) == in_any_order("{changes.join("\n")}\nOK 5")
      and lines.last() == "OK 5"
    expect receive("watcher")
      == lines[..changes.size].map(line => "* {line}\n").join("") + "* REVISION 5\n"
  })
}

test "a named screen that's in nobody's way stays, though a shorter path is free" {
  members = each("left=cam1 recorder=cam1 right=laptop", "middle=cam2 left=cam1 right=laptop")
  expect_next_scene(members, [
    "CONNECTED hall plain cam1 cam1 sdi",
    "CONNECTED foyer left plain cam1 sdi",
    "CONNECTED hall dual1 laptop laptop hdmi",
    "CONNECTED foyer right dual1 laptop hdmi",
  ])
}

test "of two screens that could make room, the one that's named first stays" {
  expect_next_scene("left=cam1 middle=cam2 right=laptop", [
    "CONNECTED hall plain cam2 cam2 sdi",
    "CONNECTED foyer middle plain cam2 sdi",
    "CONNECTED hall dual2 laptop laptop hdmi",
    "CONNECTED foyer right dual2 laptop hdmi",
  ])
}

test "a screen that's named first moves if it has to, and the later ones still stay" {
  expect_next_scene("recorder=cam1 left=cam1 middle=cam2 desk1=cam2", [
    "CONNECTED hall direct cam1 cam1 sdi",
    "CONNECTED annex recorder direct cam1 sdi",
    "CONNECTED hall up cam2 cam2 sdi",
    "CONNECTED core desk1 up cam2 sdi",
    "DISCONNECTED core down",
  ])
}

test "screens that aren't named don't make room" {
  between_talks(() => {
    before = send("desk", "STATUS\n")
    expect before.ends_with("OK 4\n")
    expect send("desk", "TAKE recorder=cam1 right=laptop\n") == "ERR busy right\n"
    expect send("desk", "STATUS\n") == before
  })
}

// ## Which paths are taken

fn with_hall_and_core(devices: [Str], scenario: fn()) {
  with_plant(json.encode(samples.sketch(devices, frames: ["hall", "core"])), scenario)
}

test "a projector isn't put behind the converter that the recorder needs" {
  var plant = samples.conference()
  plant.sources.push(Source { name: "guest", frame: "hall", format: "hdmi" })
  with_plant(json.encode(plant), () => {
    revision = each(1, 2)
    separator = if revision == 1 { " " } else { "\nTAKE " }
    reply = send("a", "TAKE recorder=lectern{separator}projector=lectern\n")
    expect reply.ends_with("OK {revision}\n")
    connections = reply.lines().filter(line => not line.starts_with("OK")).join("\n")
    expect in_any_order(connections) == """
      CONNECTED core recorder hall-core-1 lectern sdi
      CONNECTED hall hall-core-1 hall-to-sdi lectern sdi
      CONNECTED hall hall-to-sdi lectern lectern hdmi
      CONNECTED hall projector lectern lectern hdmi
      """

    next = send("a", "TAKE recorder=guest\n")
    expect next.ends_with("OK {revision + 1}\n") and not next.contains("projector")
  })
}

test "a projector's picture doesn't go to another frame and back" {
  var plant = samples.conference()
  plant.converters[0].frame = "core"
  plant.tie_lines[0].accepts.push("hdmi")
  with_plant(json.encode(plant), () => {
    _ = send("a", "TAKE stage-monitor=lectern projector=lectern\n")
    expect send("a", "PATH projector\n") == "CONNECTED hall projector lectern lectern hdmi\nOK 1\n"
    expect in_any_order(send("a", "TAKE stage-monitor=-\n")) == """
      DISCONNECTED core core-hall-1
      DISCONNECTED core hall-to-sdi
      DISCONNECTED hall hall-core-1
      DISCONNECTED hall stage-monitor
      OK 2
      """
    expect send("a", "DISABLE hall-to-sdi\n") == "OK 2\n"
    expect send("a", "TAKE stage-monitor=signage\n").ends_with("OK 3\n")
  })
}

test "a camera leaves the only HDMI line to the laptop, which then needs no converter" {
  devices = [
    "SOURCE hall cam sdi",
    "SOURCE hall mac hdmi",
    "SOURCE hall pc vga",
    "DESTINATION core rec sdi",
    "DESTINATION core tv hdmi",
    "DESTINATION hall monitor sdi",
    "TIE hall line-1 sdi,hdmi core",
    "TIE hall line-2 sdi,vga core",
    "CONVERTER hall to-sdi hdmi,vga sdi",
    "CONVERTER core to-hdmi sdi hdmi",
  ]
  with_hall_and_core(devices, () => {
    expect in_any_order(send("a", "TAKE {each("rec=cam tv=mac", "tv=mac rec=cam")}\n")) == """
      CONNECTED core rec line-2 cam sdi
      CONNECTED core tv line-1 mac hdmi
      CONNECTED hall line-1 mac mac hdmi
      CONNECTED hall line-2 cam cam sdi
      OK 1
      """
    expect send("a", "TAKE monitor=pc\n")
      == "CONNECTED hall to-sdi pc pc vga\nCONNECTED hall monitor to-sdi pc sdi\nOK 2\n"
  })
}

test "a path may take two lines into a frame that its source wasn't in before" {
  plant = samples.sketch([
    "SOURCE a cam sdi",
    "DESTINATION b tv hdmi",
    "CONVERTER c k sdi hdmi",
    "TIE a ab sdi b",
    "TIE b bc sdi c",
    "TIE d dc sdi c",
    "TIE a ad sdi,hdmi d",
    "TIE c cb hdmi b",
  ])
  with_plant(json.encode(plant), () => {
    expect send("a", "TAKE tv=cam\n") == """
      CONNECTED a ab cam cam sdi
      CONNECTED b bc ab cam sdi
      CONNECTED c k bc cam sdi
      CONNECTED c cb k cam hdmi
      CONNECTED b tv cb cam hdmi
      OK 1\n
      """
  })
}

// ## What's blamed

test "two laptops with two lines and one converter are short of a converter" {
  devices = [
    "SOURCE hall mac hdmi",
    "SOURCE hall pc vga",
    "DESTINATION core rec1 sdi",
    "DESTINATION core rec2 sdi",
    "TIE hall line-1 hdmi,vga core",
    "TIE hall line-2 hdmi,sdi core",
    "CONVERTER core to-sdi hdmi,vga sdi",
  ]
  with_hall_and_core(devices, () => {
    expect send("a", "TAKE rec1=mac rec2=pc\nTAKE rec2=pc rec1=mac\n")
      == "ERR overbooked to-sdi\n".repeat(2)
  })
}

test "three cameras are short of both SDI lines, though the lines aren't alike" {
  devices = [
    "SOURCE hall cam1 sdi",
    "SOURCE hall cam2 sdi",
    "SOURCE hall cam3 sdi",
    "DESTINATION core left sdi",
    "DESTINATION core middle sdi",
    "DESTINATION core right sdi",
    "TIE hall line-1 sdi core",
    "TIE hall line-2 sdi,hdmi core",
    "TIE hall line-3 vga core",
  ]
  with_hall_and_core(devices, () => {
    expect send("a", "TAKE left=cam1 middle=cam2 right=cam3\n") == "ERR overbooked line-1 line-2\n"
  })
}

test "a VGA line isn't blamed when SDI cameras are short of lines" {
  with_plant(json.encode(samples.hall_and_foyer()), () => {
    expect send("a", "TAKE desk1=cam1 desk2=cam2 desk3=cam3\n") == "ERR overbooked up\n"
    expect send("a", "STATUS\n") == "OK 0\n"
  })
}

test "a group that's too hard to settle is told so, and changes nothing" {
  set_time_limit(120s)

  // 16 laptops want 15 converters. Their screens are in their own frame, so counting finds nothing.
  var devices = List<Text>(), frames: List<Name> = ["a"]
  for n in 0..16 {
    devices.extend(["SOURCE a s{n} hdmi", "DESTINATION a d{n} sdi"])
  }

  for n in 0..15 {
    frames.push(Name("f{n}"))
    devices.push("TIE a out{n} hdmi f{n}")
    devices.push("CONVERTER f{n} c{n} hdmi sdi")
    devices.push("TIE f{n} back{n} sdi a")
  }

  plant = samples.sketch(devices, frames)
  members = List.filled_by(16, n => "d{n}=s{n}")
  with_plant(json.encode(plant), () => {
    expect send("a", "TAKE {members.join(" ")}\nSTATUS\n") == "ERR too-complex\nOK 0\n"
    expect send("a", "TAKE {members[1..].join(" ")}\n").ends_with("OK 1\n")
  })
}
