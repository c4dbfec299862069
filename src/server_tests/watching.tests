// WATCH, and the reports that follow it.
import json
import tasks
import server/scenarios { wait, write_bytes }
import /src/main { with_plant, with_server }
import /src/samples
import ./panels { Camera, Screen, implied_status, in_any_order, member_text, receive, send }

with scenarios

test "a watching panel gets the present connections, and then each change as it happens" {
  with_server(() => {
    first = send("desk", "TAKE projector=lectern\n")
    expect send("watcher", "WATCH\n") == first

    _ = send("desk", "TAKE projector=- recorder=signage\nTAKE recorder=signage\nTAKE recorder=x\n")
    expect receive("watcher") == """
      * CONNECTED core recorder signage signage sdi
      * DISCONNECTED hall projector
      * REVISION 2\n
      """
    expect send("watcher", "TAKE recorder=-\n") == """
      * DISCONNECTED core recorder
      * REVISION 3
      DISCONNECTED core recorder
      OK 3\n
      """
    expect receive("desk") == ""
  })
}

test "a second WATCH doubles no report, and a new picture on the same input is reported" {
  with_server(() => {
    expect send("a", "WATCH\n") == "OK 0\n"
    _ = send("b", "TAKE recorder=stage-cam\n")
    expect send("a", "WATCH\n") == """
      * CONNECTED hall hall-core-1 stage-cam stage-cam sdi
      * CONNECTED core recorder hall-core-1 stage-cam sdi
      * REVISION 1
      CONNECTED hall hall-core-1 stage-cam stage-cam sdi
      CONNECTED core recorder hall-core-1 stage-cam sdi
      OK 1\n
      """

    _ = send("b", "TAKE recorder=crowd-cam\n")
    expect receive("a") == """
      * CONNECTED hall hall-core-1 crowd-cam crowd-cam sdi
      * CONNECTED core recorder hall-core-1 crowd-cam sdi
      * REVISION 2\n
      """
  })
}

// Sends a script's lines one at a time, and returns all that arrived after its WATCH.
fn play(panel: Str, script: Str) -> Text {
  var received = ""
  for line in script.lines() {
    if line == "WATCH" { received.clear() }
    received.add(send(panel, "{line}\n"))
  }

  received
}

test "panels that switch and watch at once each hear of every change, once and in order" {
  with_server(() => {
    scripts = [
      "WATCH\nTAKE lobby-tv=lectern recorder=stage-cam\nTAKE lobby-tv=old-laptop",
      "TAKE overflow-left=crowd-cam\nWATCH\nTAKE recorder=- overflow-left=signage",
      "TAKE recorder=lectern\nTAKE projector=signage overflow-right=stage-cam\nWATCH",
    ]
    received = simulate(only: [], () => tasks.map_index(3, at => play("panel-{at}", scripts[at])))

    status = send("late", "STATUS\n")
    for at, script in scripts {
      expect implied_status(received[at] + receive("panel-{at}")) == in_any_order(status)
    }
  })
}

type Request = switch(Screen, Camera) | status | watch | mistake
type Burst = List<Request> where 1 <= it.size <= 4

fn Request.line(self) -> Text {
  match self {
    :switch(screen, camera) => "TAKE {member_text(screen, camera)}\n"
    :status => "STATUS\n"
    :watch => "WATCH\n"
    :mistake => "TAKE nothing\n"
  }
}

test "whatever watching panels send at once, each gets every reply and the same reports" (
  bursts: [Burst; 3],
) {
  with_server(() => {
    for at in 0..3 { expect send("panel-{at}", "WATCH\n") == "OK 0\n" }
    early = simulate(only: [], () => tasks.map_index(3, at => {
      send("panel-{at}", bursts[at].map(request => request.line()).join(""))
    }))

    received = List.filled_by(3, at => early[at] + receive("panel-{at}"))
    reports = received.map(text => text.lines().filter(line => line.starts_with("* ")).join("\n"))
    status = in_any_order(send("late", "STATUS\n"))
    for at, text in received {
      expect implied_status("OK 0\n" + text) == status
      expect reports[at] == reports[0]
      expect text.lines().count(line => line.starts_with("OK ") or line.starts_with("ERR "))
        == bursts[at].size
    }
  })
}

test "a report doesn't disturb a line that's half sent, or give it more time" {
  with_server(() => {
    expect send("watcher", "WATCH\nPATH proj") == "OK 0\n"
    connected = "CONNECTED hall projector lectern lectern hdmi\n"
    _ = send("desk", "TAKE projector=lectern\n")
    expect receive("watcher") == "* {connected}* REVISION 1\n"
    expect send("watcher", "ector\nPATH proj") == "{connected}OK 1\n"

    wait(20s)
    _ = send("desk", "TAKE projector=-\n")
    wait(11s)
    expect receive("watcher") == "* DISCONNECTED hall projector\n* REVISION 2\nBYE too-slow\n"
  })
}

test "a panel that stops reading holds nobody up, and then catches up" {
  with_server(() => {
    expect send("stalled", "WATCH\n") == "OK 0\n"
    for _ in 0..10 {
      _ = send("desk", "TAKE lobby-tv=-\nTAKE lobby-tv=lectern\n".repeat(30))
    }

    status = send("desk", "STATUS\n")
    expect status.ends_with("OK 599\n")
    expect implied_status("OK 0\n" + receive("stalled")) == in_any_order(status)
  })
}

test "a panel that reads nothing for a minute is dropped, and what it got has no gap" {
  with_server(() => {
    expect send("stalled", "WATCH\n") == "OK 0\n"
    for _ in 0..10 {
      _ = send("desk", "TAKE lobby-tv=lectern\nTAKE lobby-tv=-\n".repeat(30))
    }

    wait(61s)
    rest = write_bytes("stalled", "", 1s)
    ends = rest.bytes().utf8_lossy().lines().filter(line => line.starts_with("* REVISION"))
    expect rest.is_closed() and ends.size < 600
    expect ends.map(line => Text(line)) == List.filled_by(ends.size, n => "* REVISION {n + 1}")
  })
}

test "a panel that falls too far behind is told so, and is never left with a gap" {
  devices = List.filled_by(500, n => "DESTINATION a d{n} sdi") + ["SOURCE a cam sdi"]
  with_plant(json.encode(samples.sketch(devices)), () => {
    expect send("stalled", "WATCH\n") == "OK 0\n"
    for round in 1..=120 {
      source = if round % 2 == 1 { "cam" } else { "-" }
      members = List.filled_by(500, n => "d{n}={source}").join(" ")
      expect send("desk", "TAKE {members}\n").ends_with("OK {round}\n")
    }

    rest = write_bytes("stalled", "", 1s)
    text = rest.bytes().utf8_lossy()
    whole_reports = text.count("* REVISION")
    expect text.ends_with("* REVISION {whole_reports}\nBYE fell-behind\n") and rest.is_closed()
  })
}
