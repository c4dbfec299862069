// These tests run the real main on a simulated network and clock.
import tasks
import server/scenarios { checkpoint, close, run_command, send_sigterm, wait, write_bytes }
import ./samples

with scenarios

fn with_server(scenario: fn()) {
  scenarios.run(
    main,
    settings: ["--listen", "127.0.0.1:8090", "--plant", "plant.json"],
    files: [("plant.json", samples.conference_json)],
    scenario,
  )
}

// Sends text on the named connection, which stays open, and returns what arrives within a second.
fn send(connection: Str, text: Str) -> Text {
  write_bytes(connection, text, 1s).bytes().utf8_lossy()
}

fn receive(connection: Str) -> Text { send(connection, "") }

test "LIST describes the plant" {
  with_server(() => {
    reply = send("a", "LIST\r\n")
    lines = reply.lines()
    expect lines.size == 22 and lines[0] == "FRAME hall" and lines[21] == "OK 0"
    expect lines.has("SOURCE hall lectern hdmi")
    expect lines.has("DESTINATION hall projector sdi,hdmi")
    expect lines.has("TIE core core-annex-2 sdi annex")
    expect lines.has("CONVERTER annex annex-to-hdmi sdi,vga hdmi")
  })
}

test "TAKE reports each connection that it changed, and other panels can look them up" {
  with_server(() => {
    path = """
      CONNECTED hall hall-to-sdi lectern lectern hdmi
      CONNECTED hall hall-core-1 hall-to-sdi lectern sdi
      CONNECTED core recorder hall-core-1 lectern sdi
      """
    expect send("a", "TAKE recorder=lectern\n") == "{path}\nOK 1\n"
    expect send("a", "TAKE recorder=lectern\n") == "OK 1\n"
    expect send("b", "PATH recorder\n") == "{path}\nOK 1\n"
    expect send("b", "PATH projector\n") == "OK 1\n"
    expect send("b", "TAKE recorder=- projector=lectern\n") == """
      CONNECTED hall projector lectern lectern hdmi
      DISCONNECTED hall hall-to-sdi
      DISCONNECTED hall hall-core-1
      DISCONNECTED core recorder
      OK 2\n
      """
    expect send("a", "STATUS\n") == "CONNECTED hall projector lectern lectern hdmi\nOK 2\n"
  })
}

test "a refused request is told why, and changes nothing" {
  with_server(() => {
    _ = send("a", "TAKE overflow-left=stage-cam overflow-right=crowd-cam\n")
    before = send("a", "STATUS\n")
    for (request, reason) in [
      ("TAKE projector=lectern attic=lectern", "unknown-destination attic"),
      ("TAKE projector=lectern recorder=dvd", "unknown-source dvd"),
      ("TAKE projector=lectern projector=-", "named-twice projector"),
      ("TAKE projector=lectern recorder=old-laptop", "no-path recorder"),
      ("TAKE projector=lectern recorder=lectern", "busy recorder"),
      ("TAKE overflow-left=lectern recorder=stage-cam", "overbooked hall-core-1 hall-core-2"),
      ("TAKE hall-core-1=-", "unknown-destination hall-core-1"),
      ("PATH lectern", "unknown-destination lectern"),
    ] {
      expect send("a", "{request}\nSTATUS\n") == "ERR {reason}\n{before}"
    }
  })
}

test "when three panels want the last two tie lines at once, two of them get one each" {
  with_server(() => {
    members = ["recorder=lectern", "overflow-left=stage-cam", "overflow-right=crowd-cam"]
    replies =
      simulate(only: [], () => tasks.map(members, member => send(member, "TAKE {member}\n")))
    expect replies.count(reply => reply.starts_with("ERR busy")) == 1
    for line in ["hall-core-1", "hall-core-2"] {
      expect replies.count(reply => reply.contains("CONNECTED hall {line}")) == 1
    }
  })
}

test "a group that's cut off by a lost connection isn't made" {
  with_server(() => {
    expect send("a", "TAKE projector=lectern") == ""
    close("a")
    expect send("b", "STATUS\n") == "OK 0\n"
  })
}

test "bad arguments leave a connection open, but a line that isn't a command closes it" {
  with_server(() => {
    reply = write_bytes("a", "LIST all\nHELLO\nLIST\n", 1s)
    expect reply.bytes() == "ERR bad-arguments\nERR unknown-command\n"
    expect reply.is_closed()
  })
}

test "a panel may be silent for days, but not in the middle of a line" {
  with_server(() => {
    expect send("quiet", "LIST\n").ends_with("OK 0\n")
    expect send("slow", "LI") == ""
    wait(30s)
    expect receive("slow") == "BYE too-slow\n"
    wait(48h)
    expect send("quiet", "LIST\n").ends_with("OK 0\n")
  })
}

test "a shutdown doesn't wait for an idle panel" {
  with_server(() => {
    _ = send("a", "LIST\n")
    since = checkpoint()
    send_sigterm()
    expect since.exit_codes() == [0]
    expect checkpoint().at - since.at < 1000
    expect receive("a") == "BYE shutdown\n"
  })
}

test "the server doesn't start with a mistake in its plant, and says what it is" {
  plant = samples.conference_json.replace(`"to": "hall"`, `"to": "hal"`)
  scenarios.run(main, autostart: false, files: [("plant.json", plant)], () => {
    outcome = run_command("--listen 127.0.0.1:8090 --plant plant.json")
    expect outcome.exit_code == 2
    expect outcome.stderr == "error: --plant: the device core-hall-1 names an unknown frame, hal\n"
  })
}
