// These tests run the real main on a simulated network and clock.
import server/scenarios { checkpoint, run_command, send_sigterm, wait, write_bytes }
import ./samples

with scenarios

fn with_server(scenario: fn()) {
  scenarios.run(
    main,
    settings: ["--listen", "127.0.0.1:8090", "--plant", "plant.json"],
    files: [("plant.json", samples.conference_json)],
    scenario,
  )
}

// Sends text on the named connection, which stays open, and returns what arrives within a second.
fn send(connection: Str, text: Str) -> Text {
  write_bytes(connection, text, 1s).bytes().utf8_lossy()
}

fn receive(connection: Str) -> Text { send(connection, "") }

test "LIST describes the plant" {
  with_server(() => {
    reply = send("a", "LIST\r\n")
    lines = reply.lines()
    expect lines.size == 22 and lines[0] == "FRAME hall" and lines[21] == "OK"
    expect lines.has("SOURCE hall lectern hdmi")
    expect lines.has("DESTINATION hall projector sdi,hdmi")
    expect lines.has("TIE core core-annex-2 sdi annex")
    expect lines.has("CONVERTER annex annex-to-hdmi sdi,vga hdmi")
  })
}

test "bad arguments leave a connection open, but a line that isn't a command closes it" {
  with_server(() => {
    reply = write_bytes("a", "LIST all\nHELLO\nLIST\n", 1s)
    expect reply.bytes() == "ERR bad-arguments\nERR unknown-command\n"
    expect reply.is_closed()
  })
}

test "a panel may be silent for days, but not in the middle of a line" {
  with_server(() => {
    expect send("quiet", "LIST\n").ends_with("OK\n")
    expect send("slow", "LI") == ""
    wait(30s)
    expect receive("slow") == "BYE too-slow\n"
    wait(48h)
    expect send("quiet", "LIST\n").ends_with("OK\n")
  })
}

test "a shutdown doesn't wait for an idle panel" {
  with_server(() => {
    _ = send("a", "LIST\n")
    since = checkpoint()
    send_sigterm()
    expect since.exit_codes() == [0]
    expect checkpoint().at - since.at < 1000
    expect receive("a") == "BYE shutdown\n"
  })
}

test "the server doesn't start with a mistake in its plant, and says what it is" {
  plant = samples.conference_json.replace(`"to": "hall"`, `"to": "hal"`)
  scenarios.run(main, autostart: false, files: [("plant.json", plant)], () => {
    outcome = run_command("--listen 127.0.0.1:8090 --plant plant.json")
    expect outcome.exit_code == 2
    expect outcome.stderr == "error: --plant: the device core-hall-1 names an unknown frame, hal\n"
  })
}
