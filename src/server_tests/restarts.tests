// What a restart keeps, on the same plant or on one that was edited.
import codec
import json
import server/scenarios {
  kill, power_loss, run_command, send_sigterm, start, write_bytes, write_file,
}
import /src/main { options_with_data, routes_file, with_data, with_server }
import /src/samples
import ./panels { ask, in_any_order, receive, send }
import ./rehearsals {
  begin_repairs, finish_line_repair, keynote_lines, opening_takes, rehearse, restart_on,
  under_repair,
}

with scenarios

fn restart_in_each_way() {
  match each(0..3) {
    0 => kill()
    1 => power_loss()
    else => send_sigterm()
  }

  start([])
}

const right_path = """
  CONNECTED hall hall-core-2 stage-cam stage-cam sdi
  CONNECTED core core-annex-2 hall-core-2 stage-cam sdi
  CONNECTED annex overflow-right core-annex-2 stage-cam sdi
  """

// Leaves `overflow-right` on the second line to the annex, and the scene `all`, at revision 3.
fn rehearse_and_save_all() {
  rehearse()
  expect ask("TAKE overflow-right=stage-cam\n").ends_with("OK 2\n")
  expect ask("TAKE overflow-left=-\n").ends_with("OK 3\n")
  expect ask("SAVE all\nSAVE cams\nFORGET cams\n") == "OK 3\n".repeat(3)
}

test "after a restart the cables, the scenes and the revision are as they were" {
  with_data(scenario: () => {
    rehearse_and_save_all()
    status = ask("STATUS\n")
    members = ask("SCENE all\nSCENE annex\nSCENE keynote\n")
    restart_in_each_way()
    expect ask("STATUS\n") == status and status.count("CONNECTED") == 7
    expect ask("PATH overflow-right\n") == "{right_path}\nOK 3\n"
    expect ask("SCENES\n") == "SCENE all\nSCENE annex\nSCENE keynote\nOK 3\n"
    expect ask("SCENE all\nSCENE annex\nSCENE keynote\n") == members
    expect ask("SCENE all\n") == """
      MEMBER projector stage-cam
      MEMBER stage-monitor -
      MEMBER recorder lectern
      MEMBER overflow-left -
      MEMBER overflow-right stage-cam
      MEMBER lobby-tv -
      OK 3\n
      """

    expect send("late", "WATCH\n") == status
    _ = ask("TAKE projector=-\n")
    expect receive("late") == "* DISCONNECTED hall projector\n* REVISION 4\n"
  })
}

test "scenes whose names differ only in case are saved and forgotten apart" {
  with_data(scenario: () => {
    expect ask("SAVE talk projector=lectern\nSAVE Talk projector=stage-cam\n") == "OK 0\nOK 0\n"
    kill()
    start([])
    expect ask("SCENES\nFORGET Talk\n") == "SCENE Talk\nSCENE talk\nOK 0\nOK 0\n"
    kill()
    start([])
    expect ask("SCENES\nSCENE talk\n") == "SCENE talk\nOK 0\nMEMBER projector lectern\nOK 0\n"
  })
}

test "a screen whose line was removed is dropped for good, and the scenes stay as saved" {
  with_data(scenario: () => {
    rehearse_and_save_all()
    annex = ask("SCENE annex\n")
    var smaller = samples.conference()
    smaller.tie_lines.retain(line => line.name != "core-annex-2")
    smaller.sources.retain(source => source.name != "signage")
    expect restart_on(smaller) == "dropped overflow-right"

    status = in_any_order("{keynote_lines.lines()[..4].join("\n")}\nOK 4")
    expect in_any_order(ask("STATUS\n")) == status
    expect ask("RECALL annex\n") == "ERR unknown-source signage\n"
    expect ask("SCENE annex\n") == annex.replace("OK 3", "OK 4")

    expect restart_on(samples.conference()) == ""
    expect in_any_order(ask("STATUS\n")) == status
    expect ask("RECALL all\n") == "{right_path.replace("core-annex-2", "core-annex-1")}\nOK 5\n"
  })
}

test "removed screens are dropped too, all in one revision, even if a link takes one's name" {
  with_data(scenario: () => {
    rehearse()
    var edited = samples.conference()
    edited.destinations.retain(screen => screen.name == "projector")
    edited.tie_lines[2].name = "recorder"
    expect in_any_order(restart_on(edited)) == "dropped overflow-left\ndropped recorder"
    expect ask("STATUS\n") == "CONNECTED hall projector stage-cam stage-cam sdi\nOK 2\n"
    expect ask("RECALL keynote\n") == "ERR unknown-destination recorder\n"

    edited.destinations.clear()
    expect restart_on(edited) == "dropped projector"
    expect ask("SAVE none\nSCENE none\nRECALL none\n") == "OK 3\n".repeat(3)
  })
}

test "after a restart a scene still keeps the screen that it names first" {
  with_data(json.encode(samples.hall_and_foyer()), () => {
    _ = ask(opening_takes)
    expect ask("SAVE next middle left right=laptop\n") == "OK 4\n"
    start([])
    expect in_any_order(ask("RECALL next\n")) == """
      CONNECTED foyer left plain cam1 sdi
      CONNECTED foyer right dual1 laptop hdmi
      CONNECTED hall dual1 laptop laptop hdmi
      CONNECTED hall plain cam1 cam1 sdi
      OK 5
      """
  })
}

test "a second server can't use the folder, and the first goes on to its limit of scenes" {
  with_data(scenario: () => {
    rehearse_and_save_all()
    start([])
    second = run_command(options_with_data.replace("8090", "8091"))
    expect second.exit_code == 1 and second.stderr.contains("another server is using")

    // Each save takes about 17 ms on the simulated disk.
    saves = List.filled_by(253, n => "SAVE s{n + 1} projector\n")
    expect write_bytes("many", saves.join(""), 10s).bytes().utf8_lossy() == "OK 3\n".repeat(253)
    expect ask("SAVE s254 projector\n") == "ERR too-many-scenes\n"
    expect ask("SAVE keynote recorder\nSCENE keynote\n") == "OK 3\nMEMBER recorder lectern\nOK 3\n"
  })
}

test "after a restart the same links are out of service, and groups still do without them" {
  with_data(scenario: () => {
    begin_repairs()
    restart_in_each_way()
    expect ask("TAKE overflow-left=crowd-cam\nRECALL lobby\n")
      == "ERR busy overflow-left\nERR no-path lobby-tv\n"
    finish_line_repair()
  })
}

test "a link that was removed is in service when it comes back, even if a screen had its name" {
  with_data(scenario: () => {
    begin_repairs()
    finish_line_repair()
    var edited = samples.conference()
    edited.converters.retain(converter => converter.name != "annex-to-hdmi")
    if each(false, true) { edited.destinations[0].name = "annex-to-hdmi" }
    expect restart_on(edited) == "" and ask("DISABLED\n") == "OK 2\n"

    expect restart_on(samples.conference()) == "" and ask("DISABLED\n") == "OK 2\n"
    expect ask("RECALL lobby\n") == """
      CONNECTED core core-annex-2 signage signage sdi
      CONNECTED annex annex-to-hdmi core-annex-2 signage sdi
      CONNECTED annex lobby-tv annex-to-hdmi signage hdmi
      OK 3\n
      """
  })
}

test "a name stays out of service if it passes from a converter to a tie line" {
  with_data(scenario: () => {
    begin_repairs()
    var edited = samples.conference()
    edited.converters.clear()
    edited.tie_lines[2].name = "annex-to-hdmi"
    expect restart_on(edited) == "" and ask("DISABLED\n") == under_repair
  })
}

// What the server wrote for `TAKE recorder=stage-cam`, before it had DISABLE.
const older_routes = """
  9eae2d8d83aa33d1598eb9a2051732ad36cf3ca396aca34973746167652d63616d4b68616c6c2d
  636f72652d31437364694973746167652d63616d4468616c6c4973746167652d63616d48726563
  6f72646572437364694b68616c6c2d636f72652d3144636f726561487265636f7264657201
  """

test "a folder from before DISABLE loads, with everything in service" {
  with_data(scenario: () => {
    kill()
    write_file(routes_file, codec.from_hex(older_routes.replace("\n", "")) else panic("it's hex"))
    start([])
    expect ask("DISABLED\nSTATUS\n") == """
      OK 1
      CONNECTED hall hall-core-1 stage-cam stage-cam sdi
      CONNECTED core recorder hall-core-1 stage-cam sdi
      OK 1\n
      """
  })
}

test "without a data folder nothing is written, and nothing outlasts the server" {
  with_server(() => {
    writes = scenarios.count_writes_containing("lectern")
    rehearse()
    expect scenarios.count_writes_containing("lectern") == writes
    start([])
    expect ask("STATUS\nSCENES\n") == "OK 0\nOK 0\n"
  })
}
