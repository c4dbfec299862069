// These tests run the real main on a simulated network and clock.
import codec
import crc
import io
import json
import tasks
import server/scenarios {
  checkpoint, kill, power_loss, read_file_bytes, remove_file, run_command, send_sigterm,
  set_disk_fault, start, wait, write_bytes, write_file,
}
import ./samples
import ./server_tests/panels { ask, in_any_order, receive, send }
import ./server_tests/rehearsals {
  SampleChange, begin_repairs, everything, finish_line_repair, keynote_lines, opening_takes,
  rehearse, rehearse_with_a_line_out, restart_on, under_repair,
}

with scenarios

pub const data_folder: Path = "show/data"
pub const routes_file = "{data_folder}/switcher.routes"
const options = "--listen 127.0.0.1:8090 --plant plant.json"
pub const options_with_data = "{options} --data {data_folder}"

pub fn with_server(scenario: fn()) { with_plant(samples.conference_json, scenario) }
pub fn with_plant(plant: Str, scenario: fn()) { with_options(options, plant, scenario) }

pub fn with_data(plant: Str = samples.conference_json, scenario: fn()) {
  with_options(options_with_data, plant, scenario)
}

fn with_options(line: Str, plant: Str, scenario: fn()) {
  scenarios.run(main, settings: line.words().list(), files: [("plant.json", plant)], scenario)
}

test "the server doesn't start with a mistake in its plant, and says what it is" {
  plant = samples.conference_json.replace(`"to": "hall"`, `"to": "hal"`)
  scenarios.run(main, autostart: false, files: [("plant.json", plant)], () => {
    outcome = run_command(options)
    expect outcome.exit_code == 2
    expect outcome.stderr == "error: --plant: the device core-hall-1 names an unknown frame, hal\n"
  })
}

fn restart_in_each_way() {
  match each(0..3) {
    0 => kill()
    1 => power_loss()
    else => send_sigterm()
  }

  start([])
}

const right_path = """
  CONNECTED hall hall-core-2 stage-cam stage-cam sdi
  CONNECTED core core-annex-2 hall-core-2 stage-cam sdi
  CONNECTED annex overflow-right core-annex-2 stage-cam sdi
  """

// Leaves `overflow-right` on the second line to the annex, and the scene `all`, at revision 3.
fn rehearse_and_save_all() {
  rehearse()
  expect ask("TAKE overflow-right=stage-cam\n").ends_with("OK 2\n")
  expect ask("TAKE overflow-left=-\n").ends_with("OK 3\n")
  expect ask("SAVE all\nSAVE cams\nFORGET cams\n") == "OK 3\n".repeat(3)
}

test "after a restart the cables, the scenes and the revision are as they were" {
  with_data(scenario: () => {
    rehearse_and_save_all()
    status = ask("STATUS\n")
    members = ask("SCENE all\nSCENE annex\nSCENE keynote\n")
    restart_in_each_way()
    expect ask("STATUS\n") == status and status.count("CONNECTED") == 7
    expect ask("PATH overflow-right\n") == "{right_path}\nOK 3\n"
    expect ask("SCENES\n") == "SCENE all\nSCENE annex\nSCENE keynote\nOK 3\n"
    expect ask("SCENE all\nSCENE annex\nSCENE keynote\n") == members
    expect ask("SCENE all\n") == """
      MEMBER projector stage-cam
      MEMBER stage-monitor -
      MEMBER recorder lectern
      MEMBER overflow-left -
      MEMBER overflow-right stage-cam
      MEMBER lobby-tv -
      OK 3\n
      """

    expect send("late", "WATCH\n") == status
    _ = ask("TAKE projector=-\n")
    expect receive("late") == "* DISCONNECTED hall projector\n* REVISION 4\n"
  })
}

test "scenes whose names differ only in case are saved and forgotten apart" {
  with_data(scenario: () => {
    expect ask("SAVE talk projector=lectern\nSAVE Talk projector=stage-cam\n") == "OK 0\nOK 0\n"
    kill()
    start([])
    expect ask("SCENES\nFORGET Talk\n") == "SCENE Talk\nSCENE talk\nOK 0\nOK 0\n"
    kill()
    start([])
    expect ask("SCENES\nSCENE talk\n") == "SCENE talk\nOK 0\nMEMBER projector lectern\nOK 0\n"
  })
}

test "a screen whose line was removed is dropped for good, and the scenes stay as saved" {
  with_data(scenario: () => {
    rehearse_and_save_all()
    annex = ask("SCENE annex\n")
    var smaller = samples.conference()
    smaller.tie_lines.retain(line => line.name != "core-annex-2")
    smaller.sources.retain(source => source.name != "signage")
    expect restart_on(smaller) == "dropped overflow-right"

    status = in_any_order("{keynote_lines.lines()[..4].join("\n")}\nOK 4")
    expect in_any_order(ask("STATUS\n")) == status
    expect ask("RECALL annex\n") == "ERR unknown-source signage\n"
    expect ask("SCENE annex\n") == annex.replace("OK 3", "OK 4")

    expect restart_on(samples.conference()) == ""
    expect in_any_order(ask("STATUS\n")) == status
    expect ask("RECALL all\n") == "{right_path.replace("core-annex-2", "core-annex-1")}\nOK 5\n"
  })
}

test "removed screens are dropped too, all in one revision, even if a link takes one's name" {
  with_data(scenario: () => {
    rehearse()
    var edited = samples.conference()
    edited.destinations.retain(screen => screen.name == "projector")
    edited.tie_lines[2].name = "recorder"
    expect in_any_order(restart_on(edited)) == "dropped overflow-left\ndropped recorder"
    expect ask("STATUS\n") == "CONNECTED hall projector stage-cam stage-cam sdi\nOK 2\n"
    expect ask("RECALL keynote\n") == "ERR unknown-destination recorder\n"

    edited.destinations.clear()
    expect restart_on(edited) == "dropped projector"
    expect ask("SAVE none\nSCENE none\nRECALL none\n") == "OK 3\n".repeat(3)
  })
}

test "after a restart a scene still keeps the screen that it names first" {
  with_data(json.encode(samples.hall_and_foyer()), () => {
    _ = ask(opening_takes)
    expect ask("SAVE next middle left right=laptop\n") == "OK 4\n"
    start([])
    expect in_any_order(ask("RECALL next\n")) == """
      CONNECTED foyer left plain cam1 sdi
      CONNECTED foyer right dual1 laptop hdmi
      CONNECTED hall dual1 laptop laptop hdmi
      CONNECTED hall plain cam1 cam1 sdi
      OK 5
      """
  })
}

test "a second server can't use the folder, and the first goes on to its limit of scenes" {
  with_data(scenario: () => {
    rehearse_and_save_all()
    start([])
    second = run_command(options_with_data.replace("8090", "8091"))
    expect second.exit_code == 1 and second.stderr.contains("another server is using")

    // Each save takes about 17 ms on the simulated disk.
    saves = List.filled_by(253, n => "SAVE s{n + 1} projector\n")
    expect write_bytes("many", saves.join(""), 10s).bytes().utf8_lossy() == "OK 3\n".repeat(253)
    expect ask("SAVE s254 projector\n") == "ERR too-many-scenes\n"
    expect ask("SAVE keynote recorder\nSCENE keynote\n") == "OK 3\nMEMBER recorder lectern\nOK 3\n"
  })
}

test "after a restart the same links are out of service, and groups still do without them" {
  with_data(scenario: () => {
    begin_repairs()
    restart_in_each_way()
    expect ask("TAKE overflow-left=crowd-cam\nRECALL lobby\n")
      == "ERR busy overflow-left\nERR no-path lobby-tv\n"
    finish_line_repair()
  })
}

test "a link that was removed is in service when it comes back, even if a screen had its name" {
  with_data(scenario: () => {
    begin_repairs()
    finish_line_repair()
    var edited = samples.conference()
    edited.converters.retain(converter => converter.name != "annex-to-hdmi")
    if each(false, true) { edited.destinations[0].name = "annex-to-hdmi" }
    expect restart_on(edited) == "" and ask("DISABLED\n") == "OK 2\n"

    expect restart_on(samples.conference()) == "" and ask("DISABLED\n") == "OK 2\n"
    expect ask("RECALL lobby\n") == """
      CONNECTED core core-annex-2 signage signage sdi
      CONNECTED annex annex-to-hdmi core-annex-2 signage sdi
      CONNECTED annex lobby-tv annex-to-hdmi signage hdmi
      OK 3\n
      """
  })
}

test "a name stays out of service if it passes from a converter to a tie line" {
  with_data(scenario: () => {
    begin_repairs()
    var edited = samples.conference()
    edited.converters.clear()
    edited.tie_lines[2].name = "annex-to-hdmi"
    expect restart_on(edited) == "" and ask("DISABLED\n") == under_repair
  })
}

// What the server wrote for `TAKE recorder=stage-cam`, before it had DISABLE.
const older_routes = """
  9eae2d8d83aa33d1598eb9a2051732ad36cf3ca396aca34973746167652d63616d4b68616c6c2d
  636f72652d31437364694973746167652d63616d4468616c6c4973746167652d63616d48726563
  6f72646572437364694b68616c6c2d636f72652d3144636f726561487265636f7264657201
  """

test "a folder from before DISABLE loads, with everything in service" {
  with_data(scenario: () => {
    kill()
    write_file(routes_file, codec.from_hex(older_routes.replace("\n", "")) else panic("it's hex"))
    start([])
    expect ask("DISABLED\nSTATUS\n") == """
      OK 1
      CONNECTED hall hall-core-1 stage-cam stage-cam sdi
      CONNECTED core recorder hall-core-1 stage-cam sdi
      OK 1\n
      """
  })
}

test "without a data folder nothing is written, and nothing outlasts the server" {
  with_server(() => {
    writes = scenarios.count_writes_containing("lectern")
    rehearse()
    expect scenarios.count_writes_containing("lectern") == writes
    start([])
    expect ask("STATUS\nSCENES\n") == "OK 0\nOK 0\n"
  })
}

const annex_file = "{data_folder}/616e6e6578.scene"

test "a change that can't be saved is refused, and nobody ever learns of it" {
  with_data(scenario: () => {
    rehearse_with_a_line_out()
    before = everything()
    set_disk_fault(each(:full, :error))
    for change in SampleChange.all.filter(change => change.takes_room) {
      expect ask(change.request) == "ERR not-saved\n"
    }

    expect ask("RECALL keynote\n") == "OK 1\n"
    expect ask("DISABLE core-hall-1\nENABLE hall-core-2\n") == "OK 1\nOK 1\n"
    expect everything() == before and receive("watcher") == ""

    set_disk_fault(:ok)
    if each(true, false) {
      kill()
      start([])
    }

    expect everything() == before
    expect ask(SampleChange.switch.request).ends_with("OK 2\n")
  })
}

test "a scene isn't forgotten on a disk that can't sync" {
  with_data(scenario: () => {
    rehearse()
    before = everything()
    set_disk_fault(:error)
    expect ask("FORGET annex\n") == "ERR not-saved\n" and everything() == before
    set_disk_fault(:ok)
    start([])
    expect everything() == before
  })
}

test "a change that may have been saved gets no reply, and nobody is told anything until it's undone" {
  with_data(scenario: () => {
    rehearse_with_a_line_out()
    before = everything()
    set_disk_fault(:error_after(1))
    for panel, request in [each(SampleChange.all).request, "STATUS\n", "SCENES\n", "DISABLED\n"] {
      reply = write_bytes("panel-{panel}", request, 1s)
      expect reply.bytes().is_empty() and reply.is_closed()
    }

    expect ask("TAKE projector=-\n") == "ERR not-saved\n"
    expect ask("DISABLE core-hall-1\nENABLE hall-core-2\n") == "ERR not-saved\n".repeat(2)

    set_disk_fault(:ok)
    expect everything() == before and receive("watcher") == ""
    if each(true, false) { kill() } else { power_loss() }
    start([])
    expect everything() == before
  })
}

test "on a slow disk nobody hears of a change early, and a shutdown lets it finish" {
  with_data(scenario: () => {
    expect send("watcher", "WATCH\n") == "OK 0\n"
    set_disk_fault(:slow(300ms))
    expect write_bytes("a", "TAKE projector=lectern\nSAVE new\n", 100ms).bytes().is_empty()
    expect write_bytes("watcher", "", 100ms).bytes().is_empty()
    send_sigterm()
    expect receive("a")
      == "CONNECTED hall projector lectern lectern hdmi\nOK 1\nOK 1\nBYE shutdown\n"
  })
}

test "a new scene is undone in the end, however far each try gets" {
  with_data(scenario: () => {
    for request in ["SAVE new\n", "SCENES\n"] {
      set_disk_fault(:error_after(1))
      expect ask(request) == ""
    }

    set_disk_fault(:ok)
    expect ask("SCENES\n") == "OK 0\n"
  })
}

// A simulation may cancel a connection as a shutdown does. Its goodbye is no reply or report.
fn answer_to(connection: Str, text: Str) -> Text {
  send(connection, text).trim_suffix("BYE shutdown\n")
}

test "whatever fails, a change happens wholly or not at all, and what panels were told holds" {
  change = each(SampleChange.all).request
  var expected_reply = "", after = ""
  with_server(() => {
    rehearse_with_a_line_out()
    expected_reply = ask(change)
    after = everything()
  })

  with_data(scenario: () => {
    rehearse_with_a_line_out()
    before = everything()
    (reply, report) =
      simulate(() => tasks.all(() => answer_to("a", change), () => answer_to("watcher", "")))
    now = everything()
    if reply == "ERR not-saved\n" {
      expect now == before and report == ""
    } else if reply != "" or report != "" {
      expect now == after and (reply == expected_reply or reply == "")
    } else {
      expect now == before or now == after
    }

    // What the last look showed has now been told to a panel too.
    power_loss()
    start([])
    expect everything() == now
  })
}

test "whatever fails while panels change things at once, each change that got OK is kept" {
  with_data(scenario: () => {
    requests = ["TAKE projector=lectern", "TAKE recorder=signage", "SAVE new"]
    replies = simulate(() => tasks.map(requests, request => answer_to(request, "{request}\n")))
    now = everything()
    for at, trace in ["hall projector", "core recorder", "SCENE new"] {
      if replies[at] != "" {
        expect now.contains(trace) == (replies[at] != "ERR not-saved\n")
      }
    }

    expect now.contains("OK {now.count("CONNECTED")}\n")
    power_loss()
    start([])
    expect everything() == now
  })
}

test "whatever fails while DISABLE and TAKE race for a line, they never both get it" {
  with_data(scenario: () => {
    requests = ["DISABLE core-hall-1", "TAKE projector=signage", "DISABLE hall-to-sdi"]
    replies = simulate(() => tasks.map(requests, request => answer_to(request, "{request}\n")))
    now = everything()
    traces = ["DISABLED core-hall-1", "CONNECTED core core-hall-1", "DISABLED hall-to-sdi"]
    expect not (now.contains(traces[0]) and now.contains(traces[1]))
    for at, trace in traces {
      if replies[at] != "" { expect now.contains(trace) != replies[at].starts_with("ERR") }
    }

    power_loss()
    start([])
    expect everything() == now
  })
}

test "whatever fails while a start drops a screen and forgets a link, both are for good" {
  with_data(scenario: () => {
    begin_repairs()
    kill()
    write_file("plant.json", samples.conference_json.replace("hall-core-", "spare-"))
    simulate(() => start([]))
    expected = "OK 2\nDISABLED annex-to-hdmi\nOK 2\n"
    expect ask("STATUS\nDISABLED\n") == expected
    expect restart_on(samples.conference()) == "" and ask("STATUS\nDISABLED\n") == expected
  })
}

test "the server doesn't start if it can't save that a link is forgotten" {
  with_data(scenario: () => {
    begin_repairs()
    kill()
    write_file("plant.json", samples.conference_json.replace("hall-core-1", "hall-core-3"))
    set_disk_fault(:full)
    expect run_command(options_with_data).exit_code == 1

    // With nothing to forget, there's nothing to write.
    write_file("plant.json", samples.conference_json)
    start([])
    expect ask("DISABLED\n") == under_repair
  })
}

test "whatever fails while a screen is being dropped, the revision goes up just once" {
  with_data(scenario: () => {
    rehearse()
    kill()
    write_file("plant.json", samples.conference_json.replace("core-annex-1", "core-annex-3"))
    simulate(() => start([]))
    status = ask("STATUS\n")
    expect in_any_order(status) == in_any_order("{keynote_lines.lines()[..4].join("\n")}\nOK 2")
    expect restart_on(samples.conference()) == "" and ask("STATUS\n") == status
  })
}

test "the server doesn't start on a damaged folder, and says which file is at fault" {
  with_data(scenario: () => {
    rehearse()
    before = everything()
    kill()
    file = each(routes_file, annex_file)
    whole = read_file_bytes(file) else panic("it was saved")
    var altered = copy whole
    altered[whole.size - 2] ^= 1
    for damaged in [altered[..], whole[..whole.size / 2], whole[..0]] {
      write_file(file, damaged)
      outcome = run_command(options_with_data)
      expect outcome.exit_code == 1 and outcome.stderr.contains(file.trim_prefix("{data_folder}/"))
    }

    write_file(file, whole)
    start([])
    expect everything() == before
  })
}

test "the server doesn't start on a folder that has a link both in use and out of service" {
  with_data(scenario: () => {
    begin_repairs()
    kill()
    whole = read_file_bytes(routes_file) else panic("it was saved")
    body = whole[4..].replace("hall-core-1", "hall-core-2")
    write_file(routes_file, concat([crc.crc32(0, body).be_bytes(), body]))
    outcome = run_command(options_with_data)
    expect outcome.exit_code == 1 and outcome.stderr.contains("is damaged")
  })
}

test "the server doesn't start if the routes have gone missing, or the folder is a file" {
  with_data(scenario: () => {
    rehearse()
    kill()
    remove_file(routes_file)
    expect run_command(options_with_data).exit_code == 1
    expect run_command(options_with_data.replace(data_folder.display(), "plant.json")).exit_code
      == 1
  })
}

test "a plant with a mistake, or a drop that can't be saved, leaves the folder as it was" {
  with_data(scenario: () => {
    rehearse()
    before = everything()
    kill()
    write_file("plant.json", samples.conference_json.replace("core-annex-1", "core-annex-2"))
    expect run_command(options_with_data).exit_code == 2

    write_file("plant.json", samples.conference_json.replace("core-annex-1", "core-annex-3"))
    set_disk_fault(:full)
    outcome = run_command(options_with_data)
    expect outcome.exit_code == 1 and not outcome.stderr.contains("dropped")

    set_disk_fault(:ok)
    expect restart_on(samples.conference()) == "" and everything() == before
  })
}

// By name, the contents of each.
type Files = Map<Text, List<u8>>

fn back_up() -> Files {
  scenarios.main_host().run_function(() => {
    Map.of(io.list_names(data_folder), name => (name, io.read("{data_folder}/{name}"))) catch _ {
      panic("the folder can't be read")
    }
  })
}

type Swap = new_folder | emptied_first | copied_over

fn put_in_place(files: Files, swap: Swap) {
  for name, _ in back_up() {
    if swap is :emptied_first { remove_file("{data_folder}/{name}") }
  }

  if swap is :new_folder {
    move_folder(data_folder, "show/old")
    scenarios.main_host().run_function(() => {
      io.make_folders(data_folder) catch _ { panic("the folder can't be made") }
    })
  }

  for name, contents in files { write_file("{data_folder}/{name}", contents) }
}

fn move_folder(from: Path, to: Path) {
  scenarios.main_host().run_function(() => {
    io.rename(from, to) catch _ { panic("the folder can't be moved") }
  })
}

test "once a copy is in the folder's place, only a server that started on the copy saves there" {
  with_data(scenario: () => {
    projector = "CONNECTED hall projector stage-cam stage-cam sdi\n"
    expect ask("TAKE projector=stage-cam\n") == "{projector}OK 1\n"
    put_in_place(back_up(), :new_folder)
    second = scenarios.start_command(options_with_data.replace("8090", "9000"))
    wait(1s)

    since = checkpoint()
    expect ask("DISABLE core-annex-1\n") == "ERR not-saved\n"
    expect since.was_logged("has been moved or replaced")
    scenarios.connect_to("b", 9000)
    taken = send("b", "TAKE overflow-left=signage\n")
    expect taken.ends_with("OK 2\n")

    second.signal(:kill)
    kill()
    start([])
    expect ask("STATUS\nDISABLED\n") == "{projector}{taken}OK 2\n"
  })
}

test "a file that the server would never write stops neither a change nor a start" {
  with_data(scenario: () => {
    write_file(
      "{data_folder}/{each("4A.scene", "4a.SCENE", "2e.scene", ".scene", "notes.txt")}",
      "hello",
    )
    expect ask("SAVE new\n") == "OK 0\n"
    start([])
    expect ask("SCENES\n") == "SCENE new\nOK 0\n"
  })
}

test "a scene isn't saved into an older backup, or into an empty folder" {
  with_data(scenario: () => {
    backup = if each(true, false) { back_up() } else { Files() }
    expect ask("TAKE projector=stage-cam\n").ends_with("OK 1\n")
    put_in_place(backup, each(Swap.new_folder, Swap.emptied_first))
    expect ask("SAVE b\nSCENES\n") == "ERR not-saved\nOK 1\n"
  })
}

test "once the routes file is deleted, nothing is saved until a change writes that file anew" {
  with_data(scenario: () => {
    status = ask("TAKE projector=stage-cam\n")
    remove_file(routes_file)
    expect ask("SAVE b\nTAKE projector=stage-cam\n") == "ERR not-saved\n".repeat(2)
    expect ask("DISABLE hall-core-1\nSAVE b\n") == "OK 1\n".repeat(2)

    kill()
    start([])
    expect status == "CONNECTED hall projector stage-cam stage-cam sdi\nOK 1\n"
    expect ask("STATUS\nDISABLED\nSCENES\n")
      == "{status}DISABLED hall-core-1\nOK 1\nSCENE b\nOK 1\n"
  })
}

test "a backup that's restored as README.md says brings back just what it had" {
  with_data(scenario: () => {
    _ = ask("TAKE projector=stage-cam\n")
    send_sigterm()
    backup = back_up()
    start([])
    expect ask("DISABLE hall-core-1\nSAVE b\nTAKE projector=-\n")
      == "OK 1\nOK 1\nDISCONNECTED hall projector\nOK 2\n"

    send_sigterm()
    put_in_place(backup, :new_folder)
    start([])
    expect ask("DISABLED\nSCENES\n") == "OK 1\n".repeat(2)
    expect ask("STATUS\n") == "CONNECTED hall projector stage-cam stage-cam sdi\nOK 1\n"
    expect ask("TAKE recorder=stage-cam\n") == """
      CONNECTED hall hall-core-1 stage-cam stage-cam sdi
      CONNECTED core recorder hall-core-1 stage-cam sdi
      OK 2\n
      """
  })
}

// STATUS has no set order, and a group that changes nothing may change it.
fn with_status_sorted(replies: Str) -> Text {
  (connections, rest) = replies.cut_text("OK ")
  "{in_any_order(connections)}\nOK {rest else panic("STATUS wasn't answered")}"
}

test "whatever is put in the folder's place, and however, a change gets OK only if a start has it all" {
  set_time_limit(120s)

  // This DISABLE and this RECALL may have nothing to save.
  requests = SampleChange.all.map(change => change.request) + ["DISABLE core-hall-1\n"]
  (since_backup, request) = (each(requests), each(requests + ["RECALL keynote\n"]))
  var usual_reply = ""
  with_server(() => {
    rehearse_with_a_line_out()
    _ = ask(since_backup)
    usual_reply = ask(request)
  })

  with_data(scenario: () => {
    rehearse_with_a_line_out()
    backup = match each(0..3) {
      0 => back_up()
      1 => back_up().filter((name, _) => name.ends_with(".routes"))
      else => Files()
    }

    _ = ask(since_backup)
    before = everything()
    put_in_place(backup, each(Swap.all))
    swapped = back_up()

    since = checkpoint()
    reply = ask(request)
    told = everything()
    if reply == "ERR not-saved\n" {
      expect since.was_logged("couldn't save a change: ")
        and since.was_logged(data_folder.display())
      expect told == before and back_up() == swapped
      return
    }

    expect reply == usual_reply
    if reply.starts_with("ERR") { return }
    kill()
    start([])
    expect with_status_sorted(everything()) == with_status_sorted(told)
  })
}

test "a swap during a slow save is noticed, and saving goes on once the folder is back" {
  with_data(scenario: () => {
    set_disk_fault(:slow(300ms))
    expect write_bytes("a", "TAKE projector=lectern\n", 100ms).bytes().is_empty()
    set_disk_fault(:ok)
    put_in_place(back_up(), :new_folder)
    expect receive("a") == "ERR not-saved\n"

    move_folder(data_folder, "show/copy")
    expect ask("SAVE new\nSTATUS\n") == "ERR not-saved\nOK 0\n"
    move_folder("show/old", data_folder)
    expect ask("SAVE new\n") == "OK 0\n"
    start([])
    expect ask("STATUS\nSCENES\n") == "OK 0\nSCENE new\nOK 0\n"
  })
}
