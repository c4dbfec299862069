// A disk that fails, and a data folder that's damaged.
import crc
import tasks
import server/scenarios {
  kill, power_loss, read_file_bytes, remove_file, run_command, send_sigterm, set_disk_fault, start,
  write_bytes, write_file,
}
import /src/main { data_folder, options_with_data, routes_file, with_data, with_server }
import /src/samples
import ./panels { ask, in_any_order, receive, send }
import ./rehearsals {
  SampleChange, begin_repairs, everything, keynote_lines, rehearse, rehearse_with_a_line_out,
  restart_on, under_repair,
}

with scenarios

// ## While saving a change

test "a change that can't be saved is refused, and nobody ever learns of it" {
  with_data(scenario: () => {
    rehearse_with_a_line_out()
    before = everything()
    set_disk_fault(each(:full, :error))
    for change in SampleChange.all.filter(change => change.takes_room) {
      expect ask(change.request) == "ERR not-saved\n"
    }

    expect ask("RECALL keynote\n") == "OK 1\n"
    expect ask("DISABLE core-hall-1\nENABLE hall-core-2\n") == "OK 1\nOK 1\n"
    expect everything() == before and receive("watcher") == ""

    set_disk_fault(:ok)
    if each(true, false) {
      kill()
      start([])
    }

    expect everything() == before
    expect ask(SampleChange.switch.request).ends_with("OK 2\n")
  })
}

test "a scene isn't forgotten on a disk that can't sync" {
  with_data(scenario: () => {
    rehearse()
    before = everything()
    set_disk_fault(:error)
    expect ask("FORGET annex\n") == "ERR not-saved\n" and everything() == before
    set_disk_fault(:ok)
    start([])
    expect everything() == before
  })
}

test "a change that may have been saved gets no reply, and nobody is told anything until it's undone" {
  with_data(scenario: () => {
    rehearse_with_a_line_out()
    before = everything()
    set_disk_fault(:error_after(1))
    for panel, request in [each(SampleChange.all).request, "STATUS\n", "SCENES\n", "DISABLED\n"] {
      reply = write_bytes("panel-{panel}", request, 1s)
      expect reply.bytes().is_empty() and reply.is_closed()
    }

    expect ask("TAKE projector=-\n") == "ERR not-saved\n"
    expect ask("DISABLE core-hall-1\nENABLE hall-core-2\n") == "ERR not-saved\n".repeat(2)

    set_disk_fault(:ok)
    expect everything() == before and receive("watcher") == ""
    if each(true, false) { kill() } else { power_loss() }
    start([])
    expect everything() == before
  })
}

test "on a slow disk nobody hears of a change early, and a shutdown lets it finish" {
  with_data(scenario: () => {
    expect send("watcher", "WATCH\n") == "OK 0\n"
    set_disk_fault(:slow(300ms))
    expect write_bytes("a", "TAKE projector=lectern\nSAVE new\n", 100ms).bytes().is_empty()
    expect write_bytes("watcher", "", 100ms).bytes().is_empty()
    send_sigterm()
    expect receive("a")
      == "CONNECTED hall projector lectern lectern hdmi\nOK 1\nOK 1\nBYE shutdown\n"
  })
}

test "a new scene is undone in the end, however far each try gets" {
  with_data(scenario: () => {
    for request in ["SAVE new\n", "SCENES\n"] {
      set_disk_fault(:error_after(1))
      expect ask(request) == ""
    }

    set_disk_fault(:ok)
    expect ask("SCENES\n") == "OK 0\n"
  })
}

// A simulation may cancel a connection as a shutdown does. Its goodbye is no reply or report.
fn answer_to(connection: Str, text: Str) -> Text {
  send(connection, text).trim_suffix("BYE shutdown\n")
}

test "whatever fails, a change happens wholly or not at all, and what panels were told holds" {
  change = each(SampleChange.all).request
  var expected_reply = "", after = ""
  with_server(() => {
    rehearse_with_a_line_out()
    expected_reply = ask(change)
    after = everything()
  })

  with_data(scenario: () => {
    rehearse_with_a_line_out()
    before = everything()
    (reply, report) =
      simulate(() => tasks.all(() => answer_to("a", change), () => answer_to("watcher", "")))
    now = everything()
    if reply == "ERR not-saved\n" {
      expect now == before and report == ""
    } else if reply != "" or report != "" {
      expect now == after and (reply == expected_reply or reply == "")
    } else {
      expect now == before or now == after
    }

    // What the last look showed has now been told to a panel too.
    power_loss()
    start([])
    expect everything() == now
  })
}

test "whatever fails while panels change things at once, each change that got OK is kept" {
  with_data(scenario: () => {
    requests = ["TAKE projector=lectern", "TAKE recorder=signage", "SAVE new"]
    replies = simulate(() => tasks.map(requests, request => answer_to(request, "{request}\n")))
    now = everything()
    for at, trace in ["hall projector", "core recorder", "SCENE new"] {
      if replies[at] != "" {
        expect now.contains(trace) == (replies[at] != "ERR not-saved\n")
      }
    }

    expect now.contains("OK {now.count("CONNECTED")}\n")
    power_loss()
    start([])
    expect everything() == now
  })
}

test "whatever fails while DISABLE and TAKE race for a line, they never both get it" {
  with_data(scenario: () => {
    requests = ["DISABLE core-hall-1", "TAKE projector=signage", "DISABLE hall-to-sdi"]
    replies = simulate(() => tasks.map(requests, request => answer_to(request, "{request}\n")))
    now = everything()
    traces = ["DISABLED core-hall-1", "CONNECTED core core-hall-1", "DISABLED hall-to-sdi"]
    expect not (now.contains(traces[0]) and now.contains(traces[1]))
    for at, trace in traces {
      if replies[at] != "" { expect now.contains(trace) != replies[at].starts_with("ERR") }
    }

    power_loss()
    start([])
    expect everything() == now
  })
}

// ## While starting

const annex_file = "{data_folder}/616e6e6578.scene"

test "whatever fails while a start drops a screen and forgets a link, both are for good" {
  with_data(scenario: () => {
    begin_repairs()
    kill()
    write_file("plant.json", samples.conference_json.replace("hall-core-", "spare-"))
    simulate(() => start([]))
    expected = "OK 2\nDISABLED annex-to-hdmi\nOK 2\n"
    expect ask("STATUS\nDISABLED\n") == expected
    expect restart_on(samples.conference()) == "" and ask("STATUS\nDISABLED\n") == expected
  })
}

test "the server doesn't start if it can't save that a link is forgotten" {
  with_data(scenario: () => {
    begin_repairs()
    kill()
    write_file("plant.json", samples.conference_json.replace("hall-core-1", "hall-core-3"))
    set_disk_fault(:full)
    expect run_command(options_with_data).exit_code == 1

    // With nothing to forget, there's nothing to write.
    write_file("plant.json", samples.conference_json)
    start([])
    expect ask("DISABLED\n") == under_repair
  })
}

test "whatever fails while a screen is being dropped, the revision goes up just once" {
  with_data(scenario: () => {
    rehearse()
    kill()
    write_file("plant.json", samples.conference_json.replace("core-annex-1", "core-annex-3"))
    simulate(() => start([]))
    status = ask("STATUS\n")
    expect in_any_order(status) == in_any_order("{keynote_lines.lines()[..4].join("\n")}\nOK 2")
    expect restart_on(samples.conference()) == "" and ask("STATUS\n") == status
  })
}

test "the server doesn't start on a damaged folder, and says which file is at fault" {
  with_data(scenario: () => {
    rehearse()
    before = everything()
    kill()
    file = each(routes_file, annex_file)
    whole = read_file_bytes(file) else panic("it was saved")
    var altered = copy whole
    altered[whole.size - 2] ^= 1
    for damaged in [altered[..], whole[..whole.size / 2], whole[..0]] {
      write_file(file, damaged)
      outcome = run_command(options_with_data)
      expect outcome.exit_code == 1 and outcome.stderr.contains(file.trim_prefix("{data_folder}/"))
    }

    write_file(file, whole)
    start([])
    expect everything() == before
  })
}

test "the server doesn't start on a folder that has a link both in use and out of service" {
  with_data(scenario: () => {
    begin_repairs()
    kill()
    whole = read_file_bytes(routes_file) else panic("it was saved")
    body = whole[4..].replace("hall-core-1", "hall-core-2")
    write_file(routes_file, concat([crc.crc32(0, body).be_bytes(), body]))
    outcome = run_command(options_with_data)
    expect outcome.exit_code == 1 and outcome.stderr.contains("is damaged")
  })
}

test "the server doesn't start if the routes have gone missing, or the folder is a file" {
  with_data(scenario: () => {
    rehearse()
    kill()
    remove_file(routes_file)
    expect run_command(options_with_data).exit_code == 1
    expect run_command(options_with_data.replace(data_folder.display(), "plant.json")).exit_code
      == 1
  })
}

test "a plant with a mistake, or a drop that can't be saved, leaves the folder as it was" {
  with_data(scenario: () => {
    rehearse()
    before = everything()
    kill()
    write_file("plant.json", samples.conference_json.replace("core-annex-1", "core-annex-2"))
    expect run_command(options_with_data).exit_code == 2

    write_file("plant.json", samples.conference_json.replace("core-annex-1", "core-annex-3"))
    set_disk_fault(:full)
    outcome = run_command(options_with_data)
    expect outcome.exit_code == 1 and not outcome.stderr.contains("dropped")

    set_disk_fault(:ok)
    expect restart_on(samples.conference()) == "" and everything() == before
  })
}
