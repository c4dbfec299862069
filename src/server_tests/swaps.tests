// A data folder that's replaced or altered while the server runs.
import io
import server/scenarios {
  checkpoint, kill, remove_file, send_sigterm, set_disk_fault, start, wait, write_bytes, write_file,
}
import /src/main { data_folder, options_with_data, routes_file, with_data, with_server }
import ./panels { ask, in_any_order, receive, send }
import ./rehearsals { SampleChange, everything, rehearse_with_a_line_out }

with scenarios

// By name, the contents of each.
type Files = Map<Text, List<u8>>

fn back_up() -> Files {
  scenarios.main_host().run_function(() => {
    Map.of(io.list_names(data_folder), name => (name, io.read("{data_folder}/{name}"))) catch _ {
      panic("the folder can't be read")
    }
  })
}

type Swap = new_folder | emptied_first | copied_over

fn put_in_place(files: Files, swap: Swap) {
  for name, _ in back_up() {
    if swap is :emptied_first { remove_file("{data_folder}/{name}") }
  }

  if swap is :new_folder {
    move_folder(data_folder, "show/old")
    scenarios.main_host().run_function(() => {
      io.make_folders(data_folder) catch _ { panic("the folder can't be made") }
    })
  }

  for name, contents in files { write_file("{data_folder}/{name}", contents) }
}

fn move_folder(from: Path, to: Path) {
  scenarios.main_host().run_function(() => {
    io.rename(from, to) catch _ { panic("the folder can't be moved") }
  })
}

test "once a copy is in the folder's place, only a server that started on the copy saves there" {
  with_data(scenario: () => {
    projector = "CONNECTED hall projector stage-cam stage-cam sdi\n"
    expect ask("TAKE projector=stage-cam\n") == "{projector}OK 1\n"
    put_in_place(back_up(), :new_folder)
    second = scenarios.start_command(options_with_data.replace("8090", "9000"))
    wait(1s)

    since = checkpoint()
    expect ask("DISABLE core-annex-1\n") == "ERR not-saved\n"
    expect since.was_logged("has been moved or replaced")
    scenarios.connect_to("b", 9000)
    taken = send("b", "TAKE overflow-left=signage\n")
    expect taken.ends_with("OK 2\n")

    second.signal(:kill)
    kill()
    start([])
    expect ask("STATUS\nDISABLED\n") == "{projector}{taken}OK 2\n"
  })
}

test "a file that the server would never write stops neither a change nor a start" {
  with_data(scenario: () => {
    write_file(
      "{data_folder}/{each("4A.scene", "4a.SCENE", "2e.scene", ".scene", "notes.txt")}",
      "hello",
    )
    expect ask("SAVE new\n") == "OK 0\n"
    start([])
    expect ask("SCENES\n") == "SCENE new\nOK 0\n"
  })
}

test "a scene isn't saved into an older backup, or into an empty folder" {
  with_data(scenario: () => {
    backup = if each(true, false) { back_up() } else { Files() }
    expect ask("TAKE projector=stage-cam\n").ends_with("OK 1\n")
    put_in_place(backup, each(Swap.new_folder, Swap.emptied_first))
    expect ask("SAVE b\nSCENES\n") == "ERR not-saved\nOK 1\n"
  })
}

test "once the routes file is deleted, nothing is saved until a change writes that file anew" {
  with_data(scenario: () => {
    status = ask("TAKE projector=stage-cam\n")
    remove_file(routes_file)
    expect ask("SAVE b\nTAKE projector=stage-cam\n") == "ERR not-saved\n".repeat(2)
    expect ask("DISABLE hall-core-1\nSAVE b\n") == "OK 1\n".repeat(2)

    kill()
    start([])
    expect status == "CONNECTED hall projector stage-cam stage-cam sdi\nOK 1\n"
    expect ask("STATUS\nDISABLED\nSCENES\n")
      == "{status}DISABLED hall-core-1\nOK 1\nSCENE b\nOK 1\n"
  })
}

test "a backup that's restored as README.md says brings back just what it had" {
  with_data(scenario: () => {
    _ = ask("TAKE projector=stage-cam\n")
    send_sigterm()
    backup = back_up()
    start([])
    expect ask("DISABLE hall-core-1\nSAVE b\nTAKE projector=-\n")
      == "OK 1\nOK 1\nDISCONNECTED hall projector\nOK 2\n"

    send_sigterm()
    put_in_place(backup, :new_folder)
    start([])
    expect ask("DISABLED\nSCENES\n") == "OK 1\n".repeat(2)
    expect ask("STATUS\n") == "CONNECTED hall projector stage-cam stage-cam sdi\nOK 1\n"
    expect ask("TAKE recorder=stage-cam\n") == """
      CONNECTED hall hall-core-1 stage-cam stage-cam sdi
      CONNECTED core recorder hall-core-1 stage-cam sdi
      OK 2\n
      """
  })
}

// STATUS has no set order, and a group that changes nothing may change it.
fn with_status_sorted(replies: Str) -> Text {
  (connections, rest) = replies.cut_text("OK ")
  "{in_any_order(connections)}\nOK {rest else panic("STATUS wasn't answered")}"
}

test "whatever is put in the folder's place, and however, a change gets OK only if a start has it all" {
  set_time_limit(120s)

  // This DISABLE and this RECALL may have nothing to save.
  requests = SampleChange.all.map(change => change.request) + ["DISABLE core-hall-1\n"]
  (since_backup, request) = (each(requests), each(requests + ["RECALL keynote\n"]))
  var usual_reply = ""
  with_server(() => {
    rehearse_with_a_line_out()
    _ = ask(since_backup)
    usual_reply = ask(request)
  })

  with_data(scenario: () => {
    rehearse_with_a_line_out()
    backup = match each(0..3) {
      0 => back_up()
      1 => back_up().filter((name, _) => name.ends_with(".routes"))
      else => Files()
    }

    _ = ask(since_backup)
    before = everything()
    put_in_place(backup, each(Swap.all))
    swapped = back_up()

    since = checkpoint()
    reply = ask(request)
    told = everything()
    if reply == "ERR not-saved\n" {
      expect since.was_logged("couldn't save a change: ")
        and since.was_logged(data_folder.display())
      expect told == before and back_up() == swapped
      return
    }

    expect reply == usual_reply
    if reply.starts_with("ERR") { return }
    kill()
    start([])
    expect with_status_sorted(everything()) == with_status_sorted(told)
  })
}

test "a swap during a slow save is noticed, and saving goes on once the folder is back" {
  with_data(scenario: () => {
    set_disk_fault(:slow(300ms))
    expect write_bytes("a", "TAKE projector=lectern\n", 100ms).bytes().is_empty()
    set_disk_fault(:ok)
    put_in_place(back_up(), :new_folder)
    expect receive("a") == "ERR not-saved\n"

    move_folder(data_folder, "show/copy")
    expect ask("SAVE new\nSTATUS\n") == "ERR not-saved\nOK 0\n"
    move_folder("show/old", data_folder)
    expect ask("SAVE new\n") == "OK 0\n"
    start([])
    expect ask("STATUS\nSCENES\n") == "OK 0\nSCENE new\nOK 0\n"
  })
}
