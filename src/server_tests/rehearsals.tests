// Brings a running server to states that several files of tests start from.
import json
import server/scenarios { checkpoint, power_loss, start, write_file }
import /src/plant { Description }
import ./panels { ask, implied_status, in_any_order, receive, send }

// Leaves `recorder` on `up` and `down`, `left` on `dual1` and `middle` on `dual2`, at revision 4.
// `direct` and `plain` are free.
pub const opening_takes = """
  TAKE monitor=cam3 right=cam3
  TAKE recorder=cam1 left=cam1
  TAKE middle=cam2
  TAKE monitor=- right=-\n
  """

// ## Scenes

pub const keynote_lines = """
  CONNECTED hall hall-to-sdi lectern lectern hdmi
  CONNECTED hall hall-core-1 hall-to-sdi lectern sdi
  CONNECTED core recorder hall-core-1 lectern sdi
  CONNECTED hall projector stage-cam stage-cam sdi
  CONNECTED core core-annex-1 hall-core-1 lectern sdi
  CONNECTED annex overflow-left core-annex-1 lectern sdi
  """

// Leaves the scenes `keynote` and `annex`, with `keynote` on the screens at revision 1.
pub fn rehearse() {
  expect send("watcher", "WATCH\n") == "OK 0\n"
  expect send("a", "SAVE keynote recorder=lectern projector=stage-cam overflow-left=lectern\n")
    == "OK 0\n"
  expect send("a", "STATUS\n") == "OK 0\n" and receive("watcher") == ""
  expect in_any_order(send("a", "RECALL keynote\n")) == in_any_order("{keynote_lines}\nOK 1")
  expect implied_status("OK 0\n" + receive("watcher")) == in_any_order("{keynote_lines}\nOK 1")
  expect send("a", "RECALL keynote\n") == "OK 1\n"

  expect send("a", "SAVE annex overflow-left lobby-tv overflow-right=signage\n") == "OK 1\n"
  expect send("b", "SCENE annex\n") == """
    MEMBER overflow-left lectern
    MEMBER lobby-tv -
    MEMBER overflow-right signage
    OK 1\n
    """
  expect send("b", "SCENES\n") == "SCENE annex\nSCENE keynote\nOK 1\n"
  expect receive("watcher") == ""
}

// ## Links out of service

// Leaves `hall-core-1` and `annex-to-hdmi` out of service, `recorder` on `hall-core-2`, and the
// scene `lobby`, at revision 1.
pub fn begin_repairs() {
  expect send("watcher", "WATCH\n") == "OK 0\n"
  plant = send("b", "LIST\n")
  expect send("a", "DISABLED\nDISABLE hall-core-1\nDISABLE hall-core-1\nENABLE hall-core-2\n")
    == "OK 0\n".repeat(4)
  expect receive("watcher") == ""
  expect send("b", "DISABLED\n") == "DISABLED hall-core-1\nOK 0\n"
  expect send("b", "LIST\n") == plant and plant.contains("TIE hall hall-core-1 sdi core\n")

  expect send("a", "TAKE recorder=stage-cam overflow-left=crowd-cam\n")
    == "ERR overbooked hall-core-2\n"
  expect send("a", "TAKE recorder=stage-cam\n") == """
    CONNECTED hall hall-core-2 stage-cam stage-cam sdi
    CONNECTED core recorder hall-core-2 stage-cam sdi
    OK 1\n
    """
  expect send("a", "TAKE overflow-left=crowd-cam\n") == "ERR busy overflow-left\n"

  expect send("a", "DISABLE annex-to-hdmi\nSAVE lobby lobby-tv=signage\n") == "OK 1\nOK 1\n"
  expect send("a", "RECALL lobby\n") == "ERR no-path lobby-tv\n"
}

pub const under_repair = "DISABLED annex-to-hdmi\nDISABLED hall-core-1\nOK 1\n"

// Goes on from `begin_repairs`, to leave `overflow-left` on `hall-core-1` at revision 2.
pub fn finish_line_repair() {
  expect send("c", "DISABLED\n") == under_repair
  expect send("c", "ENABLE hall-core-1\n") == "OK 1\n"
  expect send("c", "TAKE overflow-left=crowd-cam\n") == """
    CONNECTED hall hall-core-1 crowd-cam crowd-cam sdi
    CONNECTED core core-annex-1 hall-core-1 crowd-cam sdi
    CONNECTED annex overflow-left core-annex-1 crowd-cam sdi
    OK 2\n
    """
}

// ## Saving

pub fn rehearse_with_a_line_out() {
  rehearse()
  expect ask("DISABLE core-hall-1\n") == "OK 1\n"
}

// A request of each kind that changes something after `rehearse_with_a_line_out`, and whether
// saving it takes room on the disk.
pub table SampleChange | request: Str                                 | takes_room: Bool {
  switch               | "TAKE recorder=- overflow-right=stage-cam\n" | true
  recall               | "RECALL annex\n"                             | true
  replace_scene        | "SAVE keynote projector=- recorder\n"        | true
  add_scene            | "SAVE new\n"                                 | true
  disable              | "DISABLE hall-core-2\n"                      | true
  enable               | "ENABLE core-hall-1\n"                       | true
  forget               | "FORGET annex\n"                             | false
}

pub fn everything() -> Text {
  ask("STATUS\nSCENES\nSCENE keynote\nSCENE annex\nSCENE new\nDISABLED\n")
}

// Cuts the power, starts the server on this plant, and returns the lines that it prints about
// drops.
pub fn restart_on(plant: Description) -> Text {
  power_loss()
  write_file("plant.json", json.encode(plant))
  since = checkpoint()
  start([])
  since.log_lines().filter(line => line.contains("dropped")).join("\n")
}
