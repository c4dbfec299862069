// SAVE, RECALL, FORGET, and looking scenes up.
import tasks
import server/scenarios
import /src/main { with_server }
import ./panels { Camera, Screen, ask, member_text, receive, send }
import ./rehearsals { rehearse }

with scenarios

test "scenes are shared by all panels, and only RECALL switches anything" { with_server(rehearse) }

test "a scene needn't fit, and is unknown once it's forgotten" {
  with_server(() => {
    rehearse()
    expect send("a", "SAVE cams overflow-right=stage-cam lobby-tv=crowd-cam\n") == "OK 1\n"
    expect send("a", "RECALL cams\n") == "ERR overbooked hall-core-1 hall-core-2\n"
    expect send("a", "FORGET cams\n") == "OK 1\n"
    expect send("a", "RECALL cams\nSCENE cams\nFORGET cams\n")
      == "ERR unknown-scene cams\n".repeat(3)
    expect receive("watcher") == ""
  })
}

test "a SAVE with a mistake gets TAKE's error, and leaves the scene as it was" {
  with_server(() => {
    rehearse()
    members = "MEMBER recorder lectern\nMEMBER projector stage-cam\nMEMBER overflow-left lectern"
    for (request, reason) in [
      ("SAVE keynote projector=ghost", "unknown-source ghost"),
      ("SAVE keynote projector hall-core-1", "unknown-destination hall-core-1"),
      ("SAVE keynote projector projector=lectern", "named-twice projector"),
      ("SAVE projector=lectern", "bad-arguments"),
    ] {
      expect send("a", "{request}\nSCENE keynote\n") == "ERR {reason}\n{members}\nOK 1\n"
    }
  })
}

test "a SAVE with no members takes every destination as it is, in LIST's order" {
  with_server(() => {
    rehearse()
    expect send("a", "SAVE projector\nSCENE projector\n") == """
      OK 1
      MEMBER projector stage-cam
      MEMBER stage-monitor -
      MEMBER recorder lectern
      MEMBER overflow-left lectern
      MEMBER overflow-right -
      MEMBER lobby-tv -
      OK 1\n
      """
  })
}

test "when three panels want the 256th scene at once, one gets it, and any can still be replaced" {
  with_server(() => {
    saves = List.filled_by(255, n => "SAVE s{n} projector\n")
    expect send("a", saves.join("")) == "OK 0\n".repeat(255)
    replies = tasks.map(["x", "y", "z"], name => send(name, "SAVE {name}\n"))
    expect replies.sorted().join("") == "ERR too-many-scenes\nERR too-many-scenes\nOK 0\n"
    expect send("a", "SAVE extra attic\n") == "ERR unknown-destination attic\n"
    expect send("a", "SAVE s0 recorder\nSCENE s0\n") == "OK 0\nMEMBER recorder -\nOK 0\n"
    expect send("a", "FORGET s0\nSAVE Z\n") == "OK 0\nOK 0\n"
    expect send("a", "SCENES\n").starts_with("SCENE Z\nSCENE s1\nSCENE s10\nSCENE s100\n")
  })
}

// All that a watching panel hears as it makes these groups, each by the lines that `ask` gives.
fn heard_from(groups: [Text], ask: fn(Int) -> Text) -> Text {
  var heard = ""
  with_server(() => {
    for at, group in groups { expect send("a", "SAVE s{at} {group}\n") == "OK 0\n" }
    heard = send("a", "WATCH\n" + List.filled_by(groups.size, ask).join(""))
  })

  heard
}

type Members = List<(Screen, Camera)> where 1 <= it.size <= 6

test "recalling scenes gets the same replies and reports as taking their members" (
  drawn: [Members; 5],
) {
  groups = drawn.map(members => Map.of_pairs(members).map(member_text).join(" "))
  expect heard_from(groups, at => "RECALL s{at}\n")
    == heard_from(groups, at => "TAKE {groups[at]}\n")
}
