import ./samples

test "the history keeps as many of the latest revisions as it has room for" {
  var state = State { switcher: Switcher(Plant(samples.conference())), history_room: 4 }
  var tx = Tx.for_test()
  for source in ["signage", "stage-cam", "crowd-cam"] {
    var group = Group()
    group["recorder"] = source
    _ = state.switch(edit tx, group)
  }

  expect state.changes_at(1) is none
  expect state.changes_at(2)?.connected[0].source == "stage-cam"
  expect state.changes_at(3)?.connected[0].source == "crowd-cam"
}
