import ./samples

fn State.switch(edit self, edit tx: Tx, group: Group) -> Frozen<Report> {
  @apply(edit tx, @prepare(:switch(group)))
}

test "the history keeps as many of the latest revisions as it has room for" {
  var state = State {
    switcher: Switcher(Plant(samples.conference())),
    history: History { room: 4 },
  }

  var tx = Tx.for_test()
  for source in ["signage", "stage-cam", "crowd-cam"] {
    var group = Group()
    group["recorder"] = source
    _ = state.switch(edit tx, group)
  }

  expect state.report_of(1) is none
  expect state.report_of(2)?.changes.connected[0].source == "stage-cam"
  expect state.report_of(3)?.changes.connected[0].source == "crowd-cam"
}

// Sends a source to the first `count` screens, or makes them dark.
fn group_for(count: Int, source: Text?) -> Group {
  Map.of_pairs(List.filled_by(count, n => ("d{n}", source)))
}

fn plant_with_screens(count: Int) -> Plant {
  devices = List.filled_by(count, n => "DESTINATION a d{n} sdi") + ["SOURCE a cam sdi"]
  Plant(samples.sketch(devices))
}

type ScreenCount = Int where 1 <= it <= 5

test "the history agrees with a plain list of every report" (steps: List<(ScreenCount, Bool)>) {
  var state = State { switcher: Switcher(plant_with_screens(5)), history: History { room: 9 } }
  var tx = Tx.for_test(), all = List<Changes>()
  for (count, is_lit) in steps {
    report = state.switch(edit tx, group_for(count, if is_lit { "cam" } else { none }))
    if not report.changes.is_empty() { all.push(report.changes) }
    expect state.revision == all.size

    for at, changes in all {
      is_kept = all[at..].sum(it => it.connected.size + it.disconnected.size) <= 9
      expect state.report_of(at + 1)?.changes == if is_kept { changes } else { none }
    }

    expect state.report_of(0) is none and state.report_of(all.size + 1) is none
  }
}

test "a panel can catch up on 50,000 changed connections, and no more"
    with Shared = share(State(Switcher(plant_with_screens(1_000)))) {
  for round in 0..50 {
    group = group_for(1_000, if round % 2 == 0 { "cam" } else { none })
    _ = shared_state.change(Shared, (state, tx) => state.switch(edit tx, group))
  }

  expect shared_state.read(Shared, state => state.report_of(1) is not none)
  _ = shared_state.change(Shared, (state, tx) => state.switch(edit tx, group_for(1, "cam")))
  expect shared_state.read(Shared, state => state.report_of(1) is none)
  expect shared_state.read(Shared, state => state.report_of(2) is not none)
}
