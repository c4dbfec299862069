// The state that all panels share. A change runs on a draft, so if it fails or panics, the state
// stays as it was and the other panels carry on.
import shared_state { Queue, SharedState, Tx, Visitor }
import tasks
import ./matrix { Changes }
import ./plant { Plant }
import ./routing { Group }
import ./switcher { Switcher, delivers, leaves_others_alone }

// How many changed connections a watching panel may fall behind by.
const max_backlog = 50_000

pub const revision_added = tasks.Notify.new()

pub shared port Shared = SharedState<State>

// What one group changed, and the revision after that.
pub data Report { changes: Changes, revision: Int }

pub type State {
  pub readonly switcher: Switcher,
  pub readonly revision: Int = 0,  // how many groups have changed something
  history: History = History {},
}
  // **Revisions.** The revision goes up by one when any connection changes, and only then.
  claim every method {
    @revision == old @revision + if has_same_connections(self, old self) { 0 } else { 1 }
  }

spec fn has_same_connections(a: State, b: State) -> Bool {
  every output: Text {
    a.switcher.matrix.crosspoints.get(output) == b.switcher.matrix.crosspoints.get(output)
  }
}

fn State.visit_tables(edit self, edit visitor: Visitor) { @history.reports.visit(edit visitor) }

pub fn new(plant: Plant) -> SharedState<State> {
  shared_state.new(State { switcher: Switcher(plant) }, State.visit_tables)
}

pub fn State.switch(edit self, edit tx: Tx, group: Group) -> Frozen<Report> {
  claim if fails { identical(self, old self) }
  claim if succeeds { delivers(old @switcher.plant, @switcher.matrix, group) }
  claim leaves_others_alone(old @switcher.matrix, @switcher.matrix, group)
  claim if succeeds {
    result.revision == @revision
      and result.changes == @switcher.matrix.changes_since(old @switcher.matrix)
  }

  // Each new revision goes into the history once, with its changes.
  claim History.add.calls.size == @revision - old @revision
  claim if succeeds and @revision != old @revision {
    any History.add(_, added) returned _ { added == result }
  }

  changes = @switcher.switch(group)
  if changes.is_empty() { return Frozen.of(Report { changes, revision: @revision }) }

  @revision += 1
  report = Frozen.of(Report { changes, revision: @revision })
  @history.add(report)
  tx.wake_all(revision_added)
  report
}

// Returns none if that revision is too old to have been kept.
pub fn State.report_of(self, revision: Int) -> Frozen<Report>? {
  claim if result is some(report) { report.revision == revision }

  report = try @history.reports.get(@history.reports.size() - 1 - (@revision - revision))

  // A Queue has no claims about its order, so this is checked and not proved.
  if report.revision != revision { panic("the history is out of order") }
  report
}

// The latest reports, oldest first. Each watching panel keeps its own place among them, so a slow
// one costs the others nothing.
type History { reports: Queue<Frozen<Report>> = Queue(), room: Int = max_backlog }

fn History.add(edit self, report: Frozen<Report>) {
  @reports.push_back(report)
  @room -= report.changes.size()
  while @room < 0 and @reports.pop_front() is some(oldest) { @room += oldest.changes.size() }
}
