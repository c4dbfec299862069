// The state that all panels share. A change runs on a draft, so if it fails or panics, the state
// stays as it was and the other panels carry on.
import shared_state { Queue, SharedState, Tx, Visitor }
import tasks
import ./matrix { Changes }
import ./plant { Plant }
import ./routing { Group }
import ./switcher { Switcher }

// How many changed connections a watching panel may fall behind by.
const max_backlog = 50_000

pub const revision_added = tasks.Notify.new()

pub shared port Shared = SharedState<State>

// Each watching panel keeps its own place in `history`, so a slow one costs the others nothing.
pub type State {
  pub readonly switcher: Switcher,
  pub readonly revision: Int = 0,             // how many groups have changed something
  history: Queue<Frozen<Changes>> = Queue(),  // what the latest revisions changed, oldest first
  history_room: Int = max_backlog,
}

fn State.visit_tables(edit self, edit visitor: Visitor) { @history.visit(edit visitor) }

pub fn new(plant: Plant) -> SharedState<State> {
  shared_state.new(State { switcher: Switcher(plant) }, State.visit_tables)
}

// Returns what changed, and the revision after that.
pub fn State.switch(edit self, edit tx: Tx, group: Group) -> (Frozen<Changes>, Int) {
  changes = Frozen.of(@switcher.switch(group))
  if not changes.is_empty() {
    @record(changes)
    tx.wake_all(revision_added)
  }

  (changes, @revision)
}

fn State.record(edit self, changes: Frozen<Changes>) {
  @revision += 1
  @history.push_back(changes)
  @history_room -= changes.size()
  while @history_room < 0 and @history.pop_front() is some(oldest) {
    @history_room += oldest.size()
  }
}

// Returns none if that revision is too old to have been kept.
pub fn State.changes_at(self, revision: Int) -> Frozen<Changes>? {
  @history.get(@history.size() - 1 - (@revision - revision))
}
