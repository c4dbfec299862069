// The state that all panels share. A change runs on a draft, so if it fails or panics, the state
// stays as it was and the other panels carry on.
import shared_state { SharedState }
import ./matrix { Changes }
import ./plant { Plant }
import ./routing { Group }
import ./switcher { Switcher }

pub shared port Shared = SharedState<State>

pub type State {
  pub readonly switcher: Switcher,
  pub readonly revision: Int = 0,  // how many groups have changed something
}

pub fn new(plant: Plant) -> SharedState<State> {
  shared_state.new(State { switcher: Switcher(plant) })
}

// Returns what changed, and the revision after that.
pub fn State.switch(edit self, group: Group) -> (Changes, Int) {
  changes = @switcher.switch(group)
  if not changes.is_empty() { @revision += 1 }
  (changes, @revision)
}
