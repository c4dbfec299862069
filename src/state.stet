// The state that all panels share. A change runs on a draft, so if it fails or panics, the state
// stays as it was and the other panels carry on.
import shared_state { Queue, SharedState, Tx, Visitor }
import tasks
import ./matrix { Changes }
import ./plant { Plant }
import ./refusal { Refusal }
import ./routing { Group }
import ./scenes { Choices, Scene, max_scenes }
import ./switcher { Switcher, changes_only, delivers, leaves_others_alone }

// How many changed connections a watching panel may fall behind by.
const max_backlog = 50_000

pub const revision_added = tasks.Notify.new()

pub shared port Shared = SharedState<State>

// What one group changed, and the revision after that.
pub data Report { changes: Changes, revision: Int }

// What a panel may ask to change. SAVE is `store_scene`, since in the code, to save is to write any
// change to the data folder.
pub type Change =
  | switch(Group)
  | recall_scene(name: Text)
  | store_scene(name: Text, choices: Choices)
  | forget_scene(name: Text)
  | disable(link: Text)
  | enable(link: Text)

// A change that has been worked out, as the new value of one part of the state.
pub type Update = switcher(switcher: Switcher, revision: Int) | scene(name: Text, members: Scene?)

pub type State {
  pub readonly switcher: Switcher,
  pub readonly revision: Int = 0,  // how many times the connections have changed
  pub readonly scenes: Frozen<Map<Text, Scene>> = Frozen.of(Map<Text, Scene>()),
  pub readonly undo: Update? = none,  // takes back an update that may be saved, but isn't applied
  history: History = History {},
}
  // **Revisions.** The revision goes up by one when any connection changes, and only then.
  claim every method {
    @revision == old @revision + if has_same_connections(@switcher, old @switcher) { 0 } else { 1 }
  }

spec fn has_same_connections(a: Switcher, b: Switcher) -> Bool {
  every output: Text {
    a.matrix.crosspoints.get(output) == b.matrix.crosspoints.get(output)
  }
}

fn State.visit_tables(edit self, edit visitor: Visitor) { @history.reports.visit(edit visitor) }

pub fn State.new(
  take switcher: Switcher,
  revision: Int = 0,
  take scenes: Map<Text, Scene> = Map(),
) -> State {
  State { switcher, revision, scenes: Frozen.of(scenes) }
}

pub fn share(take state: State) -> SharedState<State> {
  shared_state.new(state, State.visit_tables)
}

pub fn State.scene(self, name: Str) -> Scene {
  @scenes.get(name) else fail Refusal.unknown_scene(name)
}

// Works a change out, or refuses it. Nothing changes until the update is applied.
pub fn State.prepare(self, change: Change) -> Update {
  // **RECALL is TAKE.** Each hands its members, in order, to one function, which decides.
  spec group = members_asked(self, change)
  claim before State.prepare_switch(_, asked) {
    group is some(members) and identical(asked, members)
  }

  claim if group is not none {
    if succeeds {
      last State.prepare_switch returned update and identical(result, update)
    } else {
      State.prepare_switch failed _
    }
  }

  // SAVE and FORGET update only the scene that they name.
  claim if succeeds and change is :store_scene(name, _) | :forget_scene(name) {
    result is :scene(updated, members)
      and updated == name
      and (members is none) == (change is :forget_scene(_))
  }

  // DISABLE and ENABLE update only the link that they name.
  claim if succeeds and change is :disable(link) | :enable(link) {
    result is :switcher(after, revision)
      and revision == @revision
      and after.disabled.has(link) == (change is :disable(_))
      and changes_only(link, @switcher, after)
  }

  match change {
    :switch(group) => @prepare_switch(group)
    :recall_scene(name) => @prepare_switch(@scene(name))
    :store_scene(name, choices) => {
      scene = scenes.capture(@switcher, choices)
      if @scenes.size >= max_scenes and not @scenes.has(name) { fail Refusal.too_many_scenes }
      :scene(name, scene)
    }
    :forget_scene(name) => {
      if not @scenes.has(name) { fail Refusal.unknown_scene(name) }
      :scene(name, none)
    }
    :disable(link) => {
      var after = @switcher
      after.disable(link)
      :switcher(after, @revision)
    }
    :enable(link) => {
      var after = @switcher
      after.enable(link)
      :switcher(after, @revision)
    }
  }
}

spec fn members_asked(state: State, change: Change) -> Group? {
  match change {
    :switch(group) => group
    :recall_scene(name) => (try state.scenes.get(name)).value
    :store_scene(_, _) | :forget_scene(_) | :disable(_) | :enable(_) => none
  }
}

fn State.prepare_switch(self, group: Group) -> Update {
  claim if succeeds {
    result is :switcher(after, revision)
      and revision == @revision + (if has_same_connections(after, @switcher) { 0 } else { 1 })
      and delivers(@switcher.plant, after.matrix, group)
      and leaves_others_alone(@switcher.matrix, after.matrix, group)
      and identical(after.disabled, @switcher.disabled)
  }

  var after = @switcher
  changes = after.switch(group)
  :switcher(after, if changes.is_empty() { @revision } else { @revision + 1 })
}

pub fn State.needs_saving(self, update: Update) -> Bool {
  claim if not result {
    update is :switcher(kept, same) and same == @revision and kept.disabled == @switcher.disabled
  }

  :switcher(after, revision) = update else return true
  revision != @revision or after.disabled != @switcher.disabled
}

pub fn State.begin_saving(edit self, update: Update) {
  @undo = match update {
    :switcher(_, _) => Update.switcher(@switcher, @revision)
    :scene(name, _) => Update.scene(name, @scenes.get(name))
  }
}

pub fn State.end_saving(edit self) { @undo = none }

// The update has to have been prepared from the state as it is now.
pub fn State.apply(edit self, edit tx: Tx, update: Update) -> Frozen<Report> {
  claim if update is :switcher(after, _) {
    identical(@switcher, after) and identical(@scenes, old @scenes)
  }

  // **Scenes switch nothing,** and no other scene changes.
  claim if update is :scene(name, members) {
    identical(@switcher, old @switcher) and every other: Text {
      @scenes.get(other) == if other == name { members } else { (old @scenes).get(other) }
    }
  }

  claim result.revision == @revision
    and result.changes == @switcher.matrix.changes_since(old @switcher.matrix)

  // Each new revision goes into the history once, with its changes.
  claim History.add.calls.size == @revision - old @revision
  claim if @revision != old @revision {
    any History.add(_, added) returned _ { added == result }
  }

  @end_saving()
  before = @switcher.matrix
  match update {
    :switcher(after, _) => @switcher = after
    :scene(name, some(scene)) => @scenes.edit_value(all => { all[name] = scene })
    :scene(name, none) => @scenes.edit_value(all => { _ = all.swap_remove(name) })
  }

  changes = @switcher.matrix.changes_since(before)
  if changes.is_empty() { return Frozen.of(Report { changes, revision: @revision }) }

  @revision += 1
  report = Frozen.of(Report { changes, revision: @revision })
  @history.add(report)
  tx.wake_all(revision_added)
  report
}

// Returns none if that revision is too old to have been kept.
pub fn State.report_of(self, revision: Int) -> Frozen<Report>? {
  claim if result is some(report) { report.revision == revision }

  report = try @history.reports.get(@history.reports.size() - 1 - (@revision - revision))

  // A Queue has no claims about its order, so this is checked and not proved.
  if report.revision != revision { panic("the history is out of order") }
  report
}

// The latest reports, oldest first. Each watching panel keeps its own place among them, so a slow
// one costs the others nothing.
type History { reports: Queue<Frozen<Report>> = Queue(), room: Int = max_backlog }

fn History.add(edit self, report: Frozen<Report>) {
  @reports.push_back(report)
  @room -= report.changes.size()
  while @room < 0 and @reports.pop_front() is some(oldest) { @room += oldest.changes.size() }
}
