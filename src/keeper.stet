// Keeps the shared state and the data folder in step. Requests take turns, and a change reaches the
// state, where panels can learn of it, only once it's in the folder.
import io
import semaphore
import shared_state
import ./plant { Plant }
import ./refusal { Refusal }
import ./state { Change, Report, Shared, State, Update }
import ./storage { Folder }
import ./switcher { Switcher }

pub shared port Turns = semaphore.Semaphore

// The server's data folder, if it has one. A port can't wait for the disk, so the request whose
// turn it is works on a copy, and puts that back once it has written to the folder.
pub shared port Data = FolderSlot { has_folder, get, put }

// The lock can't be copied, so it stays here for as long as the server runs.
pub data FolderSlot { folder: Folder? = none, lock: io.Lock? = none }

pub fn FolderSlot.open(path: Path) -> FolderSlot {
  (folder, lock) = Folder.open(path)
  FolderSlot { folder, lock }
}

pub fn FolderSlot.has_folder(self) -> Bool { @folder is not none }

fn FolderSlot.get(self) -> Folder? {
  // The claims of `save` take none to mean that there's no folder.
  claim (result is none) == (@folder is none)

  @folder
}

fn FolderSlot.put(edit self, take folder: Folder) { @folder = folder }

// The folder may hold a change that the state doesn't, so a restart could contradict any answer.
pub data InDoubt {}

// The state to start from. All of it is in the folder by the time this returns.
pub fn restore(take plant: Plant, edit data: Folder?) -> State {
  edit folder = data else return State(Switcher(plant))
  saved = folder.load() else {
    idle = Switcher(plant)
    folder.write(:switcher(idle, 0))
    return State(idle)
  }

  switcher = Switcher.resume(plant, saved.matrix, saved.disabled)
  dropped = saved.matrix.routes.keys().filter(screen => not switcher.matrix.routes.has(screen))
  revision = if dropped.is_empty() { saved.revision } else { saved.revision + 1 }
  if revision != saved.revision or switcher.disabled.value != saved.disabled {
    folder.write(:switcher(switcher, revision))
  }

  for screen in dropped { io.print_error("dropped {screen}") }

  State(switcher, revision, saved.scenes)
}

pub fn make(change: Change) -> Frozen<Report> {
  // **Saved before it's told.**
  claim before State.apply(_, _, applied) {
    any save(saved) returned _ { identical(saved, applied) }
  }

  // What's applied is what was worked out for this change.
  claim before State.apply(_, _, applied) {
    any State.prepare(_, asked) returned prepared {
      identical(asked, change) and identical(prepared, applied)
    }
  }

  semaphore.with_permit(Turns, () => {
    if not settle() { fail Refusal.not_saved }
    update = shared_state.read(Shared, state => state.prepare(change))
    save(update)
    shared_state.change(Shared, (state, tx) => state.apply(edit tx, update))
  })
}

pub fn look<R: Owned>(describe: pure fn(State) -> R fails Refusal) -> R {
  semaphore.with_permit(Turns, () => {
    if not settle() { fail InDoubt {} }
    shared_state.read(Shared, describe)
  })
}

fn save(update: Update) {
  claim if succeeds and Data.get never returned none {
    (any State.needs_saving(_, asked) returned false { identical(asked, update) })
      or any Folder.write(_, written) returned _ { identical(written, update) }
  }

  // **The right folder.** Even a change with nothing to save has to pass the check.
  claim if succeeds and Data.get never returned none { Folder.check returned _ }

  folder = Data.get() else return
  write_if_needed(folder, update) catch e {
    Log.line("couldn't save a change: {e}")
    if not settle() { fail InDoubt {} }
    fail Refusal.not_saved
  }
}

// If this fails and the update may be in the folder anyway, the state is left with its `undo`.
fn write_if_needed(take folder: Folder, update: Update) {
  // With nothing to write, an OK would still say that the next start will have what was asked for.
  if not shared_state.read(Shared, state => state.needs_saving(update)) { return folder.check() }

  // This comes first, so that the next request takes the update back if this one is stopped.
  shared_state.change(Shared, (state, _) => state.begin_saving(update))
  write(folder, update) catch e {
    if not e.may_be_partly_done {
      shared_state.change(Shared, (state, _) => state.end_saving())
    }

    fail e
  }
}

fn write(take folder: Folder, update: Update) {
  folder.write(update)
  Data.put(folder)
}

// Takes back any update that may be in the folder but was never applied. Returns false if it can't.
fn settle() -> Bool {
  undo = shared_state.read(Shared, state => state.undo) else return true
  folder = Data.get() else panic("only saving leaves something to take back")
  write(folder, undo) catch e {
    Log.line("couldn't take back a change that may have been saved: {e}")
    return false
  }

  shared_state.change(Shared, (state, _) => state.end_saving())
  true
}
