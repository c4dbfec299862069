// The data folder. One file has the routes, the revision and the links that are out of service, and
// each scene has its own, so a change replaces or removes exactly one file, by a rename.
import bytes { Bytes }
import codec
import crc
import error
import file_details
import io
import unix
import ./matrix { Crosspoint, Matrix, Route }
import ./plant { Name }
import ./scenes { Scene }
import ./state { Update }

// It has more than routes, but folders already use the name.
const switcher_file = "switcher.routes"
const draft_file = "switcher.draft"  // This is never read.

// The name is in hex because some disks ignore case.
fn scene_file(name: Str) -> Text { "{codec.hex(name)}.scene" }

fn scene_in(file: Str) -> Name? {
  decoded = try codec.from_hex(try file.strip_suffix(".scene"))
  name = try Name.of(try decoded.utf8())
  if scene_file(name) == file { name } else { none }  // Hex in capitals isn't the server's.
}

// Routes share most of their connections, so each is saved once, and the routes are traced again.
data SavedSwitcher {
  revision: Int,
  screens: List<Text>,
  connections: List<Crosspoint>,
  disabled: List<Text> = [],  // Older folders don't have this.
}

data SavedScene { members: List<(Text, Text?)> }

SavedSwitcher is Bytes { is_saved = true }
SavedScene is Bytes { is_saved = true }

pub data Contents { matrix: Matrix, disabled: Set<Text>, revision: Int, scenes: Map<Text, Scene> }

// Tells one version of a file from another, without reading all of it.
data Fingerprint { size: Int, checksum: u32? }

// All that the server knows of its data folder.
pub type Folder {
  path: Path,
  locked: unix.Metadata,  // tells the folder that was locked from another at this path
  files: Map<Text, Fingerprint> = Map(),  // the ones that it should hold, as last loaded or written
}

// No other server can open the folder while the lock lasts. But the lock stays with the folder if
// that's moved, and keeps nobody from changing its files.
pub fn Folder.open(path: Path) -> (Folder, io.Lock) {
  io.make_folders(path)
  lock = io.lock("{path}/", 0s) catch io.Error { reason: :busy, .. } {
    fail error.other("another server is using {path}")
  }

  // The last run may have been killed between a rename and its sync.
  io.sync(path)
  (Folder { path, locked: file_details.metadata_of(lock.file) }, lock)
}

// ## Reading

// Returns none if nothing has ever been saved here. The files that it reads become the ones that
// `check` expects.
pub fn Folder.load(edit self) -> Contents? {
  listed = io.list_names(@path)
  var scenes = Map<Text, Scene>()
  for name in listed.filter_map(scene_in) {
    scenes[name] = Frozen.of(Map.of_pairs(@load_file<SavedScene>(scene_file(name)).members))
  }

  if scenes.is_empty() and not listed.has(switcher_file) { return none }

  saved = @load_file<SavedSwitcher>(switcher_file)
  matrix = saved.trace() else fail @damaged(switcher_file)
  disabled = Set.of(saved.disabled)
  if not matrix.leaves_free(disabled) { fail @damaged(switcher_file) }
  Contents { matrix, disabled, revision: saved.revision, scenes }
}

// Reads a file, and adds it to those that the folder should hold.
fn Folder.load_file<T: Bytes<bytes.Anywhere> + Owned>(edit self, file: Str) -> T {
  sealed = io.read("{@path}/{file}")
  @files[file] = fingerprint_of(sealed)
  body = unseal(sealed) else fail @damaged(file)
  bytes.try_decode<T>(body) else fail @damaged(file)
}

fn Folder.damaged(self, file: Str) -> error.Error { error.other("{file} in {@path} is damaged") }

// Follows the connections back from each screen to its source.
fn SavedSwitcher.trace(self) -> Matrix? {
  by_output = Map.of(@connections, point => (point.output, Frozen.of(point)))
  var routes = Map<Text, Route>()
  for screen in @screens {
    var step = try by_output.get(screen)
    var route: Route = [step]
    while step.input != step.source {
      if route.size == by_output.size { return none }  // The connections form a loop.
      step = try by_output.get(step.input)
      route.push(step)
    }

    route.reverse()
    routes[screen] = route
  }

  Matrix.of(routes)
}

// A file begins with a checksum of the rest.
fn seal(body: [u8]) -> List<u8> { concat([crc.crc32(0, body).be_bytes(), body]) }

fn unseal(sealed: [u8]) -> [u8]? {
  checksum = try sealed.be32(0)
  if checksum == crc.crc32(0, sealed[4..]) { sealed[4..] } else { none }
}

fn fingerprint_of(sealed: [u8]) -> Fingerprint {
  Fingerprint { size: sealed.size, checksum: sealed.be32(0) }
}

// ## Noticing a swap

// Fails unless a start would find just the files that this server knows of. One that's about to be
// replaced or removed doesn't matter, and may be in doubt from an earlier try.
pub fn Folder.check(self, except: Str? = none) {
  @check_lock()
  for file in io.list_names(@path) {
    is_loaded = file == switcher_file or scene_in(file) is not none
    if is_loaded and file != except and not @files.has(file) {
      fail @changed("it has {file}, which this server didn't put there")
    }
  }

  for file, expected in @files {
    if file == except { continue }
    opened = io.open("{@path}/{file}")
    found = Fingerprint { size: opened.size(), checksum: opened.read_exact(0, 4)?.be32(0) }
    if found != expected {
      fail @changed("its {file} isn't the one that this server saved")
    }
  }
}

fn Folder.check_lock(self) {
  if file_details.metadata(@path, follow: true) is some(there) and there.is_same_file(@locked) {
    return
  }

  fail @changed("it has been moved or replaced")
}

fn Folder.changed(self, how: Str) -> io.Error {
  io.Error { path: "{@path} ({how})", reason: :changed }
}

// ## Writing

// When this returns, the update would survive a power cut. If it fails with `may_be_partly_done`, a
// restart may or may not find the update, and otherwise it won't. Any failure leaves `files` as it
// was.
pub fn Folder.write(edit self, update: Update) {
  match update {
    :switcher(switcher, revision) => {
      (screens, connections) = (switcher.matrix.routes.keys(), switcher.matrix.crosspoints.values())
      disabled = switcher.disabled.keys()
      @replace(switcher_file, bytes.encode(SavedSwitcher {
        revision,
        screens,
        connections,
        disabled,
      }))
    }
    :scene(name, some(scene)) => {
      members = scene.map((destination, source) => (destination, source))
      @replace(scene_file(name), bytes.encode(SavedScene { members }))
    }
    :scene(name, none) => @remove(scene_file(name))
  }
}

// The file may be missing, if a save that never got that far is being undone. The folder may not.
fn Folder.remove(edit self, file: Str) {
  @check(except: file)
  io.sync(@path)  // This also finds a failing disk while the file can still be left as it was.
  if io.list_names(@path).has(file) { @rename(file, draft_file) }
  @files.swap_remove(file)
}

// io.save does much the same, but can't say whether a sync failed before or after its rename.
fn Folder.replace(edit self, file: Str, body: [u8]) {
  @check(except: file)
  sealed = seal(body)
  io.remove("{@path}/{draft_file}", durable: false)
  draft = io.create_new("{@path}/{draft_file}", replacing: "{@path}/{file}")
  draft.add(sealed)
  draft.sync()
  draft.close()
  @rename(draft_file, file)
  @files[file] = fingerprint_of(sealed)
}

fn Folder.rename(self, from: Str, to: Str) {
  @check_lock()  // The sync before this may have taken long.
  io.rename("{@path}/{from}", "{@path}/{to}", durable: false) catch e {
    fail io.Error { ..e, may_be_partly_done: e.reason is :other | :busy }
  }

  io.sync(@path) catch e { fail io.Error { ..e, may_be_partly_done: true } }
}
