// The data folder. One file has the routes, the revision and the links that are out of service, and
// each scene has its own, so a change replaces or removes exactly one file, by a rename.
import bytes { Bytes }
import codec
import crc
import error
import file_details
import io
import ./matrix { Crosspoint, Matrix, Route }
import ./plant { Name }
import ./scenes { Scene }
import ./state { Update }

// It has more than routes, but folders already use the name.
const switcher_file = "switcher.routes"
const draft_file = "switcher.draft"  // This is never read.

// The name is in hex because some disks ignore case.
fn scene_file(name: Str) -> Text { "{codec.hex(name)}.scene" }

fn scene_in(file: Str) -> Name? {
  decoded = try codec.from_hex(try file.strip_suffix(".scene"))
  name = try Name.of(try decoded.utf8())
  if scene_file(name) == file { name } else { none }  // Hex in capitals isn't the server's.
}

// Routes share most of their connections, so each is saved once, and the routes are traced again.
data SavedSwitcher {
  revision: Int,
  screens: List<Text>,
  connections: List<Crosspoint>,
  disabled: List<Text> = [],  // Older folders don't have this.
}

data SavedScene { members: List<(Text, Text?)> }

SavedSwitcher is Bytes { is_saved = true }
SavedScene is Bytes { is_saved = true }

pub data Contents { matrix: Matrix, disabled: Set<Text>, revision: Int, scenes: Map<Text, Scene> }

// Tells one version of a file from another, without reading all of it.
pub data Fingerprint { size: Int, checksum: u32? }

// The files that the folder should have, as this server last read or wrote them.
pub type FileList { fingerprints: Map<Text, Fingerprint> = Map() }

pub shared port KnownFiles = FileList { all, set }

pub fn FileList.new() -> FileList { FileList {} }

fn FileList.all(self) -> Map<Text, Fingerprint> { @fingerprints }

fn FileList.set(edit self, file: Str, fingerprint: Fingerprint?) {
  if fingerprint is some(it) { @fingerprints[file] = it } else { @fingerprints.swap_remove(file) }
}

// No other server can open the folder while this value lasts. But the lock stays with the folder if
// that's moved, and keeps nobody from changing its files.
pub type Folder { path: Path, lock: io.Lock }

pub fn Folder.open(path: Path) -> Folder {
  io.make_folders(path)
  lock = io.lock("{path}/", 0s) catch io.Error { reason: :busy, .. } {
    fail error.other("another server is using {path}")
  }

  // The last run may have been killed between a rename and its sync.
  io.sync(path)
  Folder { path, lock }
}

// ## Reading

// Returns none if nothing has ever been saved here.
pub fn Folder.load(self) -> Contents? {
  files = io.list_names(@path)
  var scenes = Map<Text, Scene>()
  for name in files.filter_map(scene_in) {
    scenes[name] = Frozen.of(Map.of_pairs(@read<SavedScene>(scene_file(name)).members))
  }

  if scenes.is_empty() and not files.has(switcher_file) { return none }

  saved = @read<SavedSwitcher>(switcher_file)
  matrix = saved.trace() else fail @damaged(switcher_file)
  disabled = Set.of(saved.disabled)
  if not matrix.leaves_free(disabled) { fail @damaged(switcher_file) }
  Contents { matrix, disabled, revision: saved.revision, scenes }
}

fn Folder.read<T: Bytes<bytes.Anywhere> + Owned>(self, file: Str) -> T {
  sealed = io.read("{@path}/{file}")
  KnownFiles.set(file, fingerprint_of(sealed))
  body = unseal(sealed) else fail @damaged(file)
  bytes.try_decode<T>(body) else fail @damaged(file)
}

fn Folder.damaged(self, file: Str) -> error.Error { error.other("{file} in {@path} is damaged") }

// Follows the connections back from each screen to its source.
fn SavedSwitcher.trace(self) -> Matrix? {
  by_output = Map.of(@connections, point => (point.output, Frozen.of(point)))
  var routes = Map<Text, Route>()
  for screen in @screens {
    var step = try by_output.get(screen)
    var route: Route = [step]
    while step.input != step.source {
      if route.size == by_output.size { return none }  // The connections form a loop.
      step = try by_output.get(step.input)
      route.push(step)
    }

    route.reverse()
    routes[screen] = route
  }

  Matrix.of(routes)
}

// A file begins with a checksum of the rest.
fn seal(body: [u8]) -> List<u8> { concat([crc.crc32(0, body).be_bytes(), body]) }

fn unseal(sealed: [u8]) -> [u8]? {
  checksum = try sealed.be32(0)
  if checksum == crc.crc32(0, sealed[4..]) { sealed[4..] } else { none }
}

fn fingerprint_of(sealed: [u8]) -> Fingerprint {
  Fingerprint { size: sealed.size, checksum: sealed.be32(0) }
}

// ## Noticing a swap

// Fails unless a start would find just the files that this server knows of. One that's about to be
// replaced or removed doesn't matter, and may be in doubt from an earlier try.
pub fn Folder.check(self, except: Str? = none) {
  @check_lock()
  known = KnownFiles.all()
  for file in io.list_names(@path) {
    is_loaded = file == switcher_file or scene_in(file) is not none
    if is_loaded and file != except and not known.has(file) {
      fail @changed("it has {file}, which this server didn't put there")
    }
  }

  for file, expected in known {
    if file == except { continue }
    opened = io.open("{@path}/{file}")
    found = Fingerprint { size: opened.size(), checksum: opened.read_exact(0, 4)?.be32(0) }
    if found != expected {
      fail @changed("its {file} isn't the one that this server saved")
    }
  }
}

fn Folder.check_lock(self) {
  locked = file_details.metadata_of(@lock.file)
  if file_details.metadata(@path, follow: true) is some(there) and there.is_same_file(locked) {
    return
  }

  fail @changed("it has been moved or replaced")
}

fn Folder.changed(self, how: Str) -> io.Error {
  io.Error { path: "{@path} ({how})", reason: :changed }
}

// ## Writing

// When this returns, the update would survive a power cut. If it fails with `may_be_partly_done`, a
// restart may or may not find the update, and otherwise it won't.
pub fn Folder.write(self, update: Update) {
  match update {
    :switcher(switcher, revision) => {
      (screens, connections) = (switcher.matrix.routes.keys(), switcher.matrix.crosspoints.values())
      disabled = switcher.disabled.keys()
      @replace(switcher_file, bytes.encode(SavedSwitcher {
        revision,
        screens,
        connections,
        disabled,
      }))
    }
    :scene(name, some(scene)) => {
      members = scene.map((destination, source) => (destination, source))
      @replace(scene_file(name), bytes.encode(SavedScene { members }))
    }
    :scene(name, none) => @remove(scene_file(name))
  }
}

// The file may be missing, if a save that never got that far is being undone. The folder may not.
fn Folder.remove(self, file: Str) {
  @check(except: file)
  io.sync(@path)  // This also finds a failing disk while the file can still be left as it was.
  if io.list_names(@path).has(file) { @rename(file, draft_file) }
  KnownFiles.set(file, none)
}

// io.save does much the same, but can't say whether a sync failed before or after its rename.
fn Folder.replace(self, file: Str, body: [u8]) {
  @check(except: file)
  sealed = seal(body)
  io.remove("{@path}/{draft_file}", durable: false)
  draft = io.create_new("{@path}/{draft_file}", replacing: "{@path}/{file}")
  draft.add(sealed)
  draft.sync()
  draft.close()
  @rename(draft_file, file)
  KnownFiles.set(file, fingerprint_of(sealed))
}

fn Folder.rename(self, from: Str, to: Str) {
  @check_lock()  // The sync before this may have taken long.
  io.rename("{@path}/{from}", "{@path}/{to}", durable: false) catch e {
    fail io.Error { ..e, may_be_partly_done: e.reason is :other | :busy }
  }

  io.sync(@path) catch e { fail io.Error { ..e, may_be_partly_done: true } }
}
