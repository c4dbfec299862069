// Tries the built server on the largest plants, with the longest line, many panels and 256 scenes.
// It runs in an empty folder, with the program's path in PROGRAM and a free port in PORT.
import exec
import io
import json
import net
import settings
import tasks
import /src/plant { Description, Destination, Name, Source, TieLine }

const frame_count = 64
const screen_count = 4_096 - 2 * frame_count
const most_tie_lines = 4_096 - 2
const max_line_size = 270_336

fn name(kind: Str, number: Int) -> Name { "{kind}{number.zero_pad(32 - kind.size)}" }

// A ring of frames, each with a camera, a share of the screens and one tie line to the next.
fn ring() -> Description {
  frames = List.filled_by(frame_count, n => name("frame", n))
  formats = List.filled_by(16, n => name("format", n))
  sources = List.filled_by(frame_count, n => {
    Source { name: name("cam", n), frame: frames[n], format: formats[n % 16] }
  })

  destinations = List.filled_by(screen_count, n => {
    Destination { name: name("screen", n), frame: frames[n % frame_count], accepts: formats }
  })

  tie_lines = List.filled_by(frame_count, n => {
    to = frames[(n + 1) % frame_count]
    TieLine { name: name("tie", n), from: frames[n], to, accepts: formats }
  })

  Description { frames, formats, sources, destinations, tie_lines }
}

fn take_everywhere(camera_for: fn(Int) -> Int) -> Text {
  members = List.filled_by(screen_count, n => "{name("screen", n)}={name("cam", camera_for(n))}")
  "TAKE {members.join(" ")}"
}

// Reads until what has arrived ends with `ending`, and returns how many lines that was.
fn read_through(panel: net.Conn, ending: Str) -> Int {
  var received = List<u8>()
  while not received.ends_with(ending) {
    received.extend(tasks.limit_waits(60s, () => panel.next()) else {
      Log.line("expected {ending}, after {received.last_items(200).utf8_lossy()}")
      panic("a reply is missing or wrong")
    })
  }

  received.count(byte => byte == '\n')
}

fn check(panel: net.Conn, request: Str, line_count: Int, last_line: Str) {
  panel.add("{request}\n".bytes)
  if read_through(panel, "{last_line}\n") != line_count { panic("a reply has the wrong length") }
}

fn try_largest_requests(port: net.Port) {
  panel = net.connect("127.0.0.1", port)
  outputs_in_use = screen_count + frame_count - 1
  check(panel, "LIST", frame_count + 4_096 + 1, "OK 0")
  check(panel, take_everywhere(_ => 0).pad_end(max_line_size), outputs_in_use + 1, "OK 1")
  check(panel, "STATUS", outputs_in_use + 1, "OK 1")
  check(panel, "PATH {name("screen", 63)}", frame_count + 1, "OK 1")
  check(panel, "TAKE {name("screen", 9)}={name("cam", 1)}", 1, "ERR busy {name("screen", 9)}")
  check(panel, take_everywhere(n => 1 + n / 64 % 2), 1, "ERR overbooked {name("tie", 63)}")

  // Each frame shows the camera of the one before it, which takes every tie line. Nothing changes
  // for the second frame's screens and the line to them.
  changed = screen_count + frame_count - (screen_count / frame_count + 1)
  check(panel, take_everywhere(n => (n + 63) % frame_count), changed + 1, "OK 2")
  check(panel, "WATCH", screen_count + frame_count + 1, "OK 2")
  check(panel, "STATUS".pad_end(max_line_size + 1), 1, "BYE too-long")
}

fn try_many_panels(port: net.Port) {
  panels = List.filled_by(100, _ => net.connect("127.0.0.1", port))
  for panel in panels {
    check(panel, "WATCH", screen_count + frame_count + 1, "OK 2")
  }

  for n, panel in panels { panel.add("TAKE {name("screen", n)}=-\n".bytes) }

  // Each hears 100 reports and its own reply, all of two lines.
  for panel in panels {
    var line_count = 0
    while line_count < 202 { line_count += read_through(panel, "\n") }
    if line_count != 202 { panic("a panel heard too much") }
    check(panel, "PATH {name("screen", 0)}", 1, "OK 102")
  }
}

// Lights every screen over the longest routes, and saves that as 256 scenes.
fn fill_with_scenes(port: net.Port) {
  panel = net.connect("127.0.0.1", port)
  longest = take_everywhere(_ => 0).replace("TAKE", "SAVE {name("scene", 0)}")
  check(panel, longest, 1, "OK 0")
  check(panel, "RECALL {name("scene", 0)}", screen_count + frame_count, "OK 1")
  for n in 1..256 { check(panel, "SAVE {name("scene", n)}", 1, "OK 1") }
}

// The median time of 21 one-screen TAKEs, from revision 1.
fn typical_take(port: net.Port) -> Duration {
  panel = net.connect("127.0.0.1", port)
  times = List.filled_by(21, n => {
    began = Clock.monotonic()
    check(panel, "TAKE {name("screen", n)}=-", 2, "OK {n + 2}")
    Clock.monotonic() - began
  })

  times.sorted()[10]
}

fn try_restored_scenes(port: net.Port) {
  panel = net.connect("127.0.0.1", port)
  check(panel, "SCENES", 256 + 1, "OK 22")
  check(panel, "SCENE {name("scene", 255)}", screen_count + 1, "OK 22")
  check(panel, "RECALL {name("scene", 255)}", 21 + 1, "OK 23")
  check(panel, "FORGET {name("scene", 255)}", 1, "OK 23")
}

// The same ring, with one camera, one screen on the last frame, and as many tie lines as can be.
fn ring_of_lines() -> Description {
  plant = ring()
  tie_lines = List.filled_by(most_tie_lines, n => {
    TieLine { ..plant.tie_lines[n % frame_count], name: name("tie", n) }
  })

  Description {
    ..plant,
    sources: [plant.sources[0]],
    destinations: [plant.destinations[63]],
    tie_lines,
  }
}

fn disable_every_line(port: net.Port) {
  panel = net.connect("127.0.0.1", port)
  for n in 0..most_tie_lines { check(panel, "DISABLE {name("tie", n)}", 1, "OK 0") }
}

fn enable_one_path(port: net.Port) {
  panel = net.connect("127.0.0.1", port)
  check(panel, "DISABLED", most_tie_lines + 1, "OK 0")
  request = "TAKE {name("screen", 63)}={name("cam", 0)}"
  for n in 0..63 {
    check(panel, request, 1, "ERR no-path {name("screen", 63)}")
    check(panel, "ENABLE {name("tie", n)}", 1, "OK 0")
  }

  check(panel, request, frame_count + 1, "OK 1")
}

// Returns how long the server took to start.
fn with_server<E>(port: net.Port, options: [Str], work: fn() fails E) -> ignorable Duration {
  program = Env.get("PROGRAM") else panic("PROGRAM isn't set")
  var arguments: List<Text> = ["--listen", "127.0.0.1:{port}", "--plant", "plant.json"]
  for option in options { arguments.push(option) }
  command = exec.any_program(program, arguments)

  began = Clock.monotonic()
  :started(server) = exec.start(command, exec.Start { output: :pipe, error: :inherit })
    else panic("the server didn't start")
  if Exec.stream(server, :output)?.next() is none { panic("the server didn't start") }
  startup = Clock.monotonic() - began

  work()
  if exec.stop(server, :term, 10s) is not :exited(0) { panic("the server didn't stop cleanly") }
  startup
}

fn main() {
  port = settings.port("PORT") else panic("PORT isn't set")
  io.save("plant.json", json.encode(ring()))
  with_server(port, [], () => {
    try_largest_requests(port)
    try_many_panels(port)
  })

  var takes = List<Duration>()
  for options in ["", "--data data"] {
    with_server(port, options.words().list(), () => {
      fill_with_scenes(port)
      takes.push(typical_take(port))
    })
  }

  startup = with_server(port, ["--data", "data"], () => try_restored_scenes(port))
  Log.line("starting took {startup}, and a TAKE {takes[0]}, or {takes[1]} with saving")
  if startup >= 5s { panic("starting took too long") }
  if takes[1] - takes[0] >= 50ms { panic("saving adds too much to a TAKE") }

  io.save("plant.json", json.encode(ring_of_lines()))
  with_server(port, [], () => {
    disable_every_line(port)
    enable_one_path(port)
  })
}
