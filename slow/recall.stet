// Lights a ring of frames one screen at a time, saves that, makes it dark and recalls it. It prints
// the rates and waits that README.md gives, and takes about 15 minutes.
//
// Run it in an empty folder, with the built server's path in PROGRAM and a free port in PORT.
import exec
import io
import json
import net
import random
import settings
import tasks
import /src/plant { Converter, Description, Destination, Name, Source, TieLine }

// Each frame has a source, three converters, ten screens, and a line to each of the next six.
fn ring(size: Int) -> Description {
  frames = List.filled_by(size, n => Name("f{n}"))
  formats = List.filled_by(3, n => Name("m{n}"))
  sources =
    List.filled_by(size, n => Source { name: "s{n}", frame: frames[n], format: formats[n % 3] })
  destinations = List.filled_by(10 * size, n => {
    Destination { name: "d{n}", frame: frames[n % size], accepts: [formats[n % 3]] }
  })

  tie_lines = List.filled_by(6 * size, n => {
    to = frames[(n / 6 + n % 6 + 1) % size]
    TieLine { name: "t{n}", from: frames[n / 6], to, accepts: formats }
  })

  converters = List.filled_by(3 * size, n => {
    (accepted, produces) = (formats[n % 3], formats[(n + 1) % 3])
    Converter { name: "c{n}", frame: frames[n / 3], accepts: [accepted], produces }
  })

  Description { frames, formats, sources, destinations, tie_lines, converters }
}

// Returns the reply, or none if it's an ERR.
fn ask(panel: net.Conn, request: Str) -> ignorable Text? {
  panel.add("{request}\n".bytes)
  var reply = ""
  loop {
    part = tasks.limit_waits(60s, () => panel.next()) else panic("a reply is missing")
    reply.add(part.utf8_lossy())
    if not reply.ends_with("\n") { continue }
    if reply.starts_with("ERR ") { return none }
    if reply.starts_with("OK ") or reply.contains("\nOK ") { return reply }
  }
}

fn what_screens_show(panel: net.Conn) -> Text {
  ask(panel, "SAVE now")
  reply = ask(panel, "SCENE now") else panic("the scene is missing")
  reply.lines().filter(line => line.starts_with("MEMBER")).join("\n")
}

// Returns how long the RECALL took, and whether it got OK.
fn try_scene(panel: net.Conn, size: Int, is_shuffled: Bool, seed: Int) -> (Duration, Bool) {
  var rng = random.new(seed), screens = List.filled_by(10 * size, n => "d{n}")
  darken = "TAKE {screens.map(screen => "{screen}=-").join(" ")}"
  if is_shuffled { rng.shuffle(edit screens) }

  ask(panel, darken)
  for screen in screens {
    for _ in 0..3 {
      if ask(panel, "TAKE {screen}=s{rng.below(size)}") is not none { break }
    }
  }

  ask(panel, "SAVE all")
  shown = what_screens_show(panel)
  ask(panel, darken)

  began = Clock.monotonic()
  is_made = ask(panel, "RECALL all") is not none
  wait = Clock.monotonic() - began
  if is_made and what_screens_show(panel) != shown { panic("a screen has the wrong picture") }
  (wait, is_made)
}

fn try_scenes(port: net.Port, size: Int, is_shuffled: Bool, count: Int) {
  panel = net.connect("127.0.0.1", port)
  outcomes = List.filled_by(count, seed => try_scene(panel, size, is_shuffled, seed))
  refused = outcomes.count(((_, is_made)) => not is_made)
  waits = outcomes.map(((wait, _)) => wait).sorted()

  order = if is_shuffled { "shuffled" } else { "in order" }
  Console.print("{size} frames, {order}: {refused} of {count} refused")
  Console.print("  the median wait was {waits[count / 2]}, and the longest {waits[count - 1]}")
  if refused > 0 and not is_shuffled { panic("a scene was refused that can be made singly") }
}

fn main() {
  port = settings.port("PORT") else panic("PORT isn't set")
  program = Env.get("PROGRAM") else panic("PROGRAM isn't set")
  for size in [17, 31] {
    io.save("plant.json", json.encode(ring(size)))
    command = exec.any_program(program, ["--listen", "127.0.0.1:{port}", "--plant", "plant.json"])
    :started(server) =
      exec.start(command, exec.Start { output: :pipe }) else panic("the server didn't start")
    if Exec.stream(server, :output)?.next() is none { panic("the server didn't start") }

    try_scenes(port, size, is_shuffled: false, count: 40)
    try_scenes(port, size, is_shuffled: true, count: 200)
    if exec.stop(server, :term, 10s) is not :exited(0) { panic("the server didn't stop cleanly") }
  }
}
