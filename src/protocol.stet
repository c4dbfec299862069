// The text that panels send and receive. README.md describes it.
import ./matrix { Changes, Crosspoint }
import ./plant { Name, Plant }
import ./refusal { Refusal }
import ./routing { Group }
import ./scenes { Choice }
import ./state { Change, Report }

pub type Command =
  | change(Change)
  | status
  | watch
  | path(destination: Text)
  | list
  | scenes
  | scene(name: Text)
  | disabled

pub type BadLine = unknown_command | bad_arguments | named_twice(destination: Text)

pub fn parse(line: [u8]) -> Command {
  text = line.utf8_lossy()
  words = text.words().list()
  verb = words.first() else fail BadLine.unknown_command
  arguments = words[1..]
  match verb {
    "TAKE" => :change(parse_take(arguments))
    "SAVE" => :change(parse_save(arguments))
    "RECALL" => :change(:recall_scene(one_name(arguments)))
    "FORGET" => :change(:forget_scene(one_name(arguments)))
    "SCENES" => no_arguments(arguments, :scenes)
    "SCENE" => :scene(one_name(arguments))
    "DISABLE" => :change(:disable(one_name(arguments)))
    "ENABLE" => :change(:enable(one_name(arguments)))
    "DISABLED" => no_arguments(arguments, :disabled)
    "STATUS" => no_arguments(arguments, :status)
    "WATCH" => no_arguments(arguments, :watch)
    "PATH" => :path(one_name(arguments))
    "LIST" => no_arguments(arguments, :list)
    else => fail BadLine.unknown_command
  }
}

fn no_arguments(arguments: [Str], take command: Command) -> Command {
  if not arguments.is_empty() { fail BadLine.bad_arguments }
  command
}

fn one_name(arguments: [Str]) -> Text {
  [name] = arguments else fail BadLine.bad_arguments
  parse_name(name)
}

fn parse_take(arguments: [Str]) -> Change {
  if arguments.is_empty() { fail BadLine.bad_arguments }
  :switch(parse_members<Text?>(arguments, if_bare: none, source => source))
}

fn parse_save(arguments: [Str]) -> Change {
  name = parse_name(arguments.first() else fail BadLine.bad_arguments)
  choices = parse_members<Choice>(arguments[1..], if_bare: :as_now, source => :given(source))
  :store_scene(name, choices)
}

// Reads a TAKE's or a SAVE's members, and fails at the first mistake from the left. A destination
// with no `=source` asks for `if_bare`, and is a mistake if that's none.
fn parse_members<T: Copy + Owned>(
  members: [Str],
  if_bare: T?,
  if_given: fn(take Text?) -> T,
) -> Map<Text, T> {
  var asked = Map<Text, T>()
  for member in members {
    (left, right) = member.cut('=')
    destination = parse_name(left)
    match (right, if_bare) {
      (none, none) => fail BadLine.bad_arguments
      _ if asked.has(destination) => fail BadLine.named_twice(destination)
      (some(source), _) => asked[destination] = if_given(parse_source(source))
      (none, some(bare)) => asked[destination] = bare
    }
  }

  asked
}

fn parse_source(word: Str) -> Text? {
  if word == "-" { none } else { parse_name(word) }
}

fn parse_name(word: Str) -> Text { Name.of(word) else fail BadLine.bad_arguments }

// ## Replies

pub fn complaint_line(bad_line: BadLine) -> Text {
  match bad_line {
    :unknown_command => "ERR unknown-command\n"
    :bad_arguments => "ERR bad-arguments\n"
    :named_twice(destination) => "ERR named-twice {destination}\n"
  }
}

pub fn refusal_line(refusal: Refusal) -> Text {
  match refusal {
    :unknown_destination(name) => "ERR unknown-destination {name}\n"
    :unknown_source(name) => "ERR unknown-source {name}\n"
    :no_path(destination) => "ERR no-path {destination}\n"
    :busy(destination) => "ERR busy {destination}\n"
    :overbooked(links) => "ERR overbooked {links.join(" ")}\n"
    :too_complex => "ERR too-complex\n"
    :unknown_scene(name) => "ERR unknown-scene {name}\n"
    :too_many_scenes => "ERR too-many-scenes\n"
    :unknown_link(name) => "ERR unknown-link {name}\n"
    :in_use(link) => "ERR in-use {link}\n"
    :not_saved => "ERR not-saved\n"
  }
}

pub fn connection_lines(crosspoints: [Crosspoint]) -> Text {
  var lines = ""
  for Crosspoint { frame, output, input, source, format } in crosspoints {
    lines.add("CONNECTED {frame} {output} {input} {source} {format}\n")
  }

  lines
}

pub fn change_lines(changes: Changes) -> Text {
  var lines = connection_lines(changes.connected)
  for freed in changes.disconnected { lines.add("DISCONNECTED {freed.frame} {freed.output}\n") }

  lines
}

// A star marks each line of a report, so that a panel can tell it from a reply.
pub fn report_lines(report: Report) -> Text {
  lines = "{change_lines(report.changes)}REVISION {report.revision}"
  lines.lines().map(line => "* {line}\n").join("")
}

pub fn scene_lines(names: [Text]) -> Text { names.sorted().map(name => "SCENE {name}\n").join("") }

pub fn member_lines(members: Group) -> Text {
  members.map((destination, source) => "MEMBER {destination} {source else "-"}\n").join("")
}

pub fn disabled_lines(links: [Text]) -> Text {
  links.sorted().map(link => "DISABLED {link}\n").join("")
}

pub fn plant_lines(plant: Plant) -> Text {
  var lines = ""
  for frame in plant.frames { lines.add("FRAME {frame}\n") }
  for name, source in plant.sources { lines.add("SOURCE {source.frame} {name} {source.format}\n") }

  for name, destination in plant.destinations {
    lines.add("DESTINATION {destination.frame} {name} {destination.accepts.join(",")}\n")
  }

  for name, link in plant.links {
    intake = "{link.frame} {name} {link.accepts.join(",")}"
    lines.add(match link.kind {
      :tie_line(to) => "TIE {intake} {to}\n"
      :converter(produces) => "CONVERTER {intake} {produces}\n"
    })
  }

  lines
}
