// The text that panels send and receive. README.md describes it.
import ./matrix { Changes, Crosspoint }
import ./plant { Name, Plant }
import ./refusal { Refusal }
import ./routing { Group }
import ./scenes { Choices }
import ./state { Change, Report }

pub type Command =
  | change(Change)
  | status
  | watch
  | path(destination: Text)
  | list
  | scenes
  | scene(name: Text)
  | disabled

pub type BadLine = unknown_command | bad_arguments | named_twice(destination: Text)

pub fn parse(line: [u8]) -> Command {
  text = line.utf8_lossy()
  words = text.words().list()
  match words {
    ["TAKE", _, ..] => :change(:switch(parse_group(words[1..])))
    ["SAVE", name, ..] => :change(:store_scene(parse_name(name), parse_choices(words[2..])))
    ["RECALL", name] => :change(:recall_scene(parse_name(name)))
    ["FORGET", name] => :change(:forget_scene(parse_name(name)))
    ["SCENES"] => :scenes
    ["SCENE", name] => :scene(parse_name(name))
    ["DISABLE", link] => :change(:disable(parse_name(link)))
    ["ENABLE", link] => :change(:enable(parse_name(link)))
    ["DISABLED"] => :disabled
    ["STATUS"] => :status
    ["WATCH"] => :watch
    ["PATH", destination] => :path(parse_name(destination))
    ["LIST"] => :list
    ["TAKE" | "STATUS" | "WATCH" | "PATH" | "LIST", ..] => fail BadLine.bad_arguments
    ["SAVE" | "RECALL" | "FORGET" | "SCENES" | "SCENE", ..] => fail BadLine.bad_arguments
    ["DISABLE" | "ENABLE" | "DISABLED", ..] => fail BadLine.bad_arguments
    else => fail BadLine.unknown_command
  }
}

fn parse_group(members: [Str]) -> Group {
  var group = Group()
  for member in members {
    (left, right) = member.cut('=')
    destination = parse_name(left)
    source = right else fail BadLine.bad_arguments
    if group.has(destination) { fail BadLine.named_twice(destination) }
    group[destination] = parse_source(source)
  }

  group
}

// A SAVE's members are like a TAKE's, but may be bare.
fn parse_choices(members: [Str]) -> Choices {
  var choices = Choices()
  for member in members {
    (left, right) = member.cut('=')
    destination = parse_name(left)
    if choices.has(destination) { fail BadLine.named_twice(destination) }
    choices[destination] = if right is some(source) {
      :given(parse_source(source))
    } else {
      :as_now
    }
  }

  choices
}

fn parse_source(word: Str) -> Text? {
  if word == "-" { none } else { parse_name(word) }
}

fn parse_name(word: Str) -> Text { Name.of(word) else fail BadLine.bad_arguments }

// ## Replies

pub fn complaint_line(bad_line: BadLine) -> Text {
  match bad_line {
    :unknown_command => "ERR unknown-command\n"
    :bad_arguments => "ERR bad-arguments\n"
    :named_twice(destination) => "ERR named-twice {destination}\n"
  }
}

pub fn refusal_line(refusal: Refusal) -> Text {
  match refusal {
    :unknown_destination(name) => "ERR unknown-destination {name}\n"
    :unknown_source(name) => "ERR unknown-source {name}\n"
    :no_path(destination) => "ERR no-path {destination}\n"
    :busy(destination) => "ERR busy {destination}\n"
    :overbooked(links) => "ERR overbooked {links.join(" ")}\n"
    :too_complex => "ERR too-complex\n"
    :unknown_scene(name) => "ERR unknown-scene {name}\n"
    :too_many_scenes => "ERR too-many-scenes\n"
    :unknown_link(name) => "ERR unknown-link {name}\n"
    :in_use(link) => "ERR in-use {link}\n"
    :not_saved => "ERR not-saved\n"
  }
}

pub fn connection_lines(crosspoints: [Crosspoint]) -> Text {
  var lines = ""
  for Crosspoint { frame, output, input, source, format } in crosspoints {
    lines.add("CONNECTED {frame} {output} {input} {source} {format}\n")
  }

  lines
}

pub fn change_lines(changes: Changes) -> Text {
  var lines = connection_lines(changes.connected)
  for freed in changes.disconnected { lines.add("DISCONNECTED {freed.frame} {freed.output}\n") }

  lines
}

// A star marks each line of a report, so that a panel can tell it from a reply.
pub fn report_lines(report: Report) -> Text {
  lines = "{change_lines(report.changes)}REVISION {report.revision}"
  lines.lines().map(line => "* {line}\n").join("")
}

pub fn scene_lines(names: [Text]) -> Text { names.sorted().map(name => "SCENE {name}\n").join("") }

pub fn member_lines(members: Group) -> Text {
  members.map((destination, source) => "MEMBER {destination} {source else "-"}\n").join("")
}

pub fn disabled_lines(links: [Text]) -> Text {
  links.sorted().map(link => "DISABLED {link}\n").join("")
}

pub fn plant_lines(plant: Plant) -> Text {
  var lines = ""
  for frame in plant.frames { lines.add("FRAME {frame}\n") }
  for name, source in plant.sources { lines.add("SOURCE {source.frame} {name} {source.format}\n") }

  for name, destination in plant.destinations {
    lines.add("DESTINATION {destination.frame} {name} {destination.accepts.join(",")}\n")
  }

  for name, link in plant.links {
    intake = "{link.frame} {name} {link.accepts.join(",")}"
    lines.add(match link.kind {
      :tie_line(to) => "TIE {intake} {to}\n"
      :converter(produces) => "CONVERTER {intake} {produces}\n"
    })
  }

  lines
}
