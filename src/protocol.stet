// The text that panels send and receive. README.md describes it.
import ./plant { Plant }

pub type Command = list

pub type BadLine = unknown_command | bad_arguments

pub fn parse(line: [u8]) -> Command {
  words = (line.utf8() else fail BadLine.unknown_command).words().list()
  match words {
    ["LIST"] => :list
    ["LIST", ..] => fail BadLine.bad_arguments
    else => fail BadLine.unknown_command
  }
}

pub fn plant_lines(plant: Plant) -> Text {
  var lines = ""
  for frame in plant.frames { lines.add("FRAME {frame}\n") }
  for name, source in plant.sources { lines.add("SOURCE {source.frame} {name} {source.format}\n") }

  for name, destination in plant.destinations {
    lines.add("DESTINATION {destination.frame} {name} {destination.accepts.join(",")}\n")
  }

  for name, link in plant.links {
    intake = "{link.frame} {name} {link.accepts.join(",")}"
    lines.add(match link.kind {
      :tie_line(to) => "TIE {intake} {to}\n"
      :converter(produces) => "CONVERTER {intake} {produces}\n"
    })
  }

  lines
}
