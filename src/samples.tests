// Plants that the tests of several modules use.
import json
import ./plant { Converter, Description, Destination, Name, Source, TieLine }

pub const conference_json: Str = embed "../plants/conference.json"

pub fn conference() -> Description {
  json.try_decode<Description>(conference_json) else panic("the sample plant can't be read")
}

// A hall with two ways to its annex, three lines to its foyer, and a VGA line that nothing can use.
pub fn hall_and_foyer() -> Description {
  devices = [
    "SOURCE hall cam1 sdi",
    "SOURCE hall cam2 sdi",
    "SOURCE hall cam3 sdi",
    "SOURCE hall laptop hdmi",
    "DESTINATION annex recorder sdi,hdmi",
    "DESTINATION annex monitor sdi,hdmi",
    "DESTINATION foyer left sdi,hdmi",
    "DESTINATION foyer middle sdi,hdmi",
    "DESTINATION foyer right sdi,hdmi",
    "DESTINATION core desk1 sdi,hdmi",
    "DESTINATION core desk2 sdi,hdmi",
    "DESTINATION core desk3 sdi,hdmi",
    "TIE hall direct sdi annex",
    "TIE hall up sdi core",
    "TIE hall old vga core",
    "TIE core down sdi annex",
    "TIE hall plain sdi foyer",
    "TIE hall dual1 sdi,hdmi foyer",
    "TIE hall dual2 sdi,hdmi foyer",
  ]
  sketch(devices, frames: ["hall", "core", "annex", "foyer"])
}

// The names `f0`, `f1` and so on, for the prefix "f".
pub fn numbered(prefix: Str, count: Int) -> List<Name> {
  List.filled_by(count, n => Name("{prefix}{n}"))
}

// Builds a plant from lines like those that LIST sends, each a Str or a Text.
pub fn sketch<Line: Shown>(
  lines: [Line],
  frames: [Name] = ["a", "b", "c", "d"],
  formats: [Name] = ["sdi", "hdmi", "vga"],
) -> Description {
  var plant = Description { frames, formats, sources: [], destinations: [] }
  for line in lines {
    text = "{line}"
    words = text.words().list()
    (frame, name, accepts) = (words[1], words[2], words[3].split(',').map(format => Name(format)))
    match words[0] {
      "SOURCE" => plant.sources.push(Source { name, frame, format: accepts[0] })
      "DESTINATION" => plant.destinations.push(Destination { name, frame, accepts })
      "TIE" => plant.tie_lines.push(TieLine { name, from: frame, to: words[4], accepts })
      "CONVERTER" => plant.converters.push(Converter { name, frame, accepts, produces: words[4] })
      else => panic("that isn't a kind of device")
    }
  }

  plant
}
