// The plant is the equipment and how it's cabled. It never changes while the server runs.
import json { Json }

pub const max_name_size = 32
pub const max_devices = 4_096
pub const max_frames = 64
pub const max_formats = 16

// A name can't contain the protocol's separators, or be the "-" that stands for no source.
pub type Name = Text
  where is_name(it),
    "must be 1 to 32 letters, digits, '-', '_' or '.', beginning with a letter or a digit"

fn is_name(text: Str) -> Bool {
  1 <= text.size <= max_name_size
    and (text[0].is_letter() or text[0].is_digit())
    and text.bytes.all(byte => byte.is_letter() or byte.is_digit() or byte is '-' | '_' | '.')
}

// ## The plant's file

pub data Source { name: Name, frame: Name, format: Name }
pub data Destination { name: Name, frame: Name, accepts: List<Name> }
pub data TieLine { name: Name, from: Name, to: Name, accepts: List<Name> }
pub data Converter { name: Name, frame: Name, accepts: List<Name>, produces: Name }

pub data Description is Json {
  frames: List<Name>,
  formats: List<Name>,
  sources: List<Source>,
  destinations: List<Destination>,
  tie_lines: List<TieLine> = [],
  converters: List<Converter> = [],
}

pub type Mistake =
  | too_large
  | repeated(name: Text)
  | unknown_frame(device: Text, frame: Text)
  | unknown_format(device: Text, format: Text)
  | accepts_nothing(device: Text)
  | loops_back(tie_line: Text)

pub Mistake is Shown {
  fn text(self) -> LogLine {
    match self {
      :too_large =>
        "the limits are {max_frames} frames, {max_formats} formats and {max_devices} devices"
      :repeated(name) => "the name {name} is used twice"
      :unknown_frame(device, frame) => "the device {device} names an unknown frame, {frame}"
      :unknown_format(device, format) => "the device {device} names an unknown format, {format}"
      :accepts_nothing(device) => "the device {device} accepts no format"
      :loops_back(tie_line) => "the tie line {tie_line} has to join two different frames"
    }
  }
}

// ## A plant that has been checked

// A link is a tie line or a converter. It takes a picture from an output of `frame`, and gives it
// to an input, either of another frame or in another format.
pub data Link { frame: Text, accepts: List<Name>, kind: LinkKind }
pub type LinkKind = tie_line(to: Text) | converter(produces: Text)

pub type Plant {
  pub readonly frames: List<Name>,
  pub readonly formats: List<Name>,
  pub readonly sources: Map<Text, Source> = Map(),
  pub readonly destinations: Map<Text, Destination> = Map(),
  pub readonly links: Map<Text, Link> = Map(),
}
  claim @frames.size <= max_frames and @formats.size <= max_formats
  // A crosspoint names its input and its output, so a name has to mean one device.
  claim every name, _ in @links { not @sources.has(name) and not @destinations.has(name) }
  claim every name, _ in @destinations { not @sources.has(name) }

pub fn Plant.new(description: Description) -> Plant {
  // **The plant is what the file says.** No device is lost, altered or made up.
  claim if succeeds {
    holds_sources(result.sources, description.sources)
      and holds_destinations(result.destinations, description.destinations)
      and holds_links(result.links, description.tie_lines, description.converters)
  }

  Description { frames, formats, sources, destinations, tie_lines, converters } = description
  device_count = sources.size + destinations.size + tie_lines.size + converters.size
  if frames.size > max_frames or formats.size > max_formats or device_count > max_devices {
    fail Mistake.too_large
  }

  check_distinct(frames)
  check_distinct(formats)

  var plant = Plant { frames, formats }
  for at, source in sources {
    invariant holds_sources(plant.sources, sources[..at])

    plant.check_new_device(source.name, source.frame, [source.format])
    plant.sources[source.name] = source
  }

  for at, destination in destinations {
    invariant holds_destinations(plant.destinations, destinations[..at])

    plant.check_new_device(destination.name, destination.frame, destination.accepts)
    plant.destinations[destination.name] = destination
  }

  for at, TieLine { name, from, to, accepts } in tie_lines {
    invariant holds_links(plant.links, tie_lines[..at], [])

    plant.check_new_device(name, from, accepts)
    if not frames.has(to) { fail Mistake.unknown_frame(name, to) }
    if from == to { fail Mistake.loops_back(name) }
    plant.links[name] = Link { frame: from, accepts, kind: :tie_line(to) }
  }

  for at, Converter { name, frame, accepts, produces } in converters {
    invariant holds_links(plant.links, tie_lines, converters[..at])

    plant.check_new_device(name, frame, accepts)
    if not formats.has(produces) { fail Mistake.unknown_format(name, produces) }
    plant.links[name] = Link { frame, accepts, kind: :converter(produces) }
  }

  plant
}

spec fn holds_sources(by_name: Map<Text, Source>, sources: [Source]) -> Bool {
  has_all = every source in sources { by_name.get(source.name) == source }
  has_all and every name, _ in by_name {
    any source in sources { source.name == name }
  }
}

spec fn holds_destinations(by_name: Map<Text, Destination>, screens: [Destination]) -> Bool {
  has_all = every screen in screens { by_name.get(screen.name) == screen }
  has_all and every name, _ in by_name {
    any screen in screens { screen.name == name }
  }
}

spec fn holds_links(by_name: Map<Text, Link>, lines: [TieLine], converters: [Converter]) -> Bool {
  has_lines = every it in lines {
    by_name.get(it.name) == Link { frame: it.from, accepts: it.accepts, kind: :tie_line(it.to) }
  }

  has_converters = every it in converters {
    by_name.get(it.name)
      == Link { frame: it.frame, accepts: it.accepts, kind: :converter(it.produces) }
  }

  has_lines and has_converters and every name, _ in by_name {
    (any line in lines { line.name == name })
      or any converter in converters { converter.name == name }
  }
}

fn Plant.check_new_device(self, name: Name, frame: Name, formats: [Name]) {
  if @sources.has(name) or @destinations.has(name) or @links.has(name) {
    fail Mistake.repeated(name)
  }

  if not @frames.has(frame) { fail Mistake.unknown_frame(name, frame) }
  if formats.is_empty() { fail Mistake.accepts_nothing(name) }
  for format in formats {
    if not @formats.has(format) { fail Mistake.unknown_format(name, format) }
  }

  check_distinct(formats)
}

fn check_distinct(names: [Name]) {
  var seen = Set<Text>()
  for name in names {
    if not seen.add(name) { fail Mistake.repeated(name) }
  }
}
