// Plants and groups that are drawn at random, for the router's tests.
import random
import ./matrix { Matrix }
import ./plant { Description, Name, Plant }
import ./routing { Group }
import ./samples
import ./switcher { Switcher }

// One of these words. Repeat a word to make it likelier.
fn pick(edit rng: random.Rng, words: Str) -> Text {
  if not words.has(' ') { return words }
  choices = words.words().list()
  choices[rng.below(choices.size)]
}

// ## Plants that are small enough for the model

// How to draw the devices of one kind: from `least` to `most` of them, each with a frame and
// formats that are picked from these words.
data Devices { least: Int, most: Int, frames: Str, formats: Str }

data Recipe {
  frames: Str,
  sources: Devices,
  screens: Devices,
  tie_lines: Devices,  // Each leads to any other frame.
  converters: Devices,
  produced: Str,  // by the converters
  // Sources and screens are drawn in turn, which a seed's plant depends on.
  is_paired: Bool = false,
}

fn Devices.new(least: Int, most: Int, frames: Str, formats: Str) -> Devices {
  Devices { least, most, frames, formats }
}

fn Devices.count(self, edit rng: random.Rng) -> Int {
  if @least == @most { @least } else { @least + rng.below(@most - @least + 1) }
}

// The start of a line for `samples.sketch`.
fn Devices.draw(self, edit rng: random.Rng, kind: Str, name: Str) -> Text {
  "{kind} {pick(edit rng, @frames)} {name} {pick(edit rng, @formats)}"
}

fn Recipe.draw(self, edit rng: random.Rng) -> Description {
  var lines = List<Text>()
  source_count = @sources.count(edit rng)
  paired_count = if @is_paired { source_count } else { 0 }
  for n in 0..source_count {
    lines.push(@sources.draw(edit rng, "SOURCE", "s{n}"))
    if n < paired_count { lines.push(@screens.draw(edit rng, "DESTINATION", "d{n}")) }
  }

  for n in paired_count..@screens.count(edit rng) {
    lines.push(@screens.draw(edit rng, "DESTINATION", "d{n}"))
  }

  for n in 0..@tie_lines.count(edit rng) {
    (from, accepts) = (pick(edit rng, @tie_lines.frames), pick(edit rng, @tie_lines.formats))
    lines.push("TIE {from} t{n} {accepts} {pick(edit rng, @frames.replace(from, ""))}")
  }

  for n in 0..@converters.count(edit rng) {
    produces = pick(edit rng, @produced)
    lines.push("{@converters.draw(edit rng, "CONVERTER", "c{n}")} {produces}")
  }

  samples.sketch(lines)
}

pub fn random_plant(edit rng: random.Rng) -> Description {
  (frames, accepts) = ("a b c d", "sdi sdi,hdmi sdi,hdmi hdmi,vga")
  Recipe {
    frames,
    sources: Devices(5, 5, frames, "sdi sdi hdmi"),
    screens: Devices(5, 5, frames, accepts),
    tie_lines: Devices(6, 14, frames, accepts),
    converters: Devices(0, 5, frames, accepts),
    produced: "sdi hdmi vga",
    is_paired: true,
  }.draw(edit rng)
}

// Three frames with many converters, and lines and screens that mostly take several formats. So a
// picture is often at one frame in several forms, some of which have come a long way.
pub fn plant_of_many_formats(edit rng: random.Rng) -> Description {
  (frames, formats) = ("a b c", "sdi hdmi vga")
  accepts = "sdi hdmi vga sdi,hdmi hdmi,vga vga,sdi sdi,hdmi,vga"
  Recipe {
    frames,
    sources: Devices(3, 3, frames, formats),
    screens: Devices(7, 7, frames, accepts),
    tie_lines: Devices(6, 9, frames, accepts),
    converters: Devices(3, 6, frames, accepts),
    produced: formats,
  }.draw(edit rng)
}

// Two to four frames with lines of every kind, and converters enough that most groups fit somehow.
pub fn plant_with_choices(edit rng: random.Rng) -> Description {
  frames = pick(edit rng, "a,b a,b,c a,b,c,d").replace(",", " ")
  (formats, accepts) = ("sdi hdmi vga", "sdi hdmi sdi,hdmi hdmi,vga vga,sdi sdi,hdmi,vga")
  Recipe {
    frames,
    sources: Devices(3, 3, "a", formats),
    screens: Devices(5, 5, frames.replace("a", ""), "{formats} sdi,hdmi"),
    tie_lines: Devices(5, 9, "a a {frames}", accepts),
    converters: Devices(4, 7, frames, accepts),
    produced: formats,
  }.draw(edit rng)
}

// Three frames with many lines between them, so that screens have several paths and compete for
// them.
pub fn crowded_plant(edit rng: random.Rng) -> Description {
  Recipe {
    frames: "a b c",
    sources: Devices(7, 7, "a a b", "sdi sdi hdmi"),
    screens: Devices(7, 7, "b c c", "sdi,hdmi sdi,hdmi sdi"),
    tie_lines: Devices(7, 9, "a a b b c", "sdi sdi,hdmi"),
    converters: Devices(0, 2, "a b c", "hdmi"),
    produced: "sdi",
    is_paired: true,
  }.draw(edit rng)
}

// A ring of 5 to 9 frames with a few more lines across it, so that most screens can be reached and
// lines are scarce. Up to 64 frames are listed, in any order, and the others are empty.
pub fn random_ring(edit rng: random.Rng) -> Description {
  size = 5 + rng.below(5)
  (formats, accepts) = ("sdi sdi sdi hdmi", "sdi,hdmi sdi,hdmi sdi,hdmi sdi")
  var lines = List<Text>()
  for n in 0..5 {
    lines.push("SOURCE f{rng.below(size)} s{n} {pick(edit rng, formats)}")
    lines.push("DESTINATION f{rng.below(size)} d{n} {pick(edit rng, accepts)}")
  }

  for n in 0..size + 3 + rng.below(size) {
    from = if n < size { n } else { rng.below(size) }
    to = (from + 1 + if n < size { 0 } else { rng.below(size - 1) }) % size
    lines.push("TIE f{from} t{n} {pick(edit rng, accepts)} f{to}")
  }

  for n in 0..rng.below(3) { lines.push("CONVERTER f{rng.below(size)} c{n} hdmi sdi") }

  var frames = samples.numbered("f", if rng.below(10) == 0 { 64 } else { size })
  rng.shuffle(edit frames)
  samples.sketch(lines, frames)
}

// Changes some devices under their old names, removes or adds some links, and reorders everything.
pub fn edited_plant(edit rng: random.Rng, take plant: Description) -> Description {
  other = random_plant(edit rng)
  mix(edit rng, edit plant.sources, other.sources)
  mix(edit rng, edit plant.destinations, other.destinations)
  mix(edit rng, edit plant.tie_lines, other.tie_lines)
  mix(edit rng, edit plant.converters, other.converters)
  if rng.below(3) == 0 { _ = plant.tie_lines.pop() }
  if rng.below(3) == 0 { _ = plant.converters.pop() }
  rng.shuffle(edit plant.frames)
  rng.shuffle(edit plant.formats)
  plant
}

fn mix<T: Copy + Owned>(edit rng: random.Rng, edit devices: List<T>, others: [T]) {
  for at, other in others {
    if at >= devices.size { devices.push(other) } else if rng.below(4) == 0 { devices[at] = other }
  }

  rng.shuffle(edit devices)
}

// ## Larger plants

// Cables a random path for each source to a screen of its own, and adds no other link. So the group
// of them all fits, but with nothing to spare, and the search has to back up a long way.
pub fn plant_that_just_fits(edit rng: random.Rng, source_count: Int) -> Description {
  frames = "a b c d e f g"
  var lines = List<Text>()
  for n in 0..source_count {
    var frame = pick(edit rng, frames), format = pick(edit rng, "sdi hdmi vga")
    lines.push("SOURCE {frame} s{n} {format}")
    for hop in 0..1 + rng.below(3) {
      other = pick(edit rng, "sdi hdmi vga".replace(format, ""))
      accepts = pick(edit rng, "{format} {format},{other} sdi,hdmi,vga sdi,hdmi,vga")
      if rng.below(5) == 0 {
        lines.push("CONVERTER {frame} c{n}-{hop} {accepts} {other}")
        format = other
      } else {
        to = pick(edit rng, frames.replace(frame, ""))
        lines.push("TIE {frame} t{n}-{hop} {accepts} {to}")
        frame = to
      }
    }

    lines.push("DESTINATION {frame} d{n} {format}")
  }

  samples.sketch(lines, frames: frames.words().map(frame => Name(frame)))
}

pub type Layout = star | two_hubs | ring | mesh

// Whether two of a venue's rooms have tie lines between them. `first` is the lower number.
fn Layout.joins(self, first: Int, second: Int, room_count: Int) -> Bool {
  match self {
    :star => first == 0
    :two_hubs => first <= 1
    :ring => second == first + 1 or second - first == room_count - 1
    :mesh => true
  }
}

// 3 to 8 rooms, each with 8 sources, 10 screens and 4 converters. Rooms that are joined have 2 to 4
// lines each way, so most screens have many paths, and there are never lines enough for them all.
pub fn random_venue(edit rng: random.Rng) -> Description {
  (layout, room_count, width) = (Layout.all[rng.below(4)], 3 + rng.below(6), 2 + rng.below(3))
  venue(edit rng, layout, room_count, width)
}

pub fn venue(edit rng: random.Rng, layout: Layout, room_count: Int, width: Int) -> Description {
  var lines = List<Text>()
  for room in 0..room_count {
    for n in 0..8 {
      lines.push("SOURCE f{room} s{room}-{n} {pick(edit rng, "sdi sdi hdmi hdmi vga")}")
    }

    for n in 0..10 {
      lines.push("DESTINATION f{room} d{room}-{n} {pick(edit rng, "sdi hdmi sdi,hdmi")}")
    }

    for n in 0..2 {
      lines.push("CONVERTER f{room} sdi{room}-{n} hdmi,vga sdi")
      lines.push("CONVERTER f{room} hdmi{room}-{n} sdi,vga hdmi")
    }

    for far in 0..room_count {
      if far == room or not layout.joins(min(room, far), max(room, far), room_count) { continue }
      for n in 0..width {
        lines.push("TIE f{room} t{room}-{far}-{n} {pick(edit rng, "sdi sdi sdi,hdmi")} f{far}")
      }
    }
  }

  samples.sketch(lines, frames: samples.numbered("f", room_count))
}

// Each frame has a source, three converters, ten screens, and a line to each of the next six.
pub fn ring_of_six(size: Int) -> Description {
  formats: List<Text> = ["sdi", "hdmi", "vga"]
  var lines = List.filled_by(10 * size, n => "DESTINATION f{n % size} d{n} {formats[n % 3]}")
  for n in 0..size {
    lines.push("SOURCE f{n} s{n} {formats[n % 3]}")
    for hop in 1..=6 {
      lines.push("TIE f{n} t{n}-{hop} sdi,hdmi,vga f{(n + hop) % size}")
    }

    for at, format in formats {
      lines.push("CONVERTER f{n} c{n}-{at} {format} {formats[(at + 1) % 3]}")
    }
  }

  samples.sketch(lines, frames: samples.numbered("f", size))
}

// ## Groups

pub fn random_group(edit rng: random.Rng) -> Group {
  var group = Group()
  for _ in 0..1 + rng.below(9) {
    group["d{rng.below(5)}"] = if rng.below(8) == 0 { none } else { "s{rng.below(5)}" }
  }

  group
}

// Names every screen, in any order. A few get a random source, and the rest what they have.
pub fn next_scene(
  edit rng: random.Rng,
  description: Description,
  matrix: Matrix,
  changes: Int,
) -> Group {
  var members = description.destinations.map(screen => {
    (Text(screen.name), matrix.crosspoints.get(screen.name).map(it => it.source))
  })

  for _ in 0..changes {
    members[rng.below(members.size)].1 =
      description.sources[rng.below(description.sources.size)].name
  }

  rng.shuffle(edit members)
  Map.of_pairs(members)
}

// Tries up to `tries` random sources on each of these screens in turn, and returns those that were
// made.
pub fn light_singly(
  edit rng: random.Rng,
  description: Description,
  screens: [Text],
  edit switcher: Switcher,
  tries: Int = 3,
) -> Group {
  var made = Group()
  for screen in screens {
    for _ in 0..tries {
      source = description.sources[rng.below(description.sources.size)]
      member: (Text, Text?) = (screen, source.name)
      _ = switcher.switch(Map.of_pairs([member])) catch _ { continue }
      made[screen] = source.name
      break
    }
  }

  made
}

// Tries one source on each screen of a dark plant, and returns those that were made, in another
// order.
pub fn scene_set_by_hand(edit rng: random.Rng, description: Description) -> Group {
  var switcher = Switcher(Plant(description))
  screens = rng.sample(switcher.plant.destinations.keys(), description.destinations.size)
  made = light_singly(edit rng, description, screens, edit switcher, tries: 1)
  var members = made.map((screen, source) => (screen, source))
  rng.shuffle(edit members)
  Map.of_pairs(members)
}
