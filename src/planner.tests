import random
import ./plant { Name, Plant }
import ./samples

// Plans on an idle plant, for one source that's at the spots in `starts`, written as "a sdi".
// Returns the first link of each trunk that it takes.
fn links_taken(links: [Str], starts: [Str], goals: [Str]) -> Text {
  network = Network(Plant(samples.sketch(links)))
  demand = Demand {
    starts: origins(starts.flat_map(start => spots(network, start))),
    goals: goals.map(goal => spots(network, goal)),
  }

  trees = plan(network, network.trunks.map(trunk => Size(trunk.links.size)), [demand])
  link_names(network, trees[0])
}

fn link_names(network: Network, tree: Tree) -> Text {
  tree.legs.map(leg => network.trunks[network.legs[leg].trunk].links[0]).join(" ")
}

fn spots(network: Network, frame_and_formats: Str) -> List<Spot> {
  words = frame_and_formats.words().list()
  words[1..].map(format => network.spot(words[0], format))
}

// Starts at which the picture has passed no link.
fn origins(starts: [Spot]) -> Map<Spot, Int> { Map.of(starts, spot => (spot, 0)) }

test "links that can stand in for each other form one trunk" {
  links = ["TIE a one sdi,hdmi b", "TIE a narrow sdi b", "TIE a two hdmi,sdi b", "TIE b back sdi a"]
  network = Network(Plant(samples.sketch(links)))
  expect network.trunks.map(trunk => trunk.links.join(" ")) == ["one two", "narrow", "back"]
}

test "a path takes the fewest links, and a second screen branches off it" {
  links = ["TIE a ab sdi b", "TIE b bc sdi c", "TIE a ac sdi c", "TIE c cd sdi d"]
  expect links_taken(links, ["a sdi"], ["a sdi"]) == ""
  expect links_taken(links, ["a sdi"], ["c sdi", "d sdi", "c sdi"]) == "ac cd"
}

test "a tie line runs one way, and carries only its own formats" {
  links = ["TIE a ab sdi b"]
  expect links_taken(links, ["b sdi"], ["b sdi", "a sdi"]) fails NoPlan.unreachable
  expect links_taken(links, ["a hdmi"], ["b hdmi"]) fails NoPlan.unreachable
}

test "converters go wherever they're needed, even one after another" {
  links = [
    "CONVERTER a up vga hdmi",
    "CONVERTER a in hdmi sdi",
    "TIE a ab sdi b",
    "CONVERTER b out sdi hdmi",
  ]
  expect links_taken(links, ["a vga"], ["b hdmi"]) == "up in ab out"
  expect links_taken(links, ["a sdi"], ["b hdmi sdi"]) == "ab"
}

test "among equal paths, it avoids a second line to a frame, a conversion and a versatile line" {
  near = ["TIE a ab hdmi b", "CONVERTER b near sdi hdmi"]
  expect links_taken(near, ["a hdmi", "b sdi"], ["b hdmi"]) == "near"

  detour = ["CONVERTER a in hdmi sdi", "TIE a ac sdi c", "TIE a ab hdmi b", "TIE b bc hdmi c"]
  expect links_taken(detour, ["a hdmi"], ["c sdi hdmi"]) == "ab bc"

  expect links_taken(["TIE a wide sdi,hdmi b", "TIE a plain sdi b"], ["a sdi"], ["b sdi"])
    == "plain"
}

test "two conversions don't outweigh a second line to a frame" {
  links = [
    "TIE a ac hdmi c",
    "TIE c cb hdmi b",
    "CONVERTER b down sdi,hdmi vga",
    "CONVERTER b up vga hdmi",
  ]
  expect links_taken(links, ["a hdmi", "b sdi"], ["b hdmi"]) == "down up"
}

test "the shorter of two long paths is taken, even if the other carried the source until now" {
  // Two chains lead from a to b, through all 16 formats in each of 31 frames.
  var links = List<Text>(), frames: List<Name> = ["a", "b"]
  for chain in ["old", "new"] {
    var from: Text = "a"
    for hop in 0..31 {
      frame = Name("{chain}{hop}")
      frames.push(frame)
      links.push("TIE {from} {frame}-in v{hop * 15 % 16} {frame}")
      for n in hop * 15..hop * 15 + 15 {
        links.push("CONVERTER {frame} {frame}-{n} v{n % 16} v{(n + 1) % 16}")
      }

      from = frame
    }

    links.push("TIE {from} {chain}-out v1 b")
  }

  links.push("CONVERTER new0 shortcut v0 v2")
  network = Network(Plant(samples.sketch(links, frames, formats: samples.numbered("v", 16))))
  old_legs = List
    .filled_by(network.legs.size, leg => LegId(leg))
    .filter(leg => network.trunks[network.legs[leg].trunk].links[0].starts_with("old"))

  demand = Demand {
    starts: origins(spots(network, "a v0")),
    goals: [spots(network, "b v1")],
    recent_legs: Set.of(old_legs),
  }

  expect old_legs.size == 497
  expect plan(network, List.filled(links.size, Size(1)), [demand])[0].legs.size == 496
}

test "a source gives up its best path for one that has no other, unless the work runs out" {
  links = ["TIE a direct sdi,hdmi b", "TIE a ac sdi c", "TIE c cb sdi b"]
  network = Network(Plant(samples.sketch(links)))
  demands = ["sdi", "hdmi"].map(format => {
    Demand { starts: origins([network.spot("a", format)]), goals: [[network.spot("b", format)]] }
  })

  expect plan(network, [1, 1, 1], demands).map(tree => tree.legs.size) == [2, 1]
  expect plan(network, [1, 1, 1], demands, work_limit: 1) fails NoPlan.gave_up
}

test "a detour doesn't outlast the tolls, even if the source's cheapest tree wouldn't fit" {
  links = [
    "CONVERTER a up sdi hdmi",
    "TIE a ab sdi,hdmi b",
    "TIE a ac sdi c",
    "TIE a ad sdi d",
    "TIE d dc sdi c",
  ]
  network = Network(Plant(samples.sketch(links)))

  // The first screen would take `ab` in a format that the second can't use.
  goals = ["b sdi hdmi", "b hdmi", "c sdi"].map(goal => spots(network, goal))
  demands = [Demand { starts: origins(spots(network, "a sdi")), goals }]
  room = List.filled(links.size, Size(1))
  room_without_ac = network.trunks.map(trunk => Size(if trunk.links.has("ac") { 0 } else { 1 }))
  detour = plan(network, room_without_ac, demands)[0]
  expect link_names(network, detour) == "up ab ad dc"

  var planner = Planner(network, room, demands)
  planner.replace_tree(0, detour)
  _ = planner.fit_by_tolls(max_work)
  expect link_names(network, planner.trees[0]) == "up ab ac"
}

test "too many sources for the lines into or out of a frame are refused without a search" {
  var links = List<Text>()
  for from in "a b c d".words() {
    for to in "a b c d".words() {
      if from != to { links.push("TIE {from} {from}{to} sdi {to}") }
    }
  }

  network = Network(Plant(samples.sketch(links)))
  (a, others) = (network.spot("a", "sdi"), ["b", "c", "d"].map(frame => network.spot(frame, "sdi")))
  is_inward = each(true, false)
  demands = List.filled_by(13, n => {
    (start, end) = if is_inward { (others[n % 3], a) } else { (a, others[n % 3]) }
    Demand { starts: origins([start]), goals: [[end]] }
  })

  room = List.filled(12, Size(4))
  expect plan(network, room, demands[..12]).size == 12
  _ = plan(network, room, demands, work_limit: 0) catch failure {
    :overbooked(trunks) = failure else panic("counting should have settled it")
    names = trunks.map(trunk => network.trunks[trunk].links[0]).join(" ")
    expect names == if is_inward { "ba ca da" } else { "ab ac ad" }
    return
  }

  panic("13 sources don't fit in 12 lines")
}

test "counting tells apart the first and last frames of the largest plant" {
  last = "f{plant.max_frames - 1}"
  links = ["TIE f0 out sdi {last}", "TIE {last} back-1 sdi f0", "TIE {last} back-2 sdi f0"]
  network = Network(Plant(samples.sketch(links, frames: samples.numbered("f", plant.max_frames))))
  (near, far) = (network.spot("f0", "sdi"), network.spot(last, "sdi"))
  outward = Demand { starts: origins([near]), goals: [[far]] }
  back = Demand { starts: origins([far]), goals: [[near]] }

  expect bottleneck(network, [1, 2], [outward, back, back]) is none
  expect bottleneck(network, [1, 2], [outward, outward, back]) == [0]
  expect bottleneck(network, [1, 2], [outward, back, back, back]) == [1]
}

// A line with its free links, or a source's need, by the numbers of its frames.
data Flow { from: List<Size>, to: List<Size>, count: Size = 1 }

fn count_entering(flows: [Flow], zone: [Size]) -> Int {
  flows
    .filter(flow => not flow.from.any(it => zone.has(it)) and flow.to.any(it => zone.has(it)))
    .sum(flow => flow.count)
}

fn has_short_zone(frames: [Size], lines: [Flow], needs: [Flow]) -> Bool {
  frames.any(first => frames.any(second => {
    inside: List<Size> = [first, second]
    outside = frames.filter(frame => not inside.has(frame))
    [inside, outside].any(zone => count_entering(needs, zone) > count_entering(lines, zone))
  }))
}

test "counting by bits agrees with counting by lists, wherever the frames are among the 64" {
  var rng = random.new(1), short_count = 0
  for _ in 0..200 {
    var all = List.filled_by(64, n => Size(n))
    rng.shuffle(edit all)
    frames = all[..7]

    var lines = List<Flow>(), links = List<Text>()
    for from in frames {
      for to in frames {
        if from == to or rng.below(2) == 0 { continue }
        lines.push(Flow { from: [from], to: [to], count: rng.below(3) })
        links.push("TIE f{from} t{lines.size} sdi f{to}")
      }
    }

    needs = List.filled_by(2 + rng.below(4), _ => Flow {
      from: List.filled_by(1 + rng.below(2), _ => frames[rng.below(7)]),
      to: List.filled_by(1 + rng.below(2), _ => frames[rng.below(7)]),
    })

    network = Network(Plant(samples.sketch(links, frames: samples.numbered("f", 64))))
    demands = needs.map(need => Demand {
      starts: origins(need.from.map(frame => network.spot("f{frame}", "sdi"))),
      goals: need.to.map(frame => [network.spot("f{frame}", "sdi")]),
    })

    is_short = bottleneck(network, lines.map(line => line.count), demands) is not none
    expect is_short == has_short_zone(frames, lines, needs)
    if is_short { short_count += 1 }
  }

  expect 40 < short_count < 160
}

// Five frames with 40 tie lines at random, most of them for one format.
fn random_network(edit rng: random.Rng) -> Network {
  accepts: List<Text> = ["sdi", "hdmi", "sdi,hdmi"]
  links = List.filled_by(40, n => {
    from = rng.below(5)
    "TIE f{from} t{n} {accepts[rng.below(3)]} f{(from + 1 + rng.below(4)) % 5}"
  })

  Network(Plant(samples.sketch(links, frames: samples.numbered("f", 5))))
}

// The work that it takes to untangle these demands, or none if they needn't or can't be.
fn work_to_untangle(network: Network, room: [Size], demands: [Demand]) -> Int? {
  var planner = Planner(network, room, demands), uncounted = Allowance(0)
  for demand in 0..demands.size {
    planner.grow_tree(demand, :usual, edit uncounted) catch _ { return none }
  }

  if planner.shortfall == 0 or bottleneck(network, room, demands) is not none { return none }

  var work = Allowance(max_work)
  if (planner.untangle(edit work) catch _ { return none }) is :too_few(_) { return none }
  max_work - work.left
}

test "an allowance that's only just enough gives the same trees as the whole of it" {
  var rng = random.new(2), compared = 0, different = 0
  for _ in 0..6_000 {
    network = random_network(edit rng)
    room = network.trunks.map(trunk => Size(trunk.links.size))
    demands = List.filled_by(12, _ => {
      format = if rng.below(2) == 0 { "sdi" } else { "hdmi" }
      starts = origins(spots(network, "f{rng.below(5)} {format}"))
      Demand { starts, goals: [spots(network, "f{rng.below(5)} {format}")] }
    })

    needed = work_to_untangle(network, room, demands) else continue
    compared += 1
    if plan(network, room, demands, needed + 1) != plan(network, room, demands) { different += 1 }
  }

  expect compared >= 100
  expect different == 0
}

test "prices never rule out a plan that exists, and rule out nearly all that don't" {
  set_time_limit(120s)
  var rng = random.new(3), fitting = 0, overbooked = 0, priced_out = 0
  for _ in 0..600 {
    network = random_network(edit rng)
    room = network.trunks.map(trunk => Size(trunk.links.size))
    demands = List.filled_by(8, _ => {
      format = if rng.below(2) == 0 { "sdi" } else { "hdmi" }
      goals = List.filled_by(1 + rng.below(3), _ => spots(network, "f{rng.below(5)} {format}"))
      Demand { starts: origins(spots(network, "f{rng.below(5)} {format}")), goals }
    })

    var planner = Planner(network, room, demands), work = Allowance(50_000)
    is_priced_out = planner.is_priced_out(edit work)
    _ = plan(network, room, demands, work_limit: 200_000) catch failure {
      if failure is :overbooked(_) {
        overbooked += 1
        if is_priced_out { priced_out += 1 }
      }

      continue
    }

    expect not is_priced_out
    fitting += 1
  }

  expect fitting >= 50 and overbooked >= 50
  expect priced_out * 10 >= overbooked * 9
}
