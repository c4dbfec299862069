// Tries the router on drawn plants (drawn.tests), and has its answers judged (judge.tests).
import random
import ./drawn {
  Layout, crowded_plant, edited_plant, light_singly, next_scene, plant_of_many_formats,
  plant_that_just_fits, plant_with_choices, random_group, random_plant, random_ring, random_venue,
  ring_of_six, scene_set_by_hand, venue,
}
import ./judge { Trial }
import ./model { is_still_right, model_before, screens_showing, unplug }
import ./plant { Description }
import ./samples
import ./switcher { Switcher }

// The connections once the router has made a group. It fails if the group is refused.
fn made_by(
  plant: Plant,
  network: Network,
  before: Matrix,
  group: Group,
  work_limit: Int,
) -> Matrix {
  routes = propose(plant, network, before, group, work_limit)
  Matrix.of(routes) else panic("two sources were given one link")
}

// Makes a random group, expects the answer that the model gives, and returns that answer's name.
fn compare_once(edit rng: random.Rng, description: Description, edit switcher: Switcher) -> Text {
  trial = Trial { description, before: switcher.matrix, group: random_group(edit rng) }
  _ = switcher.switch(trial.group) catch refusal { return trial.judge_refusal(refusal) }

  trial.judge_routes(switcher.matrix)
  moving = trial.judge_moves(switcher.matrix)
  expect switcher.switch(trial.group).is_empty()
  if moving.group.size < trial.group.size { "made around a member" } else { "made" }
}

// Makes 20 groups on each plant, and expects each kind of answer to be common.
fn compare_on(plant_count: Int, new_plant: fn(edit random.Rng) -> Description) {
  var rng = random.new(1), answers = Map<Text, Int>()
  for _ in 0..plant_count {
    description = new_plant(edit rng)
    var switcher = Switcher(Plant(description))
    for _ in 0..20 {
      answers.increment(compare_once(edit rng, description, edit switcher))
    }
  }

  expect answers.size == 5 and answers.all((_, count) => count >= 500)
}

// The changes that a group makes, or else the reason why it's refused.
fn answer_to(edit switcher: Switcher, group: Group) -> Text {
  changes = switcher.switch(group) catch refusal { return "{refusal}" }
  "{changes}"
}

// ## Small plants, against the model

test "a group is refused only if there's no way to cable it, and the reason is true" {
  set_time_limit(120s)
  compare_on(3_000, random_plant)
}

test "the same holds with more frames, where counting doesn't try every zone" {
  set_time_limit(120s)
  compare_on(1_000, random_ring)
}

test "a new route passes no link that it could skip, however little allowance there is" {
  set_time_limit(120s)
  var rng = random.new(9), made = 0
  for _ in 0..1_000 {
    description = plant_of_many_formats(edit rng)
    plant = Plant(description)
    network = Network(plant)
    var before = Matrix()
    for _ in 0..20 {
      var group = Group()
      for _ in 0..1 + rng.below(4) {
        group["d{rng.below(7)}"] = if rng.below(5) == 0 { none } else { "s{rng.below(3)}" }
      }

      work_limit = if rng.below(2) == 0 { rng.below(100) } else { planner.max_work }
      after = made_by(plant, network, before, group, work_limit) catch _ { continue }
      Trial { description, before, group }.judge_routes(after)
      before = after
      made += 1
    }
  }

  expect made >= 5_000
}

test "no member goes a long way that it needn't if another took a path that's just as short" {
  set_time_limit(120s)
  var rng = random.new(12), made = 0
  for _ in 0..1_000 {
    description = plant_with_choices(edit rng)
    plant = Plant(description)
    network = Network(plant)
    for _ in 0..10 {
      var group = Group()
      for _ in 0..2 + rng.below(4) { group["d{rng.below(5)}"] = "s{rng.below(3)}" }

      trial = Trial { description, before: Matrix(), group }
      after = made_by(plant, network, trial.before, group, planner.max_work) catch refusal {
        _ = trial.judge_refusal(refusal)
        continue
      }

      trial.judge_routes(after)
      _ = trial.judge_moves(after)
      made += 1
    }
  }

  expect made >= 3_000
}

test "on an edited plant, just the routes that are still right are kept, and groups work around them" {
  set_time_limit(120s)
  var rng = random.new(7), verdicts = Map<Bool, Int>()
  for _ in 0..2_000 {
    original = random_plant(edit rng)
    var before = Switcher(Plant(original))
    for _ in 0..15 {
      _ = before.switch(random_group(edit rng)) catch _ {}
    }

    description = edited_plant(edit rng, original)
    var after = Switcher.resume(Plant(description), before.matrix)
    right = before.matrix.routes.filter(
      (_, route) => is_still_right(description, route.map(step => step.value))
    )
    expect after.matrix.routes == right
    expect screens_showing(description, after.matrix).size == right.size
    for screen, _ in before.matrix.routes { verdicts.increment(right.has(screen)) }

    for _ in 0..3 { _ = compare_once(edit rng, description, edit after) }
  }

  expect verdicts[true] >= 1_000 and verdicts[false] >= 1_000
}

test "as links go out of service and come back, groups get the answers of a plant without them" {
  set_time_limit(120s)
  var rng = random.new(8), answers = Map<Text, Int>()
  for round in 0..600 {
    description = if round % 2 == 0 { random_plant(edit rng) } else { random_ring(edit rng) }
    var switcher = Switcher(Plant(description)), unplugged = Set<Text>()
    links = switcher.plant.links.keys()
    for _ in 0..20 {
      link = links[rng.below(links.size)]
      if rng.below(3) > 0 {
        switcher.enable(link)
        unplugged.swap_remove(link)
      } else if model_before(description, switcher.matrix, Group()).is_free(link) {
        switcher.disable(link)
        unplugged.add(link)
      } else {
        expect switcher.disable(link) fails Refusal.in_use(link)
        answers.increment("in use")
      }

      expect switcher.disabled.value == unplugged
      var smaller = copy description
      for name in unplugged { unplug(edit smaller, name) }
      answers.increment(compare_once(edit rng, smaller, edit switcher))

      // The model allows several answers, but this has to be the very same one.
      var twin = Switcher.resume(Plant(smaller), switcher.matrix)
      group = random_group(edit rng)
      expect answer_to(edit switcher, group) == answer_to(edit twin, group)
    }
  }

  expect answers.size == 6 and answers.all((_, count) => count >= 200)
}

test "a change of scene moves only the screens that must make room, and spares the first named" {
  set_time_limit(120s)
  var rng = random.new(5), with_moves = 0
  for _ in 0..1_300 {
    description = crowded_plant(edit rng)
    network = Network(Plant(description))
    var switcher = Switcher(Plant(description))
    for _ in 0..30 {
      group = next_scene(edit rng, description, switcher.matrix, 1 + rng.below(2))
      trial = Trial { description, before: switcher.matrix, group }
      _ = switcher.switch(group) catch refusal {
        _ = trial.judge_refusal(refusal)
        continue
      }

      trial.judge_routes(switcher.matrix)
      _ = trial.judge_moves(switcher.matrix)
      if trial.moved(switcher.matrix).is_empty() { continue }
      with_moves += 1

      // With too little allowance to settle who stays, the routes still have to work.
      hurried = made_by(switcher.plant, network, trial.before, group, 300) catch refusal {
        expect refusal is :too_complex
        continue
      }

      trial.judge_routes(hurried)
    }
  }

  expect with_moves >= 500
}

// ## When the work runs out

test "a search that runs out of work says so, and gives no reason that isn't true" {
  set_time_limit(120s)
  var rng = random.new(2), given_up = Map<Bool, Int>()
  for _ in 0..1_000 {
    description = random_plant(edit rng)
    plant = Plant(description)
    network = Network(plant)
    for round in 0..40 {
      trial = Trial { description, before: Matrix(), group: random_group(edit rng) }
      work_limit = rng.below(if round < 20 { 3_000 } else { 100 })  // Tolls need very little.
      after = made_by(plant, network, trial.before, trial.group, work_limit) catch refusal {
        if refusal is :too_complex {
          given_up.increment(trial.model().can_grant(trial.wishes()))
        } else {
          _ = trial.judge_refusal(refusal, had_allowance: false)
        }

        continue
      }

      trial.judge_routes(after)
    }
  }

  // Some of those groups would have fitted, and some wouldn't.
  expect given_up.size == 2 and given_up.all((_, count) => count >= 20)
}

test "a screen isn't said to have no path when the search for its path gave up" {
  // The short way would need the line `ab` twice.
  plant = Plant(samples.sketch([
    "SOURCE a cam sdi",
    "DESTINATION b screen vga",
    "TIE a ab sdi,vga b",
    "TIE b ba hdmi a",
    "CONVERTER b first sdi hdmi",
    "CONVERTER a second hdmi vga",
    "TIE a ac vga c",
    "TIE c cb vga b",
  ]))
  var group = Group()
  group["screen"] = "cam"
  expect propose(plant, Network(plant), Matrix(), group)["screen"].size == 7
  expect propose(plant, Network(plant), Matrix(), group, work_limit: 0) fails Refusal.too_complex
}

test "a detour is dropped even if the search used up its allowance to fit the group" {
  // At first d0 takes `ab` and `bd`, so d1 goes by way of c. Then d0 has to give `bd` to d2.
  plant = Plant(samples.sketch([
    "SOURCE a s0 sdi",
    "SOURCE a s1 sdi",
    "SOURCE b s2 sdi",
    "DESTINATION d d0 sdi,hdmi",
    "DESTINATION b d1 sdi",
    "DESTINATION d d2 sdi",
    "TIE a ab sdi b",
    "TIE b bd sdi d",
    "TIE a ac sdi c",
    "TIE c cb sdi b",
    "CONVERTER a up sdi hdmi",
    "TIE a ab-hdmi hdmi b",
    "TIE b bd-hdmi hdmi d",
  ]))
  var group = Group()
  for n in 0..3 { group["d{n}"] = "s{n}" }

  for work_limit in 2_000..3_000 {
    routes = propose(plant, Network(plant), Matrix(), group, work_limit)
    expect routes["d1"].map(step => step.input) == ["s1", "ab"]
  }
}

// The search gets almost no allowance, which stands for a group that's far too large for it.
test "a group is made if its members would be, sent singly in its order once its screens are dark" {
  set_time_limit(120s)
  var rng = random.new(10), with_lit_members = 0
  for round in 0..300 {
    description = match round % 3 {
      0 => random_venue(edit rng)
      1 => plant_of_many_formats(edit rng)
      else => ring_of_six(7)
    }

    var switcher = Switcher(Plant(description)), screens = switcher.plant.destinations.keys()
    (plant, network) = (Plant(description), Network(Plant(description)))
    rng.shuffle(edit screens)
    _ = light_singly(edit rng, description, screens[..rng.below(screens.size)], edit switcher)
    before = switcher.matrix.value

    rng.shuffle(edit screens)
    var group = Group()
    for screen in screens[rng.below(screens.size / 2)..] { group[screen] = none }

    // Each member asks for what it has or for another source, and is left dark if that's refused.
    work_limit = rng.below(100)
    var singly = made_by(plant, network, before, group, work_limit)
    for screen in group.keys() {
      other = Text(description.sources[rng.below(description.sources.size)].name)
      present = before.crosspoints.get(screen).map(it => it.source)
      source = if rng.below(2) == 0 { present else other } else { other }
      member: (Text, Text?) = (screen, source)
      singly = made_by(plant, network, singly, Map.of_pairs([member]), work_limit) catch _ {
        continue
      }

      group[screen] = source
      if present == source { with_lit_members += 1 }
    }

    after = made_by(plant, network, before, group, work_limit)
    expect screens_showing(description, after) == screens_showing(description, singly)
    Trial { description, before, group }.judge_skips(after)
  }

  expect with_lit_members >= 1_000
}

// ## Large groups

test "a large group that's known to fit is made" {
  set_time_limit(120s)
  var rng = random.new(3)
  for _ in 0..3_000 {
    source_count = 8 + rng.below(10)
    description = plant_that_just_fits(edit rng, source_count)
    wanted = Map.of_pairs(List.filled_by(source_count, n => ("d{n}", "s{n}")))
    var switcher = Switcher(Plant(description)), group = Group()
    for screen, source in wanted { group[screen] = source }

    _ = switcher.switch(group)
    expect screens_showing(description, switcher.matrix) == wanted
  }
}

test "whatever was set one screen at a time can be set as one group" {
  set_time_limit(120s)
  var rng = random.new(4), refusals = List<Refusal>()
  for _ in 0..250 {
    description = random_venue(edit rng)
    trial = Trial { description, before: Matrix(), group: scene_set_by_hand(edit rng, description) }
    var switcher = Switcher(Plant(description))
    _ = switcher.switch(trial.group) catch refusal {
      refusals.push(refusal)
      continue
    }

    expect screens_showing(description, switcher.matrix)
      == Map.of(trial.wishes(), wish => (Text(wish.screen.name), wish.source))
    trial.judge_skips(switcher.matrix)
    trial.judge_lengths(switcher.matrix)
  }

  expect refusals.size == 0
}

test "a scene that filled a ring of 31 frames can be made again" {
  set_time_limit(120s)
  description = ring_of_six(31)
  var rng = random.new(3), by_hand = Switcher(Plant(description))
  var at_once = Switcher(Plant(description))
  scene = light_singly(edit rng, description, by_hand.plant.destinations.keys(), edit by_hand)
  _ = at_once.switch(scene)
  expect screens_showing(description, at_once.matrix)
    == screens_showing(description, by_hand.matrix)
}

test "scenes that were lit in a shuffled order are made too, with a fifth of the allowance" {
  set_time_limit(120s)
  description = ring_of_six(31)
  plant = Plant(description)
  var rng = random.new(11)
  for _ in 0..6 {
    var by_hand = Switcher(plant), screens = plant.destinations.keys()
    rng.shuffle(edit screens)
    lit = light_singly(edit rng, description, screens, edit by_hand)
    scene: Group = Map.of(plant.destinations.keys(), screen => (screen, lit.get(screen) else none))
    after = made_by(plant, Network(plant), Matrix(), scene, planner.max_work / 5)
    expect screens_showing(description, after) == screens_showing(description, by_hand.matrix)
    Trial { description, before: Matrix(), group: scene }.judge_skips(after)
  }
}

// This is too large for the model, so each move is tried against the plain search for a group.
// The scenes get a tenth of the allowance, to show that they're well within it.
test "in a scene of 40 screens on ten frames, no screen that's moved could have stayed" {
  set_time_limit(120s)
  var rng = random.new(6), move_count = 0
  for _ in 0..30 {
    layout = Layout.all[rng.below(3)]
    description = venue(edit rng, layout, 10, 2)
    plant = Plant(description)
    network = Network(plant)
    var by_hand = Switcher(plant)
    for screen, source in scene_set_by_hand(edit rng, description) {
      if by_hand.matrix.routes.size == 40 { break }
      _ = by_hand.switch(Map.of_pairs([(screen, source)])) catch _ { continue }
    }

    for _ in 0..20 {
      before = by_hand.matrix.value
      trial = Trial { description, before, group: next_scene(edit rng, description, before, 2) }

      // Refusing a scene takes the whole allowance, so those are found with a small one.
      _ = reroute(plant, network, Matrix(), trial.group, planner.max_work / 100) catch _ {
        continue
      }

      after = made_by(plant, network, before, trial.group, planner.max_work / 10)
      moved = trial.moved(after)
      var open = copy trial.group
      for screen, wanted in trial.group {
        if wanted is none or before.crosspoints.get(screen)?.source != wanted { continue }
        rest = open.filter((name, _) => name != screen)
        if not moved.has(screen) {
          open = rest
          continue
        }

        move_count += 1
        _ = reroute(plant, network, before, rest, planner.max_work / 100) catch _ { continue }
        panic("a screen was moved that could have stayed")
      }
    }
  }

  expect move_count >= 30
}
