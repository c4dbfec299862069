// Compares the router with a model that tries every way to cable a group, one link at a time.
import random
import ./model {
  Model, Picture, Wish, could_skip, is_still_right, model_before, screens_showing, unplug,
}
import ./plant { Description, Name }
import ./samples
import ./switcher { Switcher }

fn pick(edit rng: random.Rng, words: Str) -> Text {
  choices = words.words().list()
  choices[rng.below(choices.size)]
}

fn random_plant(edit rng: random.Rng) -> Description {
  (frames, formats, accepts) = ("a b c d", "sdi sdi hdmi", "sdi sdi,hdmi sdi,hdmi hdmi,vga")
  var lines = List<Text>()
  for n in 0..5 {
    lines.push("SOURCE {pick(edit rng, frames)} s{n} {pick(edit rng, formats)}")
    lines.push("DESTINATION {pick(edit rng, frames)} d{n} {pick(edit rng, accepts)}")
  }

  for n in 0..6 + rng.below(9) {
    from = pick(edit rng, frames)
    lines.push(
      "TIE {from} t{n} {pick(edit rng, accepts)} {pick(edit rng, frames.replace(from, ""))}"
    )
  }

  for n in 0..rng.below(6) {
    produces = pick(edit rng, "sdi hdmi vga")
    lines.push("CONVERTER {pick(edit rng, frames)} c{n} {pick(edit rng, accepts)} {produces}")
  }

  samples.sketch(lines)
}

// A ring of 5 to 9 frames with a few more lines across it, so that most screens can be reached and
// lines are scarce. Up to 64 frames are listed, in any order, and the others are empty.
fn random_ring(edit rng: random.Rng) -> Description {
  size = 5 + rng.below(5)
  (formats, accepts) = ("sdi sdi sdi hdmi", "sdi,hdmi sdi,hdmi sdi,hdmi sdi")
  var lines = List<Text>()
  for n in 0..5 {
    lines.push("SOURCE f{rng.below(size)} s{n} {pick(edit rng, formats)}")
    lines.push("DESTINATION f{rng.below(size)} d{n} {pick(edit rng, accepts)}")
  }

  for n in 0..size + 3 + rng.below(size) {
    from = if n < size { n } else { rng.below(size) }
    to = (from + 1 + if n < size { 0 } else { rng.below(size - 1) }) % size
    lines.push("TIE f{from} t{n} {pick(edit rng, accepts)} f{to}")
  }

  for n in 0..rng.below(3) { lines.push("CONVERTER f{rng.below(size)} c{n} hdmi sdi") }

  var frames = samples.numbered("f", if rng.below(10) == 0 { 64 } else { size })
  rng.shuffle(edit frames)
  samples.sketch(lines, frames)
}

fn random_group(edit rng: random.Rng) -> Group {
  var group = Group()
  for _ in 0..1 + rng.below(9) {
    group["d{rng.below(5)}"] = if rng.below(8) == 0 { none } else { "s{rng.below(5)}" }
  }

  group
}

// One group on one plant, and what the model needs to judge the router's answer.
data Trial { description: Description, before: Matrix, group: Group }

fn Trial.model(self) -> Model { model_before(@description, @before, @group) }

fn Trial.wishes(self) -> List<Wish> {
  @group.filter_map((name, wanted) => Wish {
    source: try wanted,
    screen: try @description.destinations.first_where(screen => screen.name == name),
  })
}

// Expects that the reason is true, and that no member has a worse one. Returns its name.
fn Trial.judge_refusal(self, refusal: Refusal, had_allowance: Bool = true) -> Text {
  (model, wishes) = (@model(), @wishes())
  pathless = wishes.filter(wish => not Model(@description).can_grant([wish]))
  blocked = wishes.filter(wish => not model.can_grant([wish]))
  match refusal {
    :no_path(name) => {
      expect pathless.any(wish => wish.screen.name == name)
      "no path"
    }
    :busy(name) => {
      expect pathless.is_empty() and blocked.any(wish => wish.screen.name == name)
      "busy"
    }
    :overbooked(links) => {
      expect blocked.is_empty() and not model.can_grant(wishes)
      expect links.any(link => model.is_free(link))
      for link in links {
        expect wishes.any(wish => Model(@description).could_use(link, wish))
      }

      expect model.has_too_few(links, wishes)
      if had_allowance { @judge_blame(links.count(link => model.is_free(link))) }
      "overbooked"
    }
    else => panic("a small group of known names has no other refusal")
  }
}

// Expects that no smaller number of the free links is too few by itself.
fn Trial.judge_blame(self, count: Int) {
  (model, wishes) = (@model(), @wishes())
  links = Plant(@description).links.keys().filter(link => {
    model.is_free(link) and wishes.any(wish => model.could_use(link, wish))
  })

  for fewer in choices_of(links, count - 1) { expect not model.has_too_few(fewer, wishes) }
}

// Each way to choose `count` of these names.
fn choices_of(names: [Text], count: Int) -> List<List<Text>> {
  if count == 0 { return [List<Text>()] }
  if names.is_empty() { return [] }
  choices_of(names[1..], count - 1).map(rest => rest + [names[0]]) + choices_of(names[1..], count)
}

fn Trial.judge_routes(self, after: Matrix) {
  expect @model().can_grant(@wishes())

  var showing = screens_showing(@description, @before)
  showing.retain((screen, _) => not @group.has(screen))
  for wish in @wishes() { showing[wish.screen.name] = wish.source }
  expect screens_showing(@description, after) == showing

  // No two links bring the same picture to one frame, since the first would have been shared.
  var feeders = Map<Picture, Text>()
  for _, Crosspoint { input, source, frame, format, .. } in after.crosspoints {
    expect feeders.get_or_insert(Picture { source, frame, format }, input) == input
  }

  @judge_skips(after)
}

// Expects that each new route needs every link that it passes.
fn Trial.judge_skips(self, after: Matrix) {
  for wish in @wishes() {
    route = after.routes[wish.screen.name]
    if @before.routes.get(wish.screen.name) == route { continue }
    for step in route[1..] { expect not could_skip(@description, after, wish, step.input) }
  }
}

// The same trial, less the members that are to stay. Each that has its source already stays if the
// group can be made while it, and the earlier ones that stay, keep their cables.
fn Trial.narrowed(self) -> Trial {
  showing = screens_showing(@description, @before)
  var narrowed = self
  for screen, wanted in @group {
    if wanted is none or showing.get(screen) != wanted { continue }
    rest = Trial { ..self, group: narrowed.group.filter((name, _) => name != screen) }
    if rest.model().can_grant(rest.wishes()) { narrowed = rest }
  }

  narrowed
}

// Expects that no member could have added fewer links, apart from those that other members have.
fn Trial.judge_lengths(self, after: Matrix) {
  var waiting = copy @group
  for wish in @wishes() {
    var model = model_before(@description, after, waiting)
    for screen, route in after.routes {
      if screen == wish.screen.name { continue }
      for step in route { model.withhold(step.output) }
    }

    added = after.routes[wish.screen.name].count(step => model.is_free(step.input))
    expect not model.has_path_under(added, wish)
    waiting.swap_remove(wish.screen.name)
  }
}

// The members that are fed from one input, as one wish that would suit them all.
data Party { wish: Wish, screens: Group }

fn Trial.parties(self, after: Matrix) -> List<Party> {
  var by_input = Map<Text, Party>()
  for wish in @wishes() {
    input = after.crosspoints[wish.screen.name].input
    edit party = by_input.get_or_insert(input, Party { wish, screens: Group() })
    party.wish.screen.accepts.retain(format => wish.screen.accepts.has(format))
    party.screens[wish.screen.name] = wish.source
  }

  by_input.values()
}

// Expects that no member could take a path that's as short, and so let another take a shorter one.
fn Trial.judge_pairs(self, after: Matrix) {
  parties = @parties(after)
  for mover in parties {
    for gainer in parties {
      if gainer == mover { continue }
      both = @group.filter((screen, _) => mover.screens.has(screen) or gainer.screens.has(screen))
      model = model_before(@description, after, both)
      moved = after.routes[mover.wish.screen.name].map(step => step.input)
      held = moved.count(link => model.is_free(link))
      added = after.routes[gainer.wish.screen.name].count(step => {
        model.is_free(step.input) and not moved.has(step.input)
      })

      expect not model.can_grant_within([(mover.wish, held), (gainer.wish, added - 1)])
    }
  }
}

// Expects that the members that are to stay did, and that the others got short paths. Returns the
// trial without those that stayed.
fn Trial.judge_moves(self, after: Matrix) -> Trial {
  moving = @narrowed()
  for screen, route in @before.routes {
    expect moving.group.has(screen) or after.routes.get(screen) == route
  }

  moving.judge_lengths(after)
  moving.judge_pairs(after)
  moving
}

// Makes a random group, expects the answer that the model gives, and returns that answer's name.
fn compare_once(edit rng: random.Rng, description: Description, edit switcher: Switcher) -> Text {
  trial = Trial { description, before: switcher.matrix, group: random_group(edit rng) }
  _ = switcher.switch(trial.group) catch refusal { return trial.judge_refusal(refusal) }

  trial.judge_routes(switcher.matrix)
  moving = trial.judge_moves(switcher.matrix)
  expect switcher.switch(trial.group).is_empty()
  if moving.group.size < trial.group.size { "made around a member" } else { "made" }
}

// Makes 20 groups on each plant, and expects each kind of answer to be common.
fn compare_on(plant_count: Int, new_plant: fn(edit random.Rng) -> Description) {
  var rng = random.new(1), answers = Map<Text, Int>()
  for _ in 0..plant_count {
    description = new_plant(edit rng)
    var switcher = Switcher(Plant(description))
    for _ in 0..20 {
      answers.increment(compare_once(edit rng, description, edit switcher))
    }
  }

  expect answers.size == 5 and answers.all((_, count) => count >= 500)
}

test "a group is refused only if there's no way to cable it, and the reason is true" {
  set_time_limit(120s)
  compare_on(3_000, random_plant)
}

test "the same holds with more frames, where counting doesn't try every zone" {
  set_time_limit(120s)
  compare_on(1_000, random_ring)
}

// Three frames with many converters, and lines and screens that mostly take several formats. So a
// picture is often at one frame in several forms, some of which have come a long way.
fn plant_of_many_formats(edit rng: random.Rng) -> Description {
  (frames, formats) = ("a b c", "sdi hdmi vga")
  accepts = "sdi hdmi vga sdi,hdmi hdmi,vga vga,sdi sdi,hdmi,vga"
  var lines = List<Text>()
  for n in 0..3 {
    lines.push("SOURCE {pick(edit rng, frames)} s{n} {pick(edit rng, formats)}")
  }

  for n in 0..7 {
    lines.push("DESTINATION {pick(edit rng, frames)} d{n} {pick(edit rng, accepts)}")
  }

  for n in 0..6 + rng.below(4) {
    from = pick(edit rng, frames)
    lines.push(
      "TIE {from} t{n} {pick(edit rng, accepts)} {pick(edit rng, frames.replace(from, ""))}"
    )
  }

  for n in 0..3 + rng.below(4) {
    produces = pick(edit rng, formats)
    lines.push("CONVERTER {pick(edit rng, frames)} c{n} {pick(edit rng, accepts)} {produces}")
  }

  samples.sketch(lines)
}

test "a new route passes no link that it could skip, however little allowance there is" {
  set_time_limit(120s)
  var rng = random.new(9), made = 0
  for _ in 0..1_000 {
    description = plant_of_many_formats(edit rng)
    plant = Plant(description)
    network = Network(plant)
    var before = Matrix()
    for _ in 0..20 {
      var group = Group()
      for _ in 0..1 + rng.below(4) {
        group["d{rng.below(7)}"] = if rng.below(5) == 0 { none } else { "s{rng.below(3)}" }
      }

      work_limit = if rng.below(2) == 0 { rng.below(100) } else { planner.max_work }
      routes = propose(plant, network, before, group, work_limit) catch _ { continue }
      after = Matrix.of(routes) else panic("two sources were given one link")
      Trial { description, before, group }.judge_routes(after)
      before = after
      made += 1
    }
  }

  expect made >= 5_000
}

// Two to four frames with lines of every kind, and converters enough that most groups fit somehow.
fn plant_with_choices(edit rng: random.Rng) -> Description {
  frames = pick(edit rng, "a,b a,b,c a,b,c,d").replace(",", " ")
  (formats, accepts) = ("sdi hdmi vga", "sdi hdmi sdi,hdmi hdmi,vga vga,sdi sdi,hdmi,vga")
  var lines = List<Text>()
  for n in 0..3 { lines.push("SOURCE a s{n} {pick(edit rng, formats)}") }
  for n in 0..5 {
    frame = pick(edit rng, frames.replace("a", ""))
    lines.push("DESTINATION {frame} d{n} {pick(edit rng, "{formats} sdi,hdmi")}")
  }

  for n in 0..5 + rng.below(5) {
    from = pick(edit rng, "a a {frames}")
    lines.push(
      "TIE {from} t{n} {pick(edit rng, accepts)} {pick(edit rng, frames.replace(from, ""))}"
    )
  }

  for n in 0..4 + rng.below(4) {
    produces = pick(edit rng, formats)
    lines.push("CONVERTER {pick(edit rng, frames)} c{n} {pick(edit rng, accepts)} {produces}")
  }

  samples.sketch(lines)
}

test "no member goes a long way that it needn't if another took a path that's just as short" {
  set_time_limit(120s)
  var rng = random.new(12), made = 0
  for _ in 0..1_000 {
    description = plant_with_choices(edit rng)
    plant = Plant(description)
    network = Network(plant)
    for _ in 0..10 {
      var group = Group()
      for _ in 0..2 + rng.below(4) { group["d{rng.below(5)}"] = "s{rng.below(3)}" }

      trial = Trial { description, before: Matrix(), group }
      after = made_by(plant, network, trial.before, group, planner.max_work) catch refusal {
        _ = trial.judge_refusal(refusal)
        continue
      }

      trial.judge_routes(after)
      _ = trial.judge_moves(after)
      made += 1
    }
  }

  expect made >= 3_000
}

// Changes some devices under their old names, removes or adds some links, and reorders everything.
fn edited_plant(edit rng: random.Rng, take plant: Description) -> Description {
  other = random_plant(edit rng)
  mix(edit rng, edit plant.sources, other.sources)
  mix(edit rng, edit plant.destinations, other.destinations)
  mix(edit rng, edit plant.tie_lines, other.tie_lines)
  mix(edit rng, edit plant.converters, other.converters)
  if rng.below(3) == 0 { _ = plant.tie_lines.pop() }
  if rng.below(3) == 0 { _ = plant.converters.pop() }
  rng.shuffle(edit plant.frames)
  rng.shuffle(edit plant.formats)
  plant
}

fn mix<T: Copy + Owned>(edit rng: random.Rng, edit devices: List<T>, others: [T]) {
  for at, other in others {
    if at >= devices.size { devices.push(other) } else if rng.below(4) == 0 { devices[at] = other }
  }

  rng.shuffle(edit devices)
}

test "on an edited plant, just the routes that are still right are kept, and groups work around them" {
  set_time_limit(120s)
  var rng = random.new(7), verdicts = Map<Bool, Int>()
  for _ in 0..2_000 {
    original = random_plant(edit rng)
    var before = Switcher(Plant(original))
    for _ in 0..15 {
      _ = before.switch(random_group(edit rng)) catch _ {}
    }

    description = edited_plant(edit rng, original)
    var after = Switcher.resume(Plant(description), before.matrix)
    right = before.matrix.routes.filter(
      (_, route) => is_still_right(description, route.map(step => step.value))
    )
    expect after.matrix.routes == right
    expect screens_showing(description, after.matrix).size == right.size
    for screen, _ in before.matrix.routes { verdicts.increment(right.has(screen)) }

    for _ in 0..3 { _ = compare_once(edit rng, description, edit after) }
  }

  expect verdicts[true] >= 1_000 and verdicts[false] >= 1_000
}

// The changes that a group makes, or else the reason why it's refused.
fn answer_to(edit switcher: Switcher, group: Group) -> Text {
  changes = switcher.switch(group) catch refusal { return "{refusal}" }
  "{changes}"
}

test "as links go out of service and come back, groups get the answers of a plant without them" {
  set_time_limit(120s)
  var rng = random.new(8), answers = Map<Text, Int>()
  for round in 0..600 {
    description = if round % 2 == 0 { random_plant(edit rng) } else { random_ring(edit rng) }
    var switcher = Switcher(Plant(description)), unplugged = Set<Text>()
    links = switcher.plant.links.keys()
    for _ in 0..20 {
      link = links[rng.below(links.size)]
      if rng.below(3) > 0 {
        switcher.enable(link)
        unplugged.swap_remove(link)
      } else if model_before(description, switcher.matrix, Group()).is_free(link) {
        switcher.disable(link)
        unplugged.add(link)
      } else {
        expect switcher.disable(link) fails Refusal.in_use(link)
        answers.increment("in use")
      }

      expect switcher.disabled.value == unplugged
      var smaller = copy description
      for name in unplugged { unplug(edit smaller, name) }
      answers.increment(compare_once(edit rng, smaller, edit switcher))

      // The model allows several answers, but this has to be the very same one.
      var twin = Switcher.resume(Plant(smaller), switcher.matrix)
      group = random_group(edit rng)
      expect answer_to(edit switcher, group) == answer_to(edit twin, group)
    }
  }

  expect answers.size == 6 and answers.all((_, count) => count >= 200)
}

// Three frames with many lines between them, so that screens have several paths and compete for
// them.
fn crowded_plant(edit rng: random.Rng) -> Description {
  (frames, accepts) = ("a b c", "sdi sdi,hdmi")
  var lines = List<Text>()
  for n in 0..7 {
    lines.push("SOURCE {pick(edit rng, "a a b")} s{n} {pick(edit rng, "sdi sdi hdmi")}")
    lines.push(
      "DESTINATION {pick(edit rng, "b c c")} d{n} {pick(edit rng, "sdi,hdmi sdi,hdmi sdi")}"
    )
  }

  for n in 0..7 + rng.below(3) {
    from = pick(edit rng, "a a b b c")
    lines.push(
      "TIE {from} t{n} {pick(edit rng, accepts)} {pick(edit rng, frames.replace(from, ""))}"
    )
  }

  for n in 0..rng.below(3) {
    lines.push("CONVERTER {pick(edit rng, frames)} c{n} hdmi sdi")
  }

  samples.sketch(lines)
}

// Names every screen, in any order. A few get a random source, and the rest what they have.
fn next_scene(
  edit rng: random.Rng,
  description: Description,
  matrix: Matrix,
  changes: Int,
) -> Group {
  var members = description.destinations.map(screen => {
    (Text(screen.name), matrix.crosspoints.get(screen.name).map(it => it.source))
  })

  for _ in 0..changes {
    members[rng.below(members.size)].1 =
      description.sources[rng.below(description.sources.size)].name
  }

  rng.shuffle(edit members)
  Map.of_pairs(members)
}

// The members that had their sources already, but are now on other cables.
fn Trial.moved(self, after: Matrix) -> List<Text> {
  @group.keys().filter(screen => {
    route = @before.routes.get(screen) else return false
    @group[screen] == route[0].source and after.routes[screen] != route
  })
}

test "a change of scene moves only the screens that must make room, and spares the first named" {
  set_time_limit(120s)
  var rng = random.new(5), with_moves = 0
  for _ in 0..1_300 {
    description = crowded_plant(edit rng)
    network = Network(Plant(description))
    var switcher = Switcher(Plant(description))
    for _ in 0..30 {
      group = next_scene(edit rng, description, switcher.matrix, 1 + rng.below(2))
      trial = Trial { description, before: switcher.matrix, group }
      _ = switcher.switch(group) catch refusal {
        _ = trial.judge_refusal(refusal)
        continue
      }

      trial.judge_routes(switcher.matrix)
      _ = trial.judge_moves(switcher.matrix)
      if trial.moved(switcher.matrix).is_empty() { continue }
      with_moves += 1

      // With too little allowance to settle who stays, the routes still have to work.
      routes = propose(
        switcher.plant,
        network,
        trial.before,
        group,
        work_limit: 300,
      ) catch refusal {
        expect refusal is :too_complex
        continue
      }

      trial.judge_routes(Matrix.of(routes) else panic("two sources were given one link"))
    }
  }

  expect with_moves >= 500
}

test "a search that runs out of work says so, and gives no reason that isn't true" {
  set_time_limit(120s)
  var rng = random.new(2), given_up = Map<Bool, Int>()
  for _ in 0..1_000 {
    description = random_plant(edit rng)
    plant = Plant(description)
    network = Network(plant)
    for round in 0..40 {
      trial = Trial { description, before: Matrix(), group: random_group(edit rng) }
      work_limit = rng.below(if round < 20 { 3_000 } else { 100 })  // Tolls need very little.
      routes = propose(plant, network, trial.before, trial.group, work_limit) catch refusal {
        if refusal is :too_complex {
          given_up.increment(trial.model().can_grant(trial.wishes()))
        } else {
          _ = trial.judge_refusal(refusal, had_allowance: false)
        }

        continue
      }

      trial.judge_routes(Matrix.of(routes) else panic("two sources were given one link"))
    }
  }

  // Some of those groups would have fitted, and some wouldn't.
  expect given_up.size == 2 and given_up.all((_, count) => count >= 20)
}

test "a screen isn't said to have no path when the search for its path gave up" {
  // The short way would need the line `ab` twice.
  plant = Plant(samples.sketch([
    "SOURCE a cam sdi",
    "DESTINATION b screen vga",
    "TIE a ab sdi,vga b",
    "TIE b ba hdmi a",
    "CONVERTER b first sdi hdmi",
    "CONVERTER a second hdmi vga",
    "TIE a ac vga c",
    "TIE c cb vga b",
  ]))
  var group = Group()
  group["screen"] = "cam"
  expect propose(plant, Network(plant), Matrix(), group)["screen"].size == 7
  expect propose(plant, Network(plant), Matrix(), group, work_limit: 0) fails Refusal.too_complex
}

test "a detour is dropped even if the search used up its allowance to fit the group" {
  // At first d0 takes `ab` and `bd`, so d1 goes by way of c. Then d0 has to give `bd` to d2.
  plant = Plant(samples.sketch([
    "SOURCE a s0 sdi",
    "SOURCE a s1 sdi",
    "SOURCE b s2 sdi",
    "DESTINATION d d0 sdi,hdmi",
    "DESTINATION b d1 sdi",
    "DESTINATION d d2 sdi",
    "TIE a ab sdi b",
    "TIE b bd sdi d",
    "TIE a ac sdi c",
    "TIE c cb sdi b",
    "CONVERTER a up sdi hdmi",
    "TIE a ab-hdmi hdmi b",
    "TIE b bd-hdmi hdmi d",
  ]))
  var group = Group()
  for n in 0..3 { group["d{n}"] = "s{n}" }

  for work_limit in 2_000..3_000 {
    routes = propose(plant, Network(plant), Matrix(), group, work_limit)
    expect routes["d1"].map(step => step.input) == ["s1", "ab"]
  }
}

// Cables a random path for each source to a screen of its own, and adds no other link. So the group
// of them all fits, but with nothing to spare, and the search has to back up a long way.
fn plant_that_just_fits(edit rng: random.Rng, source_count: Int) -> Description {
  frames = "a b c d e f g"
  var lines = List<Text>()
  for n in 0..source_count {
    var frame = pick(edit rng, frames), format = pick(edit rng, "sdi hdmi vga")
    lines.push("SOURCE {frame} s{n} {format}")
    for hop in 0..1 + rng.below(3) {
      other = pick(edit rng, "sdi hdmi vga".replace(format, ""))
      accepts = pick(edit rng, "{format} {format},{other} sdi,hdmi,vga sdi,hdmi,vga")
      if rng.below(5) == 0 {
        lines.push("CONVERTER {frame} c{n}-{hop} {accepts} {other}")
        format = other
      } else {
        to = pick(edit rng, frames.replace(frame, ""))
        lines.push("TIE {frame} t{n}-{hop} {accepts} {to}")
        frame = to
      }
    }

    lines.push("DESTINATION {frame} d{n} {format}")
  }

  samples.sketch(lines, frames: frames.words().map(frame => Name(frame)))
}

test "a large group that's known to fit is made" {
  set_time_limit(120s)
  var rng = random.new(3)
  for _ in 0..3_000 {
    source_count = 8 + rng.below(10)
    description = plant_that_just_fits(edit rng, source_count)
    wanted = Map.of_pairs(List.filled_by(source_count, n => ("d{n}", "s{n}")))
    var switcher = Switcher(Plant(description)), group = Group()
    for screen, source in wanted { group[screen] = source }

    _ = switcher.switch(group)
    expect screens_showing(description, switcher.matrix) == wanted
  }
}

type Layout = star | two_hubs | ring | mesh

// Whether two of a venue's rooms have tie lines between them. `first` is the lower number.
fn Layout.joins(self, first: Int, second: Int, room_count: Int) -> Bool {
  match self {
    :star => first == 0
    :two_hubs => first <= 1
    :ring => second == first + 1 or second - first == room_count - 1
    :mesh => true
  }
}

// 3 to 8 rooms, each with 8 sources, 10 screens and 4 converters. Rooms that are joined have 2 to 4
// lines each way, so most screens have many paths, and there are never lines enough for them all.
fn random_venue(edit rng: random.Rng) -> Description {
  (layout, room_count, width) = (Layout.all[rng.below(4)], 3 + rng.below(6), 2 + rng.below(3))
  venue(edit rng, layout, room_count, width)
}

fn venue(edit rng: random.Rng, layout: Layout, room_count: Int, width: Int) -> Description {
  var lines = List<Text>()
  for room in 0..room_count {
    for n in 0..8 {
      lines.push("SOURCE f{room} s{room}-{n} {pick(edit rng, "sdi sdi hdmi hdmi vga")}")
    }

    for n in 0..10 {
      lines.push("DESTINATION f{room} d{room}-{n} {pick(edit rng, "sdi hdmi sdi,hdmi")}")
    }

    for n in 0..2 {
      lines.push("CONVERTER f{room} sdi{room}-{n} hdmi,vga sdi")
      lines.push("CONVERTER f{room} hdmi{room}-{n} sdi,vga hdmi")
    }

    for far in 0..room_count {
      if far == room or not layout.joins(min(room, far), max(room, far), room_count) { continue }
      for n in 0..width {
        lines.push("TIE f{room} t{room}-{far}-{n} {pick(edit rng, "sdi sdi sdi,hdmi")} f{far}")
      }
    }
  }

  samples.sketch(lines, frames: samples.numbered("f", room_count))
}

// Asks for a source on each screen in turn, and returns those that were made, in another order.
fn scene_set_by_hand(edit rng: random.Rng, description: Description) -> Group {
  var switcher = Switcher(Plant(description)), made = List<(Text, Text?)>()
  for screen in rng.sample(description.destinations, description.destinations.size) {
    source = description.sources[rng.below(description.sources.size)]
    member: (Text, Text?) = (screen.name, source.name)
    _ = switcher.switch(Map.of_pairs([member])) catch _ { continue }
    made.push(member)
  }

  rng.shuffle(edit made)
  Map.of_pairs(made)
}

test "whatever was set one screen at a time can be set as one group" {
  set_time_limit(120s)
  var rng = random.new(4), refusals = List<Refusal>()
  for _ in 0..250 {
    description = random_venue(edit rng)
    trial = Trial { description, before: Matrix(), group: scene_set_by_hand(edit rng, description) }
    var switcher = Switcher(Plant(description))
    _ = switcher.switch(trial.group) catch refusal {
      refusals.push(refusal)
      continue
    }

    expect screens_showing(description, switcher.matrix)
      == Map.of(trial.wishes(), wish => (Text(wish.screen.name), wish.source))
    trial.judge_skips(switcher.matrix)
    trial.judge_lengths(switcher.matrix)
  }

  expect refusals.size == 0
}

// Each frame has a source, three converters, ten screens, and a line to each of the next six.
fn ring_of_six(size: Int) -> Description {
  formats: List<Text> = ["sdi", "hdmi", "vga"]
  var lines = List.filled_by(10 * size, n => "DESTINATION f{n % size} d{n} {formats[n % 3]}")
  for n in 0..size {
    lines.push("SOURCE f{n} s{n} {formats[n % 3]}")
    for hop in 1..=6 {
      lines.push("TIE f{n} t{n}-{hop} sdi,hdmi,vga f{(n + hop) % size}")
    }

    for at, format in formats {
      lines.push("CONVERTER f{n} c{n}-{at} {format} {formats[(at + 1) % 3]}")
    }
  }

  samples.sketch(lines, frames: samples.numbered("f", size))
}

// Tries up to three random sources on each of these screens in turn, and returns those that were
// made.
fn light_singly(
  edit rng: random.Rng,
  description: Description,
  screens: [Text],
  edit switcher: Switcher,
) -> Group {
  var made = Group()
  for screen in screens {
    for _ in 0..3 {
      source = description.sources[rng.below(description.sources.size)]
      member: (Text, Text?) = (screen, source.name)
      _ = switcher.switch(Map.of_pairs([member])) catch _ { continue }
      made[screen] = source.name
      break
    }
  }

  made
}

test "a scene that filled a ring of 31 frames can be made again" {
  set_time_limit(120s)
  description = ring_of_six(31)
  var rng = random.new(3), by_hand = Switcher(Plant(description))
  var at_once = Switcher(Plant(description))
  scene = light_singly(edit rng, description, by_hand.plant.destinations.keys(), edit by_hand)
  _ = at_once.switch(scene)
  expect screens_showing(description, at_once.matrix)
    == screens_showing(description, by_hand.matrix)
}

fn made_by(
  plant: Plant,
  network: Network,
  before: Matrix,
  group: Group,
  work_limit: Int,
) -> Matrix {
  routes = propose(plant, network, before, group, work_limit)
  Matrix.of(routes) else panic("two sources were given one link")
}

test "scenes that were lit in a shuffled order are made too, with a fifth of the allowance" {
  set_time_limit(120s)
  description = ring_of_six(31)
  plant = Plant(description)
  var rng = random.new(11)
  for _ in 0..6 {
    var by_hand = Switcher(plant), screens = plant.destinations.keys()
    rng.shuffle(edit screens)
    lit = light_singly(edit rng, description, screens, edit by_hand)
    scene: Group = Map.of(plant.destinations.keys(), screen => (screen, lit.get(screen) else none))
    after = made_by(plant, Network(plant), Matrix(), scene, planner.max_work / 5)
    expect screens_showing(description, after) == screens_showing(description, by_hand.matrix)
    Trial { description, before: Matrix(), group: scene }.judge_skips(after)
  }
}

// The search gets almost no allowance, which stands for a group that's far too large for it.
test "a group is made if its members would be, sent singly in its order once its screens are dark" {
  set_time_limit(120s)
  var rng = random.new(10), with_lit_members = 0
  for round in 0..300 {
    description = match round % 3 {
      0 => random_venue(edit rng)
      1 => plant_of_many_formats(edit rng)
      else => ring_of_six(7)
    }

    var switcher = Switcher(Plant(description)), screens = switcher.plant.destinations.keys()
    (plant, network) = (Plant(description), Network(Plant(description)))
    rng.shuffle(edit screens)
    _ = light_singly(edit rng, description, screens[..rng.below(screens.size)], edit switcher)
    before = switcher.matrix.value

    rng.shuffle(edit screens)
    var group = Group()
    for screen in screens[rng.below(screens.size / 2)..] { group[screen] = none }

    // Each member asks for what it has or for another source, and is left dark if that's refused.
    work_limit = rng.below(100)
    var singly = made_by(plant, network, before, group, work_limit)
    for screen in group.keys() {
      other = Text(description.sources[rng.below(description.sources.size)].name)
      present = before.crosspoints.get(screen).map(it => it.source)
      source = if rng.below(2) == 0 { present else other } else { other }
      member: (Text, Text?) = (screen, source)
      singly = made_by(plant, network, singly, Map.of_pairs([member]), work_limit) catch _ {
        continue
      }

      group[screen] = source
      if present == source { with_lit_members += 1 }
    }

    after = made_by(plant, network, before, group, work_limit)
    expect screens_showing(description, after) == screens_showing(description, singly)
    Trial { description, before, group }.judge_skips(after)
  }

  expect with_lit_members >= 1_000
}

// This is too large for the model, so each move is tried against the plain search for a group.
// The scenes get a tenth of the allowance, to show that they're well within it.
test "in a scene of 40 screens on ten frames, no screen that's moved could have stayed" {
  set_time_limit(120s)
  var rng = random.new(6), move_count = 0
  for _ in 0..30 {
    layout = Layout.all[rng.below(3)]
    description = venue(edit rng, layout, 10, 2)
    plant = Plant(description)
    network = Network(plant)
    var by_hand = Switcher(plant)
    for screen, source in scene_set_by_hand(edit rng, description) {
      if by_hand.matrix.routes.size == 40 { break }
      _ = by_hand.switch(Map.of_pairs([(screen, source)])) catch _ { continue }
    }

    for _ in 0..20 {
      before = by_hand.matrix.value
      trial = Trial { description, before, group: next_scene(edit rng, description, before, 2) }

      // Refusing a scene takes the whole allowance, so those are found with a small one.
      _ = reroute(plant, network, Matrix(), trial.group, planner.max_work / 100) catch _ {
        continue
      }

      routes = propose(plant, network, before, trial.group, planner.max_work / 10)
      after = Matrix.of(routes) else panic("two sources were given one link")
      moved = trial.moved(after)
      var open = copy trial.group
      for screen, wanted in trial.group {
        if wanted is none or before.crosspoints.get(screen)?.source != wanted { continue }
        rest = open.filter((name, _) => name != screen)
        if not moved.has(screen) {
          open = rest
          continue
        }

        move_count += 1
        _ = reroute(plant, network, before, rest, planner.max_work / 100) catch _ { continue }
        panic("a screen was moved that could have stayed")
      }
    }
  }

  expect move_count >= 30
}
