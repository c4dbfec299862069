// Compares the router with a model that tries every way to cable a group, one link at a time.
import random
import ./model { Model, Picture, Wish, model_before, screens_showing }
import ./plant { Description }
import ./samples
import ./switcher { Switcher }

fn pick(edit rng: random.Rng, words: Str) -> Text {
  choices = words.words().list()
  choices[rng.below(choices.size)]
}

fn random_plant(edit rng: random.Rng) -> Description {
  (frames, formats, accepts) = ("a b c d", "sdi sdi hdmi", "sdi sdi,hdmi sdi,hdmi hdmi,vga")
  var lines = List<Text>()
  for n in 0..5 {
    lines.push("SOURCE {pick(edit rng, frames)} s{n} {pick(edit rng, formats)}")
    lines.push("DESTINATION {pick(edit rng, frames)} d{n} {pick(edit rng, accepts)}")
  }

  for n in 0..6 + rng.below(9) {
    from = pick(edit rng, frames)
    lines.push(
      "TIE {from} t{n} {pick(edit rng, accepts)} {pick(edit rng, frames.replace(from, ""))}"
    )
  }

  for n in 0..rng.below(6) {
    produces = pick(edit rng, "sdi hdmi vga")
    lines.push("CONVERTER {pick(edit rng, frames)} c{n} {pick(edit rng, accepts)} {produces}")
  }

  samples.sketch(lines.map(line => line[..]))
}

fn random_group(edit rng: random.Rng) -> Group {
  var group = Group()
  for _ in 0..1 + rng.below(9) {
    group["d{rng.below(5)}"] = if rng.below(8) == 0 { none } else { "s{rng.below(5)}" }
  }

  group
}

// Makes a random group, expects the answer that the model gives, and returns that answer's name.
fn compare_once(edit rng: random.Rng, description: Description, edit switcher: Switcher) -> Text {
  group = random_group(edit rng)
  model = model_before(description, switcher.matrix, group)
  wishes = description.destinations.filter_map(screen => Wish {
    source: try try group.get(screen.name),
    screen,
  })

  var showing = screens_showing(description, switcher.matrix)
  _ = switcher.switch(group) catch refusal {
    expect not model.can_grant(wishes)
    match refusal {
      :no_path(name) => {
        expect not Model(description).can_grant(wishes.filter(wish => wish.screen.name == name))
        return "no path"
      }
      :busy(name) => {
        alone = wishes.filter(wish => wish.screen.name == name)
        expect Model(description).can_grant(alone) and not model.can_grant(alone)
        return "busy"
      }
      :overbooked(_) => {
        expect wishes.all(wish => model.can_grant([wish]))
        return "overbooked"
      }
      else => panic("a small group of known names has no other refusal")
    }
  }

  showing.retain((screen, _) => not group.has(screen))
  for wish in wishes { showing[wish.screen.name] = wish.source }
  expect screens_showing(description, switcher.matrix) == showing

  expect model.can_grant(wishes)
  expect switcher.switch(group).is_empty()

  // No two links bring the same picture to one frame, since the first would have been shared.
  var feeders = Map<Picture, Text>()
  for _, Crosspoint { input, source, frame, format, .. } in switcher.matrix.crosspoints {
    expect feeders.get_or_insert(Picture { source, frame, format }, input) == input
  }

  "made"
}

test "a group is refused only if there's no way to cable it, and the reason is true" {
  set_time_limit(120s)
  var rng = random.new(1), answers = Map<Text, Int>()
  for _ in 0..3_000 {
    description = random_plant(edit rng)
    var switcher = Switcher(Plant(description))
    for _ in 0..20 {
      answers.increment(compare_once(edit rng, description, edit switcher))
    }
  }

  expect answers.size == 4 and answers.all((_, count) => count >= 500)
}
