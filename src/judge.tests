// Judges the router's answer to one group by the model, which tries every way to cable it.
import ./matrix { Crosspoint, Matrix }
import ./model { Model, Picture, Wish, could_skip, model_before, screens_showing }
import ./plant { Description, Plant }
import ./refusal { Refusal }
import ./routing { Group }

// One group on one plant, and what the model needs to judge the router's answer.
pub data Trial { description: Description, before: Matrix, group: Group }

pub fn Trial.model(self) -> Model { model_before(@description, @before, @group) }

pub fn Trial.wishes(self) -> List<Wish> {
  @group.filter_map((name, wanted) => Wish {
    source: try wanted,
    screen: try @description.destinations.first_where(screen => screen.name == name),
  })
}

// ## Refusals

// Expects that the reason is true, and that no member has a worse one. Returns its name.
pub fn Trial.judge_refusal(self, refusal: Refusal, had_allowance: Bool = true) -> Text {
  (model, wishes) = (@model(), @wishes())
  pathless = wishes.filter(wish => not Model(@description).can_grant([wish]))
  blocked = wishes.filter(wish => not model.can_grant([wish]))
  match refusal {
    :no_path(name) => {
      expect pathless.any(wish => wish.screen.name == name)
      "no path"
    }
    :busy(name) => {
      expect pathless.is_empty() and blocked.any(wish => wish.screen.name == name)
      "busy"
    }
    :overbooked(links) => {
      expect blocked.is_empty() and not model.can_grant(wishes)
      expect links.any(link => model.is_free(link))
      for link in links {
        expect wishes.any(wish => Model(@description).could_use(link, wish))
      }

      expect model.has_too_few(links, wishes)
      if had_allowance { @judge_blame(links.count(link => model.is_free(link))) }
      "overbooked"
    }
    else => panic("a small group of known names has no other refusal")
  }
}

// Expects that no smaller number of the free links is too few by itself.
fn Trial.judge_blame(self, count: Int) {
  (model, wishes) = (@model(), @wishes())
  links = Plant(@description).links.keys().filter(link => {
    model.is_free(link) and wishes.any(wish => model.could_use(link, wish))
  })

  for fewer in choices_of(links, count - 1) { expect not model.has_too_few(fewer, wishes) }
}

// Each way to choose `count` of these names.
fn choices_of(names: [Text], count: Int) -> List<List<Text>> {
  if count == 0 { return [List<Text>()] }
  if names.is_empty() { return [] }
  choices_of(names[1..], count - 1).map(rest => rest + [names[0]]) + choices_of(names[1..], count)
}

// ## Routes

pub fn Trial.judge_routes(self, after: Matrix) {
  expect @model().can_grant(@wishes())

  var showing = screens_showing(@description, @before)
  showing.retain((screen, _) => not @group.has(screen))
  for wish in @wishes() { showing[wish.screen.name] = wish.source }
  expect screens_showing(@description, after) == showing

  // No two links bring the same picture to one frame, since the first would have been shared.
  var feeders = Map<Picture, Text>()
  for _, Crosspoint { input, source, frame, format, .. } in after.crosspoints {
    expect feeders.get_or_insert(Picture { source, frame, format }, input) == input
  }

  @judge_skips(after)
}

// Expects that each new route needs every link that it passes.
pub fn Trial.judge_skips(self, after: Matrix) {
  for wish in @wishes() {
    route = after.routes[wish.screen.name]
    if @before.routes.get(wish.screen.name) == route { continue }
    for step in route[1..] { expect not could_skip(@description, after, wish, step.input) }
  }
}

// ## Who moves, and how far

// Expects that the members that are to stay did, and that the others got short paths. Returns the
// trial without those that stayed.
pub fn Trial.judge_moves(self, after: Matrix) -> Trial {
  moving = @narrowed()
  for screen, route in @before.routes {
    expect moving.group.has(screen) or after.routes.get(screen) == route
  }

  moving.judge_lengths(after)
  moving.judge_pairs(after)
  moving
}

// The same trial, less the members that are to stay. Each that has its source already stays if the
// group can be made while it, and the earlier ones that stay, keep their cables.
fn Trial.narrowed(self) -> Trial {
  showing = screens_showing(@description, @before)
  var narrowed = self
  for screen, wanted in @group {
    if wanted is none or showing.get(screen) != wanted { continue }
    rest = Trial { ..self, group: narrowed.group.filter((name, _) => name != screen) }
    if rest.model().can_grant(rest.wishes()) { narrowed = rest }
  }

  narrowed
}

// The members that had their sources already, but are now on other cables.
pub fn Trial.moved(self, after: Matrix) -> List<Text> {
  @group.keys().filter(screen => {
    route = @before.routes.get(screen) else return false
    @group[screen] == route[0].source and after.routes[screen] != route
  })
}

// Expects that no member could have added fewer links, apart from those that other members have.
pub fn Trial.judge_lengths(self, after: Matrix) {
  var waiting = copy @group
  for wish in @wishes() {
    var model = model_before(@description, after, waiting)
    for screen, route in after.routes {
      if screen == wish.screen.name { continue }
      for step in route { model.withhold(step.output) }
    }

    added = after.routes[wish.screen.name].count(step => model.is_free(step.input))
    expect not model.has_path_under(added, wish)
    waiting.swap_remove(wish.screen.name)
  }
}

// The members that are fed from one input, as one wish that would suit them all.
data Party { wish: Wish, screens: Group }

fn Trial.parties(self, after: Matrix) -> List<Party> {
  var by_input = Map<Text, Party>()
  for wish in @wishes() {
    input = after.crosspoints[wish.screen.name].input
    edit party = by_input.get_or_insert(input, Party { wish, screens: Group() })
    party.wish.screen.accepts.retain(format => wish.screen.accepts.has(format))
    party.screens[wish.screen.name] = wish.source
  }

  by_input.values()
}

// Expects that no member could take a path that's as short, and so let another take a shorter one.
fn Trial.judge_pairs(self, after: Matrix) {
  parties = @parties(after)
  for mover in parties {
    for gainer in parties {
      if gainer == mover { continue }
      both = @group.filter((screen, _) => mover.screens.has(screen) or gainer.screens.has(screen))
      model = model_before(@description, after, both)
      moved = after.routes[mover.wish.screen.name].map(step => step.input)
      held = moved.count(link => model.is_free(link))
      added = after.routes[gainer.wish.screen.name].count(step => {
        model.is_free(step.input) and not moved.has(step.input)
      })

      expect not model.can_grant_within([(mover.wish, held), (gainer.wish, added - 1)])
    }
  }
}
