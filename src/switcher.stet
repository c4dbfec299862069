// The linked frames. This is the one place where their connections change, and it doesn't trust the
// search for routes: it takes only the routes of the screens that were named, and checks them.
part proofs/switcher

import ./matrix { Changes, Crosspoint, Matrix, Route, joins }
import ./network { Network }
import ./pictures { Picture, is_described, picture_on, shows }
import ./plant { Plant }
import ./refusal { Refusal }
import ./routing { Group }

pub type Switcher {
  pub readonly plant: Frozen<Plant>,
  pub readonly matrix: Frozen<Matrix>,
  pub readonly disabled: Frozen<Set<Text>> = Frozen.of(Set<Text>()),  // the links out of service
  network: Frozen<Network>,                                           // the links in service
}
  // Every picture travels over real cables, in formats that they and its screen accept.
  claim all_work(@plant, @matrix)
  // **Out of service.** Only links are, and nothing is sent into them.
  claim every link in @disabled { @plant.links.has(link) and not @matrix.crosspoints.has(link) }

pub fn Switcher.new(take plant: Plant) -> Switcher {
  network = Frozen.of(Network(plant))
  Switcher { plant: Frozen.of(plant), matrix: Frozen.of(Matrix()), network }
}

// Carries on from an earlier run, whose plant may have been different.
pub fn Switcher.resume(
  take plant: Plant,
  saved: Matrix,
  saved_disabled: Set<Text> = Set(),
) -> Switcher {
  require saved.leaves_free(saved_disabled)
  claim identical(result.plant.value, old plant)

  // **A changed plant.** A screen keeps its very route if that still works, and else it has none.
  claim every screen, route in saved.routes {
    if works(result.plant, route, screen) {
      result.matrix.routes.get(screen) == route
    } else {
      not result.matrix.routes.has(screen)
    }
  }

  claim every screen, _ in result.matrix.routes { saved.routes.has(screen) }

  // A name stays out of service just if it's still a link's.
  claim every name: Text {
    result.disabled.has(name) == (saved_disabled.has(name) and result.plant.links.has(name))
  }

  kept = saved.routes.filter(
    (screen, route) => fits(plant, route) and joins(route, route[0].source, screen)
  )
  matrix = Matrix.of(kept) else panic("routes that were set together don't clash")
  disabled = Frozen.of(saved_disabled.filter(link => plant.links.has(link)))
  network = Frozen.of(Network(plant, disabled))
  Switcher { plant: Frozen.of(plant), matrix: Frozen.of(matrix), disabled, network }
}

pub fn Switcher.switch(edit self, group: Group) -> Changes {
  // **All or nothing.**
  claim if fails { identical(self, old self) }
  claim if succeeds { fulfills(@matrix, group) }

  // **The right pictures,** going by the cables and not by the check of a route.
  claim if succeeds { delivers(old @plant, @matrix, group) }

  // **No interruptions.**
  claim leaves_others_alone(old @matrix, @matrix, group)
  claim identical(@plant, old @plant)
  claim identical(@disabled, old @disabled)

  claim if succeeds { result == @matrix.changes_since(old @matrix) }

  proposal = routing.propose(@plant, @network, @matrix, group)
  after = adopt(@plant, @matrix, group, proposal)
  if not after.leaves_free(@disabled) {
    panic("a proposed route takes a link that's out of service")
  }

  proof group_is_delivered(@plant, after, group)
  changes = after.changes_since(@matrix)
  @matrix = Frozen.of(after)
  changes
}

// Takes a link out of service. One that's in use is refused, since no screen was named to be moved.
pub fn Switcher.disable(edit self, link: Str) {
  claim succeeds == (@plant.links.has(link) and not @matrix.crosspoints.has(link))
  claim if fails { identical(self, old self) }
  claim if succeeds { @disabled.has(link) and changes_only(link, old self, self) }

  if not @plant.links.has(link) { fail Refusal.unknown_link(link) }
  if @matrix.crosspoints.has(link) { fail Refusal.in_use(link) }
  if @disabled.has(link) { return }

  @disabled.edit_value(links => { _ = links.add(link) })
  @network = Frozen.of(Network(@plant, @disabled))
}

pub fn Switcher.enable(edit self, link: Str) {
  claim succeeds == @plant.links.has(link)
  claim if fails { identical(self, old self) }
  claim if succeeds {
    not @disabled.has(link) and changes_only(link, old self, self)
  }

  if not @plant.links.has(link) { fail Refusal.unknown_link(link) }
  if not @disabled.has(link) { return }

  @disabled.edit_value(links => { _ = links.swap_remove(link) })
  @network = Frozen.of(Network(@plant, @disabled))
}

// No connection changes, and no other link goes into or out of service.
pub spec fn changes_only(link: Str, before: Switcher, after: Switcher) -> Bool {
  identical(after.plant, before.plant)
    and identical(after.matrix, before.matrix)
    and every other: Text {
      other == link or after.disabled.has(other) == before.disabled.has(other)
    }
}

// **Safe to unplug.** At any time, no screen's picture goes into or comes out of a link that's out
// of service.
pub proof fn unplugging_harms_no_screen(switcher: Switcher, link: Text) {
  require switcher.disabled.has(link)
  claim every _, route in switcher.matrix.routes {
    every step in route { step.input != link and step.output != link }
  }
}

// **The routes are true.** At any time, a screen shows the source of its route, or is dark if it
// has none, and each connection carries the picture that panels are told of.
pub proof fn routes_are_true(switcher: Switcher) {
  spec plant = switcher.plant.value
  spec matrix = switcher.matrix.value
  claim every screen, route in matrix.routes {
    shows(plant, matrix.crosspoints, screen, route[0].source)
  }

  claim every screen, _ in plant.destinations {
    matrix.crosspoints.has(screen) == matrix.routes.has(screen)
  } by {
    screen_without_route_is_dark(plant, matrix, screen)
  }

  claim every _, point in matrix.crosspoints { is_described(plant, matrix.crosspoints, point) }

  connections_are_described(plant, matrix)
}

pub spec fn delivers(plant: Plant, matrix: Matrix, group: Group) -> Bool {
  every screen, wanted in group {
    if wanted is some(source) {
      shows(plant, matrix.crosspoints, screen, source)
    } else {
      not matrix.crosspoints.has(screen)
    }
  }
}

spec fn all_work(plant: Plant, matrix: Matrix) -> Bool {
  every screen, route in matrix.routes { works(plant, route, screen) }
}

spec fn works(plant: Plant, route: Route, screen: Text) -> Bool {
  fits(plant, route) and joins(route, route[0].source, screen)
}

// Each screen that was named is joined to the source that was asked for, or else has no route.
spec fn fulfills(matrix: Matrix, group: Group) -> Bool {
  every destination, wanted in group {
    if wanted is some(source) {
      matrix.routes.get(destination) is some(route) and joins(route, source, destination)
    } else {
      not matrix.routes.has(destination)
    }
  }
}

// Any other screen has the route that it had, and no crosspoint on the way to it has changed.
pub spec fn leaves_others_alone(before: Matrix, after: Matrix, group: Group) -> Bool {
  keeps_routes = every screen: Text {
    group.has(screen) or after.routes.get(screen) == before.routes.get(screen)
  }

  keeps_crosspoints = every screen, route in before.routes {
    group.has(screen) or every step in route {
      after.crosspoints.get(step.output) == before.crosspoints.get(step.output)
    }
  }

  keeps_routes and keeps_crosspoints
}

fn adopt(plant: Plant, before: Matrix, group: Group, proposal: Map<Text, Route>) -> Matrix {
  proved require all_work(plant, before)
  claim all_work(plant, result)
  claim fulfills(result, group)
  claim leaves_others_alone(before, result, group)

  var routes = before.routes.filter((destination, _) => not group.has(destination))
  for destination, wanted in group {
    source = wanted else continue
    route = proposal.get(destination) else panic("no route was proposed for a screen")
    if not (joins(route, source, destination) and fits(plant, route)) {
      panic("a proposed route doesn't work")
    }

    routes[destination] = route
  }

  Matrix.of(routes) else panic("a proposed route takes a link that's in use")
}

// Whether the plant's equipment can pass a picture along this route.
fn fits(plant: Plant, route: Route) -> Bool {
  route.size > 0
    and leaves_source(plant, route[0])
    and suits_destination(plant, route[route.size - 1])
    and every at in 1..route.size { crosses_link(plant, route[at - 1], route[at]) }
}

fn leaves_source(plant: Plant, first: Crosspoint) -> Bool {
  source = plant.sources.get(first.input) else return false
  first.frame == source.frame and first.format == source.format
}

fn suits_destination(plant: Plant, last: Crosspoint) -> Bool {
  destination = plant.destinations.get(last.output) else return false
  last.frame == destination.frame and destination.accepts.any(format => format == last.format)
}

fn crosses_link(plant: Plant, near: Crosspoint, far: Crosspoint) -> Bool {
  link = plant.links.get(near.output) else return false
  is_accepted = near.frame == link.frame and link.accepts.any(format => format == near.format)
  is_accepted and match link.kind {
    :tie_line(to) => far.frame == to and far.format == near.format
    :converter(produces) => far.frame == near.frame and far.format == produces
  }
}
