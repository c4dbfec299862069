// A slow model of a plant, which tries every way to cable a group, one link at a time. It works
// from the plant's description, and uses none of the server's own checks or searches.
import ./matrix { Crosspoint, Matrix }
import ./plant { Description, Destination }
import ./routing { Group }

pub data Picture { source: Text, frame: Text, format: Text }
pub data Wish { source: Text, screen: Destination }

// The pictures that are at the frames' inputs, and the links that aren't in use.
pub type Model { pictures: List<Picture>, free: Description }

pub fn Model.new(description: Description) -> Model {
  pictures =
    description.sources.map(it => Picture { source: it.name, frame: it.frame, format: it.format })
  Model { pictures, free: description }
}

// Each free link that accepts this picture, with what would come out of it.
fn Model.ways_on(self, picture: Picture) -> List<(Text, Picture)> {
  var ways = List<(Text, Picture)>()
  for line in @free.tie_lines {
    if line.from == picture.frame and line.accepts.has(picture.format) {
      ways.push((line.name, Picture { ..picture, frame: line.to }))
    }
  }

  for converter in @free.converters {
    if converter.frame == picture.frame and converter.accepts.has(picture.format) {
      ways.push((converter.name, Picture { ..picture, format: converter.produces }))
    }
  }

  ways
}

pub fn Model.is_free(self, link: Str) -> Bool {
  @free.tie_lines.any(it => it.name == link) or @free.converters.any(it => it.name == link)
}

pub fn Model.withhold(edit self, link: Str) { unplug(edit @free, link) }

// A link that's out of service counts as one that the plant doesn't have.
pub fn unplug(edit description: Description, link: Str) {
  description.tie_lines.retain(line => line.name != link)
  description.converters.retain(converter => converter.name != link)
}

fn Model.using(take self, link: Str, output: Picture) -> Model {
  @withhold(link)
  @pictures.push_unique(output)
  self
}

pub fn Model.can_grant(self, wishes: [Wish]) -> Bool {
  wish = wishes.first() else return true
  @pictures.any(picture => picture.source == wish.source and @can_grant_from(picture, wishes))
}

fn Model.can_grant_from(self, picture: Picture, wishes: [Wish]) -> Bool {
  screen = wishes[0].screen
  if screen.frame == picture.frame and screen.accepts.has(picture.format) {
    return @can_grant(wishes[1..])
  }

  @ways_on(picture).any(((link, next)) => {
    not @pictures.has(next) and @using(link, next).can_grant_from(next, wishes)
  })
}

// Whether a screen can get its source by adding fewer than this many links.
pub fn Model.has_path_under(self, link_count: Int, wish: Wish) -> Bool {
  @pictures.any(it => it.source == wish.source and @reaches_under(link_count, it, wish.screen))
}

fn Model.reaches_under(self, link_count: Int, picture: Picture, screen: Destination) -> Bool {
  if link_count <= 0 { return false }
  if screen.frame == picture.frame and screen.accepts.has(picture.format) { return true }

  @ways_on(picture).any(((link, next)) => {
    not @pictures.has(next) and @using(link, next).reaches_under(link_count - 1, next, screen)
  })
}

// Whether each wish in turn can be granted by adding no more than its number of links.
pub fn Model.can_grant_within(self, wishes: [(Wish, Int)]) -> Bool {
  (wish, link_count) = wishes.first() else return true
  @pictures.any(it => it.source == wish.source and @can_grant_within_from(it, link_count, wishes))
}

fn Model.can_grant_within_from(
  self,
  picture: Picture,
  link_count: Int,
  wishes: [(Wish, Int)],
) -> Bool {
  if link_count < 0 { return false }
  screen = wishes[0].0.screen
  if screen.frame == picture.frame and screen.accepts.has(picture.format) {
    return @can_grant_within(wishes[1..])
  }

  @ways_on(picture).any(((link, next)) => {
    not @pictures.has(next)
      and @using(link, next).can_grant_within_from(next, link_count - 1, wishes)
  })
}

// Whether the wishes couldn't be granted even if every other free link could carry any number of
// pictures.
pub fn Model.has_too_few(self, scarce: [Text], wishes: [Wish]) -> Bool {
  var plenty = copy self
  for link in scarce { plenty.withhold(link) }

  pictures = plenty.spread(@pictures.filter(it => wishes.any(wish => wish.source == it.source)))
  waiting = wishes.first_where(wish => not pictures.any(picture => wish.is_met_by(picture)))
    else return false
  pictures.filter(picture => picture.source == waiting.source).all(picture => {
    @ways_on(picture).all(((link, next)) => {
      pictures.has(next)
        or Model { pictures, free: @free }.using(link, next).has_too_few(scarce, wishes)
    })
  })
}

fn Wish.is_met_by(self, picture: Picture) -> Bool {
  picture.source == @source
    and picture.frame == @screen.frame
    and @screen.accepts.has(picture.format)
}

// Whether a wish's source can reach this link, and what comes out can go on to the wish's screen.
pub fn Model.could_use(self, link: Str, wish: Wish) -> Bool {
  arriving = @spread(@pictures.filter(picture => picture.source == wish.source))
  ways = arriving.flat_map(picture => @ways_on(picture))
  leaving = ways.filter(((name, _)) => name == link).map(((_, next)) => next)
  @spread(leaving).any(it => it.frame == wish.screen.frame and wish.screen.accepts.has(it.format))
}

// These pictures, and all that the free links can make of them.
fn Model.spread(self, pictures: [Picture]) -> List<Picture> {
  var found = copy pictures, at = 0
  while at < found.size {
    for (_, next) in @ways_on(found[at]) { found.push_unique(next) }
    at += 1
  }

  found
}

pub fn model_before(description: Description, matrix: Matrix, group: Group) -> Model {
  var model = Model(description)
  for destination, route in matrix.routes {
    if group.has(destination) { continue }
    for Crosspoint { input, source, frame, format, .. } in route {
      model = model.using(input, Picture { source, frame, format })
    }
  }

  model
}

// Whether a screen could do without this link of its route. It may take no link that isn't on the
// route, and those that it shares with other screens have to stay as they are.
pub fn could_skip(description: Description, matrix: Matrix, wish: Wish, link: Str) -> Bool {
  route = matrix.routes[wish.screen.name]
  var model = Model(description)
  model.free.tie_lines.retain(line => route.any(step => step.output == line.name))
  model.free.converters.retain(converter => route.any(step => step.output == converter.name))
  model.withhold(link)

  var is_past_link = false
  for Crosspoint { input, source, frame, format, .. } in route[1..] {
    if input == link { is_past_link = true }
    is_shared = matrix.routes.any((screen, other) => {
      screen != wish.screen.name and other.any(step => step.output == input)
    })

    if not is_shared { break }

    model.withhold(input)
    if not is_past_link {
      model.pictures.push_unique(Picture { source, frame, format })
    }
  }

  model.can_grant([wish])
}

// What each screen shows, found by following its cables. It expects that each connection is what
// the panels are told, and that some screen needs it.
pub fn screens_showing(description: Description, matrix: Matrix) -> Map<Text, Text> {
  var showing = Map<Text, Text>(), needed = Set<Text>()
  for screen in description.destinations {
    if not matrix.crosspoints.has(screen.name) { continue }
    picture = picture_into(description, matrix, screen.name, edit needed)
    expect picture.frame == screen.frame and screen.accepts.has(picture.format)
    showing[screen.name] = picture.source
  }

  expect needed == Set.of(matrix.crosspoints.keys())
  showing
}

fn picture_into(
  description: Description,
  matrix: Matrix,
  output: Str,
  edit needed: Set<Text>,
) -> Picture {
  needed.add(output)
  Crosspoint { input, source, frame, format, .. } = matrix.crosspoints[output]
  picture = Picture { source, frame, format }
  idle = Model(description)
  if input == source {
    expect idle.pictures.has(picture)
  } else {
    expect idle.ways_on(picture_into(description, matrix, input, edit needed)).has((input, picture))
  }

  picture
}

// Whether each connection that PATH listed for a screen is right for this plant.
pub fn is_still_right(description: Description, path: [Crosspoint]) -> Bool {
  idle = Model(description)
  pictures = path.map(it => Picture { source: it.source, frame: it.frame, format: it.format })
  for at in 1..path.size {
    if not idle.ways_on(pictures[at - 1]).has((path[at].input, pictures[at])) { return false }
  }

  last = path[path.size - 1]
  idle.pictures.has(pictures[0]) and description.destinations.any(screen => {
    screen.name == last.output and screen.frame == last.frame and screen.accepts.has(last.format)
  })
}
