// What the frames are doing: the route to each screen, and the crosspoints that those routes set.
// Nothing here knows how routes are found.

// Joins one of a frame's outputs to one of its inputs. An output is named for the destination or
// link that it feeds, and an input for the source or link that feeds it. `source` and `format`
// describe the picture that passes through.
pub data Crosspoint { frame: Text, output: Text, input: Text, source: Text, format: Text }

// The crosspoints that a picture passes, from its source to a destination. Routes share the ones
// that they have in common, since thousands of screens may hang off one long path.
pub type Route = List<Frozen<Crosspoint>>

// Whether a route is an unbroken chain from this source to this destination.
pub fn joins(route: Route, source: Str, destination: Str) -> Bool {
  route.size > 0
    and route[0].input == source
    and route[route.size - 1].output == destination
    and route.all(step => step.source == source)
    and every at in 1..route.size { route[at].input == route[at - 1].output }
}

pub type Matrix {
  pub readonly routes: Map<Text, Route> = Map(),            // by destination
  pub readonly crosspoints: Map<Text, Crosspoint> = Map(),  // by output
}
  // Every route is switched through from end to end.
  claim every _, route in @routes {
    every step in route { @crosspoints.get(step.output) == step.value }
  }
  // An output that no route needs is free.
  claim every output, crosspoint in @crosspoints {
    crosspoint.output == output and any _, route in @routes {
      any step in route { step.value == crosspoint }
    }
  }

pub fn Matrix.new() -> Matrix { Matrix {} }

// Returns none if two of the routes need one output for different things.
pub fn Matrix.of(take routes: Map<Text, Route>) -> Matrix? {
  claim if result is some(matrix) { identical(matrix.routes, old routes) }

  var crosspoints = Map<Text, Crosspoint>()
  for _, route in routes {
    for step in route {
      if crosspoints.get(step.output) is some(existing) {
        if existing != step.value { return none }
      } else {
        crosspoints[step.output] = step.value
      }
    }
  }

  Matrix { routes, crosspoints }
}

pub fn Matrix.leaves_free(self, outputs: Set<Text>) -> Bool {
  outputs.all(output => not @crosspoints.has(output))
}

// **One source to a line.** Screens that share a link get the same picture from it.
pub proof fn a_link_carries_one_source(matrix: Matrix, first: Text, second: Text) {
  require matrix.routes.has(first) and matrix.routes.has(second)
  claim every mine in matrix.routes[first] {
    every yours in matrix.routes[second] {
      if mine.output == yours.output { mine.source == yours.source and mine.format == yours.format }
    }
  }
}

// ## Changes

pub data Changes { connected: List<Crosspoint>, disconnected: List<Crosspoint> }

pub fn Changes.size(self) -> Int { @connected.size + @disconnected.size }
pub fn Changes.is_empty(self) -> Bool { @size() == 0 }

// An output counts as connected anew if its picture changes, even if its input doesn't.
pub fn Matrix.changes_since(self, before: Matrix) -> Changes {
  // **Reports.** Every output that changed is listed, and no other is.
  claim every output, now in @crosspoints {
    before.crosspoints.get(output) == now or result.connected.has(now)
  }

  claim every output, was in before.crosspoints {
    @crosspoints.has(output) or result.disconnected.has(was)
  }

  claim every now in result.connected {
    @crosspoints.get(now.output) == now and before.crosspoints.get(now.output) != now
  }

  claim every was in result.disconnected {
    before.crosspoints.get(was.output) == was and not @crosspoints.has(was.output)
  }

  // No output is listed twice.
  claim has_distinct_outputs(result.connected + result.disconnected)

  // A panel that knew the connections before, and applies these changes, knows them now.
  claim every output: Text {
    result.applied_to(output, before.crosspoints.get(output)) == @crosspoints.get(output)
  }

  Changes {
    connected: @crosspoints.filter((output, now) => before.crosspoints.get(output) != now).values(),
    disconnected: before.crosspoints.filter((output, _) => not @crosspoints.has(output)).values(),
  }
}

spec fn has_distinct_outputs(crosspoints: [Crosspoint]) -> Bool {
  every later in 0..crosspoints.size {
    every earlier in 0..later { crosspoints[earlier].output != crosspoints[later].output }
  }
}

// What a panel takes an output to be doing after it hears of these changes.
pub spec fn Changes.applied_to(self, output: Text, before: Crosspoint?) -> Crosspoint? {
  if @disconnected.any(it => it.output == output) { return none }
  at = @connected.find_where(it => it.output == output) else return before
  @connected[at]
}
