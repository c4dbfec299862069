// Builds a route from the names along it, as in "cam line screen".
fn route(names: Str) -> Route {
  stops = names.words().list()
  List.filled_by(stops.size - 1, at => Frozen.of(Crosspoint {
    frame: "frame",
    output: stops[at + 1],
    input: stops[at],
    source: stops[0],
    format: "sdi",
  }))
}

fn matrix_of(routes: [Str]) -> Matrix? {
  Matrix.of(Map.of(routes.map(route), steps => (steps[steps.size - 1].output, steps)))
}

expect joins(route("cam line screen"), "cam", "screen")
expect not joins(route("cam line screen"), "laptop", "screen")
expect not joins(route("cam line screen"), "cam", "line")
expect not joins(route("cam line") + route("cam screen"), "cam", "screen")
expect not joins([], "cam", "screen")

test "routes may share a line only if they feed it in the same way" {
  expect matrix_of(["cam line left", "cam line right"])?.crosspoints.size == 3
  expect matrix_of(["cam line left", "laptop line right"]) is none
  expect matrix_of(["cam line left", "cam detour line right"]) is none
}

test "the changes are the outputs with a new input or picture, and those that were freed" {
  before = matrix_of(["cam one a", "cam two b", "cam c"]) else panic("they don't clash")
  after = matrix_of(["laptop one a", "cam c", "cam d"]) else panic("they don't clash")
  changes = after.changes_since(before)
  expect changes.connected == (route("laptop one a") + route("cam d")).map(step => step.value)
  expect changes.disconnected == route("cam two b").map(step => step.value)
  expect after.changes_since(after).is_empty()
}
