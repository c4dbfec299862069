// Why routes that pass the switcher's checks bring the right pictures.
part of switcher

proof fn picture_follows_route(plant: Plant, matrix: Matrix, screen: Text, at: Size) {
  require matrix.routes.get(screen) is some(route)
    and works(plant, route, screen)
    and at < route.size

  spec step = matrix.routes[screen][at]
  claim picture_on(plant, matrix.crosspoints, step.input, at)
    == Picture { source: step.source, frame: step.frame, format: step.format }

  decreases at

  if at > 0 { picture_follows_route(plant, matrix, screen, at - 1) }
}

proof fn screen_shows_source(plant: Plant, matrix: Matrix, screen: Text) {
  require matrix.routes.get(screen) is some(route) and works(plant, route, screen)
  claim shows(plant, matrix.crosspoints, screen, matrix.routes[screen][0].source)

  picture_follows_route(plant, matrix, screen, matrix.routes[screen].size - 1)
}

proof fn screen_without_route_is_dark(plant: Plant, matrix: Matrix, screen: Text) {
  require all_work(plant, matrix) and plant.destinations.has(screen)
  claim matrix.crosspoints.has(screen) == matrix.routes.has(screen)
}

proof fn connections_are_described(plant: Plant, matrix: Matrix) {
  require all_work(plant, matrix)
  claim every _, point in matrix.crosspoints { is_described(plant, matrix.crosspoints, point) }

  prove every screen, route in matrix.routes {
    every at in 0..route.size { is_described(plant, matrix.crosspoints, route[at].value) }
  } by {
    picture_follows_route(plant, matrix, screen, at)
  }
}

proof fn group_is_delivered(plant: Plant, matrix: Matrix, group: Group) {
  require all_work(plant, matrix) and fulfills(matrix, group)
  require every screen, _ in group { plant.destinations.has(screen) }
  claim delivers(plant, matrix, group)

  prove every screen, _ in group {
    matrix.crosspoints.has(screen) == matrix.routes.has(screen)
  } by {
    screen_without_route_is_dark(plant, matrix, screen)
  }

  prove every screen, route in matrix.routes {
    shows(plant, matrix.crosspoints, screen, route[0].source)
  } by {
    screen_shows_source(plant, matrix, screen)
  }
}
