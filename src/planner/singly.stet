// Plans a group as a panel would get it by sending its members one at a time. That often doesn't
// fit, but it does for a scene that was set that way, however hard the search finds it.
part of planner

// Each member has to get the very path that it would get alone, or a later one might not fit. So
// it's planned by the same steps, and with the whole allowance. Returns none if one is refused.
fn plan_singly(
  network: Network,
  room: [Size],
  demands: [Demand],
  members: [Member],
  work_limit: Int,
) -> List<Tree>? {
  var room_left = copy room
  var alone = demands.map(demand => Demand { starts: demand.starts, goals: [] })
  var trees = demands.map(demand => Tree { ends: List.filled(demand.goals.size, Spot(0)) })
  for Member { demand, goal } in members {
    alone[demand].goals = [demands[demand].goals[goal]]
    asked = alone[demand..demand + 1]
    fitted = plan(network, room_left, asked, work_limit) catch _ { return none }
    path = finish(network, room_left, asked, fitted, [], work_limit)[0]

    for leg in path.legs {
      alone[demand].start_after(network.legs[leg])
      room_left[network.legs[leg].trunk] -= 1
    }

    trees[demand].legs.extend(path.legs)
    trees[demand].ends[goal] = path.ends[0]
  }

  trees
}
