// The plan that the stages work on: a tree for each source, and what those take of each trunk.
part of planner

type Planner {
  network: read Network,
  room: List<Size>,
  demands: List<Demand>,
  trees: List<Tree>,
  loads: List<Int>,    // how many of each trunk's links the trees take
  shortfall: Int = 0,  // by how many links the loads exceed the room, over all trunks
  search: graph.Search,
}

fn Planner.new(network: Network, room: [Size], demands: [Demand]) -> Planner {
  Planner {
    network,
    room,
    demands,
    trees: List.filled(demands.size, Tree {}),
    loads: List.filled(room.size, 0),
    search: graph.Search(network.legs_from.size),
  }
}

// ## Loads

fn Planner.add_load(edit self, leg: LegId, change: Int) {
  trunk = @network.legs[leg].trunk
  @shortfall -= max(@loads[trunk] - @room[trunk], 0)
  @loads[trunk] += change
  @shortfall += max(@loads[trunk] - @room[trunk], 0)
}

fn Planner.add_room(edit self, leg: LegId, change: Int) {
  trunk = @network.legs[leg].trunk
  @shortfall -= max(@loads[trunk] - @room[trunk], 0)
  @room[trunk] += change
  @shortfall += max(@loads[trunk] - @room[trunk], 0)
}

fn Planner.is_overbooked(self, leg: LegId) -> Bool {
  trunk = @network.legs[leg].trunk
  @loads[trunk] > @room[trunk]
}

// ## One source's tree

fn Planner.goals_of(self, demand: Size) -> List<Size> {
  List.filled_by(@demands[demand].goals.size, goal => Size(goal))
}

// Each spot that a source's picture reaches, and how many links it has passed to get there.
fn Planner.depths_of(self, demand: Size) -> Map<Spot, Int> {
  var depths = copy @demands[demand].starts
  for leg in @trees[demand].legs {
    Leg { from, to, .. } = @network.legs[leg]
    if depths.get(from) is some(depth) { depths[to] = depth + 1 }
  }

  depths
}

// Gives a demand a new tree, by adding the cheapest way to each of its goals in turn.
fn Planner.grow_tree(edit self, demand: Size, costs: Costs, edit work: Allowance) {
  @grow_tree_in_order(demand, @goals_of(demand), costs, edit work)
}

fn Planner.grow_tree_in_order(
  edit self,
  demand: Size,
  goals: [Size],
  costs: Costs,
  edit work: Allowance,
) {
  @trees[demand].ends = List.filled(goals.size, Spot(0))
  var reached = Set.of(@demands[demand].starts.keys())
  for goal in goals {
    Way { legs, end } = @cheapest_way(
      demand,
      @demands[demand].goals[goal],
      reached,
      costs,
      edit work,
    ) else fail NoPlan.unreachable
    for leg in legs {
      reached.add(@network.legs[leg].to)
      @add_load(leg, 1)
    }

    @trees[demand].legs.extend(legs)
    @trees[demand].ends[goal] = end
  }
}

fn Planner.replace_tree(edit self, demand: Size, take tree: Tree) {
  for leg in tree.legs { @add_load(leg, 1) }
  for leg in replace(edit @trees[demand], tree).legs { @add_load(leg, -1) }
}

// Drops the legs of a tree that lead to one of its starts, or to none of its ends.
fn Planner.trim_tree(edit self, demand: Size) {
  starts = @demands[demand].starts
  var needed = Set.of(@trees[demand].ends), legs = List<LegId>()
  for leg in reverse @trees[demand].legs {
    Leg { from, to, .. } = @network.legs[leg]
    if needed.has(to) and not starts.has(to) {
      legs.push(leg)
      needed.add(from)
    }
  }

  @replace_tree(demand, Tree { legs: legs.reversed(), ends: @trees[demand].ends })
}
