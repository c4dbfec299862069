// Takes a tree apart into branches, so that one can be replaced while the others stay.
part of planner

const work_per_part = 10  // Changing a tree goes over its legs and ends several times.

// The legs that lead to a fork, or to a spot that feeds screens, from the last such spot or start.
data Branch {
  demand: Size,
  legs: List<LegId>,
  end: Spot,
  goals: List<Size>,  // those that are fed from its end
  is_leaf: Bool,      // No other branch goes on from it.
}

fn Planner.branches_of(self, demand: Size) -> List<Branch> {
  tree = @trees[demand]
  var goals_at = Map<Spot, List<Size>>(), legs_from = Map<Spot, Int>()
  for goal, end in tree.ends { goals_at.get_or_insert(end, []).push(goal) }
  for leg in tree.legs { legs_from.increment(@network.legs[leg].from) }

  var unfinished = Map<Spot, List<LegId>>(), branches = List<Branch>()
  for leg in tree.legs {
    Leg { from, to, .. } = @network.legs[leg]
    var legs = unfinished.swap_remove(from) else List<LegId>()
    legs.push(leg)
    goals = goals_at.swap_remove(to) else List<Size>()
    if goals.is_empty() and legs_from.get(to) == 1 {
      unfinished[to] = legs
    } else {
      branches.push(Branch { demand, legs, end: to, goals, is_leaf: not legs_from.has(to) })
    }
  }

  branches
}

// Returns none if the tree has changed, so that no branch ends there any more.
fn Planner.branch_to(self, demand: Size, end: Spot, edit work: Allowance) -> Branch? {
  work.spend(work_per_part * (@trees[demand].legs.size + @trees[demand].ends.size))
  @branches_of(demand).first_where(branch => branch.end == end)
}

// The spots at which another path could end, and serve all that this branch does.
fn Planner.targets_of(self, branch: Branch) -> List<Spot> {
  if not branch.is_leaf { return [branch.end] }
  goals = @demands[branch.demand].goals
  goals[branch.goals[0]].filter(spot => branch.goals.all(goal => goals[goal].has(spot)))
}

// Takes a branch out of its tree. What lies beyond it has no picture until `graft` is called.
fn Planner.cut(edit self, branch: Branch) {
  for leg in branch.legs { @add_load(leg, -1) }
  cut_legs = Set.of(branch.legs)
  @trees[branch.demand].legs.retain(leg => not cut_legs.has(leg))
}

fn Planner.cheapest_way_for(
  edit self,
  cut_branch: Branch,
  costs: Costs,
  edit work: Allowance,
) -> Way? {
  reached = Set.of(@depths_of(cut_branch.demand).keys())
  @cheapest_way(cut_branch.demand, @targets_of(cut_branch), reached, costs, edit work)
}

// Puts a way in the place of a branch that was cut.
fn Planner.graft(edit self, branch: Branch, way: Way) {
  Tree { legs, ends } = @trees[branch.demand]
  depths = @depths_of(branch.demand)
  passed = Set.of(way.legs.map(leg => @network.legs[leg].to))
  live = legs.filter(leg => depths.has(@network.legs[leg].to))
  beyond = legs.filter(leg => {
    not depths.has(@network.legs[leg].to) and not passed.has(@network.legs[leg].to)
  })

  var tree = Tree { legs: live + way.legs + beyond, ends }
  for goal in branch.goals { tree.ends[goal] = way.end }
  @replace_tree(branch.demand, tree)
  @trim_tree(branch.demand)
}

// Gives a branch that was cut its cheapest way. Returns false if that's too long or doesn't fit,
// and the caller then has to put the tree back.
fn Planner.lay_again(edit self, branch: Branch, max_links: Int, edit work: Allowance) -> Bool {
  way = @cheapest_way_for(branch, :usual, edit work) else return false
  if way.legs.size > max_links { return false }

  @graft(branch, way)
  @shortfall == 0
}
