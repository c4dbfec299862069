// Puts screens that have their sources already back on their own cables, in a plan that fits.
//
// Each in turn has its legs set aside, and the rest of the plan is fitted around them. If that
// can't be done, the plan goes back to what it was. So there's always a plan that fits.
part of planner

const first_try_work = 10_000
const shares_per_allowance = 3  // One hard screen mustn't use up what the later ones need.

// Lets each incumbent, in order, keep its legs if it can while the earlier ones that stay keep
// theirs. One that isn't settled in time may be moved. The legs that are set aside leave the trees
// and the room, and are added to `kept`, by demand.
fn Planner.keep_in_place(
  edit self,
  incumbents: [Incumbent],
  edit kept: List<List<LegId>>,
  allowance: Allowance,
) {
  var work = allowance
  for incumbent in incumbents {
    legs = @legs_to_keep(incumbent)
    if @try_to_keep(incumbent, legs, edit work) { kept[incumbent.member.demand].extend(legs) }
  }
}

// The part of an incumbent's path that isn't set aside yet, in order.
fn Planner.legs_to_keep(self, incumbent: Incumbent) -> List<LegId> {
  demand = @demands[incumbent.member.demand]
  if demand.starts.has(incumbent.end) { return [] }

  leg_to = Map.of(demand.recent_legs.keys(), leg => (@network.legs[leg].to, leg))
  var legs = List<LegId>(), spot = incumbent.end

  // allow(may-not-terminate): a source's routes form a tree, so this goes back toward its origin.
  while not demand.starts.has(spot) {
    legs.push(leg_to[spot])
    spot = @network.legs[leg_to[spot]].from
  }

  legs.reversed()
}

// Sets an incumbent's legs aside and refits the plan, or else changes nothing and returns false.
fn Planner.try_to_keep(
  edit self,
  incumbent: Incumbent,
  legs: [LegId],
  edit work: Allowance,
) -> Bool {
  Incumbent { member: Member { demand, goal }, end } = incumbent
  previous_tree = copy @trees[demand]
  previous_goal = replace(edit @demands[demand].goals[goal], [end])
  @trees[demand].ends[goal] = end
  if legs.is_empty() { return true }

  for leg in legs {
    @demands[demand].start_after(@network.legs[leg])
    @add_room(leg, -1)
  }

  @trim_tree(demand)
  if @shortfall == 0 or @refit(edit work) { return true }

  for leg in legs {
    @demands[demand].starts.swap_remove(@network.legs[leg].to)
    @add_room(leg, 1)
  }

  @demands[demand].goals[goal] = previous_goal
  @replace_tree(demand, previous_tree)
  false
}

// Makes the plan fit again, within a share of the allowance, or else leaves the trees as they were
// and returns false.
fn Planner.refit(edit self, edit work: Allowance) -> Bool {
  if work.is_spent() { return false }

  previous = copy @trees
  reserve = work.left - work.left / shares_per_allowance
  work.spend(@trees.sum(tree => work_per_search + tree.legs.size + tree.ends.size))

  // There's no telling which method will settle it, so they take turns, with more work each time.
  var per_try = first_try_work, fits: Bool? = none

  // allow(may-not-terminate): a method only gives up once it has spent its work.
  while fits is none and work.left > reserve {
    for method in Method.all {
      granted = min(per_try * method.weight, work.left - reserve)
      if fits is not none or granted <= 0 { break }
      var share = Allowance(granted)
      fits = @settle_by(method, edit share)
      work.spend(granted - share.left)
    }

    per_try *= 2
  }

  if fits == true { return true }
  for demand, tree in previous { @replace_tree(demand, tree) }
  false
}

table Method | weight: Int {
  untangling | 1
  tolls      | 1
  prices     | 4
}

// Returns true once the trees fit, false if no trees could, and none if the work runs out.
fn Planner.settle_by(edit self, method: Method, edit work: Allowance) -> Bool? {
  match method {
    :untangling => (@untangle(edit work) catch _ { return none }) is :fits(_)
    :tolls => {
      @raise_tolls(:whole_trees, edit work) catch failure {
        return if failure is :unreachable { false } else { none }
      }

      true
    }
    :prices => if @is_priced_out(edit work) { false } else { none }
  }
}
