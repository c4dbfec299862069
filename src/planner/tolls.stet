// Fits a plan that untangling gave up on. Each overbooked trunk raises its toll, and the sources on
// it choose their ways again, until those with the cheapest way round have left it.
//
// That usually finds a plan quickly if there is one, but it can never show that there's none.
part of planner

const turns_per_new_tree = 100

// What a source moves when it's on an overbooked trunk.
// - With `whole_trees`, a trunk with links to spare lowers its toll again, or sources would shun it
//   for good.
// - Where sources have many screens, a new tree overbooks about as many trunks as it leaves. So
//   `branches` moves only those that are in the way, and its tolls never fall. A source still gets
//   a new tree now and then, since moving a branch can't change the format at a fork.
type Moving = whole_trees | branches

fn Planner.raise_tolls(edit self, moving: Moving, edit work: Allowance) {
  claim never fails NoPlan.overbooked(_)

  var tolls = List.filled(@room.size, 1)
  var rng = random.new(0)  // The seed is fixed, so that a request always gets the same answer.

  // allow(may-not-terminate): each round spends work, and fails once that has run out.
  while @shortfall > 0 {
    work.spend(@room.size + @trees.sum(tree => tree.legs.size))
    for trunk, load in @loads {
      if load > @room[trunk] { tolls[trunk] += 1 }
      if moving is :whole_trees and load < @room[trunk] and tolls[trunk] > 1 { tolls[trunk] -= 1 }
    }

    for demand in 0..@demands.size {
      if not @trees[demand].legs.any(leg => @is_overbooked(leg)) { continue }
      if work.is_spent() { fail NoPlan.gave_up }

      if moving is :whole_trees or rng.below(turns_per_new_tree) == 0 {
        @regrow_in_any_order(demand, tolls, edit rng, edit work)
      } else {
        @move_branches(demand, tolls, edit rng, edit work)
      }
    }
  }
}

// One screen's cheapest path may be in the way of another's, so they take turns to go first.
fn Planner.regrow_in_any_order(
  edit self,
  demand: Size,
  tolls: [Int],
  edit rng: random.Rng,
  edit work: Allowance,
) {
  claim never fails NoPlan.overbooked(_)

  var goals = @goals_of(demand)
  rng.shuffle(edit goals)
  @replace_tree(demand, Tree {})
  @grow_tree_in_order(demand, goals, :tolls(tolls), edit work)
}

fn Planner.move_branches(
  edit self,
  demand: Size,
  tolls: [Int],
  edit rng: random.Rng,
  edit work: Allowance,
) {
  var in_the_way = @branches_of(demand).filter(it => it.legs.any(leg => @is_overbooked(leg)))
  rng.shuffle(edit in_the_way)
  for Branch { end, .. } in in_the_way {
    if work.is_spent() { return }
    branch = @branch_to(demand, end, edit work) else continue
    @cut(branch)
    way = @cheapest_way_for(branch, :tolls(tolls), edit work)
    @graft(branch, way else panic("the way that it had is still allowed"))
  }
}
