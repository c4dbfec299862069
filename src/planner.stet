// Chooses the legs over which each source reaches its screens, within the links that are free.
//
// The functions in this file run the stages, in the order below. A stage leaves nothing behind in
// the Planner but the plan: its costs, its bans and its allowance are handed to it.
//
// First a plan is found that fits. Each stage runs only if those before it haven't settled that.
// 1. Each source grows its cheapest tree, even over full trunks. That usually fits already.
// 2. Counting lines may show at once that nothing fits (bottlenecks.stet).
// 3. Untangling finds a plan or shows that there's none, unless its work runs out.
// 4. Tolls often find one then, by moving whole trees or else branches, but never rule one out.
// 5. The members are planned singly, which makes any scene that was set that way.
//
// Then screens that have their sources already are put back on their cables (staying.stet).
//
// Routes are shortened in five ways, since each finds waste that the others can't.
// - `regrow_without_tolls` follows tolls and staying. Those leave trees that weren't grown at the
//   usual costs, and no bans to say what a new tree must avoid. So it finds those bans as it goes.
// - `drop_detours` follows that, or untangling. It lifts each ban that's no longer needed, and
//   never adds one. Both of these regrow a whole tree, and so can change the format at a fork.
// - Skipping drops links that a route passes but doesn't need. The searches can't see those, since
//   a link that's shared costs them nothing. It alone needs no allowance, so it always finishes.
// - Shortening gives one branch a shorter way over free links. That works where the source's whole
//   new tree wouldn't fit, or where a screen could branch off a path that was added after its own.
// - Trading moves a branch to an equally short way so that another can take a shorter one. The
//   others move one thing at a time, and so never make a move that gains nothing by itself.
// The last three go round, in that order, until they free no more links (`shorten_routes`).
//
// If no plan fits, `narrow_blame` works out which trunks to name (blame.stet).

// What the stages share.
part planner/allowances, planner/branches, planner/trees, planner/ways

// The stages.
part planner/blame, planner/bottlenecks, planner/detours, planner/prices, planner/shortening
part planner/singly, planner/skipping, planner/staying, planner/tolls, planner/trading
part planner/untangling

import graph
import random
import ./network { FrameNumber, Leg, LegId, Network, Spot, TrunkId }
import ./plant { max_formats, max_frames }

// What is asked of one source.
pub data Demand {
  starts: Map<Spot, Int>,           // where its picture is already, and over how many links
  goals: List<List<Spot>>,          // for each screen, the spots at its frame that would do
  recent_legs: Set<LegId> = Set(),  // legs that are free for this plan, but carried it until now
}

fn Demand.start_after(edit self, leg: Leg) { @starts[leg.to] = @starts[leg.from] + 1 }

// One screen of a group, as one of a demand's goals.
pub data Member { demand: Size, goal: Size }

// A member that its demand's recent legs, or its starts, already bring to the spot `end`.
pub data Incumbent { member: Member, end: Spot }

// How one Demand is met. Each leg leads on from a start or from an earlier leg, and `ends` has the
// spot that was reached for each goal.
pub data Tree { legs: List<LegId> = [], ends: List<Spot> = [] }

// The `overbooked` trunks are too few, as blame.stet defines that.
pub type NoPlan = unreachable | overbooked(List<TrunkId>) | gave_up

// Runs every stage, and returns a Tree for each demand. `room` has the number of free links in each
// trunk.
pub fn plan_group(
  network: Network,
  room: [Size],
  demands: [Demand],
  members: [Member],
  incumbents: [Incumbent],
  work_limit: Int,
) -> List<Tree> {
  // A group is only given up on if its members don't fit one at a time either.
  claim if fails NoPlan.gave_up { last plan_singly returned none }

  trees = plan(network, room, demands, work_limit) catch :gave_up {
    plan_singly(network, room, demands, members, work_limit) else fail NoPlan.gave_up
  }

  finish(network, room, demands, trees, incumbents, work_limit)
}

// Finds a plan that fits, by the first four stages.
pub fn plan(
  network: Network,
  room: [Size],
  demands: [Demand],
  work_limit: Int = max_work,
) -> List<Tree> {
  // **Giving up isn't "no room".** Tolls may still find a plan, but they can't rule one out.
  claim if fails NoPlan.overbooked(_) { Planner.untangle_from never failed NoPlan.gave_up }

  // Nothing looks at what this first pass spends, so size alone is never too much.
  var planner = Planner(network, room, demands), uncounted = Allowance(0)
  for demand in 0..demands.size { planner.grow_tree(demand, :usual, edit uncounted) }

  if planner.shortfall == 0 { return planner.trees }
  if bottleneck(network, room, demands) is some(trunks) { fail NoPlan.overbooked(trunks) }

  var work = Stage.untangling.allowance(work_limit)
  outcome = planner.untangle(edit work) catch :gave_up {
    Untangled.fits(planner.fit_by_tolls(work_limit))
  }

  match outcome {
    :too_few(trunks) => fail NoPlan.overbooked(trunks)
    :fits(banned) => planner.drop_detours(banned, Stage.tidying_a_fit.allowance(work_limit))
  }

  planner.trees
}

// Fails if the work runs out while a trunk is overbooked. Otherwise it returns the bans that keep
// the plan fitting at the usual costs.
fn Planner.fit_by_tolls(edit self, work_limit: Int) -> Bans {
  claim never fails NoPlan.overbooked(_)

  var on_trees = Stage.tolls_on_trees.allowance(work_limit)
  @raise_tolls(:whole_trees, edit on_trees) catch :gave_up {
    var on_branches = Stage.tolls_on_branches.allowance(work_limit)
    @raise_tolls(:branches, edit on_branches)
  }

  @regrow_all_without_tolls(Stage.tidying_a_fit.allowance(work_limit))
}

// Takes a plan that fits, and returns one in which the incumbents stay if they can, and no other
// screen passes a link that it could skip.
fn finish(
  network: Network,
  room: [Size],
  demands: [Demand],
  take trees: List<Tree>,
  incumbents: [Incumbent],
  work_limit: Int,
) -> List<Tree> {
  var planner = Planner(network, room, demands)
  for demand, tree in trees { planner.replace_tree(demand, tree) }

  var kept = List.filled(demands.size, List<LegId>())
  if not incumbents.is_empty() {
    planner.keep_in_place(incumbents, edit kept, Stage.staying.allowance(work_limit))

    // The screens that move may now have shorter paths, such as by branching off those that stay.
    tidying = Stage.tidying_the_moved.allowance(work_limit)
    banned = planner.regrow_all_without_tolls(tidying)
    planner.drop_detours(banned, tidying)

    // One that wasn't settled may be back on its legs by now, and mustn't be moved to shorten a
    // route.
    planner.keep_in_place(incumbents, edit kept, Allowance(0))
  }

  planner.shorten_routes(Stage.shortening.allowance(work_limit))

  List.filled_by(demands.size, demand => {
    Tree { legs: kept[demand] + planner.trees[demand].legs, ends: planner.trees[demand].ends }
  })
}
