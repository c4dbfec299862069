// Chooses the legs over which each source reaches its screens, within the links that are free.
part planner/allowances, planner/branches, planner/trees, planner/ways
part planner/blame, planner/bottlenecks, planner/detours, planner/prices, planner/shortening
part planner/singly, planner/skipping, planner/staying, planner/tolls, planner/trading
part planner/untangling

import graph
import random
import ./network { FrameNumber, Leg, LegId, Network, Spot, TrunkId }
import ./plant { max_formats, max_frames }

// What is asked of one source.
pub data Demand {
  starts: Map<Spot, Int>,           // where its picture is already, and over how many links
  goals: List<List<Spot>>,          // for each screen, the spots at its frame that would do
  recent_legs: Set<LegId> = Set(),  // legs that are free for this plan, but carried it until now
}

fn Demand.start_after(edit self, leg: Leg) { @starts[leg.to] = @starts[leg.from] + 1 }

// One screen of a group, as one of a demand's goals.
pub data Member { demand: Size, goal: Size }

// A goal that its demand's recent legs, or its starts, already bring to the spot `end`.
pub data Incumbent { demand: Size, goal: Size, end: Spot }

// How one Demand is met. Each leg leads on from a start or from an earlier leg, and `ends` has the
// spot that was reached for each goal.
pub data Tree { legs: List<LegId> = [], ends: List<Spot> = [] }

// The `overbooked` trunks are too few, as blame.stet defines that.
pub type NoPlan = unreachable | overbooked(List<TrunkId>) | gave_up

// Returns a Tree for each demand. `room` has the number of free links in each trunk.
pub fn plan(
  network: Network,
  room: [Size],
  demands: [Demand],
  work_limit: Int = max_work,
) -> List<Tree> {
  // **Giving up isn't "no room".** Tolls may still find a plan, but they can't rule one out.
  claim if fails NoPlan.overbooked(_) { Planner.untangle_from never failed NoPlan.gave_up }

  // Nothing looks at what this first pass spends, so size alone is never too much.
  var planner = Planner(network, room, demands), uncounted = Allowance(0)
  for demand in 0..demands.size { planner.grow_tree(demand, :usual, edit uncounted) }

  if planner.shortfall == 0 { return planner.trees }
  if bottleneck(network, room, demands) is some(trunks) { fail NoPlan.overbooked(trunks) }

  var work = Stage.untangling.allowance(work_limit)
  outcome = planner.untangle(edit work) catch :gave_up {
    Untangled.fits(planner.fit_by_tolls(work_limit))
  }

  match outcome {
    :too_few(trunks) => fail NoPlan.overbooked(trunks)
    :fits(banned) => planner.drop_detours(banned, Stage.tidying_a_fit.allowance(work_limit))
  }

  planner.trees
}

// Takes a plan that fits, and returns one in which the incumbents stay if they can, and no other
// screen passes a link that it could skip.
pub fn finish(
  network: Network,
  room: [Size],
  demands: [Demand],
  take trees: List<Tree>,
  incumbents: [Incumbent],
  work_limit: Int,
) -> List<Tree> {
  var planner = Planner(network, room, demands)
  for demand, tree in trees { planner.replace_tree(demand, tree) }

  kept = planner.keep_in_place(incumbents, work_limit)
  planner.shorten_routes(Stage.shortening.allowance(work_limit))

  List.filled_by(demands.size, demand => {
    Tree { legs: kept[demand] + planner.trees[demand].legs, ends: planner.trees[demand].ends }
  })
}
