// Chooses the legs over which each source reaches its screens, within the links that are free.
part blame, bottlenecks, branches, prices, shortening
part singly, skipping, staying, tolls, trading, untangling

import graph
import random
import ./network { FrameNumber, Leg, LegId, Network, Spot, TrunkId }
import ./plant { max_formats, max_frames }

// What a leg costs. Each of these only breaks ties in those above it, as far as the search's 32
// bits allow: see `fewest_links_come_first`.
const overbooking_cost = 4_200_000_000
const link_cost = 36_000_000
const switching_cost = 32_000   // The link isn't carrying this source yet.
const second_line_cost = 2_600  // The source is at the far frame already, in another format.
const conversion_cost = 200
const cost_per_format = 1  // A versatile link is better kept for a picture that needs it.

const max_preference_cost = switching_cost + second_line_cost + max_formats * cost_per_format

// No preference is worth an extra link, even on a path through every spot of the largest plant.
// The preferences keep their own order on paths of up to 12 links.
pub proof fn fewest_links_come_first() {
  spec formats = (max_formats - 1) * cost_per_format
  claim link_cost > max_frames * max_formats * max_preference_cost
  claim switching_cost > 12 * (second_line_cost + formats)
  claim second_line_cost > 12 * (conversion_cost + formats)
  claim conversion_cost > 12 * formats
}

// What is asked of one source.
pub data Demand {
  starts: Map<Spot, Int>,           // where its picture is already, and over how many links
  goals: List<List<Spot>>,          // for each screen, the spots at its frame that would do
  recent_legs: Set<LegId> = Set(),  // legs that are free for this plan, but carried it until now
}

fn Demand.start_after(edit self, leg: Leg) { @starts[leg.to] = @starts[leg.from] + 1 }

// How one Demand is met. Each leg leads on from a start or from an earlier leg, and `ends` has the
// spot that was reached for each goal.
pub data Tree { legs: List<LegId> = [], ends: List<Spot> = [] }

// The `overbooked` trunks are too few, as blame.stet defines that.
pub type NoPlan = unreachable | overbooked(List<TrunkId>) | gave_up

// Returns a Tree for each demand. `room` has the number of free links in each trunk.
pub fn plan(
  network: Network,
  room: [Size],
  demands: [Demand],
  work_limit: Int = max_work,
) -> List<Tree> {
  // **Giving up isn't "no room".** Tolls may still find a plan, but they can't rule one out.
  claim if fails NoPlan.overbooked(_) { Planner.untangle never failed NoPlan.gave_up }

  var planner = Planner(network, room, demands, work_limit)
  for demand in 0..demands.size { planner.grow_tree(demand) }

  if planner.shortfall == 0 { return planner.trees }
  if bottleneck(network, room, demands) is some(trunks) { fail NoPlan.overbooked(trunks) }

  planner.work_left = work_limit  // The first pass doesn't count, so size alone is never too much.
  outcome = planner.untangle() catch :gave_up {
    planner.fit_by_tolls()
    none
  }

  if outcome is some(dead_end) { fail NoPlan.overbooked(dead_end.trunks.keys()) }
  planner.drop_detours()
  planner.trees
}

// Takes a plan that fits, and returns one in which the incumbents stay if they can, and no other
// screen passes a link that it could skip.
pub fn finish(
  network: Network,
  room: [Size],
  demands: [Demand],
  take trees: List<Tree>,
  incumbents: [Incumbent],
  work_limit: Int,
) -> List<Tree> {
  var planner = Planner(network, room, demands, work_limit * tidying_percent / 100)
  for demand, tree in trees { planner.replace_tree(demand, tree) }

  kept = planner.keep_in_place(incumbents, work_limit * settling_percent / 100)
  planner.shorten_routes(work_limit * shortening_percent / 100)

  List.filled_by(demands.size, demand => {
    Tree { legs: kept[demand] + planner.trees[demand].legs, ends: planner.trees[demand].ends }
  })
}

type Planner {
  network: read Network,
  room: List<Size>,
  demands: List<Demand>,
  work_limit: Int,  // for each stage of the search
  trees: List<Tree>,
  loads: List<Int>,    // how many of each trunk's links the trees take
  shortfall: Int = 0,  // by how many links the loads exceed the room, over all trunks
  banned: Set<Booking> = Set(),
  pinned: Set<Booking> = Set(),  // bookings that any plan needs, given the bans
  tolls: List<Int> = [],         // by trunk, and only while they stand in for the costs
  work_left: Int = 0,
  search: graph.Search,
}

fn Planner.new(network: Network, room: [Size], demands: [Demand], work_limit: Int) -> Planner {
  Planner {
    network,
    room,
    demands,
    work_limit,
    trees: List.filled(demands.size, Tree {}),
    loads: List.filled(room.size, 0),
    search: graph.Search(network.legs_from.size),
  }
}

fn Planner.add_load(edit self, leg: LegId, change: Int) {
  trunk = @network.legs[leg].trunk
  @shortfall -= max(@loads[trunk] - @room[trunk], 0)
  @loads[trunk] += change
  @shortfall += max(@loads[trunk] - @room[trunk], 0)
}

// ## One source

fn Planner.goals_of(self, demand: Size) -> List<Size> {
  List.filled_by(@demands[demand].goals.size, goal => Size(goal))
}

// Gives a demand a new tree, by adding the cheapest way to each of its goals in turn.
fn Planner.grow_tree(edit self, demand: Size) { @grow_tree_in_order(demand, @goals_of(demand)) }

fn Planner.grow_tree_in_order(edit self, demand: Size, goals: [Size]) {
  @trees[demand].ends = List.filled(goals.size, Spot(0))
  var reached = Set.of(@demands[demand].starts.keys())
  for goal in goals {
    Way { legs, end } =
      @cheapest_way(demand, @demands[demand].goals[goal], reached) else fail NoPlan.unreachable
    for leg in legs {
      reached.add(@network.legs[leg].to)
      @add_load(leg, 1)
    }

    @trees[demand].legs.extend(legs)
    @trees[demand].ends[goal] = end
  }
}

// Legs that lead from a spot that has the picture, through spots that don't, to `end`.
data Way { legs: List<LegId> = [], end: Spot }

fn Planner.cheapest_way(edit self, demand: Size, targets: [Spot], reached: Set<Spot>) -> Way? {
  @work_left -= work_per_search + reached.size
  reached_frames = Set.of(reached.map(spot => @network.frame_number(spot)))

  // allow(slow-guard): starting the search visits each of these spots anyway.
  @search.start(reached.map(spot => graph.Step { to: spot, cost: 0 }))
  while @search.next() is some((spot, _)) {
    if targets.has(spot) {
      path = @search.paths.path(spot) else panic("the search has reached this spot")
      return Way { legs: path.edges.map(leg => LegId(leg)), end: spot }
    }

    @work_left -= @network.legs_from[spot].size
    for leg in @network.legs_from[spot] {
      price = if @tolls.is_empty() { @cost(demand, leg, reached_frames) } else { @toll(leg) }
      cost = price else continue
      _ = @search.relax(graph.Step { to: @network.legs[leg].to, cost: u32(cost), edge: u32(leg) })
    }
  }

  none
}

// Returns none if the demand can't take this leg at all.
fn Planner.cost(self, demand: Size, leg_id: LegId, reached_frames: Set<FrameNumber>) -> Int? {
  claim if result is some(cost) {
    cost <= u32.max_value()
      and link_cost <= cost % overbooking_cost <= link_cost + max_preference_cost
  }

  leg = @network.legs[leg_id]
  if @room[leg.trunk] == 0 or @banned.has(Booking { demand, leg: leg_id }) { return none }

  trunk = @network.trunks[leg.trunk]
  var cost = link_cost + trunk.format_count * cost_per_format
  if @loads[leg.trunk] >= @room[leg.trunk] { cost += overbooking_cost }
  if not @demands[demand].recent_legs.has(leg_id) { cost += switching_cost }
  if trunk.converts {
    cost += conversion_cost
  } else if reached_frames.has(@network.frame_number(leg.to)) {
    cost += second_line_cost
  }

  cost
}
