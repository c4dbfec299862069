// Finds the cheapest way from where a source's picture is to where it's wanted.
part of planner

const work_per_search = 20
const overbooking_factor = 4  // How many tolls a link costs if its trunk is full already.

// The usual costs. Each of these only breaks ties in those above it, as far as the search's 32
// bits allow: see `fewest_links_come_first`.
const overbooking_cost = 4_200_000_000
const link_cost = 36_000_000
const switching_cost = 32_000   // The link isn't carrying this source yet.
const second_line_cost = 2_600  // The source is at the far frame already, in another format.
const conversion_cost = 200
const cost_per_format = 1  // A versatile link is better kept for a picture that needs it.

const max_preference_cost = switching_cost + second_line_cost + max_formats * cost_per_format

// No preference is worth an extra link, even on a path through every spot of the largest plant.
// The preferences keep their own order on paths of up to 12 links.
pub proof fn fewest_links_come_first() {
  spec formats = (max_formats - 1) * cost_per_format
  claim link_cost > max_frames * max_formats * max_preference_cost
  claim switching_cost > 12 * (second_line_cost + formats)
  claim second_line_cost > 12 * (conversion_cost + formats)
  claim conversion_cost > 12 * formats
}

// One source's use of one leg.
data Booking { demand: Size, leg: LegId }

// The bookings that a plan has to do without.
type Bans = Set<Booking>

// What the legs cost in one search for a way.
type Costs =
  | usual
  | usual_except(banned: read Bans)
  | tolls(by_trunk: [Int])  // These stand in for the usual costs: see tolls.stet.

// Legs that lead from a spot that has the picture, through spots that don't, to `end`.
data Way { legs: List<LegId> = [], end: Spot }

fn Planner.cheapest_way(
  edit self,
  demand: Size,
  targets: [Spot],
  reached: Set<Spot>,
  costs: Costs,
  edit work: Allowance,
) -> Way? {
  work.spend(work_per_search + reached.size)
  reached_frames = Set.of(reached.map(spot => @network.frame_number(spot)))

  // allow(slow-guard): starting the search visits each of these spots anyway.
  @search.start(reached.map(spot => graph.Step { to: spot, cost: 0 }))
  while @search.next() is some((spot, _)) {
    if targets.has(spot) {
      path = @search.paths.path(spot) else panic("the search has reached this spot")
      return Way { legs: path.edges.map(leg => LegId(leg)), end: spot }
    }

    work.spend(@network.legs_from[spot].size)
    for leg in @network.legs_from[spot] {
      cost = @cost_by(costs, Booking { demand, leg }, reached_frames) else continue
      _ = @search.relax(graph.Step { to: @network.legs[leg].to, cost: u32(cost), edge: u32(leg) })
    }
  }

  none
}

// Returns none if this booking can't be made at all.
fn Planner.cost_by(self, costs: Costs, booking: Booking, reached_frames: Set<FrameNumber>) -> Int? {
  match costs {
    :usual_except(banned) if banned.has(booking) => none
    :usual | :usual_except(_) => @cost(booking.demand, booking.leg, reached_frames)
    :tolls(by_trunk) => @toll(booking.leg, by_trunk)
  }
}

// The usual cost of a leg, or none if its trunk has no room at all. It's inline because a call
// for each leg makes a large group about 7% slower.
inline fn Planner.cost(
  self,
  demand: Size,
  leg_id: LegId,
  reached_frames: Set<FrameNumber>,
) -> Int? {
  claim if result is some(cost) {
    cost <= u32.max_value()
      and link_cost <= cost % overbooking_cost <= link_cost + max_preference_cost
  }

  leg = @network.legs[leg_id]
  if @room[leg.trunk] == 0 { return none }

  trunk = @network.trunks[leg.trunk]
  var cost = link_cost + trunk.format_count * cost_per_format
  if @loads[leg.trunk] >= @room[leg.trunk] { cost += overbooking_cost }
  if not @demands[demand].recent_legs.has(leg_id) { cost += switching_cost }
  if trunk.converts {
    cost += conversion_cost
  } else if reached_frames.has(@network.frame_number(leg.to)) {
    cost += second_line_cost
  }

  cost
}

// A leg's cost by tolls, or none if its trunk has no room at all.
fn Planner.toll(self, leg: LegId, tolls: [Int]) -> Int? {
  trunk = @network.legs[leg].trunk
  if @room[trunk] == 0 { return none }
  tolls[trunk] * if @loads[trunk] >= @room[trunk] { overbooking_factor } else { 1 }
}
