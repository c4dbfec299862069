// Shows that no plan fits, where untangling would have to try every way to share the links out.
//
// Put any price on each trunk's links. A plan that fits costs no more than all the free links do.
// So if the sources have to pay more than that even for their cheapest trees, there's no plan. Each
// round raises the prices of the trunks that are in demand, and lowers the others, to find such
// prices.
part of planner

const price_step = 16
const work_per_priced_leg = 5  // It takes longer than looking at a leg to grow a tree.

// Returns true if it has shown that no plan fits, and false if the work runs out first.
fn Planner.is_priced_out(edit self, edit work: Allowance) -> Bool {
  work.spend(@network.legs.size + @network.legs_from.size)
  var legs_to = List.filled(@network.legs_from.size, List<LegId>())
  for id, leg in @network.legs {
    if @room[leg.trunk] > 0 { legs_to[leg.to].push(id) }
  }

  var prices = List.filled(@room.size, 0), trends = List.filled(@room.size, 0)
  var rng = random.new(0)

  // allow(may-not-terminate): each round spends work.
  while not work.is_spent() {
    var total = 0, wanted = List.filled(@room.size, 0)
    for demand in 0..@demands.size {
      var bill = Bill {}, goals = @goals_of(demand)
      rng.shuffle(edit goals)  // Some orders give a higher bill than others.
      for goal in goals {
        if work.is_spent() { return false }
        total += @charge(demand, goal, prices, legs_to, edit bill, edit work) else return true
      }

      for leg in bill.legs { wanted[@network.legs[leg].trunk] += 1 }
    }

    work.spend(@room.size)
    for trunk, price in prices { total -= price * @room[trunk] }
    if total > 0 { return true }

    // Carrying on most of the last change keeps the prices from zigzagging.
    for trunk, count in wanted {
      trends[trunk] = trends[trunk] * 3 / 4 + price_step * (count - @room[trunk])
      prices[trunk] = max(prices[trunk] + trends[trunk], 0)
    }
  }

  false
}

// How much of each leg's price one source has been charged, and the legs of its cheapest paths.
data Bill { paid: Map<LegId, Int> = Map(), legs: Set<LegId> = Set() }

// Returns what any path to this goal must cost beyond what's paid, or none if there's no path. That
// much is then marked as paid along every path, and no leg is paid beyond its price. So the charges
// for a source's goals add up to no more than the price of any tree that reaches them all.
fn Planner.charge(
  edit self,
  demand: Size,
  goal: Size,
  prices: [Int],
  legs_to: [List<LegId>],
  edit bill: Bill,
  edit work: Allowance,
) -> Int? {
  starts = @demands[demand].starts
  work.spend(work_per_search + starts.size)
  var nearer = Map<Spot, Int>()  // the cost of going on to the goal, from spots before any start

  // allow(slow-guard): starting the search visits each of these spots anyway.
  @search.start(@demands[demand].goals[goal].map(spot => graph.Step { to: spot, cost: 0 }))
  while @search.next() is some((spot, cost)) {
    if starts.has(spot) {
      path = @search.paths.path(spot) else panic("the search has reached this spot")
      for leg in path.edges { bill.legs.add(LegId(leg)) }
      for to, rest in nearer {
        for leg in legs_to[to] {
          share = (nearer.get(@network.legs[leg].from) else cost) - rest
          if share > 0 { bill.paid.get_or_insert(leg, 0) += share }
        }
      }

      return cost
    }

    nearer[spot] = cost
    work.spend(work_per_priced_leg * (1 + legs_to[spot].size))
    for leg in legs_to[spot] {
      unpaid = prices[@network.legs[leg].trunk] - (bill.paid.get(leg) else 0)
      _ = @search.relax(graph.Step {
        to: @network.legs[leg].from,
        cost: u32(unpaid),
        edge: u32(leg),
      })
    }
  }

  none
}
