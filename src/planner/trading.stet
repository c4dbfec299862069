// Moves a branch to a way that's no longer, if that lets another take a shorter one. The gain may
// be a link that the first gives up or, within one tree, a spot that it now passes.
//
// Both are cut. Then each way for one is tried, and the other gets the cheapest that's left.
part of planner

const max_ways = 1_000  // A plant with many lines side by side can have millions.

// Shortens a branch if moving one of another source would allow it.
fn Planner.trade_with_others(edit self, demand: Size, end: Spot, edit work: Allowance) {
  gainer = @branch_to(demand, end, edit work) else return
  near = @distances_to(gainer, gainer.legs.size - 1, edit work, may_overbook: true)
  reached = @depths_of(demand)
  if not near.any((spot, _) => reached.has(spot) and not @passes(gainer, spot)) { return }

  for other in 0..@demands.size {
    work.spend(1 + @trees[other].legs.size)
    if other == demand or not @is_in_the_way(@trees[other].legs, near) { continue }
    for mover in @branches_of(other) {
      if work.is_spent() { return }
      if @is_in_the_way(mover.legs, near) and @trade(gainer, other, mover.end, edit work) { return }
    }
  }
}

// Shortens a branch if moving another of the same tree would allow it.
fn Planner.trade_within_tree(edit self, demand: Size, end: Spot, edit work: Allowance) {
  gainer = @branch_to(demand, end, edit work) else return
  for mover in @branches_of(demand) {
    if work.is_spent() { return }
    if mover.end != end and @trade(gainer, demand, mover.end, edit work) { return }
  }
}

fn Planner.passes(self, branch: Branch, spot: Spot) -> Bool {
  branch.legs.any(leg => @network.legs[leg].to == spot)
}

// Whether one of these legs takes a full trunk that joins two of the `near` spots.
fn Planner.is_in_the_way(self, legs: [LegId], near: Map<Spot, Int>) -> Bool {
  legs.any(leg => {
    trunk = @network.legs[leg].trunk
    @loads[trunk] >= @room[trunk] and @network.trunks[trunk].legs.any(wanted => {
      near.has(@network.legs[wanted].from) and near.has(@network.legs[wanted].to)
    })
  })
}

// Shortens `gainer` by moving the other demand's branch to `end`, or else changes nothing and
// returns false.
fn Planner.trade(edit self, gainer: Branch, other: Size, end: Spot, edit work: Allowance) -> Bool {
  before = @copy_trees(gainer.demand, other)
  @cut(gainer)
  if @branch_to(other, end, edit work) is some(mover) {
    @cut(mover)
    if @lay_both_again(gainer, mover, edit work) { return true }
  }

  @restore_trees(before, edit work)
  false
}

fn Planner.lay_both_again(edit self, gainer: Branch, mover: Branch, edit work: Allowance) -> Bool {
  (shorter, as_short) = (gainer.legs.size - 1, mover.legs.size)

  // The gainer has fewer ways to try, so it goes first, unless it may branch off the mover's.
  if gainer.demand != mover.demand {
    return @try_ways(gainer, @ways_for(gainer, shorter, edit work), mover, as_short, edit work)
  }

  near = @distances_to(gainer, shorter, edit work)
  is_near_tree = @depths_of(gainer.demand).any((spot, _) => near.has(spot))
  useful = @ways_for(mover, as_short, edit work).filter(way => {
    is_near_tree or way.legs.any(leg => near.has(@network.legs[leg].to))
  })

  @try_ways(mover, useful, gainer, shorter, edit work)
}

// Gives the first branch the earliest of these ways that leaves the second one of up to
// `max_links`.
fn Planner.try_ways(
  edit self,
  first: Branch,
  ways: [Way],
  second: Branch,
  max_links: Int,
  edit work: Allowance,
) -> Bool {
  if ways.is_empty() { return false }

  both_cut = @copy_trees(first.demand, second.demand)
  for way in ways {
    if work.is_spent() { break }
    @graft(first, way)
    if @shortfall == 0 and @lay_again(second, max_links, edit work) { return true }
    @restore_trees(both_cut, edit work)
  }

  false
}

fn Planner.copy_trees(self, first: Size, second: Size) -> Map<Size, Tree> {
  Map.of([first, second], demand => (demand, @trees[demand]))
}

fn Planner.restore_trees(edit self, trees: Map<Size, Tree>, edit work: Allowance) {
  for demand, tree in trees {
    work.spend(work_per_part * (tree.legs.size + tree.ends.size))
    @replace_tree(demand, tree)
  }
}

// ## Every way for a branch

// The spots from which up to `max_links` links lead to one of a branch's targets, and how many.
fn Planner.distances_to(
  self,
  branch: Branch,
  max_links: Int,
  edit work: Allowance,
  may_overbook: Bool = false,
) -> Map<Spot, Int> {
  var distances = Map.of(@targets_of(branch), spot => (spot, 0)), at = 0

  // allow(may-not-terminate): each spot is added once at most.
  while at < distances.size and distances.value_at(at) < max_links {
    (spot, distance) = (distances.key_at(at), distances.value_at(at))
    work.spend(1 + @network.legs_to[spot].size)
    for leg in @network.legs_to[spot] {
      Leg { trunk, from, .. } = @network.legs[leg]
      if @room[trunk] > if may_overbook { 0 } else { @loads[trunk] } {
        _ = distances.get_or_insert(from, distance + 1)
      }
    }

    at += 1
  }

  distances
}

// The ways of up to `max_links` free links for a branch that was cut, cheapest first.
fn Planner.ways_for(self, branch: Branch, max_links: Int, edit work: Allowance) -> List<Way> {
  near = @distances_to(branch, max_links, edit work)
  reached = @depths_of(branch.demand)
  var unfinished = near.keys().filter(spot => reached.has(spot)).map(end => Way { end })
  var ways = List<Way>()

  // allow(may-not-terminate): each way that's taken up spends work.
  while ways.size < max_ways and not work.is_spent() and unfinished.pop() is some(way) {
    if near[way.end] == 0 {
      ways.push(way)
      continue
    }

    work.spend(work_per_search + @network.legs_from[way.end].size)
    for leg in @network.legs_from[way.end] {
      Leg { trunk, to, .. } = @network.legs[leg]
      distance = near.get(to) else continue
      if way.legs.size + 1 + distance > max_links or @loads[trunk] >= @room[trunk] { continue }
      if reached.has(to) or way.legs.any(earlier => @network.legs[earlier].to == to) { continue }
      work.spend(work_per_part + way.legs.size)
      unfinished.push(Way { legs: way.legs + [leg], end: to })
    }
  }

  reached_frames = Set.of(reached.map((spot, _) => @network.frame_number(spot)))
  ways.sorted_by(way => way.legs.sum(leg => {
    @cost(branch.demand, leg, reached_frames) else panic("a free link is allowed")
  }))
}
