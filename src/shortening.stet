// Shortens the routes of a plan that fits, a branch at a time. No screen ends up adding more links.
part of planner

const shortening_percent = 15  // of the planner's work limit

// Other than skipping links, this stops when the work runs out.
fn Planner.shorten_routes(edit self, work: Int) {
  @banned.clear()
  @work_left = work

  // allow(may-not-terminate): each round but the last frees a link.
  loop {
    for demand in 0..@demands.size { @skip_needless_links(demand) }

    link_count = @loads.sum()
    for demand in 0..@demands.size {
      for branch in @branches_of(demand) {
        if branch.legs.size > 1 and @work_left > 0 { @shorten_branch(demand, branch.end) }
      }
    }

    if @loads.sum() == link_count { return }
  }
}

// Gives a branch a shorter way over links that are free, if there is one.
fn Planner.shorten_branch(edit self, demand: Size, end: Spot) {
  branch = @branch_to(demand, end) else return
  previous = copy @trees[demand]
  @cut(branch)
  if not @lay_again(branch, branch.legs.size - 1) { @replace_tree(demand, previous) }
}

// Gives a branch that was cut its cheapest way. Returns false if that's too long or doesn't fit,
// and the caller then has to put the tree back.
fn Planner.lay_again(edit self, branch: Branch, max_links: Int) -> Bool {
  way = @cheapest_way_for(branch) else return false
  if way.legs.size > max_links { return false }

  @graft(branch, way)
  @shortfall == 0
}
