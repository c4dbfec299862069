// Shortens the routes of a plan that fits, a branch at a time. No screen ends up adding more links.
part of planner

// The ways to shorten a branch, cheapest first. One of a single link can only gain by ending at a
// spot that its own tree has been moved to pass.
table Remedy  | min_links: Int {
  alone       | 2
  with_others | 2
  within_tree | 1
}

// Other than skipping links, this stops when the work runs out.
fn Planner.shorten_routes(edit self, allowance: Allowance) {
  var work = allowance

  // allow(may-not-terminate): each round but the last frees a link.
  loop {
    for demand in 0..@demands.size { @skip_needless_links(demand) }

    link_count = @loads.sum()
    for remedy in Remedy.all {
      for demand in 0..@demands.size {
        for Branch { legs, end, .. } in @branches_of(demand) {
          if work.is_spent() or legs.size < remedy.min_links { continue }
          match remedy {
            :alone => @shorten_branch(demand, end, edit work)
            :with_others => @trade_with_others(demand, end, edit work)
            :within_tree => @trade_within_tree(demand, end, edit work)
          }
        }
      }
    }

    if @loads.sum() == link_count { return }
  }
}

// Gives a branch a shorter way over links that are free, if there is one.
fn Planner.shorten_branch(edit self, demand: Size, end: Spot, edit work: Allowance) {
  branch = @branch_to(demand, end, edit work) else return
  previous = copy @trees[demand]
  @cut(branch)
  if not @lay_again(branch, branch.legs.size - 1, edit work) { @replace_tree(demand, previous) }
}
