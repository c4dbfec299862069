// Gives whole sources cheaper trees, in a plan that fits but was bent to make it so.
part of planner

// Returns the bans that it took to keep the plan fitting.
fn Planner.regrow_all_without_tolls(edit self, allowance: Allowance) -> Bans {
  var banned = Bans(), work = allowance
  for demand in 0..@demands.size { @regrow_without_tolls(demand, edit banned, edit work) }
  banned
}

// Tolls send a source the long way round links that end up free. So it's given a tree by the usual
// costs, and banned from each leg that then overbooks a trunk, unless its tree that fitted had it.
fn Planner.regrow_without_tolls(edit self, demand: Size, edit banned: Bans, edit work: Allowance) {
  fitted = copy @trees[demand]

  // allow(may-not-terminate): growing a tree spends work.
  while not work.is_spent() {
    @replace_tree(demand, Tree {})
    @grow_tree(demand, :usual_except(banned), edit work) catch _ {
      panic("the tree that fitted is still allowed")
    }

    if @shortfall == 0 { return }

    leg = @trees[demand].legs.first_where(leg => @is_overbooked(leg) and not fitted.legs.has(leg))
      else panic("only a new leg can overbook a trunk")
    banned.add(Booking { demand, leg })
  }

  @replace_tree(demand, fitted)
}

// A source may have gone the long way round to avoid another that has since moved too. So once the
// plan fits, each source takes the best tree that's left for it, until none has a better one.
// Each of the bans that made it fit is lifted if the plan still fits without it.
fn Planner.drop_detours(edit self, take banned: Bans, allowance: Allowance) {
  var work = allowance

  // allow(may-not-terminate): trees only change while there's work left, and growing one spends it.
  loop {
    before = copy @trees
    for booking in banned.keys() {
      banned.swap_remove(booking)
      if not @regrow(booking.demand, banned, edit work) { banned.add(booking) }
    }

    for demand in 0..@demands.size { _ = @regrow(demand, banned, edit work) }
    if @trees == before { return }
  }
}

// Gives a source a new tree if that fits, and otherwise returns false.
fn Planner.regrow(edit self, demand: Size, banned: Bans, edit work: Allowance) -> Bool {
  if work.is_spent() { return false }

  previous = copy @trees[demand]
  @replace_tree(demand, Tree {})
  @grow_tree(demand, :usual_except(banned), edit work) catch _ {
    panic("the tree that it had is still allowed")
  }

  if @shortfall == 0 { return true }

  @replace_tree(demand, previous)
  false
}
