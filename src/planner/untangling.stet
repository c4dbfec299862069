// Moves sources off overbooked trunks until the whole plan fits.
//
// If a trunk has room for n links and n + 1 bookings want it, any plan that works does without one
// of them. So each is banned in turn, its source is given a new tree, and the search goes on from
// there. That misses no plan, and never disturbs a source that isn't in anyone's way.
part of planner

const work_per_conflict = 2_000  // This also limits how deep the search recurses.

// No plan exists while the `causes` stay banned or pinned as they are, and the `trunks` have no
// more room. More room in the other trunks that have some wouldn't help.
data DeadEnd { causes: Set<Booking>, trunks: Set<TrunkId> = Set() }

// What the search has decided on the way to where it is.
data Trail {
  banned: Bans = Set(),
  pinned: Set<Booking> = Set(),  // bookings that any plan needs, given the bans
}

type Untangled =
  | fits(Bans)              // The plan fits now, and these are the bans that made it.
  | too_few(List<TrunkId>)  // No plan fits, and the trees are as they were.

// Fails if the work runs out first. Each source still has a whole tree then.
fn Planner.untangle(edit self, edit work: Allowance) -> Untangled {
  claim if succeeds { Planner.untangle_from never failed NoPlan.gave_up }
  claim if fails { fails NoPlan.gave_up }

  var trail = Trail {}
  dead_end = @untangle_from(edit trail, edit work) else return :fits(trail.banned)
  :too_few(dead_end.trunks.keys())
}

// Returns none once no trunk is overbooked. At a dead end, it leaves the trees as it found them.
fn Planner.untangle_from(edit self, edit trail: Trail, edit work: Allowance) -> DeadEnd? {
  claim if succeeds { Planner.untangle_from never failed NoPlan.gave_up }
  claim if fails { fails NoPlan.gave_up }

  trunk = try @overbooked_trunk()
  work.spend(work_per_conflict)

  pinned_here = trail.pinned.filter(booking => @network.legs[booking.leg].trunk == trunk)
  movable = @movable_bookings(trunk, edit trail, edit work)
  var dead_end = DeadEnd { causes: pinned_here, trunks: Set.of([trunk]) }, tried = Set<Booking>()
  for booking in movable[..@room[trunk] + 1 - pinned_here.size] {
    // allow(may-not-terminate): each level spends work, and `ban` fails once that has run out.
    deeper = try @untangle_without(booking, edit trail, edit work)
    is_elsewhere = not deeper.causes.has(booking)
    if is_elsewhere and not deeper.causes.has_any(tried) { dead_end = DeadEnd { causes: Set() } }
    dead_end.causes.add_all(deeper.causes)
    dead_end.trunks.add_all(deeper.trunks)

    // If the trouble lies elsewhere, moving the other bookings wouldn't help either.
    if is_elsewhere { break }

    // Any plan has to keep this booking, so the later tries needn't move it again.
    trail.pinned.add(booking)
    tried.add(booking)
  }

  trail.pinned.remove_all(tried)
  dead_end.causes.remove_all(tried)
  dead_end
}

fn Planner.untangle_without(
  edit self,
  booking: Booking,
  edit trail: Trail,
  edit work: Allowance,
) -> DeadEnd? {
  claim if succeeds { Planner.untangle_from never failed NoPlan.gave_up }
  claim if fails { fails NoPlan.gave_up }

  previous = copy @trees[booking.demand]
  dead_end = if @ban(booking, edit trail.banned, edit work) {
    try @untangle_from(edit trail, edit work)
  } else {
    DeadEnd { causes: trail.banned.filter(ban => ban.demand == booking.demand) }
  }

  @lift_ban(booking, previous, edit trail.banned)
  dead_end
}

fn Planner.overbooked_trunk(self) -> TrunkId? {
  for trunk, load in @loads {
    if load > @room[trunk] { return trunk }
  }

  none
}

// The trunk's bookings that aren't pinned, starting with those whose move would help most.
fn Planner.movable_bookings(
  edit self,
  trunk: TrunkId,
  edit trail: Trail,
  edit work: Allowance,
) -> List<Booking> {
  var bookings = List<Booking>()
  for demand, tree in @trees {
    for leg in tree.legs {
      booking = Booking { demand, leg }
      if @network.legs[leg].trunk == trunk and not trail.pinned.has(booking) {
        bookings.push(booking)
      }
    }
  }

  var ranked = List<(Booking, (Int, Int))>()
  for booking in bookings {
    ranked.push((booking, @price_of_moving(booking, edit trail.banned, edit work)))
  }

  ranked.sorted_by(((_, price)) => price).map(((booking, _)) => booking)
}

// How many links the plan would be short of after this move, and how many the move would add.
fn Planner.price_of_moving(
  edit self,
  booking: Booking,
  edit banned: Bans,
  edit work: Allowance,
) -> (Int, Int) {
  previous = copy @trees[booking.demand]
  price = if @ban(booking, edit banned, edit work) {
    (@shortfall, @trees[booking.demand].legs.size - previous.legs.size)
  } else {
    (-1, 0)  // One that can't move goes first, since pinning it narrows the rest of the search.
  }

  @lift_ban(booking, previous, edit banned)
  price
}

// Gives the booking's source a tree without it, and returns false if there's none.
fn Planner.ban(edit self, booking: Booking, edit banned: Bans, edit work: Allowance) -> Bool {
  if work.is_spent() { fail NoPlan.gave_up }

  banned.add(booking)
  @replace_tree(booking.demand, Tree {})
  @grow_tree(booking.demand, :usual_except(banned), edit work) catch _ { return false }
  true
}

fn Planner.lift_ban(edit self, booking: Booking, take previous: Tree, edit banned: Bans) {
  banned.swap_remove(booking)
  @replace_tree(booking.demand, previous)
}
