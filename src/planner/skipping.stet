// Takes out of each route the links that it can do without. The search counts only the links that a
// route adds, so it doesn't mind a detour over links that other screens hold. But the route would
// go on holding them after those screens let go.
//
// This takes no link that the plan doesn't have already, so it needs no search and no allowance.
part of planner

fn Planner.skip_needless_links(edit self, demand: Size) {
  // allow(may-not-terminate): each round frees a link, or else shortens a route and adds no link.
  loop {
    @feed_screens_early(demand)
    if not @shorten_a_leaf(demand) { return }
  }
}

// Where the picture is at a screen's frame in several formats, it gets the one that's come least
// far.
fn Planner.feed_screens_early(edit self, demand: Size) {
  depths = @depths_of(demand)
  for goal, spots in @demands[demand].goals {
    edit end = @trees[demand].ends[goal]
    for spot in spots {
      if depths.get(spot) is some(depth) and depth < depths[end] { end = spot }
    }
  }

  @trim_tree(demand)
}

// Returns false if no leaf has a shortcut.
fn Planner.shorten_a_leaf(edit self, demand: Size) -> Bool {
  depths = @depths_of(demand)
  for branch in @branches_of(demand) {
    if not branch.is_leaf { continue }
    way = @shortcut(branch, depths) else continue
    @cut(branch)
    @graft(branch, way)
    return true
  }

  false
}

// A way, and how many links the picture has passed at its end, counting from the source.
data Shortcut { way: Way, depth: Int }

fn Shortcut.length(self) -> (Int, Int) { (@way.legs.size, @depth) }

// A way to serve a leaf's screens by its own links, in their order but in any format, that takes
// fewer of them, or else passes fewer of the tree's other links.
fn Planner.shortcut(self, leaf: Branch, depths: Map<Spot, Int>) -> Way? {
  own_spots = Set.of(leaf.legs.map(leg => @network.legs[leg].to))
  trunks = leaf.legs.map(leg => @network.legs[leg].trunk)
  targets = @targets_of(leaf)
  entrances =
    trunks.flat_map(trunk => @network.trunks[trunk].legs.map(leg => @network.legs[leg].from))

  var best = Map<Spot, Shortcut>()
  for spot in entrances + targets {
    if depths.get(spot) is some(depth) and not own_spots.has(spot) {
      best[spot] = Shortcut { way: Way { end: spot }, depth }
    }
  }

  for trunk in trunks {
    // These are all worked out before any is kept, so that none takes this link twice.
    longer = @network.trunks[trunk].legs.filter_map(leg => {
      Shortcut { way, depth } = try best.get(@network.legs[leg].from)
      Shortcut { way: Way { legs: way.legs + [leg], end: @network.legs[leg].to }, depth: depth + 1 }
    })

    for next in longer {
      if best.get(next.way.end) is some(known) and known.length() <= next.length() { continue }
      best[next.way.end] = next
    }
  }

  shortest = try targets.filter_map(spot => best.get(spot)).min_by(it => it.length())
  if shortest.length() < (leaf.legs.size, depths[leaf.end]) { shortest.way } else { none }
}
