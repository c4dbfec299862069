// The plant as a numbered graph, for the planner to search.
import graph { Graph }
import ./plant { Link, Plant, max_formats, max_frames }

// A spot is a node of the graph: one format at one frame. A picture that has reached a spot can be
// given to any number of that frame's outputs.
pub type Spot = Size
pub type FrameNumber = Size where it < max_frames
pub type TrunkId = Size
pub type LegId = Size

// A trunk is a bundle of links that can stand in for each other. Planning by trunks saves trying
// each of its links in turn.
pub data Trunk { links: List<Text>, legs: List<LegId>, converts: Bool, format_count: Size }
  where format_count <= max_formats

// A leg is an edge of the graph: one format through one trunk. It takes one of the trunk's links.
pub data Leg { trunk: TrunkId, from: Spot, to: Spot }

pub type Network {
  frames: Set<Text>,
  formats: Set<Text>,
  trunk_ids: Map<Text, TrunkId> = Map(),  // by link
  pub readonly trunks: List<Trunk> = [],
  pub readonly legs: List<Leg> = [],
  pub readonly legs_from: List<List<LegId>>,  // by spot
  pub readonly legs_to: List<List<LegId>>,    // by spot
}
  claim @frames.size <= max_frames

// It's the very network that the plant would have without the `disabled` links.
pub fn Network.new(plant: Plant, disabled: Set<Text> = Set()) -> Network {
  var alike = Map<Link, List<Text>>()
  for name, link in plant.links {
    if disabled.has(name) { continue }
    alike.get_or_insert(Link { ..link, accepts: link.accepts.sorted() }, []).push(name)
  }

  no_legs = List.filled(plant.frames.size * plant.formats.size, List<LegId>())
  var network = Network {
    frames: Set.of(plant.frames),
    formats: Set.of(plant.formats),
    legs_from: no_legs,
    legs_to: no_legs,
  }

  for link, names in alike { network.add_trunk(link, names) }

  network
}

fn Network.add_trunk(edit self, link: Link, names: [Text]) {
  trunk = @trunks.size
  converts = link.kind is :converter(_)
  legs = List.filled_by(link.accepts.size, at => LegId(@legs.size + at))
  @trunks.push(Trunk { links: names, legs, converts, format_count: link.accepts.size })
  for name in names { @trunk_ids[name] = trunk }

  for format in link.accepts {
    from = @spot(link.frame, format)
    to = match link.kind {
      :tie_line(far_frame) => @spot(far_frame, format)
      :converter(new_format) => @spot(link.frame, new_format)
    }

    @legs_from[from].push(@legs.size)
    @legs_to[to].push(@legs.size)
    @legs.push(Leg { trunk, from, to })
  }
}

pub fn Network.spot(self, frame: Str, format: Str) -> Spot {
  row = @frames.position(frame) else panic("a Plant lists each frame that it uses")
  column = @formats.position(format) else panic("a Plant lists each format that it uses")
  row * @formats.size + column
}

pub fn Network.frame_count(self) -> Size { @frames.size }
pub fn Network.frame_number(self, spot: Spot) -> FrameNumber { spot / @formats.size }
pub fn Network.frame_at(self, spot: Spot) -> Str { @frames.key_at(@frame_number(spot)) }
pub fn Network.format_at(self, spot: Spot) -> Str { @formats.key_at(spot % @formats.size) }

// The leg that a picture takes from this spot into this output, or none if that isn't a link.
pub fn Network.leg_into(self, from: Spot, output: Str) -> LegId? {
  trunk = try @trunk_ids.get(output)
  @legs_from[from].first_where(leg => @legs[leg].trunk == trunk)
}

// For each trunk, whether a picture could pass it on the way from an origin to one of that origin's
// goals, if every link were free.
pub fn Network.usable_trunks(self, goals_by_origin: Map<Spot, List<Spot>>) -> List<Bool> {
  onward = Graph.of_lists(@legs_from.map(legs => legs.map(leg => Int(@legs[leg].to))))
  backward = onward.reversed()

  var is_usable = List.filled(@trunks.size, false)
  for origin, goals in goals_by_origin {
    is_reached = onward.reached([origin])
    leads_to_goal = backward.reached(goals)
    for leg in @legs {
      if is_reached[leg.from] and leads_to_goal[leg.to] { is_usable[leg.trunk] = true }
    }
  }

  is_usable
}
