// Proposes routes for a group of changes. It tells the planner what's free, and turns the plan into
// particular links. The switcher checks what it proposes.
import ./matrix { Crosspoint, Matrix, Route }
import ./network { LegId, Network, Spot, TrunkId }
import ./planner { Demand, Incumbent, Member, Tree }
import ./plant { Plant }
import ./refusal { Refusal }

// The source that each destination is to show, or none to make it dark.
pub type Group = Map<Text, Text?>

// Returns the route to each destination that has a picture once the group is made.
pub fn propose(
  plant: Plant,
  network: Network,
  matrix: Matrix,
  group: Group,
  work_limit: Int = planner.max_work,
) -> Map<Text, Route> {
  // A group is refused if it has an unknown name.
  claim if succeeds {
    every destination, wanted in group {
      plant.destinations.has(destination)
        and if wanted is some(source) { plant.sources.has(source) }
    }
  }

  check_names(plant, group)

  // The screens that have their sources already can usually all stay. If not, the whole group is
  // planned, and then as many of them are put back as can be.
  changing = group.filter(
    (destination, wanted) => wanted is none or matrix.crosspoints.get(destination)?.source != wanted
  )
  if changing.size < group.size {
    job = Job(plant, network, matrix, changing)
    trees: List<Tree>? = job.plan_trees(work_limit) catch _ { none }
    if trees is some(found) { return job.into_routes(found) }
  }

  reroute(plant, network, matrix, group, work_limit)
}

pub fn check_names(plant: Plant, group: Group) {
  for destination, wanted in group {
    if not plant.destinations.has(destination) { fail Refusal.unknown_destination(destination) }
    if wanted is some(source) and not plant.sources.has(source) {
      fail Refusal.unknown_source(source)
    }
  }
}

// Plans every member of the group anew, and gives the reason if that can't be done.
fn reroute(
  plant: Plant,
  network: Network,
  matrix: Matrix,
  group: Group,
  work_limit: Int,
) -> Map<Text, Route> {
  // **Giving up isn't "no room".** A group is only called overbooked if no search ran out of work.
  claim if fails Refusal.overbooked(_) { planner.plan never failed planner.NoPlan.gave_up }

  // **Keeping screens in place costs no group.** Only the search for a plan can refuse one.
  claim if fails {
    planner.plan failed _ and planner.plan_singly never returned some(_)
  }

  job = Job(plant, network, matrix, group)
  trees = job.plan_trees(work_limit) catch failure {
    job.check_each_member(work_limit)
    fail match failure {
      :overbooked(trunks) => Refusal.overbooked(job.links_to_blame(trunks, work_limit))
      :gave_up => Refusal.too_complex
      :unreachable => panic("a screen that can't be reached fails alone too")
    }
  }

  job.into_routes(trees)
}

// ## A group in the planner's terms

type Job {
  network: read Network,
  routes: Map<Text, Route>,  // of the screens that aren't in the group
  taken: Set<Text>,          // the outputs on those routes
  room: List<Size>,
  feeds: Map<Text, Feed>,
  demands: List<Demand>,  // one for each feed
  members: List<Member>,
  incumbents: List<Incumbent>,
}

// One source that a group asks for.
type Feed {
  source: Text,
  origin: Spot,
  destinations: List<Text> = [],
  arrivals: Map<Spot, Route>,              // how its picture gets to each spot that it has reached
  recent_links: Map<LegId, Text> = Map(),  // the links that carried it only for the group's screens
}

fn Job.new(plant: Plant, network: Network, matrix: Matrix, group: Group) -> Job {
  routes = matrix.routes.filter((destination, _) => not group.has(destination))
  var taken = Set<Text>()
  for _, route in routes {
    for step in route { taken.add(step.output) }
  }

  // The routes that stay come first, so that ties fall as they would if the group's screens were
  // dark.
  var feeds = feeds_for(plant, network, group)
  for is_named in [false, true] {
    for destination, route in matrix.routes {
      if group.has(destination) != is_named { continue }
      if edit feeds.get(route[0].source) is some(feed) { feed.survey(network, route, taken) }
    }
  }

  room = network.trunks.map(trunk => Size(trunk.links.count(link => not taken.has(link))))
  demands = feeds.map((_, feed) => Demand {
    starts: Map.of_pairs(feed.arrivals.map((spot, route) => (spot, Int(route.size)))),
    goals: feed.destinations.map(name => {
      destination = plant.destinations[name]
      destination.accepts.map(format => network.spot(destination.frame, format))
    }),
    recent_legs: Set.of(feed.recent_links.keys()),
  })

  members = members_of(group, feeds)
  incumbents = incumbents_of(network, matrix, members, feeds)
  Job { network, routes, taken, room, feeds, demands, members, incumbents }
}

fn feeds_for(plant: Plant, network: Network, group: Group) -> Map<Text, Feed> {
  var feeds = Map<Text, Feed>()
  for destination, wanted in group {
    source = plant.sources[wanted else continue]
    origin = network.spot(source.frame, source.format)
    feed = Feed { source: source.name, origin, arrivals: Map.of_pairs([(origin, Route())]) }
    feeds.get_or_insert(source.name, feed).destinations.push(destination)
  }

  feeds
}

// Notes what one of this source's present routes offers. `taken` has the outputs that stay in use.
fn Feed.survey(edit self, network: Network, route: Route, taken: Set<Text>) {
  for at, step in route {
    leg = network.leg_into(network.spot(step.frame, step.format), step.output) else continue
    if taken.has(step.output) {
      _ = @arrivals.get_or_insert_by(network.legs[leg].to, () => copy route[..at + 1])
    } else {
      @recent_links[leg] = step.output
    }
  }
}

// The members that are to get a picture, in the order that the group names them.
fn members_of(group: Group, feeds: Map<Text, Feed>) -> List<Member> {
  var by_screen = Map<Text, Member>()
  for demand in 0..feeds.size {
    for goal, screen in feeds.value_at(demand).destinations {
      by_screen[screen] = Member { demand, goal }
    }
  }

  group.filter_map((screen, _) => by_screen.get(screen))
}

// The members that have their sources already.
fn incumbents_of(
  network: Network,
  matrix: Matrix,
  members: [Member],
  feeds: Map<Text, Feed>,
) -> List<Incumbent> {
  members.filter_map(member => {
    feed = feeds.value_at(member.demand)
    last = try matrix.crosspoints.get(feed.destinations[member.goal])
    if last.source != feed.source { return none }
    Incumbent { member, end: network.spot(last.frame, last.format) }
  })
}

fn Job.plan_trees(self, work_limit: Int) -> List<Tree> {
  planner.plan_group(@network, @room, @demands, @members, @incumbents, work_limit)
}

// ## From a plan to routes

fn Job.into_routes(take self, trees: [Tree]) -> Map<Text, Route> {
  // Links that can go on as they are get set aside first, so that no other source is given them.
  for at, tree in trees {
    for leg in tree.legs {
      if @feeds.value_at(at).recent_links.get(leg) is some(link) { @taken.add(link) }
    }
  }

  for at, tree in trees {
    edit feed = @feeds.value_at(at)
    for leg in tree.legs {
      link = feed.recent_links.get(leg) else take_free_link(@network, leg, edit @taken)
      route = feed.route_into(@network, @network.legs[leg].from, link)
      feed.arrivals[@network.legs[leg].to] = route
    }

    for goal, destination in feed.destinations {
      @routes[destination] = feed.route_into(@network, tree.ends[goal], destination)
    }
  }

  @routes
}

// The route that brings the picture to a spot, and from there into an output.
fn Feed.route_into(self, network: Network, spot: Spot, output: Str) -> Route {
  arrival = @arrivals[spot]
  input = arrival.last()?.output else @source
  (frame, format) = (network.frame_at(spot), network.format_at(spot))
  arrival + [Frozen.of(Crosspoint { frame, output, input, source: @source, format })]
}

fn take_free_link(network: Network, leg: LegId, edit taken: Set<Text>) -> Text {
  links = network.trunks[network.legs[leg].trunk].links
  link = links.first_where(link => not taken.has(link)) else panic("a plan overbooks no trunk")
  taken.add(link)
  link
}

// ## Why there is no plan

// Refuses a member that wouldn't fit even alone. One that could never work comes first.
fn Job.check_each_member(self, work_limit: Int) {
  idle_room = @network.trunks.map(trunk => Size(trunk.links.size))
  share = work_limit / (2 * @members.size)

  var first_busy: Text? = none
  for at, demand in @demands {
    feed = @feeds.value_at(at)
    var alone = Demand { starts: demand.starts, goals: [] }
    for goal, destination in feed.destinations {
      alone.goals = [demand.goals[goal]]
      if has_plan(@network, @room, alone, share) { continue }

      afresh = Demand { starts: Map.of_pairs([(feed.origin, 0)]), goals: [demand.goals[goal]] }
      if not has_plan(@network, idle_room, afresh, share) { fail Refusal.no_path(destination) }

      if first_busy is none { first_busy = destination }
    }
  }

  if first_busy is some(destination) { fail Refusal.busy(destination) }
}

fn has_plan(network: Network, room: [Size], demand: Demand, work_limit: Int) -> Bool {
  _ = planner.plan(network, room, [demand], work_limit) catch failure {
    if failure is :gave_up { fail Refusal.too_complex }
    return false
  }

  true
}

// Links that are too few, and that some member could use. Counting goes by frames alone, so the
// `suspects` may include lines that are for other formats, or that lead nowhere useful.
fn Job.links_to_blame(self, suspects: [TrunkId], work_limit: Int) -> List<Text> {
  var goals_by_origin = Map<Spot, List<Spot>>()
  for at, demand in @demands {
    edit goals = goals_by_origin.get_or_insert(@feeds.value_at(at).origin, [])
    for goal in demand.goals { goals.extend(goal) }
  }

  is_usable = @network.usable_trunks(goals_by_origin)
  room = List.filled_by(@room.size, trunk => Size(if is_usable[trunk] { @room[trunk] } else { 0 }))
  trunks = planner.narrow_blame(@network, room, @demands, suspects, work_limit)
  trunks.flat_map(trunk => @network.trunks[trunk].links)
}
