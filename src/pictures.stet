// What the equipment does with the connections that are set, for claims to refer to. It follows the
// cables back from a screen, and reads only which input each output is joined to. It shares no code
// with the switcher's check of a route, so that a slip in that check can't also be in the claims.
import ./matrix { Crosspoint }
import ./plant { Plant }

pub data Picture { source: Text, frame: Text, format: Text }

// The crosspoints that are set, by output.
pub type Connections = Map<Text, Crosspoint>

// The picture that arrives on an input, if it has come over no more than `hops` links.
pub spec fn picture_on(plant: Plant, connections: Connections, input: Text, hops: Int) -> Picture? {
  decreases max(hops, 0)

  if plant.sources.get(input) is some(source) {
    return Picture { source: input, frame: source.frame, format: source.format }
  }

  if hops <= 0 { return none }
  link = try plant.links.get(input)
  feed = try connections.get(input)
  picture = try picture_on(plant, connections, feed.input, hops - 1)
  is_accepted = any format in link.accepts { format == picture.format }
  if picture.frame != link.frame or not is_accepted { return none }

  match link.kind {
    :tie_line(to) => Picture { ..picture, frame: to }
    :converter(produces) => Picture { ..picture, format: produces }
  }
}

pub spec fn shows(plant: Plant, connections: Connections, screen: Text, source: Text) -> Bool {
  device = plant.destinations.get(screen) else return false
  feed = connections.get(screen) else return false
  any hops: Size {
    picture_on(plant, connections, feed.input, hops) is some(picture)
      and picture.source == source
      and picture.frame == device.frame
      and any format in device.accepts { format == picture.format }
  }
}

// Whether the frame, source and format that panels are told of are what really passes through.
pub spec fn is_described(plant: Plant, connections: Connections, point: Crosspoint) -> Bool {
  any hops: Size {
    picture_on(plant, connections, point.input, hops)
      == Picture { source: point.source, frame: point.frame, format: point.format }
  }
}
