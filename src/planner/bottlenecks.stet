// Sees by counting that more sources need to enter some frames than there are lines into them. The
// search would only learn that by trying each way to share the lines out.
part of planner

// A set of frames, with a bit for each.
type Zone = u64

// Returns the trunks into a zone that has too few. It tries the ways into and out of each frame and
// each pair of frames, which for up to five frames is every zone there is.
fn bottleneck(network: Network, room: [Size], demands: [Demand]) -> List<TrunkId>? {
  if demands.size == 1 { return none }  // One source needs one line, and its tree has found that.

  var crossings = List.filled(room.size, Crossing {})
  for leg in network.legs {
    crossings[leg.trunk] = Crossing(network, [leg.from], [leg.to])
  }

  needs = demands.map(
    demand => Crossing(network, demand.starts.keys(), demand.goals.map(goal => goal[0]))
  )

  for second in 0..network.frame_count() {
    for first in reverse 0..second + 1 {
      pair = zone_of([first, second])
      for zone in [pair, ~pair] {
        var entrances = List<TrunkId>()
        for trunk, crossing in crossings {
          if crossing.enters(zone) { entrances.push(trunk) }
        }

        if needs.count(need => need.enters(zone)) > entrances.sum(trunk => room[trunk]) {
          return entrances
        }
      }
    }
  }

  none
}

// The frames that have a picture, and the frames that it goes to.
data Crossing { from: Zone = 0, to: Zone = 0 }

fn Crossing.new(network: Network, from: [Spot], to: [Spot]) -> Crossing {
  Crossing {
    from: zone_of(from.map(spot => network.frame_number(spot))),
    to: zone_of(to.map(spot => network.frame_number(spot))),
  }
}

fn Crossing.enters(self, zone: Zone) -> Bool { (@from & zone) == 0 and (@to & zone) != 0 }

fn zone_of(frames: [FrameNumber]) -> Zone {
  // Every frame that a plant may have gets a bit of its own.
  claim never panics
  claim every frame: FrameNumber { ((result >> frame) & 1 == 1) == frames.has(frame) }

  var zone: Zone = 0
  for frame in frames { zone |= u64(1) << frame }
  zone
}
