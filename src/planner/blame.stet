// Narrows down which trunks a plan is short of. Trunks are too few if no plan would fit even though
// every other trunk with a free link could carry any number of pictures.
part of planner

const shares_of_blaming = 4  // One hard question mustn't use up what the others need.
const any_number = 1 << 32
const crossings_per_work = 16  // Counting a line is much quicker than looking at a leg.

// Takes trunks that are too few, and returns others that are too few as well. They have the fewest
// free links that any such trunks have, unless the allowance runs out.
pub fn narrow_blame(
  network: Network,
  room: [Size],
  demands: [Demand],
  suspects: [TrunkId],
  work_limit: Int,
) -> List<TrunkId> {
  culprits = suspects.filter(trunk => room[trunk] > 0)
  work = Stage.blaming.allowance(work_limit)
  var inquiry = Inquiry {
    network,
    room,
    demands,
    culprits,
    work,
    per_question: work.left / shares_of_blaming,
  }

  // This goes first because it gets somewhere even if the work runs out.
  for suspect in culprits {
    if inquiry.culprits.size == 1 or not inquiry.culprits.has(suspect) { continue }
    others = inquiry.culprits.filter(trunk => trunk != suspect)
    if inquiry.judge(others) is :too_few(trunks) { inquiry.culprits = trunks }
  }

  if inquiry.free_links(inquiry.culprits) > 1 { inquiry.look_for_fewer([], Set()) }
  inquiry.culprits.sorted()
}

type Inquiry {
  network: read Network,
  room: List<Size>,
  demands: List<Demand>,
  culprits: List<TrunkId>,  // the fewest that are known to be too few
  work: Allowance,
  per_question: Int,  // the most work that one question may take
}

fn Inquiry.free_links(self, trunks: [TrunkId]) -> Int { trunks.sum(trunk => @room[trunk]) }

// If a plan fits within the `scarce` trunks, any others that are too few have to include a trunk
// that this plan really overbooks. So each of those is added in turn, unless it was tried
// already.
fn Inquiry.look_for_fewer(edit self, scarce: [TrunkId], tried_above: Set<TrunkId>) {
  var tried = copy tried_above
  match @judge(scarce) {
    :too_few(trunks) => @culprits = trunks
    :enough(overbooked) => for trunk in overbooked {
      more = scarce + [trunk]
      if tried.add(trunk) and not @work.is_spent() and @free_links(more) < @free_links(@culprits) {
        // allow(may-not-terminate): each level adds a trunk.
        @look_for_fewer(more, tried)
      }
    }
    :unknown => {}
  }
}

type Verdict =
  | too_few(List<TrunkId>)             // those of them that it takes to show this
  | enough(overbooked: List<TrunkId>)  // the other trunks that a plan takes too many links of
  | unknown

fn Inquiry.judge(edit self, scarce: [TrunkId]) -> Verdict {
  if @work.is_spent() { return :unknown }

  var relaxed = @room.map(free => Size(if free > 0 { any_number } else { 0 }))
  for trunk in scarce { relaxed[trunk] = @room[trunk] }

  var planner = Planner(@network, relaxed, @demands), share = Allowance(@per_question)
  share.spend(@room.size + @demands.sum(demand => demand.goals.size))
  verdict = planner.verdict(@room, edit share) catch _ { Verdict.unknown }
  @work.spend(@per_question - share.left)
  verdict
}

fn Planner.verdict(edit self, real_room: [Size], edit work: Allowance) -> Verdict {
  for demand in 0..@demands.size {
    if work.is_spent() { return :unknown }
    @grow_tree(demand, :usual, edit work)
  }

  if @shortfall > 0 {
    zone_count = @network.frame_count() * @network.frame_count()
    work.spend(zone_count * (@room.size + @demands.size) / crossings_per_work)
    if bottleneck(@network, @room, @demands) is some(trunks) {
      return :too_few(trunks.filter(trunk => @room[trunk] > 0))
    }
  }

  if @untangle(edit work) is :too_few(trunks) { return :too_few(trunks) }
  trunks = List.filled_by(@room.size, trunk => TrunkId(trunk))
  :enough(trunks.filter(trunk => @loads[trunk] > real_room[trunk]))
}
