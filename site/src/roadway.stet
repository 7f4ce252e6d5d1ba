// The roads as they lie on the ground, which is how they're drawn and where the shears find them.
import shading { Vec2 }
import ./layout { Layout }
import ./valley { Valley }

// A road on land ends this far from the middle of the river, and only a bridge goes on from there.
const bridge_reach: F32 = 2.1

// A straight piece of the road along `lane`. If it's over the water, `bridge` is the river's
// corner.
pub data Stretch { from: Vec2, to: Vec2, lane: Size, bridge: Size? = none }

pub fn stretches(land: Valley, plan: Layout) -> List<Stretch> {
  var all = List<Stretch>()
  for id, lane in land.network.lanes {
    if not plan.is_road[id] { continue }
    (from, to) = (end_on_land(land, id, lane.from), end_on_land(land, id, lane.to))
    all.push(Stretch { from, to, lane: id })
  }

  for bend in land.river { all.extend(stretches_at_river(land, plan, bend)) }
  all
}

// Where a lane's road ends at one of its corners, which at the river is on the bank.
fn end_on_land(land: Valley, lane: Size, corner: Size) -> Vec2 {
  at = land.network.corners[corner]
  if not land.river.has(corner) { return at }
  (from, to) = land.network.ends_of(lane)
  at + (from.mix(to, 0.5) - at).normalize_or_zero() * bridge_reach
}

// Roads from both banks meet on a bridge. Those from one bank alone meet on that bank, since a cart
// can still go from one to the other.
fn stretches_at_river(land: Valley, plan: Layout, bend: Size) -> List<Stretch> {
  roads = plan.roads_at(land, bend)
  if roads.size < 2 { return [] }
  banks = roads.map(lane => land.toward_bank(bend, end_on_land(land, lane, bend)))
  bridge: Size? = if banks.any(bank => bank.dot(banks[0]) < 0) { bend } else { none }
  middle = land.network.corners[bend]
  from = if bridge is none { middle + banks[0] * bridge_reach } else { middle }
  roads.map(lane => Stretch { from, to: end_on_land(land, lane, bend), lane, bridge })
}
