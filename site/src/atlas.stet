// The shortest way by road from each field to each mill.
import shading { Vec2 }
import ./lanes { Ways, meters_between }
import ./layout { Layout }
import ./tastes { Farm, Grain, MillId, mill_count }
import ./valley { Field, Valley }

pub type Atlas { ways: List<Ways> }

pub fn Atlas.new(land: Valley, plan: Layout) -> Atlas {
  ways = List.filled_by(mill_count, mill => {
    goals: List<Size> = if plan.sites[mill] is some(site) { [site.corner] } else { [] }
    land.network.ways_to(goals, lane => if plan.is_road[lane] {
      land.network.lanes[lane].meters
    } else {
      none
    })
  })

  Atlas { ways }
}

// The gate that a field's cart leaves by, and the meters from its house to the mill.
fn Atlas.best_gate(self, land: Valley, field: Field, mill: MillId) -> (Size, Int)? {
  trips = field.gates.filter_map(gate => {
    some(
      (gate, meters_between(field.house, land.network.corners[gate]) + try @ways[mill].costs[gate])
    )
  })

  trips.min_by(((_, meters)) => meters)
}

pub fn Atlas.farms(self, land: Valley, crops: [Grain]) -> List<Farm> {
  List.filled_by(land.fields.size, id => {
    var farm = Farm { grain: crops[id], distances: [none; mill_count] }
    for mill in 0..mill_count {
      if @best_gate(land, land.fields[id], mill) is some((_, meters)) {
        farm.distances[mill] = u32(meters)
      }
    }

    farm
  })
}

// The way from a field's house to a mill, if there's a road.
pub fn Atlas.find_route(self, land: Valley, id: Size, mill: MillId) -> Route? {
  field = land.fields[id]
  (gate, _) = try @best_gate(land, field, mill)
  Route.new([field.house] + @ways[mill].path_from(gate).map(corner => land.network.corners[corner]))
}

pub fn Atlas.route(self, land: Valley, id: Size, mill: MillId) -> Route {
  @find_route(land, id, mill) else panic("no road leads to that mill")
}

pub type Route { pub readonly points: List<Vec2>, pub readonly length: F32 }

fn Route.new(take points: List<Vec2>) -> Route {
  var length: F32 = 0
  for k in 1..points.size { length += (points[k] - points[k - 1]).length() }
  Route { points, length }
}

// The place that's this far along. Beyond either end, it's that end.
pub fn Route.at(self, distance: F32) -> Vec2 {
  var left = max(distance, 0)
  for k in 1..@points.size {
    stretch = (@points[k] - @points[k - 1]).length()
    if left < stretch { return @points[k - 1].mix(@points[k], left / stretch) }
    left -= stretch
  }

  @points[@points.size - 1]
}
