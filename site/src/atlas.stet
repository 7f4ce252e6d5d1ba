// The shortest way by road from each field to each mill.
import shading { Vec2 }
import ./lanes { Ways, meters_between }
import ./layout { Layout }
import ./tastes { Farm, Grain, MillId, mill_count }
import ./valley { Field, Valley }

part shortest

pub type Atlas { ways: List<Ways> }

pub fn Atlas.new(land: Valley, plan: Layout) -> Atlas {
  require plan.is_road.size == land.network.lanes.size
  claim result.measures(land, plan)
  claim every mill in 0..mill_count {
    if plan.sites[mill] is none { result.ways[mill].costs.all(cost => cost is none) }
  }

  ways = List.filled_by(mill_count, mill => {
    land.network.ways_to(doors(plan, mill), lane => road_meters(land, plan, lane))
  })

  Atlas { ways }
}

// The corner where a mill stands, if it's built.
fn doors(plan: Layout, mill: MillId) -> List<Size> {
  if plan.sites[mill] is some(site) { [site.corner] } else { [] }
}

fn road_meters(land: Valley, plan: Layout, lane: Size) -> Int? {
  if plan.is_road[lane] { land.network.lanes[lane].meters } else { none }
}

pub spec fn Atlas.measures(self, land: Valley, plan: Layout) -> Bool {
  plan.is_road.size == land.network.lanes.size
    and @ways.size == mill_count
    and every mill in 0..mill_count {
      land.network.has_best_ways(
        @ways[mill],
        doors(plan, mill),
        lane => road_meters(land, plan, lane),
      )
    }
}

// The gate that a field's cart leaves by, and the meters from its house to the mill.
fn Atlas.best_gate(self, land: Valley, field: Field, mill: MillId) -> (Size, Int)? {
  claim if result is some((gate, meters)) {
    field.gates.has(gate)
      and @ways[mill].costs[gate]
        == meters - meters_between(field.house, land.network.corners[gate])
  }

  claim every gate in field.gates {
    if @ways[mill].costs[gate] is some(cost) {
      result is some((_, meters))
        and meters <= meters_between(field.house, land.network.corners[gate]) + cost
    }
  }

  trips = field.gates.filter_map(gate => {
    some(
      (gate, meters_between(field.house, land.network.corners[gate]) + try @ways[mill].costs[gate])
    )
  })

  trips.min_by(((_, meters)) => meters)
}

pub fn Atlas.farms(self, land: Valley, crops: [Grain]) -> List<Farm> {
  claim result.size == land.fields.size
  claim every id, farm in result {
    farm.grain == crops[id] and every mill in 0..mill_count {
      match @best_gate(land, land.fields[id], mill) {
        some((_, meters)) => farm.distances[mill] is some(distance) and distance == meters
        none => farm.distances[mill] is none
      }
    }
  }

  List.filled_by(land.fields.size, id => {
    var farm = Farm { grain: crops[id], distances: [none; mill_count] }
    for mill in 0..mill_count {
      if @best_gate(land, land.fields[id], mill) is some((_, meters)) {
        farm.distances[mill] = u32(meters)
      }
    }

    farm
  })
}

// The way from a field's house to a mill, if there's a road.
pub fn Atlas.find_route(self, land: Valley, id: Size, mill: MillId) -> Route? {
  field = land.fields[id]
  (gate, _) = try @best_gate(land, field, mill)
  Route.new([field.house] + @ways[mill].path_from(gate).map(corner => land.network.corners[corner]))
}

pub fn Atlas.route(self, land: Valley, id: Size, mill: MillId) -> Route {
  @find_route(land, id, mill) else panic("no road leads to that mill")
}

pub type Route { pub readonly points: List<Vec2>, pub readonly length: F32 }

fn Route.new(take points: List<Vec2>) -> Route {
  var length: F32 = 0
  for k in 1..points.size { length += (points[k] - points[k - 1]).length() }
  Route { points, length }
}

// The place that's this far along. Beyond either end, it's that end.
pub fn Route.at(self, distance: F32) -> Vec2 {
  var left = max(distance, 0)
  for k in 1..@points.size {
    stretch = (@points[k] - @points[k - 1]).length()
    if left < stretch { return @points[k - 1].mix(@points[k], left / stretch) }
    left -= stretch
  }

  @points[@points.size - 1]
}
