// The proof that the atlas's distances and routes are the shortest that the roads allow.
part of atlas

// No trip by road is shorter than the distance that the market is given, and no mill that a road
// leads to is missed.
pub proof fn no_trip_is_shorter(
  land: Valley,
  plan: Layout,
  crops: [Grain],
  id: Size,
  mill: MillId,
  path: [Size],
  meters: Int,
) {
  require plan.is_road.size == land.network.lanes.size
  require id < land.fields.size, is_trip(land, plan, land.fields[id], path, mill, meters)
  claim if Atlas.new(land, plan) returns map {
    if map.farms(land, crops) returns farms {
      farms[id].distances[mill] is some(distance) and distance <= meters
    }
  }

  if Atlas.new(land, plan) returns map {
    to_gate = meters_between(land.fields[id].house, land.network.corners[path[0]])
    no_drive_is_shorter(map, land, plan, path, mill, meters - to_gate)
  }
}

// Where the market is given a distance, the route is a trip by road that's no longer than that.
pub proof fn the_route_is_that_short(
  land: Valley,
  plan: Layout,
  crops: [Grain],
  id: Size,
  mill: MillId,
) {
  require plan.is_road.size == land.network.lanes.size
  require id < land.fields.size
  claim if Atlas.new(land, plan) returns map {
    if map.farms(land, crops) returns farms {
      if farms[id].distances[mill] is some(distance) {
        if map.find_route(land, id, mill) returns found {
          found is some(route) and any path: List<Size> {
            route.follows(land, land.fields[id], path)
              and is_trip(land, plan, land.fields[id], path, mill, distance)
          }
        }
      }
    }
  }

  if Atlas.new(land, plan) returns map {
    if map.best_gate(land, land.fields[id], mill) returns some((gate, meters)) {
      if map.ways[mill].path_from(gate) returns path {
        to_gate = meters_between(land.fields[id].house, land.network.corners[gate])
        way_can_be_driven(map, land, plan, path, mill, meters - to_gate)

        // This is the path that the claim asks for.
        prove is_trip(land, plan, land.fields[id], path, mill, meters)
      }
    }
  }
}

// A trip goes from a field's house to one of its gates, and on from there by road.
spec fn is_trip(
  land: Valley,
  plan: Layout,
  field: Field,
  path: [Size],
  mill: MillId,
  meters: Int,
) -> Bool {
  gate = path.first() else return false
  corner = land.network.corners.get(gate) else return false
  field.gates.has(gate)
    and can_drive(land, plan, path, mill, meters - meters_between(field.house, corner))
}

spec fn Route.follows(self, land: Valley, field: Field, path: [Size]) -> Bool {
  @points.size == path.size + 1 and identical(@points[0], field.house) and every k, corner in path {
    corner < land.network.corners.size and identical(@points[k + 1], land.network.corners[corner])
  }
}

spec fn joins(land: Valley, lane: Int, this: Size, that: Size) -> Bool {
  ends = (land.network.lanes[lane].from, land.network.lanes[lane].to)
  ends == (this, that) or ends == (that, this)
}

// Whether roads lead through these corners to a mill, in no more than this many meters.
spec fn can_drive(land: Valley, plan: Layout, path: [Size], mill: MillId, meters: Int) -> Bool {
  here = path.first() else return false
  next =
    path.get(1) else return plan.sites[mill] is some(site) and site.corner == here and meters >= 0
  any id, lane in land.network.lanes {
    plan.is_road.get(id) == true
      and joins(land, id, here, next)
      and can_drive(land, plan, path[1..], mill, meters - lane.meters)
  }
}

proof fn no_drive_is_shorter(
  map: Atlas,
  land: Valley,
  plan: Layout,
  path: [Size],
  mill: MillId,
  meters: Int,
) {
  require map.measures(land, plan), can_drive(land, plan, path, mill, meters)
  claim path[0] < land.network.corners.size
    and lanes.is_at_most(map.ways[mill].costs[path[0]], meters)

  if path.size > 1 {
    prove every id, lane in land.network.lanes {
      if can_drive(land, plan, path[1..], mill, meters - lane.meters) {
        path[1] < land.network.corners.size
          and lanes.is_at_most(map.ways[mill].costs[path[1]], meters - lane.meters)
      }
    } by {
      no_drive_is_shorter(map, land, plan, path[1..], mill, meters - lane.meters)
    }
  }
}

proof fn way_can_be_driven(
  map: Atlas,
  land: Valley,
  plan: Layout,
  path: [Size],
  mill: MillId,
  meters: Int,
) {
  require map.measures(land, plan), path.size > 0, map.ways[mill].is_path(path)
  require lanes.is_at_most(map.ways[mill].costs[path[0]], meters)
  claim can_drive(land, plan, path, mill, meters)

  if path.size > 1 {
    prove every id, lane in land.network.lanes {
      if lanes.is_at_most(map.ways[mill].costs[path[1]], meters - lane.meters) {
        can_drive(land, plan, path[1..], mill, meters - lane.meters)
      }
    } by {
      way_can_be_driven(map, land, plan, path[1..], mill, meters - lane.meters)
    }
  }
}
