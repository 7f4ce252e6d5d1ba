import random
import shading { vec2 }
import ./founding

fn founded(seed: Int, aspect: F32 = 1.8) -> (Valley, Layout) {
  var rng = random.new(seed)
  land = Valley.new(aspect, edit rng)
  (land, founding.found(land, edit rng))
}

fn farms_of(land: Valley, plan: Layout) -> List<Farm> {
  Atlas.new(land, plan).farms(land, List.filled(land.fields.size, Grain.wheat))
}

test "in a new valley every field has a road to every mill, and places are a little short" {
  (land, plan) = founded(each(0..6), each(0.5, 1.8))
  for farm in farms_of(land, plan) {
    for mill in 0..mill_count { expect farm.reaches(mill) == (mill < 6) }
  }

  expect plan.mills().sum(mill => mill.places) == land.fields.size - 2
}

// This shortens every way that it can, over and over, until none can be shortened.
fn slow_distances(land: Valley, plan: Layout, goal: Size) -> List<Int?> {
  var meters: List<Int?> = List.filled(land.network.corners.size, none)
  meters[goal] = 0
  loop {
    before = copy meters
    for id, lane in land.network.lanes {
      if not plan.is_road[id] { continue }
      for (from, to) in [(lane.from, lane.to), (lane.to, lane.from)] {
        through = (meters[from] else continue) + lane.meters
        meters[to] = min(through, meters[to] else through)
      }
    }

    if meters == before { return meters }
  }
}

test "distances and routes are the shortest that the roads allow, however they're cut" {
  seed = each(0..6)
  (land, whole) = founded(seed)
  var plan = copy whole, rng = random.new(seed)
  for edit is_road in plan.is_road {
    if rng.chance(0.15) { is_road = not is_road }
  }

  (map, farms) = (Atlas.new(land, plan), farms_of(land, plan))
  for (mill, site) in plan.built() {
    meters = slow_distances(land, plan, site.corner)
    for id, field in land.fields {
      trips = field.gates.filter_map(
        gate => some(meters_between(field.house, land.network.corners[gate]) + try meters[gate])
      )
      expect farms[id].distances[mill].map(it => Int(it)) == trips.min()
      route = map.route(land, id, if trips.is_empty() { continue } else { mill })
      expect (route.length * 25 - F32(trips.min() else 0)).abs() <= F32(route.points.size) / 2
      expect route.at(0) == field.house and route.at(9999) == land.network.corners[site.corner]
    }
  }
}

// The picture tests ask `at` where a cart or a letter is, so they couldn't see it go wrong.
test "a place along a route is on the right stretch of it, and the right way along that" {
  route = Route.new([vec2(0, 0), vec2(3, 4), vec2(3, 12), vec2(-1, 12)])
  expect route.length == 17
  expect [-1, 0, 1.25, 5, 7, 11, 13, 14, 17, 99].map(distance => route.at(F32(distance))) == [
    vec2(0, 0), vec2(0, 0), vec2(0.75, 1), vec2(3, 4), vec2(3, 6), vec2(3, 10), vec2(3, 12),
    vec2(2, 12), vec2(-1, 12), vec2(-1, 12),
  ]
}
