import random
import ./founding

fn founded() -> (Valley, Layout) {
  var rng = random.new(1)
  land = Valley.new(1.8, edit rng)
  (land, founding.found(land, edit rng))
}

fn stroke(tool: Tool, land: Valley, plan: Layout, points: [Vec2]) -> Layout {
  var hand = Hand.new(tool)
  hand.press(land, plan, points[0])
  for point in points[1..] { hand.move(land, plan, point) }
  hand.release(land, plan)
}

fn Layout.road_count(self) -> Int { @is_road.count(is_road => is_road) }

test "a road follows the stroke round a field, and going back takes it up again" {
  (land, _) = founded()
  (bare, outline) = (Layout.empty(land), land.fields[40].outline)
  expect stroke(:road, land, bare, outline).road_count() == 3
  expect stroke(:road, land, bare, outline + [outline[2]]).road_count() == 2
  expect stroke(:road, land, bare, [outline[0]]) == bare
}

test "one quick stroke of the shears down the river cuts every bridge" {
  (land, plan) = founded()
  bank = land.river.map(bend => land.network.corners[bend] + shading.vec2(2.5, 0))
  cut = stroke(:shears, land, plan, bank)
  corners = cut.built().map(((_, site)) => site.corner)
  ways = land.network.ways_to([corners[0]], lane => if cut.is_road[lane] { 1 } else { none })
  expect corners.any(corner => ways.costs[corner] is none)
  expect plan.road_count() - cut.road_count() <= 4
}

test "mills go on dry land, apart from each other and on a road, until the colors run out" {
  (land, first) = founded()
  var plan = copy first
  for k in 0..5 {
    plan = stroke(:mill, land, plan, [land.network.corners[land.river[k * 2]]])
  }

  expect plan.built().size == 9 and plan.unbuilt() is none
  for (mill, site) in plan.built() {
    expect not land.river.has(site.corner) and plan.has_road_at(land, site.corner)
    for (other, far) in plan.built() {
      gap = (land.network.corners[site.corner] - land.network.corners[far.corner]).length()
      expect mill == other or gap > site.radius() + far.radius()
    }
  }
}

test "a mill can be dragged by its edge, and a click leaves it where it is" {
  (land, plan) = founded()
  site = plan.sites[0] else panic("there's a first mill")
  edge = land.network.corners[site.corner] + shading.vec2(4, 0)
  expect stroke(:look, land, plan, [edge]) == plan

  goal = plan.free_corner_near(land, 0, Vec2.zero())
  moved = stroke(:look, land, plan, [edge, land.network.corners[goal] + shading.vec2(4, 0)])
  expect moved.sites[0] == Site { ..site, corner: goal }
}

test "a mill that's moved gets a road, and keeps its distance from another however large they grow" {
  (land, plan) = founded()
  (site, other) = (plan.built()[0].1, plan.built()[1].1)
  from = land.network.corners[site.corner]
  lonely = land.dry_corners().first_where(corner => not plan.has_road_at(land, corner))
    else panic("every corner has a road")
  moved = stroke(:look, land, plan, [from, land.network.corners[lonely]])
  expect moved.built()[0].1.corner == lonely and moved.has_road_at(land, lonely)

  taken = land.network.corners[other.corner]
  beside = stroke(:look, land, plan, [from, taken]).built()[0].1
  widest = Site { ..site, places: layout.most_places }.radius()
  expect widest * 2 < (land.network.corners[beside.corner] - taken).length() < 20
}
