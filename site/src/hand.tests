import random
import ./draw/ink { distance_to_line }
import ./founding
import ./trials { cornflower, poppy, stroke }

fn founded() -> (Valley, Layout) {
  var rng = random.new(1)
  land = Valley.new(1.8, edit rng)
  (land, founding.found(land, edit rng))
}

fn Layout.road_count(self) -> Int { @is_road.count(is_road => is_road) }

test "a road follows the stroke round a field, and going back takes it up again" {
  (land, _) = founded()
  (bare, outline) = (Layout.empty(land), land.fields[40].outline)
  expect stroke(:road, land, bare, outline).road_count() == 3
  expect stroke(:road, land, bare, outline + [outline[2]]).road_count() == 2
  expect stroke(:road, land, bare, [outline[0]]) == bare
}

test "one quick stroke of the shears down the river cuts every bridge" {
  (land, plan) = founded()
  bank = land.river.map(bend => land.network.corners[bend] + shading.vec2(2.5, 0))
  cut = stroke(:shears, land, plan, bank)
  corners = cut.built().map(((_, site)) => site.corner)
  ways = land.network.ways_to([corners[0]], lane => if cut.is_road[lane] { 1 } else { none })
  expect corners.any(corner => ways.costs[corner] is none)
  expect plan.road_count() - cut.road_count() <= 4
}

test "mills go on dry land, apart from each other and on a road, until the colors run out" {
  (land, first) = founded()
  var plan = copy first
  for k in 0..5 {
    plan = stroke(:mill, land, plan, [land.network.corners[land.river[k * 2]]])
  }

  expect plan.built().size == 9 and plan.unbuilt() is none
  for (mill, site) in plan.built() {
    expect not land.river.has(site.corner) and plan.has_road_at(land, site.corner)
    for (other, far) in plan.built() {
      gap = (land.network.corners[site.corner] - land.network.corners[far.corner]).length()
      expect mill == other or gap > site.radius() + far.radius()
    }
  }
}

test "a mill can be dragged by its edge, and a click leaves it where it is" {
  (land, plan) = founded()
  site = plan.sites[poppy] else panic("it's built")
  edge = land.network.corners[site.corner] + shading.vec2(4, 0)
  expect stroke(:look, land, plan, [edge]) == plan

  goal = plan.free_corner_near(land, poppy, Vec2.zero())
  moved = stroke(:look, land, plan, [edge, land.network.corners[goal] + shading.vec2(4, 0)])
  expect moved.sites[poppy] == Site { ..site, corner: goal }
}

test "a mill that's moved gets a road, and keeps its distance from another however large they grow" {
  (land, plan) = founded()
  (site, other) = (plan.built()[poppy].1, plan.built()[cornflower].1)
  from = land.network.corners[site.corner]
  lonely = land.dry_corners().first_where(corner => not plan.has_road_at(land, corner))
    else panic("every corner has a road")
  moved = stroke(:look, land, plan, [from, land.network.corners[lonely]])
  expect moved.built()[poppy].1.corner == lonely and moved.has_road_at(land, lonely)

  taken = land.network.corners[other.corner]
  beside = stroke(:look, land, plan, [from, taken]).built()[poppy].1
  widest = Site { ..site, places: layout.most_places }.radius()
  expect widest * 2 < (land.network.corners[beside.corner] - taken).length() < 20
}

// Any valley, with roads along any share of its lanes.
fn paved_at_random(edit rng: random.Rng) -> (Valley, Layout) {
  land = Valley.new(0.5 + F32(rng.float()) * 1.7, edit rng)
  share = 0.2 + rng.float() * 0.8
  var plan = Layout.empty(land)
  for edit is_road in plan.is_road { is_road = rng.chance(share) }
  (land, plan)
}

// A line from one bank to the other crosses the river an odd number of times.
fn are_on_opposite_banks(land: Valley, a: Vec2, b: Vec2) -> Bool {
  course = land.river.map(bend => land.network.corners[bend].to_f64())
  (from, to) = (a.to_f64(), b.to_f64())
  var is_across = false
  for k in 1..course.size {
    (up, down) = (course[k - 1], course[k])
    if ((to - from).cross(up - from) > 0) != ((to - from).cross(down - from) > 0)
        and ((down - up).cross(from - up) > 0) != ((down - up).cross(to - up) > 0) {
      is_across = not is_across
    }
  }

  is_across
}

// The roads that meet at a corner, and where each leads.
fn roads_from(land: Valley, plan: Layout, corner: Size) -> List<(Size, Vec2)> {
  land.network.lanes_at[corner].filter(lane => plan.is_road[lane]).map(lane => {
    (from, to) = land.network.ends_of(lane)
    (lane, if from == land.network.corners[corner] { to } else { from })
  })
}

fn can_cross_at(land: Valley, plan: Layout, bend: Size) -> Bool {
  ends = roads_from(land, plan, bend).map(((_, end)) => end)
  ends.any(end => are_on_opposite_banks(land, ends[0], end))
}

fn Layout.without(self, lanes: [Size]) -> Layout {
  var rest = copy self
  for lane in lanes { rest.is_road[lane] = false }
  rest
}

test "a click or a stroke on any bridge, anywhere over the water, cuts all of it and no more" (
  seed: u32,
) {
  set_time_limit(4m)
  var rng = random.new(seed)
  (land, plan) = paved_at_random(edit rng)
  for k, bend in land.river {
    if not can_cross_at(land, plan, bend) { continue }
    (middle, roads) = (land.network.corners[bend], roads_from(land, plan, bend))
    gone = plan.without(roads.map(((lane, _)) => lane))
    for (_, end) in roads {
      for out in [0, rng.float() * 1.5, 1.5] {
        at = middle + (end - middle).normalize_or_zero() * F32(out)
        expect stroke(:shears, land, plan, [at]) == gone
      }
    }

    (up, down) = (land.network.corners[land.river[k - 1]], land.network.corners[land.river[k + 1]])
    expect stroke(:shears, land, plan, [middle.mix(up, 0.4), middle, middle.mix(down, 0.4)]) == gone
  }
}

test "on dry land, a click anywhere on a road cuts it, except at a fork" (seed: u32) {
  set_time_limit(4m)
  var rng = random.new(seed)
  (land, plan) = paved_at_random(edit rng)
  for corner in rng.sample(land.network.junctions(), 20) {
    (at, roads) = (land.network.corners[corner], roads_from(land, plan, corner))
    (is_dry, is_fork) = (not land.river.has(corner), roads.size >= 3)
    if is_dry and not roads.is_empty() {
      made = stroke(:shears, land, plan, [at])
      expect if is_fork {
        made == plan
      } else {
        roads.any(((lane, _)) => made == plan.without([lane]))
      }
    }

    for (lane, end) in roads {
      nearest: F32 = if not is_dry { 2.2 } else if is_fork { 1.7 } else { 0.05 }
      start = at + (end - at).normalize_or_zero() * nearest
      for click in [start, start.mix(at.mix(end, 0.5), F32(rng.float()))] {
        expect stroke(:shears, land, plan, [click]) == plan.without([lane])
      }
    }
  }
}

fn expect_open_water_but_for_bridges(seed: u32) {
  var rng = random.new(seed)
  (land, plan) = paved_at_random(edit rng)
  stretches = roadway.stretches(land, plan)
  for bend in land.river {
    middle = land.network.corners[bend]
    near = stretches.filter(it => distance_to_line(middle, it.from, it.to) < 1.2)
    expect near.is_empty() == not can_cross_at(land, plan, bend)
    expect near.all(it => it.bridge == bend)
  }
}

test "a road lies over the middle of the river only where it can be crossed" (seed: u32) {
  set_time_limit(4m)
  expect_open_water_but_for_bridges(seed)
}

test "two roads that meet on the outside of a sharp bend keep to their bank" {
  expect_open_water_but_for_bridges(2223607012)
}
