import shading { vec2 }
import test_tabs { TestColor, open_tab }
import ./draw/letters { arc }
import ./stage { Stage, is_cream, is_gray, livery_of }
import ./trials { poppy }

with test_tabs

test "a browser with no GPU is told so" {
  expect open_tab("/").is_visible("This page needs WebGPU.")
}

test "each field takes its mill's color, among houses, a river and a forest" {
  set_time_limit(8m)
  var stage = Stage.open()
  stage.look_once_settled()
  land = stage.world.valley
  stage.expect_territories()
  roof = stage.color_at(land.fields[40].house - vec2(0, 0.35))
  expect roof.r > roof.g + 30 and roof.b < 90
  water = stage.color_at(land.network.corners[land.river[3]])
  expect water.b > water.r + 50

  // Bare ground would be smooth, but trees have light and shade.
  forest = List.filled_by(10, k => stage.color_at(land.size * 0.48 + vec2(F32(k) * 0.5, 0)))
  expect forest.all(color => color.g > color.r and color.g > color.b and color.g < 160)
  expect List.filled_by(9, k => (forest[k].g - forest[k + 1].g).abs()).any(step => step > 10)
}

test "roads, bridges and mills are drawn where they stand" {
  set_time_limit(8m)
  var stage = Stage.open()
  stage.look_once_settled()
  expect is_cream(stage.color_at(stage.middle_of(stage.open_lane(true))))
  expect not is_cream(stage.color_at(stage.middle_of(stage.open_lane(false))))

  (land, plan) = (stage.world.valley, stage.world.layout)
  bridge = land.river.first_where(bend => plan.has_road_at(land, bend)) else panic("no bridge")
  middle = land.network.corners[bridge]
  span = land.network.lanes_at[bridge].first_where(lane => plan.is_road[lane]) else panic("no span")
  downstream = (stage.middle_of(span) - middle).normalize_or_zero().perpendicular()
  parapet = stage.color_at(middle + downstream * 0.72)
  expect is_cream(stage.color_at(middle)) and (parapet.r - parapet.b).abs() < 25 and parapet.r > 130
  for (mill, site) in plan.built() {
    expect livery_of(stage.place_color(mill, site.places / 2)) == Int(mill)

    // A sail may cover any one point of the tower.
    tower = [vec2(-0.7, 1.8), vec2(-0.6, 0.6), vec2(0, 1)]
    expect tower.any(at => is_cream(stage.color_at(stage.world.position_of(mill) + at)))
  }

  // The sails turn.
  above = List.filled_by(8, k => stage.world.position_of(poppy) + vec2(F32(k) * 0.5 - 1.75, -2.4))
  before = above.map(at => is_cream(stage.color_at(at)))
  stage.run(8)
  stage.look()
  expect above.map(at => is_cream(stage.color_at(at))) != before
}

test "an offer travels the road in its mill's color, and fills a place when it arrives" {
  set_time_limit(8m)
  var stage = Stage.open()
  stage.look_when(world => world.time > 3)
  letters = copy stage.world.post.letters
  letter = letters.first_where(it => {
    is_alone = letters.count(other => (other.position() - it.position()).length() < 3) == 1
    is_alone and 0.3 < it.age / it.travel_seconds() < 0.7
  }) else panic("no letter is on its way")

  expect livery_of(stage.color_at(letter.position() - vec2(0, 0.25))) == Int(letter.mill)
  expect is_cream(stage.color_at(letter.position() + vec2(0.6, 0.35)))

  // Its field has no color yet.
  straw = stage.field_color(letter.field) else panic("the field is hidden")
  expect livery_of(straw) is none and not is_gray(straw)

  stage.look_when(world => world.time > 5)
  for (mill, site) in stage.world.layout.built() {
    place = site.places / 2 + 2
    expect (livery_of(stage.place_color(mill, place)) == Int(mill))
      == (place < stage.world.market.held_at(mill))
  }
}

test "a refusal flies home, a thread shows who displaced whom, and the unplaced put up signs" {
  set_time_limit(8m)
  var stage = Stage.open()
  stage.look_when(
    world => world.post.letters.size < 5 and world.traces.slips.any(slip => 0.3 < slip.age)
  )
  slip = stage.world.traces.slips.first_where(it => 0.3 < it.age) else panic("there's no refusal")
  home = stage.world.valley.fields[slip.field].house
  expect livery_of(stage.color_at(arc(stage.world.position_of(slip.mill), home, slip.age / 0.55)))
    == Int(slip.mill)

  stage.look_when(world => world.market.is_settled() and world.traces.threads.all(it => it.age > 1))
  fields = stage.world.valley.fields
  thread = stage.world.traces.threads.last() else panic("there's no thread")
  along = List.filled_by(
    40,
    k => arc(fields[thread.from].house, fields[thread.to].house, 0.5 + F32(k) / 100),
  )

  // Beads are drawn over the clouds' shadows, so they alone are exactly this color.
  expect along.count(at => stage.color_at(at) == TestColor { r: 255, g: 246, b: 223, a: 255 }) > 12

  stage.look_once_settled()
  for id, grower in stage.world.market.growers {
    if grower.standing == :unplaced {
      expect is_cream(stage.color_at(fields[id].house + vec2(0, -2.08)))
    }
  }
}

test "carts of the mills' colors roll, flour fills the places, and windows light up at night" {
  set_time_limit(8m)
  var stage = Stage.open()
  stage.look_when(world => world.haul.delivered_to(poppy) > 22)
  expect stage.carts_in_the_clear().size >= 3
  for cart in stage.carts_in_the_clear() { expect stage.shows_cart(cart) }

  delivered = stage.world.haul.delivered_to(poppy)
  expect is_cream(stage.place_color(poppy, delivered - 1, inset: 0.88))
  expect livery_of(stage.place_color(poppy, delivered, inset: 0.88)) == poppy

  stage.look_when(world => world.darkness == 1)
  house = stage.world.valley.fields[40].house
  expect stage.color_at(house + vec2(0.15, 0.27)).r > 200
  expect stage.color_at(stage.middle_of(stage.open_lane(true))).r < 110
}

test "a field shows its furrows until it's mown" {
  set_time_limit(8m)
  var stage = Stage.open()
  stage.settle()
  stage.look_once_settled()
  ids = List.filled_by(30, id => Size(id))
  id = ids.first_where(it => stage.is_clear_of_mills(stage.world.valley.fields[it].house))
    else panic("all are hidden")
  expect stage.furrow_depth(id) > 0.14
  stage.look_when(world => world.haul.carts.any(cart => cart.field == id and cart.age > 3))
  expect stage.furrow_depth(id) < 0.11
}
