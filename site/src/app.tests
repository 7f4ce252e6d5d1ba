import test_tabs { open_tab }
import ./stage { Stage, is_cream, livery_of }

with test_tabs

test "a browser with no GPU is told so" {
  expect open_tab("/").is_visible("This page needs WebGPU.")
}

test "the first picture has fields, houses, a river and a forest" {
  set_time_limit(2m)
  stage = Stage.open()
  stage.look()
  land = stage.world.valley
  stage.expect_territories(stage.world.market)
  roof = stage.color_at(land.fields[40].house - vec2(0, 0.35))
  expect roof.r > roof.g + 30 and roof.b < 90
  water = stage.color_at(land.network.corners[land.river[3]])
  expect water.b > water.r + 50
  forest = stage.color_at(land.size * 0.48)
  expect forest.g > forest.r and forest.g > forest.b and forest.g < 160
}

test "roads, bridges and mills are drawn where they stand" {
  set_time_limit(2m)
  stage = Stage.open()
  stage.look()
  expect is_cream(stage.color_at(stage.middle_of(stage.open_lane(true))))
  expect not is_cream(stage.color_at(stage.middle_of(stage.open_lane(false))))

  (land, plan) = (stage.world.valley, stage.world.layout)
  bridge = land.river.first_where(bend => plan.has_road_at(land, bend)) else panic("no bridge")
  expect is_cream(stage.color_at(land.network.corners[bridge]))
  for (mill, site) in plan.built() {
    expect livery_of(stage.place_color(mill, site.places / 2)) == Int(mill)
    expect is_cream(stage.color_at(stage.position_of(mill) + vec2(-0.6, 1.4)))
  }
}
