import test_tabs { open_tab }
import ./stage { Stage }

with test_tabs

test "a browser with no GPU is told so" {
  expect open_tab("/").is_visible("This page needs WebGPU.")
}

test "the first picture has fields, houses, a river and a forest" {
  set_time_limit(2m)
  stage = Stage.open()
  stage.look()
  land = stage.world.valley
  field = stage.color_at(land.fields[40].house + vec2(-1.4, 0))
  expect field.r > field.b > 110
  roof = stage.color_at(land.fields[40].house - vec2(0, 0.35))
  expect roof.r > roof.g + 30 and roof.b < 90
  water = stage.color_at(land.network.corners[land.river[land.river.size / 2]])
  expect water.b > water.r + 50
  forest = stage.color_at(land.size * 0.48)
  expect forest.g > forest.r and forest.g > forest.b and forest.g < 160
}
