import random
import ./valley { Valley }

const whole = Camera.new(framing.whole(vec2(1000, 640)), vec2(194, 94))

test "at first the valley is centered, and fits between the bars" {
  expect whole.to_window(vec2(0, 0)) == vec2(500, 320)
  expect whole.to_window(vec2(100, 50)) == vec2(1000, 570)
}

test "a zoom keeps what's under the pointer there, and no drag loses the valley" {
  near = Camera { ..whole, zoom: whole.zoom_after(Motion { x: 700, y: 400, scale: 2 }) }
  expect near.to_valley(vec2(700, 400)) == vec2(40, 16) and near.view().size == vec2(100, 64)

  dragged = Camera { ..near, zoom: near.zoom_after(Motion { x: 0, y: 0, dx: 9999, dy: 9999 }) }
  expect dragged.view().top_left == whole.view().top_left
  expect dragged.zoom_after(Motion { x: 300, y: 300, scale: 0.01 }) == whole.zoom
}

test "beside the story, every field of any valley is wholly in sight" {
  var rng = random.new(each(1..60))
  window = each(vec2(1280, 800), vec2(390, 800))
  land = Valley.new(framing.best_aspect(window), edit rng)
  camera = Camera.new(framing.by_story(window), land.size)
  expect land.fields.all(field => field.outline.all(corner => camera.shows(corner)))
}
