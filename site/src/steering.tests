import random
import test_tabs { BoundingBox, BrowserTab, css }
import ./layout { Layout }
import ./stage { Stage }
import ./trials { poppy, stroke }
import ./valley { Valley }

// The places near a point where the cursor can stop, on its way from the middle of the valley.
fn stops_near(land: Valley, at: Vec2) -> List<Vec2> {
  (edge, nearest) = (land.size / 2 + forest_reach, (at / stride).map(part => part.round()))
  List.filled_by(
    9,
    k => ((nearest + vec2(F32(k % 3 - 1), F32(k / 3 - 1))) * stride).max(-edge).min(edge),
  )
}

test "the cursor can land in every field, and cut any one road" {
  var rng = random.new(each(1..7))
  land = Valley.new(each(0.5, 1.3, 2.2), edit rng)
  for id, field in land.fields {
    expect stops_near(land, field.house).any(at => land.field_at(at) == id)
  }

  var paved = Layout.empty(land)
  paved.is_road.fill(true)
  for lane in 0..paved.is_road.size {
    (from, to) = land.network.ends_of(lane)
    expect stops_near(land, from.mix(to, 0.5))
      .any(at => not stroke(:shears, land, paved, [at]).is_road[lane])
  }
}

test "a mill can be built with the keyboard alone" with test_tabs {
  set_time_limit(8m)
  tab = Stage.open().tab
  for key in ["tab", "2", "enter"] { tab.press(key) }
  expect tab.texts(css("aside h2")) == ["Sorrel Mill"]
}

// Has the arrow keys take the cursor from one place to another. They go two units at a time.
fn arrow_to(tab: BrowserTab, from: Vec2, to: Vec2) {
  strides = ((to - from) / 2).map(part => part.round())
  for _ in 0..strides.x.abs().to_int_clamped() {
    tab.press(if strides.x > 0 { "right" } else { "left" })
  }

  for _ in 0..strides.y.abs().to_int_clamped() {
    tab.press(if strides.y > 0 { "down" } else { "up" })
  }
}

// All that the page says once the market has settled, and where the mills stand.
fn settled_outcome(tab: BrowserTab) -> (List<Text>, List<BoundingBox>) {
  tab.press("s")
  (tab.texts(css(".label, .tally, aside")), tab.bounding_boxes(css(".label")))
}

test "with each tool, the keyboard's clicks and strokes do what the mouse's do" with test_tabs {
  set_time_limit(8m)
  (by_mouse, by_keys) = (Stage.open(), Stage.open().tab)
  mill = (by_mouse.world.position_of(poppy) / 2).map(part => part.round()) * 2
  trials: List<(Str, List<Vec2>)> = [
    ("1", [vec2(-20, 10)]),
    ("1", [mill]),
    ("1", [mill, mill + vec2(0, 14)]),
    ("2", [vec2(-14, 0)]),
    ("3", [vec2(-20, 10), vec2(10, 10), vec2(10, -10)]),
    ("4", [vec2(-20, 10), vec2(10, 10), vec2(10, -10)]),
  ]

  (tool, points) = trials[each(0..trials.size)]
  untouched = settled_outcome(by_mouse.tab)
  by_mouse.tab.press(tool)
  by_mouse.drag(points)
  wanted = settled_outcome(by_mouse.tab)
  expect wanted != untouched

  for key in ["s", "tab", tool] { by_keys.press(key) }
  arrow_to(by_keys, Vec2.zero(), points[0])
  by_keys.press(if points.size == 1 { "enter" } else { "space" })
  for k in 1..points.size { arrow_to(by_keys, points[k - 1], points[k]) }
  if points.size > 1 { by_keys.press("space") }
  expect settled_outcome(by_keys) == wanted
}

test "the keys zoom in, and the camera follows the cursor as far as the valley goes"
    with test_tabs {
  set_time_limit(8m)
  tab = Stage.open().tab
  before = tab.bounding_box("Mint Mill")
  for key in ["tab", "+", "+"] { tab.press(key) }
  zoomed = tab.bounding_box("Mint Mill")
  expect ((zoomed.x + zoomed.width / 2 - 480) - (before.x + before.width / 2 - 480) * 2.25).abs()
    < 3
  arrow_to(tab, Vec2.zero(), vec2(100, 0))
  expect 480 < tab.bounding_box(css(".cursor")).x < 960
  expect tab.bounding_box("Mint Mill").x < zoomed.x - 500
  for _ in 0..2 { tab.press("-") }
  expect tab.bounding_box("Mint Mill") == before
}

test "a key doesn't act at a cursor that isn't showing, and Tab or the mouse gives up its stroke"
    with test_tabs {
  set_time_limit(8m)
  stage = Stage.open()
  tab = stage.tab
  stage.drag([vec2(-20, 10)])
  for key in ["2", "enter"] { tab.press(key) }
  expect tab.count(css(".cursor")) == 1 and tab.is_disabled("Undo")

  tab.press("space")
  if each(true, false) { tab.press("tab") } else { stage.point_at(vec2(-10, 10)) }
  expect tab.count(css(".cursor")) == 0
  tab.press_in(css("canvas"), "enter")
  expect tab.is_disabled("Undo")
  tab.press("enter")
  expect tab.count(css(".label")) == 7
}
