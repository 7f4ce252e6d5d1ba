import shading { direction }
import test_tabs { BoundingBox, BrowserTab, css }
import ./stage { Stage }
import ./trials { marigold, poppy }

with test_tabs

// The middle of a lane. A browser gives a touch that's near a label to that label.
fn far_from_labels(stage: Stage, is_road: Bool) -> Vec2 {
  plan = stage.world.layout
  stage.lanes(is_road)
      .map(lane => stage.middle_of(lane))
      .first_where(
        at => at.y.abs() < 20
          and plan.built().all(((mill, _)) => (stage.world.position_of(mill) - at).length() > 24)
      )
    else panic("there's no such lane")
}

test "two fingers zoom in without cutting the road under them, and the labels follow" {
  set_time_limit(8m)
  var stage = Stage.open()
  (tab, canvas) = (stage.tab, css("canvas"))
  before = tab.bounding_box("Mint Mill")
  road = stage.pixel_of(stage.middle_of(stage.open_lane(true)))
  (x, y) = (F64(road.x), F64(road.y))
  tab.click("Cut roads")
  tab.finger_down(canvas, x, y, finger: 1)
  tab.finger_down(canvas, x + 50, y, finger: 2)
  tab.finger_move(canvas, x + 150, y, finger: 2)
  tab.finger_up(finger: 2)
  tab.finger_up(finger: 1)
  expect tab.is_disabled("Undo")
  after = tab.bounding_box("Mint Mill")
  expect ((after.x + after.width / 2 - x) - (before.x + before.width / 2 - x) * 3).abs() < 3

  for _ in 0..8 { tab.scroll_by(canvas, 0, 400) }
  expect tab.bounding_box("Mint Mill") == before
}

// Puts two fingers down in turn, slides each to the second of its points, and lifts them.
fn pinch(tab: BrowserTab, first: (Vec2, Vec2), second: (Vec2, Vec2)) {
  (whole, strokes) = (css("main"), [first, second])
  for k, (from, _) in strokes {
    tab.finger_down(whole, F64(from.x), F64(from.y), finger: k + 1)
  }

  for k, (_, to) in strokes { tab.finger_move(whole, F64(to.x), F64(to.y), finger: k + 1) }
  for k in 0..2 { tab.finger_up(finger: k + 1) }
}

fn zoom_out(tab: BrowserTab) {
  for _ in 0..3 { tab.scroll_by(css("canvas"), 0, 400) }
}

fn center_of(box: BoundingBox) -> Vec2 {
  vec2(F32(box.x + box.width / 2), F32(box.y + box.height / 2))
}

// How far apart two mills' labels are, which grows with the zoom.
fn spread(tab: BrowserTab) -> F32 {
  (
    center_of(tab.bounding_box("Poppy Mill")).x - center_of(tab.bounding_box("Cornflower Mill")).x
  ).abs()
}

test "a pinch on a mill and a label zooms in, and leaves the night as it was" {
  set_time_limit(8m)
  var stage = Stage.open(width: 390, height: 800, is_touch: true)
  tab = stage.tab
  stage.settle()
  stage.run_until(world => world.season is :night(_))
  tab.click("Pause")
  on_mill = (vec2(112, 431), vec2(62, 417))
  on_label = (vec2(289, 482), vec2(339, 496))
  before = spread(tab)
  for tool in ["1", "2", "3", "4"] {
    for (first, second) in [(on_mill, on_label), (on_label, on_mill)] {
      tab.press(tool)
      pinch(tab, first, second)
      expect tab.is_disabled("Undo") and tab.count(css("aside")) == 0
      expect spread(tab) > before * 1.5 and stage.headline().starts_with("The harvest is in.")
      zoom_out(tab)
    }
  }

  tab.press("1")
  tab.tap("Cornflower Mill")
  expect tab.texts(css("aside h2")) == ["Cornflower Mill"]
  expect tab.texts(css("h1 small")) == ["Year 1"]
}

test "with any tool, wherever two fingers land, they change nothing, and on the map they zoom" {
  set_time_limit(16m)
  stage = Stage.open(is_touch: true)
  tab = stage.tab
  tab.click("Pause")
  tab.press(each("1", "2", "3", "4"))
  (labels, before) = (tab.bounding_boxes(css(".label")), spread(tab))
  on_map = [
    stage.pixel_of(far_from_labels(stage, true)),
    stage.pixel_of(stage.world.position_of(marigold)),
    center_of(labels[0]),
    center_of(labels[1]),
  ]

  spots = on_map[..] + [center_of(tab.bounding_box(css(".tally"))) + vec2(-90, 20)]
  for first in spots {
    for second in spots {
      if first == second { continue }
      outward = (second - first) / 8
      pinch(tab, (first, first - outward), (second, second + outward))
      expect (first, second, tab.is_disabled("Undo"), tab.count(css("aside")))
        == (first, second, true, 0)
      if on_map.has(first) and on_map.has(second) { expect (spread(tab) - before * 1.25).abs() < 2 }
      zoom_out(tab)
      expect tab.bounding_boxes(css(".label")) == labels
    }
  }
}

test "a second finger on a card gives up the drag of a mill, and doesn't zoom" {
  set_time_limit(8m)
  var stage = Stage.open(width: 1280, height: 800, is_touch: true)
  tab = stage.tab
  stage.settle()
  tab.click("Pause")
  tab.tap("Mint Mill")
  labels = tab.bounding_boxes(css(".label"))
  tab.finger_down(css("canvas"), 1078, 403, finger: 1)
  tab.finger_move(css("canvas"), 1000, 403, finger: 1)
  tab.finger_down(css("aside h2"), 60, 10, finger: 2)
  for finger in each([1, 2], [2, 1]) { tab.finger_up(finger: finger) }
  expect tab.bounding_boxes(css(".label")) == labels
  expect tab.texts(css("aside h2")) == ["Mint Mill"] and tab.is_disabled("Undo")
}

test "on a label, a press that slips opens its card, and a drag does nothing, by mouse or finger" {
  set_time_limit(8m)
  tab = Stage.open(is_touch: true).tab
  (whole, is_finger) = (css("main"), each(false, true))
  tab.scroll_by(css("canvas"), 0, -100)
  labels = tab.bounding_boxes(css(".label"))
  (x, y) = (labels[2].x + 10, labels[2].y + 9)
  for (slip, cards) in [(200.0, 0), (12.0, 1)] {
    if is_finger {
      tab.finger_down(whole, x, y)
      tab.finger_move(whole, x + slip, y)
      tab.finger_up()
    } else {
      tab.point_at(whole, x, y)
      tab.pointer_down()
      tab.point_at(whole, x + slip, y)
      tab.pointer_up()
    }

    expect tab.count(css("aside")) == cards and tab.is_disabled("Undo")
    expect tab.bounding_boxes(css(".label")) == labels
  }
}

test "on a phone, a tap that slips a little opens a mill's card and leaves the mill where it is" {
  set_time_limit(8m)
  var stage = Stage.open()
  stage.resize(740, 340)
  stage.tap(stage.world.position_of(poppy), vec2(0, -9))
  expect stage.tab.texts(css("aside h2")) == ["Poppy Mill"]
  expect stage.tab.is_disabled("Undo")
}

// What a tap leaves on the page. It's then undone, and the tool is put down.
fn outcome_of_tap(stage: Stage, tool: Str, at: Vec2, slip: Vec2) -> (Text, List<BoundingBox>) {
  stage.tab.press(tool)
  stage.tap(at, slip)
  outcome = (
    "{stage.tab.texts(css("aside")).join("")} {stage.tab.is_disabled("Undo")}",
    stage.tab.bounding_boxes(css(".label")),
  )

  stage.tab.press("ctrl+z")
  stage.tab.press("escape")
  outcome
}

test "with any tool, a tap that slips does what a still one would" {
  set_time_limit(8m)
  var stage = Stage.open()
  stage.tab.click("Pause")
  stage.resize(740, 340)
  tool = each("1", "2", "3", "4")
  for at in [
    stage.world.position_of(poppy),
    far_from_labels(stage, true),
    far_from_labels(stage, false),
  ] {
    still = outcome_of_tap(stage, tool, at, Vec2.zero())
    for k in 0..4 {
      slip = direction(F32(k) * 1.57) * 9
      expect outcome_of_tap(stage, tool, at, slip) == still
    }
  }
}

// Builds a mill with a tap at this point of the window.
fn tap_a_mill_at(tab: BrowserTab, x: F64, y: F64) {
  tab.press("2")
  tab.finger_down(css("canvas"), x, y)
  tab.finger_up()
}

test "on a phone, a mill that's built low on the screen is still there afterward" {
  set_time_limit(8m)
  var stage = Stage.open()
  stage.resize(360, 740)
  tap_a_mill_at(stage.tab, 45, 650)
  expect stage.tab.count(css(".label")) == 7
}

test "a tap on the valley works no control of the card that it opens, wherever that lies" {
  set_time_limit(8m)
  var stage = Stage.open()
  stage.resize(360, 740)
  tab = stage.tab
  tab.click("Poppy Mill")
  controls = tab.bounding_boxes(css("aside :is(button, input)"))
  for control in controls {
    tap_a_mill_at(tab, control.x + control.width / 2, control.y + control.height / 2)
    expect tab.texts(css("aside h2")) == ["Sorrel Mill"]
    tab.press("ctrl+z")
    expect tab.is_disabled("Undo")
  }
}

test "a stroke that begins on a mill's label works on the valley under it" {
  set_time_limit(8m)
  stage = Stage.open(width: 1280, height: 800)
  stage.tab.click(each("Draw roads", "Cut roads"))
  label = stage.tab.bounding_box("Heather Mill")
  start = stage.place_of(vec2(F32(label.x + 5), F32(label.y + label.height / 2)))
  stage.drag([start, start + vec2(16, 0)])
  expect not stage.tab.is_disabled("Undo") and stage.tab.count(css("aside")) == 0
}
