import shading { direction }
import test_tabs { BoundingBox, BrowserTab, css }
import ./layout { Site }
import ./liveries
import ./stage { Stage, is_cream, is_water, livery_of }

with test_tabs

test "a road is sketched, laid, cut and brought back" {
  set_time_limit(8m)
  var stage = Stage.open()
  stage.settle()
  stage.tab.click("Pause")
  lane = stage.open_lane(false)
  (from, to) = stage.world.valley.network.ends_of(lane)
  middle = stage.middle_of(lane)
  stage.tab.click("Draw roads")
  stage.point_at(from)
  stage.tab.pointer_down()
  stage.point_at(to)
  stage.look()
  expect stage.color_at(middle).b == 255 and stage.tab.is_disabled("Undo")
  stage.tab.pointer_up()
  stage.look()
  expect is_cream(stage.color_at(middle))

  stage.tab.press("4")
  stage.point_at(middle)
  stage.look()
  expect stage.color_at(middle).r == 255 and stage.color_at(middle).g < 60
  stage.drag([middle])
  stage.look()
  expect stage.color_at(middle).r < 100

  stage.tab.click("Undo")
  stage.look()
  expect is_cream(stage.color_at(middle))
}

test "a new mill calls growers to it, and takes a territory of its own" {
  set_time_limit(8m)
  var stage = Stage.open()
  stage.settle()
  land = copy stage.world.valley
  corner = stage.world.layout.free_corner_near(land, 6, vec2(-15, 0))
  stage.tab.click("Build a mill")
  stage.point_at(land.network.corners[corner])
  stage.look()
  expect livery_of(stage.color_at(land.network.corners[corner] + vec2(0.5, 3.4))) == 6

  stage.drag([land.network.corners[corner]])
  stage.mirror((edit plan) => {
    plan.sites[6] = Site { corner, places: 20, favorite: :wheat }
    plan.connect(land, corner)
  })

  expect stage.headline() == "Mills with room are calling growers from their waiting lists."
  stage.look_when(
    world => world.post.letters.any(
      it => it.mill == 6 and (it.position() - world.position_of(6)).length() > 9
    )
  )
  call = stage.world.post.letters.last_where(
    it => it.mill == 6 and (it.position() - land.network.corners[corner]).length() > 9
  )
  expect livery_of(stage.color_at((call else panic("no call")).position() + vec2(0, 0.85))) == 6

  stage.look_once_settled()
  stage.expect_territories()
  expect stage.world.market.held_at(6) == 7
    and stage.tab.texts(css(".label")).last() == "Sorrel 7/20"
  expect stage.tally()[0] == "{stage.world.moved_count() else 0} moved"
  expect stage.tally()[3] == "0 unplaced"
}

test "two fingers zoom in without cutting the road under them, and the labels follow" {
  set_time_limit(8m)
  var stage = Stage.open()
  (tab, canvas) = (stage.tab, css("canvas"))
  before = tab.bounding_box("Mint Mill")
  road = stage.pixel_of(stage.middle_of(stage.open_lane(true)))
  (x, y) = (F64(road.x), F64(road.y))
  tab.click("Cut roads")
  tab.finger_down(canvas, x, y, finger: 1)
  tab.finger_down(canvas, x + 50, y, finger: 2)
  tab.finger_move(canvas, x + 150, y, finger: 2)
  tab.finger_up(finger: 2)
  tab.finger_up(finger: 1)
  expect tab.is_disabled("Undo")
  after = tab.bounding_box("Mint Mill")
  expect ((after.x + after.width / 2 - x) - (before.x + before.width / 2 - x) * 3).abs() < 3

  for _ in 0..8 { tab.scroll_by(canvas, 0, 400) }
  expect tab.bounding_box("Mint Mill") == before
}

// Puts two fingers down in turn, slides each to the second of its points, and lifts them.
fn pinch(tab: BrowserTab, first: (Vec2, Vec2), second: (Vec2, Vec2)) {
  (whole, strokes) = (css("main"), [first, second])
  for k, (from, _) in strokes {
    tab.finger_down(whole, F64(from.x), F64(from.y), finger: k + 1)
  }

  for k, (_, to) in strokes { tab.finger_move(whole, F64(to.x), F64(to.y), finger: k + 1) }
  for k in 0..2 { tab.finger_up(finger: k + 1) }
}

fn zoom_out(tab: BrowserTab) {
  for _ in 0..3 { tab.scroll_by(css("canvas"), 0, 400) }
}

fn center_of(box: BoundingBox) -> Vec2 {
  vec2(F32(box.x + box.width / 2), F32(box.y + box.height / 2))
}

// How far apart two mills' labels are, which grows with the zoom.
fn spread(tab: BrowserTab) -> F32 {
  (
    center_of(tab.bounding_box("Poppy Mill")).x - center_of(tab.bounding_box("Cornflower Mill")).x
  ).abs()
}

test "a pinch on a mill and a label zooms in, and leaves the night as it was" {
  set_time_limit(8m)
  var stage = Stage.open(width: 390, height: 800, is_touch: true)
  tab = stage.tab
  stage.settle()
  stage.run_until(world => world.season is :night(_))
  tab.click("Pause")
  on_mill = (vec2(112, 431), vec2(62, 417))
  on_label = (vec2(289, 482), vec2(339, 496))
  before = spread(tab)
  for tool in ["1", "2", "3", "4"] {
    for (first, second) in [(on_mill, on_label), (on_label, on_mill)] {
      tab.press(tool)
      pinch(tab, first, second)
      expect tab.is_disabled("Undo") and tab.count(css("aside")) == 0
      expect spread(tab) > before * 1.5 and stage.headline().starts_with("The harvest is in.")
      zoom_out(tab)
    }
  }

  tab.press("1")
  tab.tap("Cornflower Mill")
  expect tab.texts(css("aside h2")) == ["Cornflower Mill"]
  expect tab.texts(css("h1 small")) == ["Year 1"]
}

test "with any tool, wherever two fingers land, they change nothing, and on the map they zoom" {
  set_time_limit(16m)
  stage = Stage.open(is_touch: true)
  tab = stage.tab
  tab.click("Pause")
  tab.press(each("1", "2", "3", "4"))
  (labels, before) = (tab.bounding_boxes(css(".label")), spread(tab))
  on_map = [
    stage.pixel_of(far_from_labels(stage, true)),
    stage.pixel_of(stage.world.position_of(2)),
    center_of(labels[0]),
    center_of(labels[1]),
  ]

  spots = on_map[..] + [center_of(tab.bounding_box(css(".tally"))) + vec2(-90, 20)]
  for first in spots {
    for second in spots {
      if first == second { continue }
      outward = (second - first) / 8
      pinch(tab, (first, first - outward), (second, second + outward))
      expect (first, second, tab.is_disabled("Undo"), tab.count(css("aside")))
        == (first, second, true, 0)
      if on_map.has(first) and on_map.has(second) { expect (spread(tab) - before * 1.25).abs() < 2 }
      zoom_out(tab)
      expect tab.bounding_boxes(css(".label")) == labels
    }
  }
}

test "on a label, a press that slips opens its card, and a drag does nothing, by mouse or finger" {
  set_time_limit(8m)
  tab = Stage.open(is_touch: true).tab
  (whole, is_finger) = (css("main"), each(false, true))
  tab.scroll_by(css("canvas"), 0, -100)
  labels = tab.bounding_boxes(css(".label"))
  (x, y) = (labels[2].x + 10, labels[2].y + 9)
  for (slip, cards) in [(200.0, 0), (12.0, 1)] {
    if is_finger {
      tab.finger_down(whole, x, y)
      tab.finger_move(whole, x + slip, y)
      tab.finger_up()
    } else {
      tab.point_at(whole, x, y)
      tab.pointer_down()
      tab.point_at(whole, x + slip, y)
      tab.pointer_up()
    }

    expect tab.count(css("aside")) == cards and tab.is_disabled("Undo")
    expect tab.bounding_boxes(css(".label")) == labels
  }
}

test "a change that's made during a pause still shows who is unplaced" {
  set_time_limit(8m)
  var stage = Stage.open()
  stage.settle()
  stage.run(5)
  stage.tab.click("Pause")
  for (mill, _) in stage.world.layout.built() {
    stage.tab.click("{liveries.of(mill).title} Mill")
    stage.tab.click("Pull it down")
  }

  stage.mirror((edit plan) => plan.sites.fill(none))
  stage.run(5)
  stage.look()
  expect stage.tally()[3] == "{stage.world.crops.size} unplaced"
  stage.expect_territories()
}

test "on a phone, a tap that slips a little opens a mill's card and leaves the mill where it is" {
  set_time_limit(8m)
  var stage = Stage.open()
  stage.resize(740, 340)
  stage.tap(stage.world.position_of(0), vec2(0, -9))
  expect stage.tab.texts(css("aside h2")) == ["Poppy Mill"]
  expect stage.tab.is_disabled("Undo")
}

// What a tap leaves on the page. It's then undone, and the tool is put down.
fn outcome_of_tap(stage: Stage, tool: Str, at: Vec2, slip: Vec2) -> (Text, List<BoundingBox>) {
  stage.tab.press(tool)
  stage.tap(at, slip)
  outcome = (
    "{stage.tab.texts(css("aside")).join("")} {stage.tab.is_disabled("Undo")}",
    stage.tab.bounding_boxes(css(".label")),
  )

  stage.tab.press("ctrl+z")
  stage.tab.press("escape")
  outcome
}

// The middle of a lane. A browser gives a touch that's near a label to that label.
fn far_from_labels(stage: Stage, is_road: Bool) -> Vec2 {
  plan = stage.world.layout
  List
      .filled_by(plan.is_road.size, lane => Size(lane))
      .filter(lane => plan.is_road[lane] == is_road)
      .map(lane => stage.middle_of(lane))
      .first_where(
        at => at.y.abs() < 20
          and plan.built().all(((mill, _)) => (stage.world.position_of(mill) - at).length() > 24)
      )
    else panic("there's no such lane")
}

test "with any tool, a tap that slips does what a still one would" {
  set_time_limit(8m)
  var stage = Stage.open()
  stage.tab.click("Pause")
  stage.resize(740, 340)
  tool = each("1", "2", "3", "4")
  for at in [
    stage.world.position_of(0),
    far_from_labels(stage, true),
    far_from_labels(stage, false),
  ] {
    still = outcome_of_tap(stage, tool, at, Vec2.zero())
    for k in 0..4 {
      slip = direction(F32(k) * 1.57) * 9
      expect outcome_of_tap(stage, tool, at, slip) == still
    }
  }
}

// Builds a mill with a tap at this point of the window.
fn tap_a_mill_at(tab: BrowserTab, x: F64, y: F64) {
  tab.press("2")
  tab.finger_down(css("canvas"), x, y)
  tab.finger_up()
}

test "on a phone, a mill that's built low on the screen is still there afterward" {
  set_time_limit(8m)
  var stage = Stage.open()
  stage.resize(360, 740)
  tap_a_mill_at(stage.tab, 45, 650)
  expect stage.tab.count(css(".label")) == 7
}

test "a tap on the valley works no control of the card that it opens, wherever that lies" {
  set_time_limit(8m)
  var stage = Stage.open()
  stage.resize(360, 740)
  tab = stage.tab
  tab.click("Poppy Mill")
  controls = tab.bounding_boxes(css("aside :is(button, input)"))
  for control in controls {
    tap_a_mill_at(tab, control.x + control.width / 2, control.y + control.height / 2)
    expect tab.texts(css("aside h2")) == ["Sorrel Mill"]
    tab.press("ctrl+z")
    expect tab.is_disabled("Undo")
  }
}

test "a mill can be built with the keyboard alone" {
  set_time_limit(8m)
  tab = Stage.open().tab
  for key in ["tab", "2", "enter"] { tab.press(key) }
  expect tab.texts(css("aside h2")) == ["Sorrel Mill"]
}

// Has the arrow keys take the cursor from one place to another. They go two units at a time.
fn steer(tab: BrowserTab, from: Vec2, to: Vec2) {
  strides = ((to - from) / 2).map(part => part.round())
  for _ in 0..strides.x.abs().to_int_clamped() {
    tab.press(if strides.x > 0 { "right" } else { "left" })
  }

  for _ in 0..strides.y.abs().to_int_clamped() {
    tab.press(if strides.y > 0 { "down" } else { "up" })
  }
}

// All that the page says once the market has settled, and where the mills stand.
fn settled_outcome(tab: BrowserTab) -> (List<Text>, List<BoundingBox>) {
  tab.press("s")
  (tab.texts(css(".label, .tally, aside")), tab.bounding_boxes(css(".label")))
}

test "with each tool, the keyboard's clicks and strokes do what the mouse's do" {
  set_time_limit(8m)
  (by_mouse, by_keys) = (Stage.open(), Stage.open().tab)
  mill = (by_mouse.world.position_of(0) / 2).map(part => part.round()) * 2
  trials: List<(Str, List<Vec2>)> = [
    ("1", [vec2(-20, 10)]),
    ("1", [mill]),
    ("1", [mill, mill + vec2(0, 14)]),
    ("2", [vec2(-14, 0)]),
    ("3", [vec2(-20, 10), vec2(10, 10), vec2(10, -10)]),
    ("4", [vec2(-20, 10), vec2(10, 10), vec2(10, -10)]),
  ]

  (tool, points) = trials[each(0..trials.size)]
  untouched = settled_outcome(by_mouse.tab)
  by_mouse.tab.press(tool)
  by_mouse.drag(points)
  wanted = settled_outcome(by_mouse.tab)
  expect wanted != untouched

  for key in ["s", "tab", tool] { by_keys.press(key) }
  steer(by_keys, Vec2.zero(), points[0])
  by_keys.press(if points.size == 1 { "enter" } else { "space" })
  for k in 1..points.size { steer(by_keys, points[k - 1], points[k]) }
  if points.size > 1 { by_keys.press("space") }
  expect settled_outcome(by_keys) == wanted
}

test "the keys zoom in, and the camera follows the cursor as far as the valley goes" {
  set_time_limit(8m)
  tab = Stage.open().tab
  before = tab.bounding_box("Mint Mill")
  for key in ["tab", "+", "+"] { tab.press(key) }
  zoomed = tab.bounding_box("Mint Mill")
  expect ((zoomed.x + zoomed.width / 2 - 480) - (before.x + before.width / 2 - 480) * 2.25).abs()
    < 3
  steer(tab, Vec2.zero(), vec2(100, 0))
  expect 480 < tab.bounding_box(css(".cursor")).x < 960
  expect tab.bounding_box("Mint Mill").x < zoomed.x - 500
  for _ in 0..2 { tab.press("-") }
  expect tab.bounding_box("Mint Mill") == before
}

test "a key doesn't act at a cursor that isn't showing, and Tab or the mouse gives up its stroke" {
  set_time_limit(8m)
  stage = Stage.open()
  tab = stage.tab
  stage.drag([vec2(-20, 10)])
  for key in ["2", "enter"] { tab.press(key) }
  expect tab.count(css(".cursor")) == 1 and tab.is_disabled("Undo")

  tab.press("space")
  if each(true, false) { tab.press("tab") } else { stage.point_at(vec2(-10, 10)) }
  expect tab.count(css(".cursor")) == 0
  tab.press_in(css("canvas"), "enter")
  expect tab.is_disabled("Undo")
  tab.press("enter")
  expect tab.count(css(".label")) == 7
}

// The middles of the first valley's two bridges, in a window of 1280 by 800.
const bridges = [vec2(580, 238), vec2(630, 556)]

test "a click on the middle of a bridge cuts all of it in one step, and so does a stroke" {
  set_time_limit(8m)
  var stage = Stage.open(width: 1280, height: 800)
  tab = stage.tab
  (first, second) = (stage.place_of(bridges[0]), stage.place_of(bridges[1]))
  stage.settle()
  tab.click("Cut roads")
  if each(true, false) {
    stage.drag([first])
  } else {
    stage.drag([stage.place_of(vec2(580, 200)), stage.place_of(vec2(581, 275))])
  }

  stage.drag([second])
  tab.press("s")
  expect stage.tally()[1..] == ["165 placed", "0 applying", "6 unplaced"]
  expect tab.texts(css(".label"))[4] == "Mint 25/29"
  stage.look()
  for side in [vec2(-0.7, 0), vec2(0, 0), vec2(0.7, 0)] {
    expect is_water(stage.color_at(first + side)) and is_water(stage.color_at(second + side))
  }

  tab.click("Undo")
  stage.look()
  expect is_water(stage.color_at(first))
  for side in [vec2(-3, -0.3), vec2(0, 0.2), vec2(3, 0.2)] {
    expect is_cream(stage.color_at(second + side))
  }
}

test "a road that reaches the river from one side stops short, with open water beyond it" {
  set_time_limit(8m)
  var stage = Stage.open(width: 1280, height: 800)
  middle = stage.place_of(bridges[0])
  stage.tab.click("Cut roads")
  stage.drag([middle + vec2(4, 0)])
  stage.look()
  expect is_cream(stage.color_at(middle - vec2(2.5, 0)))
  for x in [-0.7, 0, 0.7] { expect is_water(stage.color_at(middle + vec2(F32(x), 0))) }
}

test "a stroke that begins on a mill's label works on the valley under it" {
  set_time_limit(8m)
  stage = Stage.open(width: 1280, height: 800)
  stage.tab.click(each("Draw roads", "Cut roads"))
  label = stage.tab.bounding_box("Heather Mill")
  start = stage.place_of(vec2(F32(label.x + 5), F32(label.y + label.height / 2)))
  stage.drag([start, start + vec2(16, 0)])
  expect not stage.tab.is_disabled("Undo") and stage.tab.count(css("aside")) == 0
}

// Builds a mill at this point of the window, and returns what its card then says.
fn build_at(stage: Stage, x: F32, y: F32) -> List<Text> {
  stage.tab.click("Build a mill")
  stage.drag([stage.place_of(vec2(x, y))])
  stage.tab.texts(css("aside :is(h2, h3:first-of-type, [aria-pressed=true])"))
}

test "new mills take the free colors in turn, and there are never more than nine" {
  set_time_limit(8m)
  stage = Stage.settled()
  tab = stage.tab
  tab.click("Pause")
  expect build_at(stage, 400, 300) == ["Sorrel Mill", "20 places", "wheat"]
  expect build_at(stage, 640, 330) == ["Sloe Mill", "20 places", "maize"]
  expect build_at(stage, 880, 300) == ["Chestnut Mill", "20 places", "oats"]
  tab.press("2")
  expect tab.is_disabled("Build a mill") and tab.attribute("Look", "aria-pressed") == "true"

  tab.click("Marigold Mill")
  tab.click("Pull it down")
  expect build_at(stage, 880, 520) == ["Marigold Mill", "20 places", "oats"]
}

test "a second finger on a card gives up the drag of a mill, and doesn't zoom" {
  set_time_limit(8m)
  var stage = Stage.open(width: 1280, height: 800, is_touch: true)
  tab = stage.tab
  stage.settle()
  tab.click("Pause")
  tab.tap("Mint Mill")
  labels = tab.bounding_boxes(css(".label"))
  tab.finger_down(css("canvas"), 1078, 403, finger: 1)
  tab.finger_move(css("canvas"), 1000, 403, finger: 1)
  tab.finger_down(css("aside h2"), 60, 10, finger: 2)
  for finger in each([1, 2], [2, 1]) { tab.finger_up(finger: finger) }
  expect tab.bounding_boxes(css(".label")) == labels
  expect tab.texts(css("aside h2")) == ["Mint Mill"] and tab.is_disabled("Undo")
}

test "Escape gives up a stroke and puts the tool down, so that letting go does nothing" {
  set_time_limit(8m)
  stage = Stage.settled()
  tab = stage.tab
  tab.click("Pause")
  tab.click("Draw roads")
  stage.point_at(stage.place_of(vec2(839, 471)))
  tab.pointer_down()
  stage.point_at(stage.place_of(vec2(770, 458)))
  tab.press("escape")
  tab.pointer_up()
  expect tab.attribute("Look", "aria-pressed") == "true"
  expect tab.count(css("aside")) == 0 and tab.is_disabled("Undo")
}
