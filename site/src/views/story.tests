import shading { vec2 }
import test_tabs { BoundingBox, becomes_true, css, wait }
import ../stage { Stage }
import ../trials { cornflower, poppy }

with test_tabs

test "once offers settle, moved opens a story that has the figures and the cards' names" {
  set_time_limit(8m)
  var stage = Stage.settled()
  tab = stage.tab
  tab.press("m")
  expect not stage.has_story_open()
  for name in ["Ivyfold", "Wrencombe"] {
    stage.visit(name)
    expect tab.texts(css("aside h2")) == [name]
  }

  stage.resize_mill(poppy, -1)
  tab.press("m")
  expect stage.tally()[0] == "1 moved" and tab.count(css(".moved button")) == 0
  expect not stage.has_story_open()

  stage.run_until(world => world.market.is_settled())
  stage.open_story()
  expect stage.figures() == [
    "169 → 168",
    "151 → 150",
    "129.44 km → 128.74 km",
    "2 moved. 0 ended better off, and 2 worse off.",
  ]

  expect tab.texts(css(".steps li")) == [
    "Before",
    "1 Poppy Mill goes from 33 places to 32. Ivyfold loses its place at Poppy Mill.",
    "2 Mint Mill takes an offer from Ivyfold, which had left Poppy Mill. Ivyfold, at 4.71 km, displaces Wrencombe, at 4.77 km.",
    "3 Wrencombe is unplaced, since its last choice, Mint Mill, has turned it away.",
  ]

  var visited: List<Int> = [stage.step_number()]
  for button in ["Back", "Back", "Back", "Next"] {
    tab.click(button)
    visited.push(stage.step_number())
  }

  stage.turn_to(3)
  expect visited == [3, 2, 1, 0, 1] and stage.step_number() == 3
}

test "a change that's undone during a pause has its story once offers settle, and moves nobody" {
  set_time_limit(8m)
  var stage = Stage.settled()
  tab = stage.tab
  tab.click("Pause")
  stage.resize_mill(poppy, -1)
  tab.click("Undo")
  tab.press("m")
  expect not stage.has_story_open()
  tab.click("Pause")
  wait(5s)
  stage.open_story()
  expect tab.count(css(".steps li")) == 3
  expect stage.figures() == [
    "169 → 169",
    "151 → 151",
    "129.44 km → 129.44 km",
    "Nobody moved. 0 ended better off, and 0 worse off.",
  ]
}

test "while the story is open, no tool edits the map, and no card opens" {
  set_time_limit(8m)
  var stage = Stage.settled()
  tab = stage.tab
  tab.click("Draw roads")
  stage.drag([stage.place_of(vec2(839, 471)), stage.place_of(vec2(770, 458))])
  for tool in ["Look", "Build a mill", "Cut roads", "Draw roads"] {
    tab.click(tool)
    stage.open_story()
    stage.drag([stage.world.position_of(poppy), vec2(0, 0), vec2(-30, 20)])
    stage.drag([stage.world.position_of(cornflower)])
    stage.drag([stage.middle_of(stage.open_lane(true))])
    for key in ["enter", "space", "left", "left", "left", "left", "space"] {
      tab.press_in(css("canvas"), key)
    }

    expect stage.figures()[2..]
      == ["129.44 km → 128.73 km", "Nobody moved. 2 ended better off, and 0 worse off."]
    expect stage.step_number() == 1 and tab.count(css("aside")) == 0
    tab.press("escape")
    expect not stage.has_story_open() and tab.attribute(tool, "aria-pressed") == "true"
    expect tab.count(css("aside")) == 0
    stage.is_reading = false
  }

  tab.click("Undo")
  expect tab.is_disabled("Undo")
}

test "a tool, undo, redo or a new valley closes the story first" {
  set_time_limit(8m)
  var stage = Stage.settled()
  tab = stage.tab
  tab.click("Poppy Mill")
  tab.click("Pull it down")
  for (button, mills) in [
    ("Look", 5), ("Cut roads", 5), ("Undo", 6), ("Redo", 5), ("New valley", 5),
  ] {
    tab.press("s")
    stage.open_story()
    tab.click(button)
    expect not stage.has_story_open() and tab.count(css(".label")) == mills
  }

  tab.click("Leave")
  expect tab.count(css(".moved")) == 0
}

test "closing the story brings back the zoom, the card and the pause" {
  set_time_limit(8m)
  var stage = Stage.settled()
  tab = stage.tab
  stage.resize_mill(poppy, 1)
  stage.settle()
  tab.click("Pause")
  tab.scroll_by(css("canvas"), 0, -300)
  zoomed = tab.bounding_boxes(css(".label, aside"))
  stage.open_story()
  map = tab.bounding_box(css("canvas"))
  expect tab.bounding_boxes(css(".label")).all(label => label.overlaps(map))
  tab.scroll_by(css("canvas"), 0, -900)
  stage.close_story()
  expect tab.bounding_boxes(css(".label, aside")) == zoomed
  expect tab.attribute("Pause", "aria-pressed") == "true" and tab.is_focused(css(".moved button"))

  // The run of resizing goes on too, and so leaves nothing to undo.
  tab.click("One place fewer")
  expect tab.is_disabled("Undo")
}

// These lie on both sides of each size at which the story or the bars are laid out differently.
const widths = [
  412, 480, 567, 568, 642, 643, 700, 701, 768, 844, 1000, 1070, 1071, 1150, 1151, 1280, 1920,
]

const heights = [320, 390, 400, 413, 480, 600, 601, 700, 800, 1024, 1080]

// The two smallest windows and larger ones, and two narrow phones.
fn window_sizes() -> List<(Int, Int)> {
  all = widths.flat_map(width => heights.map(height => (width, height)))
  all.filter(((width, height)) => width >= 568 or height >= 400) + [(320, 568), (360, 640)]
}

test "in a window of any shape, the story is clear of the map, and the valley of the bars" {
  set_time_limit(16m)

  // A valley keeps the shape of the window that it was made for.
  (first_width, first_height, is_touch) =
    each((1280, 800, false), (1280, 800, true), (390, 800, true))
  var stage = Stage.open(width: first_width, height: first_height, is_touch: is_touch)
  tab = stage.tab
  stage.settle()
  tab.click("Poppy Mill")
  tab.click("Favor oats")
  tab.press("s")
  stage.open_story()

  // Only a change can have a longer step than a contest that the favorite grain decided.
  contests =
    tab.texts(css(".steps li")).map(words => if words.contains("decided") { words.size } else { 0 })
  stage.turn_to(contests.find(contests.max() else 0) else 0)
  expect tab.has_text(css(".steps [aria-selected=true]"), "The favorite grain decided")
  for (width, height) in window_sizes() {
    stage.resize(width, height)
    (story, map) = (tab.bounding_box(css(".story")), tab.bounding_box(css("canvas")))
    expect not story.overlaps(map)
    expect (story.x + story.width, story.y + story.height) == (F64(width), F64(height))
    expect not tab.overflows_horizontally(css(".story"))
    expect_controls_in_sight(stage)
    expect_valley_in_sight(stage)
    expect_step_in_sight(stage)
  }
}

fn expect_valley_in_sight(stage: Stage) {
  map = stage.tab.bounding_box(css("canvas"))
  top = stage.tab.bounding_box(css("main > header"))
  bottom = stage.tab.bounding_box(css("main > footer"))
  for field in stage.world.valley.fields {
    for corner in field.outline {
      at = stage.pixel_of(corner)
      expect 0 <= F64(at.x) <= map.width and top.y + top.height <= F64(at.y) <= bottom.y
    }
  }
}

fn expect_step_in_sight(stage: Stage) {
  list = stage.tab.bounding_box(css(".steps"))
  step = stage.tab.bounding_box(css(".steps [aria-selected=true]"))
  expect list.y <= step.y and step.y + step.height <= min(list.y + list.height, F64(stage.window.y))
}

fn is_within(box: BoundingBox, frame: BoundingBox) -> Bool {
  frame.x <= box.x
    and box.x + box.width <= frame.x + frame.width
    and frame.y <= box.y
    and box.y + box.height <= frame.y + frame.height
}

// The story's buttons are in its panel, the bars are on the map, and no bar covers a label.
fn expect_controls_in_sight(stage: Stage) {
  tab = stage.tab
  (panel, map) = (tab.bounding_box(css(".story")), tab.bounding_box(css("canvas")))
  buttons = tab.bounding_boxes(css(".story button"))
  expect buttons.count(button => is_within(button, panel)) == 4
  labels = tab.bounding_boxes(css(".label"))
  for part in tab.bounding_boxes(css(".tally li, main > footer button")) {
    expect is_within(part, map)
  }

  for bar in tab.bounding_boxes(css(".tally, .buttons")) {
    expect not labels.any(label => label.overlaps(bar))
  }
}

test "the story fits a small, wide window, by touch or by mouse" {
  set_time_limit(8m)
  (width, height, is_touch) = each((568, 320, true), (412, 400, true), (420, 400, false))
  var stage = Stage.open(width: width, height: height, is_touch: is_touch)
  stage.settle()
  stage.resize_mill(poppy, -1)
  stage.tab.press("s")
  stage.tab.press("m")
  stage.is_reading = true
  expect_controls_in_sight(stage)
  expect_valley_in_sight(stage)
  for _ in 0..stage.step_number() {
    expect_step_in_sight(stage)
    stage.tab.click("Back")
  }

  if is_touch { stage.tab.tap("Close the story") } else { stage.tab.click("Close the story") }
  expect not stage.has_story_open()
}

test "in a window 390 pixels wide, keys alone open the story, go through it and close it" {
  set_time_limit(8m)
  var stage = Stage.open(width: 390, height: 800)
  tab = stage.tab
  for key in ["s", "tab", "tab", "enter"] { tab.press(key) }
  while not tab.is_focused("One place fewer") { tab.press("tab") }
  for key in ["enter", "s", "m"] { tab.press(key) }
  stage.is_reading = true
  expect stage.step_number() == 4
  for (key, number) in [
    ("left", 3), ("up", 2), ("home", 0), ("left", 0), ("right", 1), ("down", 2), ("right", 3),
    ("end", 4), ("right", 4),
  ] {
    tab.press(key)
    expect (key, stage.step_number()) == (key, number)
    expect_valley_in_sight(stage)
    expect_step_in_sight(stage)
  }

  tab.press("escape")
  expect not stage.has_story_open()
  tab.press("enter")
  expect stage.has_story_open()
}

test "Replay goes from Before to the end of a long story, slowly, and the list follows it" {
  set_time_limit(8m)
  var stage = Stage.settled()
  tab = stage.tab
  tab.click("Poppy Mill")
  tab.click("Pull it down")
  stage.settle()
  stage.open_story()
  expect stage.figures() == [
    "169 → 136",
    "151 → 119",
    "129.44 km → 103.42 km",
    "44 moved. 0 ended better off, and 44 worse off.",
  ]

  last = stage.step_number()
  expect last > 40
  expect_step_in_sight(stage)
  tab.set_frame_rate(1)
  tab.click("Replay")
  var number = stage.step_number()
  expect number == 0

  // Only "Before" is gone in less than three seconds.
  wait(1s)
  while number < last {
    wait(3s)
    expect stage.step_number() - number <= 1 and tab.count(css(".story")) == 1
    number = stage.step_number()
    expect_step_in_sight(stage)
    expect tab.attribute("Replay", "aria-pressed") == "{number < last}"
  }

  tab.click("Undo")
  expect not stage.has_story_open() and tab.is_visible("Poppy Mill")
}

test "a replay stops at its button, at a turn to another step, or when the story closes" {
  set_time_limit(8m)
  var stage = Stage.settled()
  tab = stage.tab
  stage.resize_mill(poppy, 1)
  stage.settle()
  stage.open_story()
  for (keys, number) in [("r", 2), ("left", 1), ("escape m", 5)] {
    stage.turn_to(1)
    tab.press("r")
    wait(5s)
    for key in keys.words() { tab.press(key) }
    wait(10s)
    expect stage.step_number() == number and tab.attribute("Replay", "aria-pressed") == "false"
  }
}

test "a step that's taller than the list can be scrolled through by the page keys" {
  set_time_limit(8m)
  var stage = Stage.settled()
  tab = stage.tab
  tab.click("Poppy Mill")
  tab.click("Pull it down")
  stage.settle()
  stage.resize(412, 400)
  for key in ["m", "home", "down"] { tab.press(key) }
  (list, step) = (tab.bounding_box(css(".steps")), tab.bounding_box(css("#step-1")))
  expect step.height > list.height
  tab.press("pagedown")
  expect becomes_true(5s, () => tab.bounding_box(css("#step-1")).y < step.y)
  expect stage.step_number() == 1
}

test "a mill that's dragged elsewhere has a story, which begins with its move" {
  set_time_limit(8m)
  var stage = Stage.settled()
  tab = stage.tab
  tab.click("Pause")
  stage.drag([stage.place_of(vec2(1078, 403)), stage.place_of(vec2(1000, 403))])
  tab.click("Settle at once")
  stage.open_story()
  expect stage.step_number() == 10
  expect tab.texts(css("#step-1 span")) == [
    "Poppy Mill is moved. Greenley gives up its place at Cornflower Mill, to try for a better one. Foxholt was unplaced, and tries again.",
  ]

  expect stage.figures() == [
    "169 → 169",
    "151 → 152",
    "129.44 km → 134.44 km",
    "7 moved. 9 ended better off, and 29 worse off.",
  ]
}

test "the README's example runs as it's shown" {
  set_time_limit(8m)
  stage = Stage.open(width: 1280, height: 800)
  tab = stage.tab
  for key in ["s", "p"] { tab.press(key) }
  wait(5s)
  expect stage.tally() == ["169 placed", "0 applying", "2 unplaced"]
  for button in ["Poppy Mill", "One place fewer"] { tab.click(button) }
  for key in ["s", "m"] { tab.press(key) }
  expect stage.step_number() == 3
    and stage.figures() == [
      "169 → 168",
      "151 → 150",
      "129.44 km → 128.74 km",
      "2 moved. 0 ended better off, and 2 worse off.",
    ]

  expect tab.has_text(css("#step-2"), "Ivyfold, at 4.71 km, displaces Wrencombe, at 4.77 km.")
}
