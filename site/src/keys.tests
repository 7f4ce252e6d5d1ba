import shading { vec2 }
import test_tabs { css }
import ./stage { Stage }
import ./trials { poppy }

with test_tabs

// The steps that Right, Left, Down, Up, Home and End go to, in turn.
fn Stage.steps_by_keys(self) -> List<Int> {
  var numbers = List<Int>()
  for key in ["right", "left", "down", "up", "home", "end"] {
    @tab.press(key)
    numbers.push(@step_number())
  }

  numbers
}

test "the keys turn the story after a click on a marked field, or on Back" {
  set_time_limit(8m)
  var stage = Stage.settled()
  stage.resize_mill(poppy, 1)
  stage.settle()
  stage.open_story()
  stage.visit("Mossby")
  expect stage.step_number() == 3 and stage.steps_by_keys() == [4, 3, 4, 3, 0, 5]
  for _ in 0..2 { stage.tab.click("Back") }
  expect stage.step_number() == 3 and stage.steps_by_keys() == [4, 3, 4, 3, 0, 5]
}

test "wherever a click or a tap lands, all six keys turn the story, until Tab goes to the valley" {
  set_time_limit(16m)
  var stage = Stage.settled()
  (tab, page, is_finger) = (stage.tab, css(".page"), each(false, true))
  stage.resize_mill(poppy, 1)
  stage.settle()
  stage.open_story()

  // This is every kind of thing on the page, but for the buttons that close or cover the story.
  boxes = tab.bounding_boxes(
    css(
      "canvas, .label:last-child, hgroup, .tally li:last-child, .hint, [aria-label=Pause], .story :is(h2, button:not(.icon), dl, p, ol, #step-2)"
    )
  )
  expect boxes.size == 14
  for box in boxes {
    (x, y) = (box.x + box.width / 2, box.y + box.height / 2)
    if is_finger {
      tab.finger_down(page, x, y)
      tab.finger_up()
    } else {
      tab.point_at(page, x, y)
      tab.pointer_down()
      tab.pointer_up()
    }

    tab.press("home")
    expect (box, stage.steps_by_keys()) == (box, [1, 0, 1, 0, 0, 5])
    expect tab.count(css(".cursor")) == 0
  }

  while not tab.is_focused(css("canvas")) { tab.press("shift+tab") }
  for key in ["left", "up"] {
    cursor = tab.bounding_box(css(".cursor"))
    stage.point_at(vec2(9, 9))
    tab.press(key)
    expect tab.bounding_box(css(".cursor")) != cursor and stage.step_number() == 5
  }
}

test "Escape closes the help, and leaves the story under it open" {
  set_time_limit(8m)
  var stage = Stage.settled()
  stage.resize_mill(poppy, 1)
  stage.settle()
  stage.open_story()
  for key in ["?", "left", "escape"] { stage.tab.press(key) }
  expect stage.tab.count(css("dialog")) == 0 and stage.step_number() == 5
}

test "a key that's held goes on turning the story, and only Left and Right have to come alone" {
  set_time_limit(8m)
  var stage = Stage.settled()
  tab = stage.tab
  stage.resize_mill(poppy, 1)
  stage.settle()
  stage.open_story()
  tab.key_down("left")
  tab.key_repeat("left")
  tab.key_up("left")
  for (key, number) in [
    ("shift+left", 3), ("ctrl+right", 3), ("shift+up", 2), ("ctrl+end", 5), ("ctrl+home", 0),
  ] {
    tab.press(key)
    expect (key, stage.step_number()) == (key, number)
  }
}
