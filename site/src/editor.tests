import shading { vec2 }
import test_tabs { BoundingBox, BrowserTab, css }
import ./layout { Site }
import ./stage { Stage, is_cream, is_water, livery_of }
import ./trials { change, mint, sorrel }

with test_tabs

test "a road is sketched, laid, cut and brought back" {
  set_time_limit(8m)
  var stage = Stage.open()
  stage.settle()
  stage.tab.click("Pause")
  lane = stage.open_lane(false)
  (from, to) = stage.world.valley.network.ends_of(lane)
  middle = stage.middle_of(lane)
  stage.tab.click("Draw roads")
  stage.point_at(from)
  stage.tab.pointer_down()
  stage.point_at(to)
  stage.look()
  expect stage.color_at(middle).b == 255 and stage.tab.is_disabled("Undo")
  stage.tab.pointer_up()
  stage.look()
  expect is_cream(stage.color_at(middle))

  stage.tab.press("4")
  stage.point_at(middle)
  stage.look()
  expect stage.color_at(middle).r == 255 and stage.color_at(middle).g < 60
  stage.drag([middle])
  stage.look()
  expect stage.color_at(middle).r < 100

  stage.tab.click("Undo")
  stage.look()
  expect is_cream(stage.color_at(middle))
}

test "a new mill calls growers to it, and takes a territory of its own" {
  set_time_limit(8m)
  var stage = Stage.open()
  stage.settle()
  land = copy stage.world.valley
  corner = stage.world.layout.free_corner_near(land, sorrel, vec2(-15, 0))
  stage.tab.click("Build a mill")
  stage.point_at(land.network.corners[corner])
  stage.look()
  expect livery_of(stage.color_at(land.network.corners[corner] + vec2(0.5, 3.4))) == sorrel

  stage.drag([land.network.corners[corner]])
  change(edit stage.world, (edit plan) => {
    plan.sites[sorrel] = Site { corner, places: 20, favorite: :wheat }
    plan.connect(land, corner)
  })

  expect stage.headline() == "Mills with room are calling growers from their waiting lists."
  stage.look_when(
    world => world.post.letters.any(
      it => it.mill == sorrel and (it.position() - world.position_of(sorrel)).length() > 9
    )
  )
  call = stage.world.post.letters.last_where(
    it => it.mill == sorrel and (it.position() - land.network.corners[corner]).length() > 9
  )
  expect livery_of(stage.color_at((call else panic("no call")).position() + vec2(0, 0.85)))
    == sorrel

  stage.look_once_settled()
  stage.expect_territories()
  expect stage.world.market.held_at(sorrel) == 7
    and stage.tab.texts(css(".label")).last() == "Sorrel 7/20"
  expect stage.tally()[0] == "{stage.world.moved_count() else 0} moved"
  expect stage.tally()[3] == "0 unplaced"
}

// The middles of the first valley's two bridges, in a window of 1280 by 800.
const bridges = [vec2(580, 238), vec2(630, 556)]

test "a click on the middle of a bridge cuts all of it in one step, and so does a stroke" {
  set_time_limit(8m)
  var stage = Stage.open(width: 1280, height: 800)
  tab = stage.tab
  (first, second) = (stage.place_of(bridges[0]), stage.place_of(bridges[1]))
  stage.settle()
  tab.click("Cut roads")
  if each(true, false) {
    stage.drag([first])
  } else {
    stage.drag([stage.place_of(vec2(580, 200)), stage.place_of(vec2(581, 275))])
  }

  stage.drag([second])
  tab.press("s")
  expect stage.tally()[1..] == ["165 placed", "0 applying", "6 unplaced"]
  expect tab.texts(css(".label"))[mint] == "Mint 25/29"
  stage.look()
  for side in [vec2(-0.7, 0), vec2(0, 0), vec2(0.7, 0)] {
    expect is_water(stage.color_at(first + side)) and is_water(stage.color_at(second + side))
  }

  tab.click("Undo")
  stage.look()
  expect is_water(stage.color_at(first))
  for side in [vec2(-3, -0.3), vec2(0, 0.2), vec2(3, 0.2)] {
    expect is_cream(stage.color_at(second + side))
  }
}

test "a road that reaches the river from one side stops short, with open water beyond it" {
  set_time_limit(8m)
  var stage = Stage.open(width: 1280, height: 800)
  middle = stage.place_of(bridges[0])
  stage.tab.click("Cut roads")
  stage.drag([middle + vec2(4, 0)])
  stage.look()
  expect is_cream(stage.color_at(middle - vec2(2.5, 0)))
  for x in [-0.7, 0, 0.7] { expect is_water(stage.color_at(middle + vec2(F32(x), 0))) }
}

// Builds a mill at this point of the window, and returns what its card then says.
fn build_at(stage: Stage, x: F32, y: F32) -> List<Text> {
  stage.tab.click("Build a mill")
  stage.drag([stage.place_of(vec2(x, y))])
  stage.tab.texts(css("aside :is(h2, h3:first-of-type, [aria-pressed=true])"))
}

test "new mills take the free colors in turn, and there are never more than nine" {
  set_time_limit(8m)
  stage = Stage.settled()
  tab = stage.tab
  tab.click("Pause")
  expect build_at(stage, 400, 300) == ["Sorrel Mill", "20 places", "wheat"]
  expect build_at(stage, 640, 330) == ["Sloe Mill", "20 places", "maize"]
  expect build_at(stage, 880, 300) == ["Chestnut Mill", "20 places", "oats"]
  tab.press("2")
  expect tab.is_disabled("Build a mill") and tab.attribute("Look", "aria-pressed") == "true"

  tab.click("Marigold Mill")
  tab.click("Pull it down")
  expect build_at(stage, 880, 520) == ["Marigold Mill", "20 places", "oats"]
}

test "Escape gives up a stroke and puts the tool down, so that letting go does nothing" {
  set_time_limit(8m)
  stage = Stage.settled()
  tab = stage.tab
  tab.click("Pause")
  tab.click("Draw roads")
  stage.point_at(stage.place_of(vec2(839, 471)))
  tab.pointer_down()
  stage.point_at(stage.place_of(vec2(770, 458)))
  tab.press("escape")
  tab.pointer_up()
  expect tab.attribute("Look", "aria-pressed") == "true"
  expect tab.count(css("aside")) == 0 and tab.is_disabled("Undo")
}
