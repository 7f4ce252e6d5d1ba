import shading { vec2 }
import test_tabs { TestColor, css, wait }
import ./draw/letters { arc }
import ./patchwork { center_of }
import ./stage { Stage, is_cream, livery_of }
import ./trials { cornflower, draw_shortcut, farm, marigold, poppy }
import ./subjects
import ./tastes

with test_tabs

fn Stage.counts(self) -> List<Text> { @tab.texts(css(".label b")) }

// The mills whose colors a field has beside its house. Beads or a mill may hide some of it.
fn Stage.liveries_in(self, id: Size) -> List<Int> {
  house = @world.valley.fields[id].house
  [vec2(1.3, 0), vec2(-1.3, 0), vec2(0, 1.1)].filter_map(by => livery_of(@color_at(house + by)))
}

test "at each step the labels, the tally and the fields are as they then stood" {
  set_time_limit(8m)
  var stage = Stage.settled()
  stage.resize_mill(poppy, 1)
  stage.settle()
  stage.open_story()
  for (number, counts, tally, mill) in [
    (0, ["33/33", "29/29"], ["0 moved", "169 placed", "0 applying", "2 unplaced"], cornflower),
    (1, ["33/34", "29/29"], ["0 moved", "169 placed", "0 applying", "2 unplaced"], cornflower),
    (2, ["34/34", "28/29"], ["1 moved", "169 placed", "0 applying", "2 unplaced"], poppy),
    (5, ["34/34", "29/29"], ["4 moved", "170 placed", "0 applying", "1 unplaced"], poppy),
  ] {
    stage.turn_to(number)
    stage.look_back()
    expect stage.counts()[..2] == counts.map(it => Text(it))
      and stage.tally() == tally.map(it => Text(it))
    expect stage.liveries_in(farm("Greenley")).count(it => it == mill) >= 2
  }
}

test "a mill that was pulled down stands among its fields at Before, and is gone from step 1" {
  set_time_limit(8m)
  var stage = Stage.settled()
  before = copy stage.world
  stage.tab.click("Poppy Mill")
  stage.tab.click("Pull it down")
  stage.settle()
  stage.open_story()
  expect stage.tally() == ["44 moved", "136 placed", "0 applying", "35 unplaced"]
  territory = subjects.Subject.mill(poppy).fields(before.market)
  in_the_open = territory.filter(id => stage.is_clear_of_mills(before.valley.fields[id].house))
  expect territory.size == 33 and in_the_open.size > 28
  for number in [0, 1, stage.step_number()] {
    stage.turn_to(number)
    stage.look_back()
    expect stage.tab.count(css(".label")) == 5 + Int(number == 0)
    expect (livery_of(stage.place_color(poppy, 16)) == poppy) == (number == 0)
    for id in in_the_open { expect stage.liveries_in(id).has(poppy) == (number == 0) }
  }
}

test "a new road isn't on the map at Before, which is by day though the story is opened at night" {
  set_time_limit(8m)
  var stage = Stage.settled()
  before = copy stage.world.layout
  stage.tab.click("Draw roads")
  stage.drag([stage.place_of(vec2(839, 471)), stage.place_of(vec2(770, 458))])
  draw_shortcut(edit stage.world)
  laid = stage.lanes(true).filter(lane => not before.is_road[lane])
  stage.run_until(world => world.darkness == 1)
  stage.open_story()
  expect not laid.is_empty()
  for number in [1, 0] {
    stage.turn_to(number)
    stage.look_back()
    for lane in laid {
      expect is_cream(stage.color_at(stage.middle_of(lane))) == (number == 1)
    }
  }
}

test "two minutes of reading in the middle of a haul leave the year and each cart where they were" {
  set_time_limit(32m)
  var stage = Stage.open(width: 1280, height: 800)
  tab = stage.tab
  stage.run_until(world => world.year == 2)
  stage.run_until(world => world.haul.delivered_to(poppy) > 15)
  stage.open_story()
  expect tab.texts(css(".figures dd, .verdict")) == [
    "169 → 168",
    "152 → 151",
    "126.75 km → 122.91 km",
    "4 moved. 0 ended better off, and 4 worse off.",
  ]

  stage.turn_to(1)
  stage.look_back()
  expect stage.counts()[cornflower] == "28/28"
  expect not stage.carts_in_the_clear().any(cart => stage.shows_cart(cart))
  wait(2m)
  stage.close_story()
  stage.look()
  carts = stage.carts_in_the_clear()
  expect carts.size >= 3 and carts.all(cart => stage.shows_cart(cart))
  expect tab.texts(css("h1 small")) == ["Year 2"]

  stage.run_until(world => world.year == 3)
  tab.press("m")
  expect tab.texts(css("h1 small")) == ["Year 3"] and tab.count(css(".moved")) == 0
  expect not stage.has_story_open()
}

// The marks are drawn over the clouds' shadows, so they alone are exactly these colors.
const white = TestColor { r: 255, g: 255, b: 255, a: 255 }
const yellow = TestColor { r: 255, g: 242, b: 0, a: 255 }
const bead = TestColor { r: 255, g: 246, b: 223, a: 255 }

// Beads may hide a corner or two of a border.
fn Stage.border_of(self, id: Size) -> TestColor? {
  outline = @world.valley.fields[id].outline
  colors = outline.map(corner => @color_at(corner.mix(center_of(outline), 0.28)))
  colors.first_where(color => color == white or color == yellow)
}

fn Stage.is_ringed(self, mill: tastes.MillId) -> Bool {
  site = @world.layout.sites[mill] else panic("it isn't built")
  @color_at(@world.position_of(mill) - vec2(0, site.radius() + 0.9)) == yellow
}

fn Stage.has_beads(self, from: Size, to: Size) -> Bool {
  (start, end) = (@world.valley.fields[from].house, @world.valley.fields[to].house)
  List.filled_by(24, k => arc(start, end, 0.5 + F32(k) / 100)).count(at => @color_at(at) == bead)
    > 6
}

test "moved fields are marked, a step's own stand out, and its chain's beads don't fade" {
  set_time_limit(8m)
  var stage = Stage.settled()
  stage.resize_mill(poppy, 1)
  stage.settle()
  stage.open_story()
  moved = ["Greenley", "Mossby", "Mossacre", "Foxholt"].map(name => farm(name))
  stage.look_back()
  expect moved.map(id => stage.border_of(id)) == [white, white, white, yellow]
  expect stage.border_of(farm("Ashby")) is none and stage.has_beads(moved[2], moved[3])

  stage.turn_to(4)
  wait(20s)
  stage.look_back()
  expect moved.map(id => stage.border_of(id)) == [white, white, yellow, white]
  expect stage.is_ringed(marigold) and not stage.is_ringed(poppy)
  expect List.filled_by(3, k => stage.has_beads(moved[k], moved[k + 1])) == [true, true, false]

  stage.turn_to(0)
  stage.look_back()
  expect moved.all(id => stage.border_of(id) == white) and not stage.has_beads(moved[0], moved[1])
}

test "a click on a marked field goes to the first step that names it, by mouse or by keys" {
  set_time_limit(8m)
  var stage = Stage.settled()
  tab = stage.tab
  stage.resize_mill(poppy, 1)
  stage.settle()
  tab.click("Cut roads")
  stage.open_story()
  houses = stage.world.valley.fields.map(field => field.house)
  stage.visit("Mossacre")
  expect stage.step_number() == 4
  stage.visit("Ashby")
  stage.drag([houses[farm("Ashby")], houses[farm("Greenley")]])
  expect stage.step_number() == 4

  // The cursor begins in the middle of the valley, and Mossby is just
  // above.
  for key in ["tab", "shift+tab", "up", "up", "right"] { tab.press(key) }
  expect stage.step_number() == 4
  tab.press("enter")
  expect stage.step_number() == 3
}
