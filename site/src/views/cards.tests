import shading { vec2 }
import test_tabs { BrowserTab, css }
import ../growers { Grower }
import ../stage { Stage, livery_of }

with test_tabs

test "a mill's card resizes it, changes its taste and pulls it down, and each can be undone" {
  set_time_limit(8m)
  var stage = Stage.open()
  tab = stage.tab
  stage.settle()
  stage.drag([stage.world.position_of(1)])
  expect tab.texts(css("aside h2")) == ["Cornflower Mill"]
  held = stage.world.market.growers.filter(grower => grower.standing == :held(1))
  maize = held.count(grower => grower.farm.grain == :maize)
  waiting = stage.world.market.growers.count(grower => grower.waits_for(1))
  expect tab.texts(css("aside p"))
    == ["It holds 25 carts, {maize} of maize, and has {waiting} on its waiting list."]

  tab.click("One place fewer")
  expect tab.texts(css(".label"))[1] == "Cornflower 24/24" and stage.tally()[0] == "1 moved"
  tab.type("Places", "10")
  tab.click("One place more")
  expect tab.texts(css(".label"))[1] == "Cornflower 10/11"
  tab.click("Favor oats")
  expect tab.attribute("Favor oats", "aria-pressed") == "true"
  tab.click("Pull it down")
  expect tab.count(css(".label")) == 5 and tab.count(css("aside")) == 0
  stage.run(5)

  for _ in 0..3 { tab.click("Undo") }
  tab.click("Settle at once")
  expect tab.texts(css(".label"))[1] == "Cornflower 25/25" and tab.is_disabled("Undo")
  tab.click("Redo")
  expect tab.texts(css(".label"))[1] == "Cornflower 11/11"
}

test "an island's card tells which mills turned it away, and its route is drawn" {
  set_time_limit(8m)
  var stage = Stage.open()
  stage.settle()
  growers = copy stage.world.market.growers
  id = growers.find_where(it => it.standing is :held(_) and choices_before(it) == 2)
    else panic("no island")
  mill = growers[id].standing.mill() else panic("it's held")
  stage.drag([stage.world.valley.fields[id].house])
  expect stage.tab.texts(css("aside h2")) == [names.of_farm(id)]
  expect stage.tab.texts(css("aside h3")) == ["A field of {growers[id].farm.grain.name}"]
  expect stage.tab.texts(css("aside p"))
    == ["It goes to {liveries.of(mill).title} Mill, since the nearer ones chose other carts."]
  expect stage.tab.texts(css(".choices i"))
    == ["waiting list", "waiting list", "holds the cart", "not needed", "not needed", "not needed"]
  meters = growers[id].farm.distances.filter_map(it => it).sorted()
  expect stage.tab.texts(css(".choices span"))
    == meters.map(it => "{(F64(it) / 1000).to_fixed(2)} km")
  expect stage.tab.texts(css(".choices b"))[2] == liveries.of(mill).title

  stage.look()
  route = stage.world.atlas.route(stage.world.valley, id, mill)
  on_road =
    route.points[1..].first_where(at => stage.is_clear_of_mills(at)) else panic("it's hidden")
  expect livery_of(stage.color_at(on_road)) == Int(mill)
  stage.tab.click("Close")
  expect stage.tab.count(css("aside")) == 0
}

fn choices_before(grower: Grower) -> Int {
  own = grower.farm.distances[grower.standing.mill() else 0] else 0
  grower.farm.distances.count(distance => distance is some(meters) and meters < own)
}

test "on a phone that's held sideways, a card's Close button is on the screen" {
  set_time_limit(8m)
  tab = Stage.open().tab
  tab.click("Poppy Mill")
  tab.resize(740, 300)
  expect tab.bounding_box("Close").y >= 0
}

test "in a window of any shape, the longest cards stay inside it and clear of the buttons" {
  set_time_limit(8m)
  var stage = Stage.open()
  tab = stage.tab
  for x in [-50, -15, 20] {
    tab.press("2")
    stage.drag([vec2(F32(x), 0)])
  }

  tab.press("escape")
  stage.drag([each(stage.world.valley.fields[40].house, stage.world.position_of(0))])
  for (width, height) in [
    (320, 480), (568, 220), (740, 300), (844, 340), (1400, 240), (1280, 720),
  ] {
    tab.resize(width, height)
    card = tab.bounding_box(css("aside"))
    expect card.y >= 0 and card.y + card.height <= F64(height)
    expect card.x >= 0 and card.x + card.width <= F64(width)
    expect not tab.bounding_boxes(css(".buttons")).any(buttons => buttons.overlaps(card))
  }
}

test "one place more and then one fewer leaves no step to undo, and spares the step before it" {
  set_time_limit(8m)
  tab = Stage.open(width: 1280, height: 800).tab
  for button in ["Poppy Mill", "One place more", "One place fewer"] { tab.click(button) }
  expect tab.is_disabled("Undo") and tab.is_disabled("Redo")

  for button in ["Favor oats", "One place more", "One place fewer", "Undo"] { tab.click(button) }
  expect tab.attribute("Favor wheat", "aria-pressed") == "true" and tab.value("Places") == "33"
  expect tab.is_disabled("Undo")
}

// The places and the grain on the open card.
fn settings(tab: BrowserTab) -> Text {
  "{tab.value("Places")} {tab.texts(css("aside [aria-pressed=true]")).join("")}"
}

// Presses Undo or Redo until it's disabled, and returns what the card showed after each press.
fn walk(tab: BrowserTab, button: Str) -> List<Text> {
  var seen = List<Text>()
  while not tab.is_disabled(button) {
    tab.click(button)
    seen.push(settings(tab))
  }

  seen
}

test "whatever sizes a run goes through, it's one step if it ends elsewhere, and otherwise none" {
  set_time_limit(8m)
  tab = Stage.open(width: 1280, height: 800).tab
  tab.click("Pause")
  tab.click("Poppy Mill")
  for length in 1..=3 {
    for code in 0..3.pow(length) {
      // There's a step before the run, and one that could be redone.
      for button in ["Favor oats", "Favor maize", "Undo"] { tab.click(button) }
      sizes = List.filled_by(length, k => 32 + code / 3.pow(k) % 3)
      for size in sizes { tab.type("Places", "{size}") }
      (back, forth): (List<Text>, List<Text>) = if sizes[length - 1] == 33 {
        (["33 wheat"], ["33 oats", "33 maize"])
      } else {
        (["33 oats", "33 wheat"], ["33 oats", "{sizes[length - 1]} oats"])
      }

      expect (sizes, walk(tab, "Undo")) == (sizes, back)
      expect (sizes, walk(tab, "Redo")) == (sizes, forth)
      _ = walk(tab, "Undo")
    }
  }
}

test "in a window 390 pixels wide, Pull it down is well clear of the grain buttons" {
  set_time_limit(8m)
  tab = Stage.open(width: 390, height: 800).tab
  tab.click("Poppy Mill")
  (grains, demolish) = (tab.bounding_box(css(".segmented")), tab.bounding_box("Pull it down"))
  expect demolish.y >= grains.y + grains.height + 12 and demolish.x == grains.x
  card = tab.bounding_box(css("aside"))
  expect card.x >= 0 and card.x + card.width <= 390 and card.y >= 0 and card.y + card.height <= 800
  expect demolish.y + demolish.height <= card.y + card.height
}

test "in a window of any width, Pull it down has a row to itself, clear of every other control" {
  set_time_limit(8m)
  tab = Stage.open().tab
  tab.click("Poppy Mill")
  for width in [320, 360, 390, 430, 568, 700, 701, 1280] {
    tab.resize(width, 800)
    demolish = tab.bounding_box("Pull it down")
    others = tab.bounding_boxes(css("aside :is(button, input, .segmented):not(.demolish)"))
    expect others.size == 8
    expect (width, others.count(it => it.y + it.height + 12 > demolish.y)) == (width, 0)
  }
}
