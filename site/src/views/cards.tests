import shading { vec2 }
import test_tabs { BrowserTab, css, wait }
import ../framing { best_aspect }
import ../growers { Grower }
import ../stage { Stage, livery_of }
import ../trials { cornflower, poppy }
import ../world { World }

with test_tabs

test "a mill's card resizes it, changes its taste and pulls it down, and each can be undone" {
  set_time_limit(8m)
  var stage = Stage.open()
  tab = stage.tab
  stage.settle()
  stage.drag([stage.world.position_of(cornflower)])
  expect tab.texts(css("aside h2")) == ["Cornflower Mill"]
  held = stage.world.market.growers.filter(grower => grower.standing == :held(cornflower))
  maize = held.count(grower => grower.farm.grain == :maize)
  waiting = stage.world.market.growers.count(grower => grower.waits_for(cornflower))
  expect tab.texts(css("aside p"))
    == ["It holds 25 carts, {maize} of maize, and has {waiting} on its waiting list."]

  tab.click("One place fewer")
  expect tab.texts(css(".label"))[cornflower] == "Cornflower 24/24"
    and stage.tally()[0] == "1 moved"
  tab.type("Places", "10")
  tab.click("One place more")
  expect tab.texts(css(".label"))[cornflower] == "Cornflower 10/11"
  tab.click("Favor oats")
  expect tab.attribute("Favor oats", "aria-pressed") == "true"
  tab.click("Pull it down")
  expect tab.count(css(".label")) == 5 and tab.count(css("aside")) == 0
  stage.run(5)

  for _ in 0..3 { tab.click("Undo") }
  tab.click("Settle at once")
  expect tab.texts(css(".label"))[cornflower] == "Cornflower 25/25" and tab.is_disabled("Undo")
  tab.click("Redo")
  expect tab.texts(css(".label"))[cornflower] == "Cornflower 11/11"
}

test "an island's card tells which mills turned it away, and its route is drawn" {
  set_time_limit(8m)
  var stage = Stage.open()
  stage.settle()
  growers = copy stage.world.market.growers
  id = growers.find_where(it => it.standing is :held(_) and choices_before(it) == 2)
    else panic("no island")
  mill = growers[id].standing.mill() else panic("it's held")
  stage.drag([stage.world.valley.fields[id].house])
  expect stage.tab.texts(css("aside h2")) == [names.of_farm(id)]
  expect stage.tab.texts(css("aside h3")) == ["A field of {growers[id].farm.grain.name}", "Crop"]
  expect stage.tab.texts(css("aside p"))
    == ["It goes to {liveries.of(mill).title} Mill, since the nearer ones chose other carts."]
  expect stage.tab.texts(css(".choices i"))
    == ["waiting list", "waiting list", "holds the cart", "not needed", "not needed", "not needed"]
  meters = growers[id].farm.distances.filter_map(it => it).sorted()
  expect stage.tab.texts(css(".choices span"))
    == meters.map(it => "{(F64(it) / 1000).to_fixed(2)} km")
  expect stage.tab.texts(css(".choices b"))[2] == liveries.of(mill).title

  stage.look()
  route = stage.world.atlas.route(stage.world.valley, id, mill)
  on_road =
    route.points[1..].first_where(at => stage.is_clear_of_mills(at)) else panic("it's hidden")
  expect livery_of(stage.color_at(on_road)) == Int(mill)
  stage.tab.click("Close")
  expect stage.tab.count(css("aside")) == 0
}

fn choices_before(grower: Grower) -> Int {
  own = grower.farm.distances[grower.standing.mill() else 0] else 0
  grower.farm.distances.count(distance => distance is some(meters) and meters < own)
}

test "on a phone that's held sideways, a card's Close button is on the screen" {
  set_time_limit(8m)
  tab = Stage.open().tab
  tab.click("Poppy Mill")
  tab.resize(740, 300)
  expect tab.bounding_box("Close").y >= 0
}

test "in a window of any shape, the longest cards stay inside it and clear of the buttons" {
  set_time_limit(8m)
  var stage = Stage.open()
  tab = stage.tab
  for x in [-50, -15, 20] {
    tab.press("2")
    stage.drag([vec2(F32(x), 0)])
  }

  tab.press("escape")
  stage.drag([each(stage.world.valley.fields[40].house, stage.world.position_of(poppy))])
  for (width, height) in [
    (320, 480), (568, 220), (740, 300), (844, 340), (1400, 240), (1280, 720),
  ] {
    tab.resize(width, height)
    card = tab.bounding_box(css("aside"))
    expect card.y >= 0 and card.y + card.height <= F64(height)
    expect card.x >= 0 and card.x + card.width <= F64(width)
    expect not tab.bounding_boxes(css(".buttons")).any(buttons => buttons.overlaps(card))
  }
}

test "in a window 390 pixels wide, Pull it down is well clear of the grain buttons" {
  set_time_limit(8m)
  tab = Stage.open(width: 390, height: 800).tab
  tab.click("Poppy Mill")
  (grains, demolish) = (tab.bounding_box(css(".segmented")), tab.bounding_box("Pull it down"))
  expect demolish.y >= grains.y + grains.height + 12 and demolish.x == grains.x
  card = tab.bounding_box(css("aside"))
  expect card.x >= 0 and card.x + card.width <= 390 and card.y >= 0 and card.y + card.height <= 800
  expect demolish.y + demolish.height <= card.y + card.height
}

test "in a window of any width, Pull it down has a row to itself, clear of every other control" {
  set_time_limit(8m)
  tab = Stage.open().tab
  tab.click("Poppy Mill")
  for width in [320, 360, 390, 430, 568, 700, 701, 1280] {
    tab.resize(width, 800)
    demolish = tab.bounding_box("Pull it down")
    others = tab.bounding_boxes(css("aside :is(button, input, .segmented):not(.demolish)"))
    expect others.size == 8
    expect (width, others.count(it => it.y + it.height + 12 > demolish.y)) == (width, 0)
  }
}

// The crop that a field's card gives, and the buttons that are on.
fn crop_on_card(tab: BrowserTab) -> Text {
  "{tab.texts(css("aside h3"))[0]}: {tab.texts(css("aside [aria-pressed=true]")).join(", ")}"
}

test "a field's card chooses its crop and stays open, and the choice is one step to undo" {
  set_time_limit(8m)
  var stage = Stage.settled()
  tab = stage.tab
  expect tab.has_text(css(".hint"), "Click a field to choose its crop.")
  stage.visit("Foxholt")
  expect tab.texts(css(".crops button")) == ["wheat", "maize", "oats", "Rotate"]
  tab.click("Rotate")
  expect crop_on_card(tab) == "A field of oats: Rotate" and tab.is_disabled("Undo")

  row = tab.bounding_box(css(".crops"))
  stage.choose_crop("Foxholt", :wheat)
  expect crop_on_card(tab) == "A field of wheat: wheat" and tab.bounding_box(css(".crops")) == row
  stage.run_until(world => world.market.is_settled())
  stage.run(1)
  tab.click("Pause")
  expect stage.tally() == ["3 moved", "169 placed", "0 applying", "2 unplaced"]
  expect tab.texts(css("aside p")) == ["It goes to Poppy Mill, which is its nearest."]
  tab.click("Poppy Mill")
  expect tab.has_text(css("aside p"), "It holds 33 carts, 16 of wheat,")

  stage.visit("Foxholt")
  tab.click("Undo")
  tab.click("Settle at once")
  expect crop_on_card(tab) == "A field of oats: Rotate" and tab.is_disabled("Undo")
  expect tab.has_text(css("aside p"), "It's unplaced")
  tab.click("Redo")
  expect crop_on_card(tab) == "A field of wheat: wheat"
}

test "the grain that a field already grows can be chosen, and pressing it again does nothing" {
  set_time_limit(8m)
  var stage = Stage.settled()
  tab = stage.tab
  stage.choose_crop("Ivyfold", :maize)
  tab.click("Grow maize")
  expect crop_on_card(tab) == "A field of maize: maize"
  stage.open_story()
  expect tab.count(css(".steps li")) == 2 and tab.has_text(css(".verdict"), "Nobody moved.")
  tab.click("Undo")
  expect crop_on_card(tab) == "A field of maize: Rotate" and tab.is_disabled("Undo")
  tab.click("Rotate")
  expect not tab.is_disabled("Redo")
}

test "a choice lasts into the next year, and undo brings back choices but not last year's crop" {
  set_time_limit(8m)
  var stage = Stage.settled()
  tab = stage.tab
  stage.choose_crop("Ivyfold", :maize)
  stage.run_until(world => world.year == 2)
  stage.run(1)
  tab.click("Pause")
  for (name, crop) in [
    ("Greenley", "oats: Rotate"),
    ("Yewholt", "wheat: Rotate"),
    ("Elmstead", "maize: Rotate"),
    ("Ivyfold", "maize: maize"),
  ] {
    stage.visit(name)
    expect crop_on_card(tab) == "A field of {crop}"
  }

  for (button, crop) in [
    ("Rotate", "wheat: Rotate"), ("Undo", "maize: maize"), ("Undo", "wheat: Rotate"),
  ] {
    tab.click(button)
    expect crop_on_card(tab) == "A field of {crop}" and tab.texts(css("h1 small")) == ["Year 2"]
  }
}

// The year, and what Poppy Mill's card says that it holds.
fn harvest_at_poppy(tab: BrowserTab) -> Text {
  tab.click("Poppy Mill")
  holding = tab.texts(css("aside p"))[0].cut_text(", and has").0
  "{tab.texts(css("h1 small"))[0]}: {holding}"
}

test "the night's harvest stands as delivered, and a new crop is the next year's" {
  set_time_limit(8m)
  var stage = Stage.settled()
  tab = stage.tab
  stage.run_until(world => world.season is :night(_))
  tab.click("Pause")
  stage.choose_crop("Ivyfold", :maize)
  expect harvest_at_poppy(tab) == "Year 1: It holds 33 carts, 15 of wheat"
  expect stage.headline().starts_with("The harvest is in.")

  stage.choose_crop("Ivyfold", :wheat)
  expect harvest_at_poppy(tab) == "Year 2: It holds 33 carts, 16 of wheat"
  expect stage.headline().starts_with("Settled:") and stage.tally()[0] == "0 moved"

  stage.visit("Ivyfold")
  for _ in 0..2 { tab.click("Undo") }
  expect crop_on_card(tab) == "A field of maize: Rotate"
  expect harvest_at_poppy(tab) == "Year 2: It holds 33 carts, 15 of wheat"
}

test "undo and redo of a crop each end a year whose harvest is in" {
  set_time_limit(8m)
  var stage = Stage.settled()
  tab = stage.tab
  stage.choose_crop("Ivyfold", :wheat)
  tab.click("Triple speed")
  for (button, harvest) in [
    ("Undo", "Year 2: It holds 33 carts, 15 of wheat"),
    ("Redo", "Year 3: It holds 33 carts, 16 of wheat"),
  ] {
    while not stage.headline().starts_with("The harvest is in.") { wait(1s) }
    tab.click(button)
    expect harvest_at_poppy(tab) == harvest
  }
}

// The four buttons are in one row, in the part of the card that shows, which is in the window.
fn expect_crops_in_sight(stage: Stage) {
  card = stage.tab.bounding_box(css("aside"))
  expect card.x >= 0 and card.x + card.width <= F64(stage.window.x)
  expect card.y >= 0 and card.y + card.height <= F64(stage.window.y)
  buttons = stage.tab.bounding_boxes(css(".crops button"))
  expect buttons.size == 4 and not stage.tab.overflows_horizontally(css(".crops"))
  for button in buttons {
    expect button.x >= card.x and button.x + button.width <= card.x + card.width
    expect card.y <= button.y == buttons[0].y and button.y + button.height <= card.y + card.height
  }
}

test "in a window 390 pixels wide, keys alone choose a crop, and a new valley is all on Rotate" {
  set_time_limit(8m)
  stage = Stage.open(width: 390, height: 800)
  tab = stage.tab
  for key in ["s", "tab", "left", "left", "left", "enter"] { tab.press(key) }
  expect_crops_in_sight(stage)
  name = tab.texts(css("aside h2"))
  grain = if crop_on_card(tab) == "A field of oats: Rotate" { "wheat" } else { "oats" }
  while not tab.is_focused("Grow {grain}") { tab.press("tab") }
  tab.press(each("enter", "space"))
  wait(1s)
  expect crop_on_card(tab) == "A field of {grain}: {grain}" and tab.is_focused("Grow {grain}")
  expect_crops_in_sight(stage)

  tab.press("n")
  expect tab.has_text(css("dialog"), "roads and crops that you've changed here will be lost")
  while not tab.is_focused("Leave") { tab.press("tab") }
  tab.press("enter")
  next = World.new(2, best_aspect(stage.window))
  expect next.layout.chosen_crops.all(choice => choice is none) and tab.is_disabled("Undo")
  Stage { ..stage, world: next }.visit(name[0])
  expect tab.texts(css("aside h2")) == name and crop_on_card(tab).ends_with(": Rotate")
}

test "in a window of any shape, the crop buttons are in sight on the longest card" {
  set_time_limit(8m)
  var stage = Stage.open()
  for x in [-50, -15, 20] {
    stage.tab.press("2")
    stage.drag([vec2(F32(x), 0)])
  }

  stage.drag([stage.world.valley.fields[40].house])
  expect stage.tab.count(css(".choices li")) == 9
  for (width, height) in [(320, 480), (390, 800), (568, 220), (740, 300), (1280, 720)] {
    stage.resize(width, height)
    expect_crops_in_sight(stage)
  }
}

test "on a phone, a tap on a field presses none of the crop buttons that open under the finger" {
  set_time_limit(8m)
  stage = Stage.open(width: 390, height: 800)
  tab = stage.tab
  tab.scroll_by(css("canvas"), 0, -900)
  stage.tap(vec2(-6, 0), vec2(0, 0))
  var opened = 0
  for button in tab.bounding_boxes(css(".crops button")) {
    tab.press("escape")
    tab.finger_down(css("canvas"), button.x + button.width / 2, button.y + button.height / 2)
    tab.finger_up()
    opened += tab.count(css(".crops"))
    expect tab.is_disabled("Undo")
  }

  expect opened >= 2
}

test "a mill has from 1 place to 60, and its card says what each end leaves it" {
  set_time_limit(8m)
  stage = Stage.settled()
  tab = stage.tab
  tab.click("Poppy Mill")
  is_largest = each(true, false)
  tab.type("Places", if is_largest { "60" } else { "1" })
  tab.click("Settle at once")
  expect tab.is_disabled("One place more") == is_largest
  expect tab.is_disabled("One place fewer") == not is_largest
  if is_largest {
    expect tab.texts(css(".label"))[poppy] == "Poppy 46/60"
    expect stage.tally() == ["17 moved", "171 placed", "0 applying", "0 unplaced"]
  } else {
    expect stage.tally() == ["43 moved", "137 placed", "0 applying", "34 unplaced"]
    expect tab.texts(css("aside h3"))[0] == "1 place"
    expect tab.texts(css("aside p"))
      == ["It holds 1 cart, 1 of wheat, and has 49 on its waiting list."]
  }
}

test "a leak takes a place off a mill's label, while its card keeps the size that it was given" {
  set_time_limit(8m)
  var stage = Stage.settled()
  tab = stage.tab
  stage.run_until(world => world.leak is not none)
  stage.settle()
  tab.click("Cornflower Mill")
  expect tab.texts(css("h1 small")) == ["Year 2"]
  expect tab.texts(css(".label"))[cornflower] == "Cornflower 28/28"
  expect tab.texts(css("aside h3"))[0] == "29 places"
  expect tab.texts(css("aside p")) == [
    "It holds 28 carts, 3 of maize, and has 19 on its waiting list. A leak has closed one place.",
  ]
}

test "on a phone, the bars and a card fit the screen" {
  set_time_limit(8m)
  tab = Stage.open().tab
  tab.resize(360, 740)
  tab.click("Poppy Mill")
  card = tab.bounding_box(css("aside"))
  expect card.x >= 0 and card.x + card.width <= 360
  for label in ["Look", "Undo", "How it works"] {
    button = tab.bounding_box(label)
    expect button.x >= 0 and button.x + button.width <= 360 and button.y >= card.y + card.height
  }
}
