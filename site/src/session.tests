import test_tabs { BrowserTab, becomes_true, css, wait }
import ./liveries
import ./stage { Stage }
import ./trials { change, cornflower, poppy }

with test_tabs

test "the bars and the labels tell what the market is doing" {
  set_time_limit(8m)
  var stage = Stage.open()
  (tab, count) = (stage.tab, stage.world.crops.size)
  expect stage.headline() == "Offers travel out, and each mill holds its favorites."
  expect stage.tally() == ["0 placed", "{count} applying", "0 unplaced"]
  stage.run(15)
  expect tab.texts(css(".label")) == stage.world.layout.built().map(((mill, site)) => {
    held = stage.world.market.standings().count(it => it == :held(mill))
    "{liveries.of(mill).title} {held}/{site.places}"
  })

  stage.settle()
  expect stage.headline() == "Settled: no grower and mill would both rather have each other."
  expect stage.tally() == ["{count - 2} placed", "0 applying", "2 unplaced"]
  expect tab.is_disabled("Settle at once")
  stage.run(20)
  expect stage.headline() == "The carts roll along the settled routes."
}

test "time can be paused or hurried, and a new valley starts afresh" {
  set_time_limit(8m)
  var stage = Stage.open()
  stage.tab.click("Pause")
  wait(5s)
  expect stage.tally()[0] == "0 placed"

  stage.tab.press("p")
  stage.tab.click("Triple speed")
  wait(1s)
  for _ in 0..5 { stage.world.step(0.6) }
  expect stage.tally()[0] == "{stage.world.market.standings().count(it => it is :held(_))} placed"

  stage.tab.click("Triple speed")
  stage.tab.click("New valley")
  stage.world = World.new(2, best_aspect(vec2(960, 640)))
  expect stage.tally() == ["0 placed", "{stage.world.crops.size} applying", "0 unplaced"]
}

test "the world outlasts the loss of the GPU" {
  set_time_limit(8m)
  var stage = Stage.open()
  stage.settle()
  stage.tab.click("Pause")
  stage.tab.lose_gpu(1s)
  wait(5s)
  stage.tab.click("Pause")
  stage.look_once_settled()
  stage.expect_territories()
}

test "the page tells of the night, the new year and its leak" {
  set_time_limit(8m)
  var stage = Stage.open()
  stage.settle()
  stage.run_until(world => world.season is :night(_))
  expect stage.headline() == "The harvest is in. Next year, the crops will be different."
  stage.run_until(world => world.year == 2)
  expect stage.tab.texts(css("h1 small")) == ["Year 2"]
  stage.settle()
  stage.run_until(world => world.leak is not none)
  mill = stage.world.leak else panic("there's no leak")
  (title, places) = (liveries.of(mill).title, stage.world.layout.mills()[mill].places - 1)
  expect stage.headline() == "A leak closes one place at {title} Mill. Watch where that cart goes."
  expect stage.tab.texts(css(".label"))[mill] == "{title} {places}/{places}"
}

test "a mill that's resized at night begins a new year, whose harvest is then brought in" {
  set_time_limit(8m)
  var stage = Stage.open()
  stage.settle()
  stage.run_until(world => world.season is :night(_))
  stage.resize_mill(cornflower, 1)
  expect stage.headline() == "Your change begins a new year, and growers are making new offers."
  stage.run_until(world => world.season == :hauling)
  expect stage.headline() == "The carts roll along the settled routes."
  expect stage.tab.texts(css("h1 small")) == ["Year 2"]
  expect stage.tab.texts(css(".label"))[cornflower] == "Cornflower 26/26"
    and stage.tally()[3] == "1 unplaced"
}

test "a change begins a new year during a pause too, and undo and redo don't turn it back" {
  set_time_limit(8m)
  var stage = Stage.open(width: 1280, height: 800)
  tab = stage.tab
  stage.settle()
  stage.run_until(world => world.season is :night(_))
  tab.click("Pause")
  tab.click("Poppy Mill")
  for (button, label) in [("One place fewer", "32/32"), ("Undo", "32/33"), ("Redo", "32/32")] {
    tab.click(button)
    wait(1s)
    expect tab.texts(css("h1 small")) == ["Year 2"] and tab.texts(css(".label b"))[poppy] == label
    expect stage.headline() == "Your change begins a new year, and growers are making new offers."
  }

  tab.click("Pause")
  expect becomes_true(30s, () => stage.tally()[2] == "0 applying")
  expect stage.tally() == ["2 moved", "168 placed", "0 applying", "3 unplaced"]
}

test "settling at once also ends a pause" {
  set_time_limit(8m)
  var stage = Stage.settled()
  tab = stage.tab
  tab.click("Pause")
  stage.resize_mill(poppy, 1)
  stage.settle()
  expect tab.attribute("Pause", "aria-pressed") == "false"
  stage.run_until(world => world.season == :hauling)
  expect stage.headline() == "The carts roll along the settled routes."
  expect tab.texts(css("h1 small")) == ["Year 1"] and stage.tally()[1] == "170 placed"
}

test "resizing the window keeps the valley, and drops the zoom" {
  set_time_limit(8m)
  tab = Stage.settled().tab
  tab.click("Pause")
  (labels, words) = (tab.bounding_boxes(css(".label")), tab.texts(css(".label, .tally")))
  tab.scroll_by(css("canvas"), 0, -300)
  expect tab.bounding_boxes(css(".label")) != labels
  tab.resize(1000, 700)
  tab.resize(1280, 800)
  expect tab.bounding_boxes(css(".label")) == labels and tab.texts(css(".label, .tally")) == words
}

test "a change that's made during a pause still shows who is unplaced" {
  set_time_limit(8m)
  var stage = Stage.open()
  stage.settle()
  stage.run(5)
  stage.tab.click("Pause")
  for (mill, _) in stage.world.layout.built() {
    stage.tab.click(liveries.name_of(mill))
    stage.tab.click("Pull it down")
  }

  change(edit stage.world, (edit plan) => plan.sites.fill(none))
  stage.run(5)
  stage.look()
  expect stage.tally()[3] == "{stage.world.crops.size} unplaced"
  stage.expect_territories()
}
