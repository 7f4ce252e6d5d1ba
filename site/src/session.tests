import test_tabs { BrowserTab, becomes_true, css, wait }
import ./liveries
import ./stage { Stage }
import ./trials { cornflower, poppy }

with test_tabs

test "the bars and the labels tell what the market is doing" {
  set_time_limit(8m)
  var stage = Stage.open()
  (tab, count) = (stage.tab, stage.world.crops.size)
  expect stage.headline() == "Offers travel out, and each mill holds its favorites."
  expect stage.tally() == ["0 placed", "{count} applying", "0 unplaced"]
  stage.run(15)
  expect tab.texts(css(".label")) == stage.world.layout.built().map(((mill, site)) => {
    held = stage.world.market.standings().count(it => it == :held(mill))
    "{liveries.of(mill).title} {held}/{site.places}"
  })

  stage.settle()
  expect stage.headline() == "Settled: no grower and mill would both rather have each other."
  expect stage.tally() == ["{count - 2} placed", "0 applying", "2 unplaced"]
  expect tab.is_disabled("Settle at once")
  stage.run(20)
  expect stage.headline() == "The carts roll along the settled routes."
}

test "time can be paused or hurried, and a new valley starts afresh" {
  set_time_limit(8m)
  var stage = Stage.open()
  stage.tab.click("Pause")
  wait(5s)
  expect stage.tally()[0] == "0 placed"

  stage.tab.press("p")
  stage.tab.click("Triple speed")
  wait(1s)
  for _ in 0..5 { stage.world.step(0.6) }
  expect stage.tally()[0] == "{stage.world.market.standings().count(it => it is :held(_))} placed"

  stage.tab.click("Triple speed")
  stage.tab.click("New valley")
  stage.world = World.new(2, best_aspect(vec2(960, 640)))
  expect stage.tally() == ["0 placed", "{stage.world.crops.size} applying", "0 unplaced"]
}

test "the world outlasts the loss of the GPU" {
  set_time_limit(8m)
  var stage = Stage.open()
  stage.settle()
  stage.tab.click("Pause")
  stage.tab.lose_gpu(1s)
  wait(5s)
  stage.tab.click("Pause")
  stage.look_once_settled()
  stage.expect_territories()
}

test "the page tells of the night, the new year and its leak" {
  set_time_limit(8m)
  var stage = Stage.open()
  stage.settle()
  stage.run_until(world => world.season is :night(_))
  expect stage.headline() == "The harvest is in. Next year, the crops will be different."
  stage.run_until(world => world.year == 2)
  expect stage.tab.texts(css("h1 small")) == ["Year 2"]
  stage.settle()
  stage.run_until(world => world.leak is not none)
  mill = stage.world.leak else panic("there's no leak")
  (title, places) = (liveries.of(mill).title, stage.world.layout.mills()[mill].places - 1)
  expect stage.headline() == "A leak closes one place at {title} Mill. Watch where that cart goes."
  expect stage.tab.texts(css(".label"))[mill] == "{title} {places}/{places}"
}

test "a mill that's resized at night begins a new year, whose harvest is then brought in" {
  set_time_limit(8m)
  var stage = Stage.open()
  stage.settle()
  stage.run_until(world => world.season is :night(_))
  stage.resize_mill(cornflower, 1)
  expect stage.headline() == "Your change begins a new year, and growers are making new offers."
  stage.run_until(world => world.season == :hauling)
  expect stage.headline() == "The carts roll along the settled routes."
  expect stage.tab.texts(css("h1 small")) == ["Year 2"]
  expect stage.tab.texts(css(".label"))[cornflower] == "Cornflower 26/26"
    and stage.tally()[3] == "1 unplaced"
}

test "a change begins a new year during a pause too, and undo and redo don't turn it back" {
  set_time_limit(8m)
  var stage = Stage.open(width: 1280, height: 800)
  tab = stage.tab
  stage.settle()
  stage.run_until(world => world.season is :night(_))
  tab.click("Pause")
  tab.click("Poppy Mill")
  for (button, label) in [("One place fewer", "32/32"), ("Undo", "32/33"), ("Redo", "32/32")] {
    tab.click(button)
    wait(1s)
    expect tab.texts(css("h1 small")) == ["Year 2"] and tab.texts(css(".label b"))[poppy] == label
    expect stage.headline() == "Your change begins a new year, and growers are making new offers."
  }

  tab.click("Pause")
  expect becomes_true(30s, () => stage.tally()[2] == "0 applying")
  expect stage.tally() == ["2 moved", "168 placed", "0 applying", "3 unplaced"]
}

test "the help opens and closes, and a valley that has been changed isn't left without asking" {
  set_time_limit(8m)
  tab = Stage.open().tab
  tab.click("How it works")
  expect tab.has_text(css("dialog"), "deferred acceptance")
  expect tab.has_text(css("dialog"), "A load that's in is never taken back.")
  expect tab.has_text(css("dialog"), "press moved, or M, to read the story")
  expect tab.has_text(css("dialog"), "On Rotate, it grows whatever each year sows in it.")
  expect tab.has_text(css("dialog"), "A white flag marks a field whose grain you chose.")
  tab.click("Back to the valley")
  expect tab.count(css("dialog")) == 0

  tab.click("Poppy Mill")
  tab.click("Pull it down")
  tab.click("New valley")
  tab.click("Cancel")
  expect tab.count(css(".label")) == 5
  tab.click("New valley")
  tab.click("Leave")
  expect tab.count(css(".label")) == 6 and tab.is_disabled("Undo")
}

test "in a window that's too low for the help, it opens at its top" {
  set_time_limit(8m)
  tab = Stage.open().tab
  for (width, height) in [(360, 640), (390, 700), (740, 300)] {
    tab.resize(width, height)
    tab.click("How it works")
    expect tab.bounding_box(css("dialog h2")).y > tab.bounding_box(css("dialog")).y
    tab.press("escape")
  }
}

test "on a phone, the bars and a card fit the screen" {
  set_time_limit(8m)
  tab = Stage.open().tab
  tab.resize(360, 740)
  tab.click("Poppy Mill")
  card = tab.bounding_box(css("aside"))
  expect card.x >= 0 and card.x + card.width <= 360
  for label in ["Look", "Undo", "How it works"] {
    button = tab.bounding_box(label)
    expect button.x >= 0 and button.x + button.width <= 360 and button.y >= card.y + card.height
  }
}

test "tabbing to a mill that a zoom has put out of sight doesn't slide the page" {
  set_time_limit(8m)
  tab = Stage.open().tab
  for _ in 0..2 { tab.scroll_by(css("canvas"), 0, -900) }
  for _ in 0..5 { tab.press("tab") }
  expect tab.bounding_box(css("canvas")).x == 0
}

test "wherever the viewer zooms, Tab goes only to what's in sight, and the page stays in place" {
  set_time_limit(8m)
  (tab, canvas) = (Stage.open().tab, css("canvas"))
  (x, y) = each((150.0, 150.0), (480.0, 320.0), (900.0, 500.0))
  tab.finger_down(canvas, x, y, finger: 1)
  tab.finger_down(canvas, x - 40, y, finger: 2)
  tab.finger_move(canvas, x - 140, y, finger: 2)
  tab.finger_up(finger: 2)
  tab.finger_up(finger: 1)
  (whole, undo) = (tab.bounding_box(canvas), tab.bounding_box("Undo"))
  var labels = 0
  while not tab.is_focused("Look") {
    tab.press("tab")
    expect tab.bounding_box(canvas) == whole and tab.bounding_box("Undo") == undo
    if tab.count(css(".label:focus")) == 0 { continue }
    expect tab.bounding_box(css(".label:focus")).overlaps(whole)
    labels += 1
  }

  expect labels == 6
}

test "a reload asks before it throws away a change" {
  set_time_limit(8m)
  tab = Stage.open().tab
  tab.click("Poppy Mill")
  tab.click("Pull it down")
  tab.reload()
  expect tab.browser_messages() == ["Leave site?"]
}

test "a new valley asks before it throws away a change that could be redone" {
  set_time_limit(8m)
  tab = Stage.open().tab
  tab.click("Poppy Mill")
  tab.click("Pull it down")
  tab.click("Undo")
  tab.click("New valley")
  expect tab.count(css("dialog")) == 1
}

// Leaves the valley by a reload or for a new one, and returns whether the page asked first.
fn asks_on_leaving(tab: BrowserTab, by_reload: Bool) -> Bool {
  if by_reload {
    before = tab.browser_messages().size
    tab.reload()
    return tab.browser_messages().size > before
  }

  tab.click("New valley")
  asks = tab.count(css("dialog")) == 1
  if asks { tab.click("Leave") }
  asks
}

test "each way of leaving a valley asks first if anything was changed there, and only then" {
  set_time_limit(8m)
  (tab, by_reload) = (Stage.open().tab, each(true, false))
  for changes in reverse 0..=2 {
    for undone in 0..=changes {
      for mill in 0..changes {
        tab.press_in("{liveries.of(mill).title} Mill", "enter")
        tab.click("One place fewer")
      }

      for _ in 0..undone { tab.click("Undo") }
      expect (changes, undone, asks_on_leaving(tab, by_reload)) == (changes, undone, changes > 0)
    }
  }
}

test "settling at once also ends a pause" {
  set_time_limit(8m)
  var stage = Stage.settled()
  tab = stage.tab
  tab.click("Pause")
  stage.resize_mill(poppy, 1)
  stage.settle()
  expect tab.attribute("Pause", "aria-pressed") == "false"
  stage.run_until(world => world.season == :hauling)
  expect stage.headline() == "The carts roll along the settled routes."
  expect tab.texts(css("h1 small")) == ["Year 1"] and stage.tally()[1] == "170 placed"
}

test "resizing the window keeps the valley, and drops the zoom" {
  set_time_limit(8m)
  tab = Stage.settled().tab
  tab.click("Pause")
  (labels, words) = (tab.bounding_boxes(css(".label")), tab.texts(css(".label, .tally")))
  tab.scroll_by(css("canvas"), 0, -300)
  expect tab.bounding_boxes(css(".label")) != labels
  tab.resize(1000, 700)
  tab.resize(1280, 800)
  expect tab.bounding_boxes(css(".label")) == labels and tab.texts(css(".label, .tally")) == words
}
