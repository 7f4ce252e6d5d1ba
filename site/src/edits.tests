import random
import test_tabs { BrowserTab, css, wait }
import ./liveries
import ./stage { Stage }

with test_tabs

test "one place more and then one fewer leaves no step to undo, and spares the step before it" {
  set_time_limit(8m)
  tab = Stage.open(width: 1280, height: 800).tab
  for button in ["Poppy Mill", "One place more", "One place fewer"] { tab.click(button) }
  expect tab.is_disabled("Undo") and tab.is_disabled("Redo")

  for button in ["Favor oats", "One place more", "One place fewer", "Undo"] { tab.click(button) }
  expect tab.attribute("Favor wheat", "aria-pressed") == "true" and tab.value("Places") == "33"
  expect tab.is_disabled("Undo")
}

// The places and the grain on the open card.
fn settings(tab: BrowserTab) -> Text {
  "{tab.value("Places")} {tab.texts(css("aside [aria-pressed=true]")).join("")}"
}

// Presses Undo or Redo until it's disabled, and returns what the card showed after each press.
fn walk(tab: BrowserTab, button: Str) -> List<Text> {
  var seen = List<Text>()
  while not tab.is_disabled(button) {
    tab.click(button)
    seen.push(settings(tab))
  }

  seen
}

test "whatever sizes a run goes through, it's one step if it ends elsewhere, and otherwise none" {
  set_time_limit(32m)
  tab = Stage.open(width: 1280, height: 800).tab
  tab.click("Pause")
  tab.click("Poppy Mill")
  for length in 1..=3 {
    for code in 0..3.pow(length) {
      // There's a step before the run, and one that could be redone.
      for button in ["Favor oats", "Favor maize", "Undo"] { tab.click(button) }
      sizes = List.filled_by(length, k => 32 + code / 3.pow(k) % 3)
      for size in sizes { tab.type("Places", "{size}") }
      (back, forth): (List<Text>, List<Text>) = if sizes[length - 1] == 33 {
        (["33 wheat"], ["33 oats", "33 maize"])
      } else {
        (["33 oats", "33 wheat"], ["33 oats", "{sizes[length - 1]} oats"])
      }

      expect (sizes, walk(tab, "Undo")) == (sizes, back)
      expect (sizes, walk(tab, "Redo")) == (sizes, forth)
      _ = walk(tab, "Undo")
    }
  }
}

test "undo keeps the last 200 steps" {
  set_time_limit(32m)
  tab = Stage.settled().tab
  tab.click("Pause")
  tab.click("Poppy Mill")
  for step in 0..201 {
    tab.click(if step % 2 == 0 { "Favor oats" } else { "Favor maize" })
  }

  for _ in 0..199 { tab.press("ctrl+z") }
  expect walk(tab, "Undo") == ["33 oats"]
}

test "a drag of a slider is one story, though offers settle at each notch" {
  set_time_limit(8m)
  var stage = Stage.settled()
  tab = stage.tab
  tab.click("Pause")
  tab.click("Mint Mill")
  var press = stage.press_slider()
  for places in reverse 25..29 {
    press.slide_to(places)
    wait(1s)
  }

  press.release()
  expect stage.tally()[0] == "4 moved"
  stage.open_story()
  expect stage.figures()[0] == "169 → 165"
  expect stage.figures()[2..]
    == ["129.44 km → 109.99 km", "4 moved. 0 ended better off, and 4 worse off."]
  for farm in ["Dunmead", "Foxton", "Mossacre", "Wrencombe"] {
    expect tab.has_text(css(".steps"), "{farm} loses its place at Mint Mill.")
  }

  tab.click("Undo")
  expect tab.value("Places") == "29" and tab.is_disabled("Undo")
}

test "separate drags, and presses of buttons or keys, each have their own story" {
  set_time_limit(8m)
  stage = Stage.settled()
  tab = stage.tab
  tab.click("Pause")
  tab.click("Mint Mill")
  for places in reverse 27..29 {
    var press = stage.press_slider()
    press.slide_to(places)

    // It's let go far from the slider.
    tab.point_at("Places", press.x, -300)
    press.release()
    expect stage.tally()[0] == "1 moved"
  }

  for _ in 0..2 {
    tab.press_in("Places", "left")
    expect stage.tally()[0] == "1 moved"
  }

  tab.click("Undo")
  tab.click("Settle at once")
  for _ in 0..4 { tab.click("One place fewer") }
  expect stage.tally()[..2] == ["1 moved", "165 placed"]
}

// What the labels and the tally say of the growers, apart from how many moved.
fn Stage.standing(self) -> List<Text> { @tab.texts(css(".label b, .tally li:not(.moved)")) }

test "whatever happens during a drag, its story runs from the press to the release" {
  set_time_limit(16m)
  var stage = Stage.settled(), rng = random.new(each(1..=4))
  tab = stage.tab
  for drag in 0..3 {
    tab.click(liveries.name_of(rng.below(6)))
    (before, start) = (stage.standing(), tab.value("Places").to_int() else 0)
    var press = stage.press_slider(is_finger: drag == 1)
    for by in [-3 - rng.below(3), rng.below(5) - 2, 3 + rng.below(3)] {
      press.slide_to(start + by)

      // The longest wait can bring a load in, so that the next notch begins a year.
      match rng.below(4) {
        0 => tab.press("p")
        1 => wait(1s)
        2 => tab.press("s")
        else => {
          tab.press("s")
          wait(9s)
        }
      }
    }

    press.release()
    tab.press("s")
    after = stage.standing()
    stage.open_story()
    expect stage.standing() == after
    stage.turn_to(0)
    expect stage.standing() == before
    stage.close_story()
  }
}
