import test_tabs { BrowserTab, css }
import ./liveries
import ./stage { Stage }

with test_tabs

test "the help opens and closes, and a valley that has been changed isn't left without asking" {
  set_time_limit(8m)
  tab = Stage.open().tab
  tab.click("How it works")
  expect tab.has_text(css("dialog"), "deferred acceptance")
  expect tab.has_text(css("dialog"), "A load that's in is never taken back.")
  expect tab.has_text(css("dialog"), "press moved, or M, to read the story")
  expect tab.has_text(css("dialog"), "On Rotate, it grows whatever each year sows in it.")
  expect tab.has_text(css("dialog"), "A white flag marks a field whose grain you chose.")
  tab.click("Back to the valley")
  expect tab.count(css("dialog")) == 0

  tab.click("Poppy Mill")
  tab.click("Pull it down")
  tab.click("New valley")
  tab.click("Cancel")
  expect tab.count(css(".label")) == 5
  tab.click("New valley")
  tab.click("Leave")
  expect tab.count(css(".label")) == 6 and tab.is_disabled("Undo")
}

test "a reload asks before it throws away a change" {
  set_time_limit(8m)
  tab = Stage.open().tab
  tab.click("Poppy Mill")
  tab.click("Pull it down")
  tab.reload()
  expect tab.browser_messages() == ["Leave site?"]
}

test "a new valley asks before it throws away a change that could be redone" {
  set_time_limit(8m)
  tab = Stage.open().tab
  tab.click("Poppy Mill")
  tab.click("Pull it down")
  tab.click("Undo")
  tab.click("New valley")
  expect tab.count(css("dialog")) == 1
}

// Leaves the valley by a reload or for a new one, and returns whether the page asked first.
fn asks_on_leaving(tab: BrowserTab, by_reload: Bool) -> Bool {
  if by_reload {
    before = tab.browser_messages().size
    tab.reload()
    return tab.browser_messages().size > before
  }

  tab.click("New valley")
  asks = tab.count(css("dialog")) == 1
  if asks { tab.click("Leave") }
  asks
}

test "each way of leaving a valley asks first if anything was changed there, and only then" {
  set_time_limit(8m)
  (tab, by_reload) = (Stage.open().tab, each(true, false))
  for changes in reverse 0..=2 {
    for undone in 0..=changes {
      for mill in 0..changes {
        tab.press_in(liveries.name_of(mill), "enter")
        tab.click("One place fewer")
      }

      for _ in 0..undone { tab.click("Undo") }
      expect (changes, undone, asks_on_leaving(tab, by_reload)) == (changes, undone, changes > 0)
    }
  }
}
