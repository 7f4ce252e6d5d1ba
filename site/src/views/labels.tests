import test_tabs { css }
import ../stage { Stage }

with test_tabs

test "tabbing to a mill that a zoom has put out of sight doesn't slide the page" {
  set_time_limit(8m)
  tab = Stage.open().tab
  for _ in 0..2 { tab.scroll_by(css("canvas"), 0, -900) }
  for _ in 0..5 { tab.press("tab") }
  expect tab.bounding_box(css("canvas")).x == 0
}

test "wherever the viewer zooms, Tab goes only to what's in sight, and the page stays in place" {
  set_time_limit(8m)
  (tab, canvas) = (Stage.open().tab, css("canvas"))
  (x, y) = each((150.0, 150.0), (480.0, 320.0), (900.0, 500.0))
  tab.finger_down(canvas, x, y, finger: 1)
  tab.finger_down(canvas, x - 40, y, finger: 2)
  tab.finger_move(canvas, x - 140, y, finger: 2)
  tab.finger_up(finger: 2)
  tab.finger_up(finger: 1)
  (whole, undo) = (tab.bounding_box(canvas), tab.bounding_box("Undo"))
  var labels = 0
  while not tab.is_focused("Look") {
    tab.press("tab")
    expect tab.bounding_box(canvas) == whole and tab.bounding_box("Undo") == undo
    if tab.count(css(".label:focus")) == 0 { continue }
    expect tab.bounding_box(css(".label:focus")).overlaps(whole)
    labels += 1
  }

  expect labels == 6
}
