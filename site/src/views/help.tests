import test_tabs { css }
import ../stage { Stage }

with test_tabs

test "in a window that's too low for the help, it opens at its top" {
  set_time_limit(8m)
  tab = Stage.open().tab
  for (width, height) in [(360, 640), (390, 700), (740, 300)] {
    tab.resize(width, height)
    tab.click("How it works")
    expect tab.bounding_box(css("dialog h2")).y > tab.bounding_box(css("dialog")).y
    tab.press("escape")
  }
}
