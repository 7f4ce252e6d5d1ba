import test_tabs { css }
import ./stage { Stage }

test "style.css gives a map narrow bars at just the width that leaves room for them"
    with test_tabs {
  set_time_limit(8m)
  tab = Stage.open().tab
  for width in [narrow_map_width, narrow_map_width + 1] {
    tab.resize(width, 800)
    (title, tally) = (tab.bounding_box(css("hgroup")), tab.bounding_box(css(".tally")))
    expect (tally.y >= title.y + title.height) == is_narrow(vec2(F32(width), 800))
  }
}
