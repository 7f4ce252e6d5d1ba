// Which part of the valley the window shows.
import shading { Camera2d, Vec2, vec2 }
import extra/gestures { Motion, Placement }

const most_zoom = 6.0

// `window` is in CSS pixels, and `subject` is the size of the valley. Before `zoom` is applied, the
// valley just fits between the page's bars.
pub data Camera {
  window: Vec2,
  subject: Vec2,
  zoom: Placement = Placement {},
  is_by_story: Bool = false,
}

// The bars take more lines in a narrow window.
fn clear_part(window: Vec2) -> Vec2 {
  bars_height: F32 = if window.x > 700 { 140 } else { 200 }
  vec2(max(window.x, 1), max(window.y - bars_height, window.y / 2 + 1))
}

// The pixels to leave above and below the valley while the story is open. A narrow map's bars are
// cut short, and there's room below for the label of a mill at the valley's foot.
fn margins_by_story(map: Vec2) -> (F32, F32) {
  if map.x > 700 { (90, 90) } else { (43, 71) }
}

fn clear_part_by_story(map: Vec2) -> Vec2 {
  (above, below) = margins_by_story(map)
  vec2(max(map.x, 1), max(map.y - above - below, map.y / 3 + 1))
}

// The shape of valley that best fills a window.
pub fn best_aspect(window: Vec2) -> F32 { clear_part(window).x / clear_part(window).y }

// The story goes under the map in a tall window, or in one that only has room for it there.
pub fn has_story_below(window: Vec2) -> Bool {
  window.y > window.x or (window.x < 568 and window.y >= 400)
}

// The camera for the part of a window that the story leaves to the map.
pub fn Camera.by_story(window: Vec2, subject: Vec2, zoom: Placement = Placement {}) -> Camera {
  size = (window * 0.42).map(part => part.round()).max(vec2(0, 184)).min(vec2(370, 310))
  taken = if has_story_below(window) { vec2(0, size.y) } else { vec2(size.x, 0) }
  Camera { window: window - taken, subject, zoom, is_by_story: true }
}

// How many pixels a unit of the valley takes. The outermost fields overhang its edge, and beside
// the story there's room for all of each.
fn Camera.scale(self) -> F32 {
  room = if @is_by_story {
    clear_part_by_story(@window) / (@subject + 11)
  } else {
    clear_part(@window) / (@subject + 6)
  }

  min(room.x, room.y) * F32(@zoom.scale)
}

// Where the middle of the valley is, before `zoom` is applied.
fn Camera.origin(self) -> Vec2 {
  if not @is_by_story { return @window / 2 }
  (above, below) = margins_by_story(@window)
  (@window + vec2(0, above - below)) / 2
}

pub fn Camera.to_window(self, at: Vec2) -> Vec2 {
  at * @scale() + @origin() * F32(@zoom.scale) + vec2(F32(@zoom.x), F32(@zoom.y))
}

pub fn Camera.to_valley(self, pixel: Vec2) -> Vec2 { (pixel - @to_window(Vec2.zero())) / @scale() }

pub fn Camera.view(self) -> Camera2d {
  Camera2d { top_left: @to_valley(Vec2.zero()), size: @window / @scale() }
}

pub fn Camera.middle(self) -> Vec2 { @to_valley(@window / 2) }

pub fn Camera.shows(self, at: Vec2) -> Bool {
  pixel = @to_window(at)
  0 <= pixel.x <= @window.x and 0 <= pixel.y <= @window.y
}

// The drag that would bring a place to the middle of the window.
pub fn Camera.motion_to_center(self, at: Vec2) -> Motion {
  (center, shift) = (@window / 2, @window / 2 - @to_window(at))
  Motion { x: F64(center.x), y: F64(center.y), dx: F64(shift.x), dy: F64(shift.y) }
}

// The zoom after a drag, a pinch or a turn of the wheel. It never shows more than it did at first,
// so the valley can't be lost.
pub fn Camera.zoom_after(self, motion: Motion) -> Placement {
  var zoom = @zoom
  zoom.follow(motion, min_scale: 1, max_scale: most_zoom)
  zoom.x = zoom.x.clamp(F64(@window.x) * (1 - zoom.scale), 0)
  zoom.y = zoom.y.clamp(F64(@window.y) * (1 - zoom.scale), 0)
  zoom
}
