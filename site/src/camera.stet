// Which part of the valley the window shows.
import shading { Camera2d, Vec2, vec2 }
import extra/gestures { Motion, Placement }
import ./framing { Framing }

const most_zoom = 6.0

// `window` is the size of the map, in CSS pixels. Before `zoom` is applied, the middle of the
// valley is at `origin`, and each of its units takes `fit` pixels.
pub data Camera { window: Vec2, origin: Vec2, fit: F32, zoom: Placement }

// `subject` is the size of the valley.
pub fn Camera.new(frame: Framing, subject: Vec2, zoom: Placement = Placement {}) -> Camera {
  room = frame.clear / (subject + frame.border)
  Camera { window: frame.map, origin: frame.middle, fit: min(room.x, room.y), zoom }
}

// How many pixels a unit of the valley takes.
fn Camera.scale(self) -> F32 { @fit * F32(@zoom.scale) }

pub fn Camera.to_window(self, at: Vec2) -> Vec2 {
  at * @scale() + @origin * F32(@zoom.scale) + vec2(F32(@zoom.x), F32(@zoom.y))
}

pub fn Camera.to_valley(self, pixel: Vec2) -> Vec2 { (pixel - @to_window(Vec2.zero())) / @scale() }

pub fn Camera.view(self) -> Camera2d {
  Camera2d { top_left: @to_valley(Vec2.zero()), size: @window / @scale() }
}

pub fn Camera.middle(self) -> Vec2 { @to_valley(@window / 2) }

pub fn Camera.shows(self, at: Vec2) -> Bool {
  pixel = @to_window(at)
  0 <= pixel.x <= @window.x and 0 <= pixel.y <= @window.y
}

// The drag that would bring a place to the middle of the window.
pub fn Camera.motion_to_center(self, at: Vec2) -> Motion {
  (center, shift) = (@window / 2, @window / 2 - @to_window(at))
  Motion { x: F64(center.x), y: F64(center.y), dx: F64(shift.x), dy: F64(shift.y) }
}

// The zoom after a drag, a pinch or a turn of the wheel. It never shows more than it did at first,
// so the valley can't be lost.
pub fn Camera.zoom_after(self, motion: Motion) -> Placement {
  var zoom = @zoom
  zoom.follow(motion, min_scale: 1, max_scale: most_zoom)
  zoom.x = zoom.x.clamp(F64(@window.x) * (1 - zoom.scale), 0)
  zoom.y = zoom.y.clamp(F64(@window.y) * (1 - zoom.scale), 0)
  zoom
}
