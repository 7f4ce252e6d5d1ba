// Which part of the valley the window shows.
import shading { Camera2d, Vec2, vec2 }

// The page's bars take up this many pixels, above and below the valley together.
const bars_height: F32 = 140

// `window` is in CSS pixels, and `subject` is the size of the valley.
pub data Camera { window: Vec2, subject: Vec2 }

fn clear_part(window: Vec2) -> Vec2 {
  vec2(max(window.x, 1), max(window.y - bars_height, window.y / 2 + 1))
}

// The shape of valley that best fills a window.
pub fn best_aspect(window: Vec2) -> F32 { clear_part(window).x / clear_part(window).y }

// How many pixels a unit of the valley takes.
pub fn Camera.scale(self) -> F32 {
  room = clear_part(@window) / (@subject + 6)
  min(room.x, room.y)
}

pub fn Camera.to_valley(self, pixel: Vec2) -> Vec2 { (pixel - @window / 2) / @scale() }

pub fn Camera.to_window(self, at: Vec2) -> Vec2 { (at - @to_valley(Vec2.zero())) * @scale() }

pub fn Camera.view(self) -> Camera2d {
  Camera2d { top_left: @to_valley(Vec2.zero()), size: @window / @scale() }
}
