// How the window is shared among the valley, the bars and the story. Sizes are in CSS pixels.
//
// The bars and the story are laid out by style.css, and what's here is the room that's left for
// them. So if you change the size of one there, change its room here. views/story.tests checks
// that they fit, in many sizes of window.
import shading { Vec2, vec2 }

// A map this wide or less has narrow bars. It has to match `@container (max-width: 700px)`.
const narrow_map_width = 700

// The room to leave above the valley for `main > header`, and below it for `main > footer`. Each
// includes its bar's gap from the edge of the map.
table Bars        | above: F32 | below: F32 {
  // The title is beside the tally, and the hint is over the buttons, where it may overlap the
  // forest.
  wide            | 70         | 70
  // The title is over the tally, and the hint takes two lines.
  narrow          | 100        | 100
  // Nothing may overlap a field, even where a touch screen makes the buttons taller.
  wide_by_story   | 90         | 90
  // Above is just the tally. Below are a row of those taller buttons, and the label of a mill at
  // the valley's foot.
  narrow_by_story | 43         | 71
}

// The story takes this share of the window's width, or of its height if it's under the map.
const story_share: F32 = 0.42

// Beside the map it needs no more than this, which fits its title and buttons in a row.
const most_story_width: F32 = 370

// Under the map, it needs room for its buttons, its figures and one long step, and stops growing
// once it has room for a few.
const least_story_height: F32 = 184
const most_story_height: F32 = 310

// In a narrower window than this, the story's buttons don't fit beside the map.
const least_width_for_story_beside = 568

// In a lower window than this, the story leaves too little above it for the map and its bars.
const least_height_for_story_below = 400

// `map` is the size of the part of the window that the valley is drawn in. The valley is centered
// on `middle`, and just fits `clear` with a `border` round it, which is in the valley's own units
// and counts both sides.
pub data Framing { map: Vec2, middle: Vec2, clear: Vec2, border: F32 }

// The valley has the whole window, and at least half of its height.
pub fn whole(window: Vec2) -> Framing {
  between(if is_narrow(window) { :narrow } else { :wide }, window, window.y / 2, border: 6)
}

// The valley has what the story leaves, and at least a third of its height. The outermost fields
// overhang the valley's edge, and this border has room for all of each.
pub fn by_story(window: Vec2) -> Framing {
  map = window - taken_by_story(window)
  between(
    if is_narrow(map) { :narrow_by_story } else { :wide_by_story },
    map,
    map.y / 3,
    border: 11,
  )
}

// In a map that's too low, the valley keeps `least_height`, and runs under the bars.
fn between(bars: Bars, map: Vec2, least_height: F32, border: F32) -> Framing {
  Framing {
    map,
    middle: (map + vec2(0, bars.above - bars.below)) / 2,
    clear: vec2(max(map.x, 1), max(map.y - bars.above - bars.below, least_height + 1)),
    border,
  }
}

fn is_narrow(map: Vec2) -> Bool { map.x <= narrow_map_width }

// The story goes under the map in a tall window, or in one that only has room for it there.
pub fn has_story_below(window: Vec2) -> Bool {
  window.y > window.x
    or (window.x < least_width_for_story_beside and window.y >= least_height_for_story_below)
}

fn taken_by_story(window: Vec2) -> Vec2 {
  share = (window * story_share).map(part => part.round())
  if has_story_below(window) {
    vec2(0, share.y.clamp(least_story_height, most_story_height))
  } else {
    vec2(min(share.x, most_story_width), 0)
  }
}

// The shape of valley that best fills a window.
pub fn best_aspect(window: Vec2) -> F32 {
  clear = whole(window).clear
  clear.x / clear.y
}
