// The page's state: the world, and how the viewer is watching it.
import shading { Vec2, vec2 }
import extra/gestures { Motion, Placement }
import ./camera { Camera }
import ./framing { best_aspect }
import ./layout { Layout }
import ./world { World }

const fast_pace: F32 = 3

pub var window = window_size()
var zoom = Placement {}

// The story has a zoom of its own, so that the valley comes back as it was left.
var story_zoom = Placement {}

// Each valley is made from its number, so everyone begins in the same one.
pub var valley_number = 1
pub var world = World.new(1, best_aspect(window_size()))
pub var is_paused = false
pub var is_fast = false

// Time stands still while the story is open.
pub var is_reading = false

pub live camera = if @is_reading {
  Camera.new(framing.by_story(@window), @world.valley.size, zoom: @story_zoom)
} else {
  Camera.new(framing.whole(@window), @world.valley.size, zoom: @zoom)
}

fn window_size() -> Vec2 {
  (width, height) = Window.size()
  vec2(F32(width), F32(height))
}

task follow_window {
  loop {
    await Window.wait_for(["resize"])
    (@window, @zoom, @story_zoom) = (window_size(), Placement {}, Placement {})
  }
}

pub fn move_camera(motion: Motion) {
  after = @camera.zoom_after(motion)
  if @is_reading { @story_zoom = after } else { @zoom = after }
}

pub fn center_on(at: Vec2) { move_camera(@camera.motion_to_center(at)) }

pub fn pass_time(seconds: F32) {
  if @is_reading { return }
  if @is_paused {
    @world.stand_still(seconds)
  } else {
    @world.step(if @is_fast { seconds * fast_pace } else { seconds })
  }
}

pub fn begin_reading() { (@is_reading, @story_zoom) = (true, Placement {}) }

pub fn end_reading() { @is_reading = false }

pub fn toggle_pause() { @is_paused = not @is_paused }

pub fn toggle_pace() { @is_fast = not @is_fast }

pub fn hurry() {
  @world.hurry()
  @is_paused = false
}

pub fn rebuild(plan: Layout, is_mid_drag: Bool) { @world.rebuild(plan, is_mid_drag: is_mid_drag) }

pub fn next_valley() {
  @valley_number += 1
  @zoom = Placement {}
  @world = World.new(@valley_number, best_aspect(@window))
}
