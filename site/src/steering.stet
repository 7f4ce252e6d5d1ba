// The keyboard's way to work on the valley: a cursor that does whatever a pointer can.
import shading { Vec2, vec2 }
import extra/gestures { Motion }
import ./editor
import ./pointers
import ./session

// A stride is short enough to land in every field, and within the shears' reach of every road.
const stride: F32 = 2

// The cursor can go this far into the forest, since the outermost lanes do.
const forest_reach: F32 = 3

const zoom_step = 1.5

pub var is_on = false
pub var cursor = Vec2.zero()

// The cursor comes back where it was left, if that's in sight.
pub fn start() {
  if not session.camera.shows(@cursor) { @cursor = session.camera.middle() }
  @is_on = true
  move_by(Vec2.zero())
}

// This gives up any stroke that the keys had begun.
pub fn stop() {
  if @is_on { editor.withdraw() }
  @is_on = false
}

pub fn press(event: KeyEvent) {
  if event.ctrl or event.alt or event.meta or pointers.is_any_on_map { return }
  match event.key {
    "ArrowLeft" => steer(vec2(-stride, 0))
    "ArrowRight" => steer(vec2(stride, 0))
    "ArrowUp" => steer(vec2(0, -stride))
    "ArrowDown" => steer(vec2(0, stride))
    "+" | "=" => zoom(zoom_step)
    "-" => zoom(1 / zoom_step)
    "Enter" | " " => if not event.repeat { use_tool(event.key == " ") }
    else => return
  }

  // Otherwise an arrow would also turn to another step of the story.
  event.stop_propagation()
  event.prevent_default()
}

fn steer(by: Vec2) {
  start()
  move_by(by)
  session.center_on(@cursor)
}

fn move_by(by: Vec2) {
  edge = session.world.valley.size / 2 + forest_reach
  @cursor = (@cursor + by).max(-edge).min(edge)
  editor.move_hand(@cursor)
}

fn zoom(scale: F64) {
  start()
  session.move_camera(Motion { x: 0, y: 0, scale })
  session.center_on(@cursor)
}

// A key ends a stroke that's under way. Otherwise it begins one if it `holds`, or else clicks. It
// never acts at a cursor that the viewer hasn't seen yet.
fn use_tool(holds: Bool) {
  if not @is_on { return start() }
  if editor.hand.is_busy() { return editor.let_go(false) }
  editor.take_hold(@cursor)
  if not (holds and editor.hand.is_busy()) { editor.let_go(true) }
}
