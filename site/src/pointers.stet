// The mouse and the fingers. The page hears each press, move and lift once, wherever it lands.
//
// One pointer on the map works the tool in hand, or else drags the map. A second finger anywhere
// gives up the first one's stroke, and if both are on the map or its labels, they pinch.
import browser
import shading { Vec2, vec2 }
import extra/gestures { Pointers }
import ./editor
import ./edits
import ./session

// An element says that it's one of these by its `data-surface`.
pub type Surface = map | label | slider

// The pointers that are down on the map, and the fingers that are on its labels.
var down = Pointers.new()

pub live is_any_on_map = @down.count() > 0

pub fn press(event: PointerEvent) {
  surface = if event.button == 0 { surface_under(event) } else { none }
  if surface == :slider { edits.begin_drag(event.id) }
  if surface == :map or (surface == :label and event.touch) { @down.press(event) }
  if is_later_finger(event) or (surface == :map and @down.count() > 1) {
    editor.withdraw()
  } else if surface == :map {
    editor.take_hold(point_of(event))
  }
}

pub fn move(event: PointerEvent) {
  drag = @down.move(event)

  // A finger that's alone on a label is left to the label.
  if surface_under(event) == :label {
    if drag is some(motion) and motion.pointer_count > 1 { session.move_camera(motion) }
    return
  }

  if drag is some(motion) and not editor.hand.is_busy() { session.move_camera(motion) }

  // While a press may still be a tap, the hand stays put.
  if @down.count() == 0 or (@down.count() == 1 and drag is not none) {
    editor.move_hand(point_of(event))
  }
}

// A label or a slider may have gone by the time that it's let go.
pub fn lift(event: PointerEvent) {
  is_tap = @down.lift(event)
  if surface_under(event) == :map { editor.let_go(is_tap) }
  edits.end_drag(event.id)
}

pub fn cancel(event: PointerEvent) {
  @down.cancel(event)
  if surface_under(event) == :map { editor.withdraw() }
  edits.end_drag(event.id)
}

pub fn turn_wheel(event: PointerEvent) {
  event.prevent_default()
  session.move_camera(gestures.wheel(event, always_zooms: true))
}

// The map is at the page's top left corner, so the page's pixels are the map's too.
fn point_of(event: PointerEvent) -> Vec2 {
  session.camera.to_valley(vec2(F32(event.x), F32(event.y)))
}

fn surface_under(event: PointerEvent) -> Surface? {
  target = try browser.event_of(event.handle)?.target?.as<browser.Element>()
  Surface.from_name(try target.closest("[data-surface]")?.get_attribute("data-surface"))
}

fn is_later_finger(event: PointerEvent) -> Bool {
  browser.event_of(event.handle)?.as<browser.PointerEvent>()?.is_primary == false
}
