// The pointer, and the tool in hand.
import browser
import shading { Vec2, vec2 }
import extra/gestures { Pointers }
import ./edits
import ./hand { Hand, Tool }
import ./reader
import ./selection { select }
import ./session
import ./subjects { subject_at }

pub var hand = Hand.new(:look)
var pointers = Pointers.new()

pub live is_pointer_down = @pointers.count() > 0

// What a click would select.
pub live hovered = if @hand.tool == :look and @hand.at is some(at) {
  subject_at(session.world, at)
} else {
  none
}

pub fn choose(tool: Tool) {
  @hand = Hand.new(tool)
  select(none)
}

pub fn start_over() {
  edits.forget_steps()
  choose(:look)
}

fn point_of(event: PointerEvent) -> Vec2 {
  session.camera.to_valley(vec2(F32(event.x), F32(event.y)))
}

// A second pointer gives up the stroke that the first began.
pub fn press(event: PointerEvent) {
  if event.button != 0 { return }
  @pointers.press(event)
  if @pointers.count() > 1 { @hand.withdraw() } else { take_hold(point_of(event)) }
}

// Two fingers never make a stroke, even if one of them is on a bar or a card.
pub fn press_anywhere(event: PointerEvent) {
  if browser.event_of(event.handle)?.as<browser.PointerEvent>()?.is_primary == false {
    @hand.withdraw()
  }
}

// A finger on a label can be part of a pinch. Alone, it's left to the label.
pub fn press_label(event: PointerEvent) {
  if event.touch {
    @pointers.press(PointerEvent { ..event, x: event.client_x, y: event.client_y })
  }
}

pub fn move_on_label(event: PointerEvent) {
  if @pointers.move(event) is some(motion) and motion.pointer_count > 1 {
    session.move_camera(motion)
  }
}

pub fn press_slider(event: PointerEvent) {
  if event.button == 0 { edits.begin_drag(event.id) }
}

// A label or a slider may have gone by the time that it's let go, so the whole page listens.
pub fn lift_anywhere(event: PointerEvent) {
  @pointers.cancel(event)
  edits.end_drag(event.id)
}

// A drag that isn't a stroke moves the camera. While a press may still be a tap, the hand stays
// put.
pub fn move(event: PointerEvent) {
  drag = @pointers.move(event)
  if drag is some(motion) and not @hand.is_busy() { session.move_camera(motion) }
  if @pointers.count() == 0 or (@pointers.count() == 1 and drag is not none) {
    move_hand(point_of(event))
  }
}

pub fn turn_wheel(event: PointerEvent) {
  event.prevent_default()
  session.move_camera(gestures.wheel(event, always_zooms: true))
}

pub fn lift(event: PointerEvent) { let_go(@pointers.lift(event)) }

// The past can't be edited, so while the story is open the hand takes hold of nothing.
pub fn take_hold(at: Vec2) {
  if session.is_reading { return move_hand(at) }
  @hand.press(session.world.valley, session.world.layout, at)
}

pub fn move_hand(to: Vec2) { @hand.move(session.world.valley, session.world.layout, to) }

pub fn let_go(is_tap: Bool) {
  if session.is_reading {
    if is_tap and @hand.at is some(at) { reader.click(at) }
    return
  }

  if is_tap and @hand.tool == :look { select(@hovered) }
  unbuilt = session.world.layout.unbuilt()
  edits.change_to(@hand.release(session.world.valley, session.world.layout))

  // A new mill opens its card, so that it can be sized at once.
  if unbuilt is some(mill) and session.world.layout.sites[mill] is not none {
    choose(:look)
    select(:mill(mill))
  }
}

pub fn cancel(event: PointerEvent) {
  @pointers.cancel(event)
  @hand.withdraw()
}

pub fn leave() { @hand.withdraw() }
