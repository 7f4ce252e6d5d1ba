// The viewer's changes to the valley: the pointer, the tool in hand, and the steps to undo.
import browser
import shading { Vec2, vec2 }
import extra/gestures { Pointers }
import extra/undo { History }
import ./hand { Hand, Tool }
import ./layout { Layout, Places }
import ./reader
import ./session
import ./subjects { Subject, subject_at }
import ./tastes { Grain, MillId }

pub var hand = Hand.new(:look)
pub var history = History<Layout>.new(200)
var pointers = Pointers.new()
var chosen: Subject? = none

// A run of changes to one mill's size, with the layout and the history from before it began.
data Resizing { mill: MillId, plan: Layout, history: History<Layout> }

var resizing: Resizing? = none

// The pointer that holds a slider, and whether anything has changed since it was pressed.
data SliderDrag { pointer: Int, has_changed: Bool = false }

var slider_drag: SliderDrag? = none

pub live is_pointer_down = @pointers.count() > 0

// Whether leaving the valley would lose anything of the viewer's.
pub live has_work = @history.can_undo() or @history.can_redo()

// A mill that has been pulled down is no longer selected.
pub live selected = if @chosen is some(:mill(mill)) and session.world.layout.sites[mill] is none {
  none
} else {
  @chosen
}

// What a click would select.
pub live hovered = if @hand.tool == :look and @hand.at is some(at) {
  subject_at(session.world, at)
} else {
  none
}

pub fn choose(tool: Tool) {
  @hand = Hand.new(tool)
  select(none)
}

pub fn select(subject: Subject?) { (@chosen, @resizing) = (subject, none) }

pub fn start_over() {
  @history.clear()
  choose(:look)
}

fn point_of(event: PointerEvent) -> Vec2 {
  session.camera.to_valley(vec2(F32(event.x), F32(event.y)))
}

// A second pointer gives up the stroke that the first began.
pub fn press(event: PointerEvent) {
  if event.button != 0 { return }
  @pointers.press(event)
  if @pointers.count() > 1 { @hand.withdraw() } else { take_hold(point_of(event)) }
}

// Two fingers never make a stroke, even if one of them is on a bar or a card.
pub fn press_anywhere(event: PointerEvent) {
  if browser.event_of(event.handle)?.as<browser.PointerEvent>()?.is_primary == false {
    @hand.withdraw()
  }
}

// A finger on a label can be part of a pinch. Alone, it's left to the label.
pub fn press_label(event: PointerEvent) {
  if event.touch {
    @pointers.press(PointerEvent { ..event, x: event.client_x, y: event.client_y })
  }
}

pub fn move_on_label(event: PointerEvent) {
  if @pointers.move(event) is some(motion) and motion.pointer_count > 1 {
    session.move_camera(motion)
  }
}

pub fn press_slider(event: PointerEvent) {
  if event.button == 0 { @slider_drag = SliderDrag { pointer: event.id } }
}

// A label or a slider may have gone by the time that it's let go, so the whole page listens.
pub fn lift_anywhere(event: PointerEvent) {
  @pointers.cancel(event)
  if @slider_drag?.pointer == event.id { @slider_drag = none }
}

// A drag that isn't a stroke moves the camera. While a press may still be a tap, the hand stays
// put.
pub fn move(event: PointerEvent) {
  drag = @pointers.move(event)
  if drag is some(motion) and not @hand.is_busy() { session.move_camera(motion) }
  if @pointers.count() == 0 or (@pointers.count() == 1 and drag is not none) {
    move_hand(point_of(event))
  }
}

pub fn turn_wheel(event: PointerEvent) {
  event.prevent_default()
  session.move_camera(gestures.wheel(event, always_zooms: true))
}

pub fn lift(event: PointerEvent) { let_go(@pointers.lift(event)) }

// The past can't be edited, so while the story is open the hand takes hold of nothing.
pub fn take_hold(at: Vec2) {
  if session.is_reading { return move_hand(at) }
  @hand.press(session.world.valley, session.world.layout, at)
}

pub fn move_hand(to: Vec2) { @hand.move(session.world.valley, session.world.layout, to) }

pub fn let_go(is_tap: Bool) {
  if session.is_reading {
    if is_tap and @hand.at is some(at) { reader.click(at) }
    return
  }

  if is_tap and @hand.tool == :look { select(@hovered) }
  unbuilt = session.world.layout.unbuilt()
  change_to(@hand.release(session.world.valley, session.world.layout))

  // A new mill opens its card, so that it can be sized at once.
  if unbuilt is some(mill) and session.world.layout.sites[mill] is not none {
    choose(:look)
    select(:mill(mill))
  }
}

pub fn cancel(event: PointerEvent) {
  @pointers.cancel(event)
  @hand.withdraw()
}

pub fn leave() { @hand.withdraw() }

fn change_to(plan: Layout) {
  if plan == session.world.layout { return }
  @history.record(session.world.layout)
  adopt(plan)
}

fn adopt(plan: Layout) {
  @resizing = none
  session.rebuild(plan, @slider_drag?.has_changed else false)
  if edit @slider_drag is some(drag) { drag.has_changed = true }
}

// A run of changes to one mill's size, as from its slider, is undone in one step. One that's back
// where it began leaves the history as it found it.
pub fn resize(mill: MillId, places: Int) {
  var plan = copy session.world.layout
  if edit plan.sites[mill] is some(site) { site.places = Places.of(places) else return }
  if plan == session.world.layout { return }
  start = if @resizing is some(run) and run.mill == mill {
    copy run
  } else {
    Resizing { mill, plan: session.world.layout, history: @history }
  }

  @history = start.history
  if plan != start.plan { @history.record(start.plan) }
  adopt(plan)
  @resizing = start
}

pub fn favor(mill: MillId, grain: Grain) {
  var plan = copy session.world.layout
  if edit plan.sites[mill] is some(site) { site.favorite = grain }
  change_to(plan)
}

// A choice of none puts the field on Rotate.
pub fn choose_crop(field: Size, choice: Grain?) {
  var plan = copy session.world.layout
  plan.chosen_crops[field] = choice
  change_to(plan)
}

pub fn demolish(mill: MillId) {
  var plan = copy session.world.layout
  plan.sites[mill] = none
  change_to(plan)
}

pub fn step_back() {
  var plan = copy session.world.layout
  if @history.undo(edit plan) { adopt(plan) }
}

pub fn step_forward() {
  var plan = copy session.world.layout
  if @history.redo(edit plan) { adopt(plan) }
}
