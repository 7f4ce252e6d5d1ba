// The viewer's changes to the valley: the pointer, the tool in hand, and the steps to undo.
import shading { Vec2, vec2 }
import extra/gestures { Pointers }
import extra/undo { History }
import ./hand { Hand, Tool }
import ./layout { Layout }
import ./session

pub var hand = Hand.new(:look)
pub var history = History<Layout>.new(200)
var pointers = Pointers.new()

pub fn choose(tool: Tool) { @hand = Hand.new(tool) }

pub fn start_over() {
  @history.clear()
  choose(:look)
}

fn point_of(event: PointerEvent) -> Vec2 {
  session.camera.to_valley(vec2(F32(event.x), F32(event.y)))
}

// A second finger gives up the stroke that the first began.
pub fn press(event: PointerEvent) {
  if event.button != 0 { return }
  @pointers.press(event)
  if @pointers.count() > 1 {
    @hand.withdraw()
  } else {
    @hand.press(session.world.valley, session.world.layout, point_of(event))
  }
}

pub fn move(event: PointerEvent) {
  _ = @pointers.move(event)
  @hand.move(session.world.valley, session.world.layout, point_of(event))
}

pub fn lift(event: PointerEvent) {
  @pointers.lift(event)
  plan = @hand.release(session.world.valley, session.world.layout)
  if plan.built().size > session.world.layout.built().size { choose(:look) }
  change_to(plan)
}

pub fn cancel(event: PointerEvent) {
  @pointers.cancel(event)
  @hand.withdraw()
}

pub fn leave() { @hand.withdraw() }

fn change_to(plan: Layout) {
  if plan == session.world.layout { return }
  @history.record(session.world.layout)
  session.rebuild(plan)
}

pub fn step_back() {
  var plan = copy session.world.layout
  if @history.undo(edit plan) { session.rebuild(plan) }
}

pub fn step_forward() {
  var plan = copy session.world.layout
  if @history.redo(edit plan) { session.rebuild(plan) }
}
