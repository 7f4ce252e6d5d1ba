// The viewer's changes to the valley, and the steps to undo. Each change is a new layout.
//
// Changes to a mill's size are grouped in two ways, which end at different times. A run is one step
// to undo, and a drag is one story. So a run can take in several drags and presses of buttons, and
// each of those has a story of its own.
import extra/undo { History }
import ./layout { Layout, Places }
import ./session
import ./tastes { Grain, MillId }

const most_steps = 200

pub var history = History<Layout>.new(most_steps)

// A run lasts until any other change, or until the selection changes. It has the layout and the
// history from before it began.
data Run { mill: MillId, plan: Layout, history: History<Layout> }

var run: Run? = none

// A drag lasts from a pointer's press on a slider to its release.
data Drag { pointer: Int, has_changed: Bool = false }

var drag: Drag? = none

// Whether leaving the valley would lose anything of the viewer's.
pub live has_work = @history.can_undo() or @history.can_redo()

pub fn forget_steps() { @history.clear() }

pub fn end_run() { @run = none }

pub fn begin_drag(pointer: Int) { @drag = Drag { pointer } }

// Ends the drag, if it's this pointer's.
pub fn end_drag(pointer: Int) {
  if @drag?.pointer == pointer { @drag = none }
}

pub fn change_to(plan: Layout) {
  if plan == session.world.layout { return }
  @history.record(session.world.layout)
  adopt(plan)
}

fn adopt(plan: Layout) {
  end_run()
  session.rebuild(plan, @drag?.has_changed else false)
  if edit @drag is some(held) { held.has_changed = true }
}

// A run that's back where it began leaves the history as it found it.
pub fn resize(mill: MillId, places: Int) {
  var plan = copy session.world.layout
  if edit plan.sites[mill] is some(site) { site.places = Places.of(places) else return }
  if plan == session.world.layout { return }
  start = if @run is some(begun) and begun.mill == mill {
    copy begun
  } else {
    Run { mill, plan: session.world.layout, history: @history }
  }

  @history = start.history
  if plan != start.plan { @history.record(start.plan) }
  adopt(plan)
  @run = start
}

pub fn favor(mill: MillId, grain: Grain) {
  var plan = copy session.world.layout
  if edit plan.sites[mill] is some(site) { site.favorite = grain }
  change_to(plan)
}

// A choice of none puts the field on Rotate.
pub fn choose_crop(field: Size, choice: Grain?) {
  var plan = copy session.world.layout
  plan.chosen_crops[field] = choice
  change_to(plan)
}

pub fn demolish(mill: MillId) {
  var plan = copy session.world.layout
  plan.sites[mill] = none
  change_to(plan)
}

pub fn step_back() {
  var plan = copy session.world.layout
  if @history.undo(edit plan) { adopt(plan) }
}

pub fn step_forward() {
  var plan = copy session.world.layout
  if @history.redo(edit plan) { adopt(plan) }
}
