// Everything that has a button or a key.
import icons { Drawing }
import router
import widgets/dialog
import widgets/shortcuts { Command }
import ./editor
import ./edits
import ./reader
import ./session

// The help lists these keys. Those of `back` and `next` are two of the story's six, which keys.stet
// hears first.
pub table Order | label: Str        | keys: Str     | icon: Drawing {
  look          | "Look"            | "1"           | icons.mouse_pointer_2
  mill          | "Build a mill"    | "2"           | icons.fan
  road          | "Draw roads"      | "3"           | icons.route
  shears        | "Cut roads"       | "4"           | icons.scissors
  undo          | "Undo"            | "mod+z"       | icons.undo_2
  redo          | "Redo"            | "mod+shift+z" | icons.redo_2
  pause         | "Pause"           | "p"           | icons.pause
  speed_up      | "Triple speed"    | "f"           | icons.fast_forward
  hurry         | "Settle at once"  | "s"           | icons.skip_forward
  next_valley   | "New valley"      | "n"           | icons.dices
  story         | "The story"       | "m"           | icons.book_open
  back          | "Step back"       | "left"        | icons.chevron_left
  next          | "Next step"       | "right"       | icons.chevron_right
  replay        | "Replay"          | "r"           | icons.play
  help          | "How it works"    | "?"           | icons.circle_question_mark
  close         | "Put things down" | "escape"      | icons.x
}

pub var shows_help = false

pub live all = Order.all
  .filter(order => is_possible(order))
  .map(order => Command { id: order, label: order.label, keys: order.keys })

pub fn is_possible(order: Order) -> Bool {
  match order {
    :mill => session.world.layout.unbuilt() is not none
    :undo => edits.history.can_undo()
    :redo => edits.history.can_redo()
    :hurry => session.world.season == :bargaining and not session.is_reading
    :story => reader.can_open()
    :back | :next | :replay => session.is_reading
    else => true
  }
}

// Whether a switch is on. It's none for a command that isn't a switch.
pub fn is_on(order: Order) -> Bool? {
  match order {
    :look => editor.hand.tool == :look
    :mill => editor.hand.tool == :mill
    :road => editor.hand.tool == :road
    :shears => editor.hand.tool == :shears
    :pause => session.is_paused
    :speed_up => session.is_fast
    else => none
  }
}

pub fn run(order: Order) {
  if order is :look | :mill | :road | :shears | :undo | :redo | :next_valley { reader.close() }
  match order {
    :look => editor.choose(:look)
    :mill => editor.choose(:mill)
    :road => editor.choose(:road)
    :shears => editor.choose(:shears)
    :undo => edits.step_back()
    :redo => edits.step_forward()
    :pause => session.toggle_pause()
    :speed_up => session.toggle_pace()
    :hurry => session.hurry()
    :next_valley => move_on()
    :story | :close if session.is_reading => leave_story()
    :story => open_story()
    :back => reader.turn(:previous)
    :next => reader.turn(:next)
    :replay => reader.toggle_replay()
    :help => @shows_help = true
    :close => editor.choose(:look)
  }
}

// Any stroke that's under way is given up.
fn open_story() {
  editor.withdraw()
  reader.open()
}

// The map slides back under the pointer, which is then no longer where the hand was.
fn leave_story() {
  editor.withdraw()
  reader.close()
  Window.focus("moved")
}

pub fn close_help() { @shows_help = false }

const leaving_question = "Leave this valley?"

// Nothing is saved, so the browser asks before the page is reloaded or closed.
task guard_work {
  run while edits.has_work

  await router.ask_before_leaving(leaving_question)
}

// A new valley can't be undone, so this asks before it throws away the viewer's work.
action move_on() {
  skip if running

  if edits.has_work {
    detail = "The mills, roads and crops that you've changed here will be lost."
    if not await dialog.confirm(leaving_question, detail: detail, accept: "Leave") { return }
  }

  session.next_valley()
  editor.start_over()
}
