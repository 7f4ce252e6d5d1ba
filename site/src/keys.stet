// Where each key goes: to the valley's cursor, to an open story, or to a command.
import widgets/list_keys { Move }
import widgets/shortcuts
import ./commands
import ./reader
import ./session
import ./steering

var listener = shortcuts.Listener()

// Whether the valley has been clicked since its cursor last showed. A click gives it the focus, but
// leaves the arrows to an open story.
var was_valley_clicked = false

// The page hears each key that the cursor hasn't taken, wherever the focus is.
pub fn press(event: KeyEvent) {
  if session.is_reading and story_move_for(event) is some(move) {
    event.prevent_default()
    reader.turn(move)
  } else if @listener.press(event, commands.all) is some(order) {
    commands.run(order)
  }
}

// These six keys turn the story. The page keys are left to scroll, since one step can be taller
// than the list. Left and Right count only by themselves, since with Alt they're the browser's.
fn story_move_for(event: KeyEvent) -> Move? {
  is_alone = not (event.shift or event.ctrl or event.alt or event.meta)
  match event.key {
    "ArrowLeft" if is_alone => :previous
    "ArrowRight" if is_alone => :next
    "ArrowUp" => :previous
    "ArrowDown" => :next
    "Home" => :first
    "End" => :last
    else => none
  }
}

// While the valley has the focus, it hears a key before the page does.
pub fn press_on_valley(event: KeyEvent) {
  if session.is_reading and @was_valley_clicked and event.key.starts_with("Arrow") { return }
  steering.press(event)
  if steering.is_on { @was_valley_clicked = false }
}

// A Tab that's let go on the valley has just brought the focus there.
pub fn lift_on_valley(event: KeyEvent) {
  if event.key != "Tab" { return }
  steering.start()
  @was_valley_clicked = false
}

pub fn note_click_on_valley() {
  steering.stop()
  @was_valley_clicked = true
}
