// The tool in hand, and its clicks and strokes. A pointer and the keyboard's cursor both work it.
import shading { Vec2 }
import ./edits
import ./hand { Hand, Tool }
import ./reader
import ./selection { select }
import ./session
import ./subjects { subject_at }

pub var hand = Hand.new(:look)

// What a click would select.
pub live hovered = if @hand.tool == :look and @hand.at is some(at) {
  subject_at(session.world, at)
} else {
  none
}

pub fn choose(tool: Tool) {
  @hand = Hand.new(tool)
  select(none)
}

pub fn start_over() {
  edits.forget_steps()
  choose(:look)
}

// The past can't be edited, so while the story is open the hand takes hold of nothing.
pub fn take_hold(at: Vec2) {
  if session.is_reading { return move_hand(at) }
  @hand.press(session.world.valley, session.world.layout, at)
}

pub fn move_hand(to: Vec2) { @hand.move(session.world.valley, session.world.layout, to) }

pub fn let_go(is_tap: Bool) {
  if session.is_reading {
    if is_tap and @hand.at is some(at) { reader.click(at) }
    return
  }

  if is_tap and @hand.tool == :look { select(@hovered) }
  unbuilt = session.world.layout.unbuilt()
  edits.change_to(@hand.release(session.world.valley, session.world.layout))

  // A new mill opens its card, so that it can be sized at once.
  if unbuilt is some(mill) and session.world.layout.sites[mill] is not none {
    choose(:look)
    select(:mill(mill))
  }
}

// Takes the hand off the valley, which gives up any stroke that's under way.
pub fn withdraw() { @hand.withdraw() }
