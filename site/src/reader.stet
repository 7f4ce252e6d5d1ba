// The open story, and the step that the viewer has turned to. Nothing here changes the world.
import shading { Vec2 }
import widgets/list_keys { Move }
import ./session
import ./spotlight { Spotlight }
import ./story { Story }
import ./telling

// Steps are numbered from 1, and 0 is "Before".
pub var number: Size = 0

pub live story: Story? = if session.is_reading { session.world.story } else { none }

// What each step says, by its number.
pub live lines: List<Text> = if @story is some(it) {
  (land, sown) = (session.world.valley, session.world.sown)
  ["Before"] + List.filled_by(it.steps.size, k => telling.words_for(it, land, sown, k + 1))
} else {
  []
}

pub live still = @story.map(it => it.stills[@number])
pub live spotlight = @story.map(it => Spotlight.new(it, session.world.valley, @number))
pub live is_at_end = @number == @lines.size - 1

pub fn can_open() -> Bool {
  session.world.story is not none and session.world.market.is_settled()
}

pub fn open() {
  session.begin_reading()
  @number = @lines.size - 1
}

pub fn close() {
  replay.stop()
  session.end_reading()
}

// This stops a replay. There's nothing beyond either end.
pub fn go_to(wanted: Int) {
  replay.stop()
  if 0 <= wanted < @lines.size { @number = wanted }
}

pub fn turn(move: Move) {
  go_to(list_keys.item_after(move, @number, @lines.size, :stop, _ => true) else return)
}

// A click on a marked field goes to the first step that mentions it.
pub fn click(at: Vec2) {
  field = session.world.valley.field_at(at) else return
  if @story is some(it) and @spotlight is some(light) and light.marks(field) {
    go_to(it.first_to_mention(field) else panic("a step mentions each marked field"))
  }
}

pub live is_replaying = replay.running

pub fn toggle_replay() {
  if replay.running { replay.stop() } else { replay() }
}

// Each step stays for a glance at the map, and then for as long as its words take to read.
action replay() {
  skip if running

  if @is_at_end { @number = 0 }
  while not @is_at_end {
    await sleep(1s + 200ms * @lines[@number].words().list().size)
    @number += 1
  }
}
