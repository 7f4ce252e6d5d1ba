// The mill or the field whose card is open.
import ./edits
import ./session
import ./subjects { Subject }

var latest: Subject? = none

// A mill that has been pulled down is no longer selected.
pub live subject = if @latest is some(:mill(mill)) and session.world.layout.sites[mill] is none {
  none
} else {
  @latest
}

pub fn select(wanted: Subject?) {
  @latest = wanted
  edits.end_run()
}
