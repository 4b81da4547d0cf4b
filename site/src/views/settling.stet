// The guard against double clicks. When the controls move, the second half of one would land on
// another control, so for a moment they ignore the pointer.
import ../rules/conditions { Conditions }
import ../rules/hurrying { Suggestion }
import ../state

// This is all that sets it off. For a new line that moves the controls, add a case here, and draw a
// SettleOnChange beside that line.
pub type Mover =
  | journey(Scene?)
  | brisk_minute(is_shown: Bool)
  | stairs_on_way_back(are_avoided: Bool)
  | slow_ride_warning(is_shown: Bool)

// The parts of her journey that rearrange the controls.
pub data Scene {
  reports_made: Int,
  stops_ahead: List<Text>,
  conditions: Conditions,
  faster_pace: Suggestion?,
}

// There's none until she sets off, since the questions stay where they are.
pub live scene: Scene? = if state.is_underway {
  Scene {
    reports_made: state.progress.reports.size,
    stops_ahead: state.stops_ahead,
    conditions: state.trip.conditions,
    faster_pace: state.faster_pace,
  }
} else {
  none
}

pub live is_settling = settle.running

action settle() {
  restart if running

  await sleep(500ms)
}

// Starts the guard whenever `mover` changes. Being drawn, removed or given a new key doesn't.
pub view SettleOnChange(mover: Mover) {
  var last = mover

  task settle_controls {
    run while @last != mover

    // She isn't halfway through a double click here when another tab moves her journey on.
    if not (mover is :journey(_) and state.is_from_other_tab) { settle() }
    @last = mover
  }
}
