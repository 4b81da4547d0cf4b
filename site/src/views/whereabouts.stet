// Invites her to say where she is, since advice from her last stop may be too hopeful by now.
import ../airport/places { Place }
import ../rules/choices { Choices }
import ../state
import ../words/ways
import ./report_form { TimeForm }

pub view Whereabouts(options: Choices) {
  var chosen: Place? = none
  live stage = if @chosen is some(place) { options.stage(:place(place)) } else { none }

  task clear_choice {
    run while @chosen is not none and @stage is none

    @chosen = none
  }

  <div class="whereabouts">
    <label for="place">"Where are you now?"</label>
    <small id="place-hint" class="muted">
      "Your route starts from {state.standing.place.label} at "
      "{state.progress.time(state.progress.now())}. "
      "Say where you are before you join a queue, since it counts in full from then."
    </small>
    <select id="place" aria-describedby="place-hint" value={edit @chosen}>
      <option value="">"Choose a place"</option>
      for place in options.places() {
        <option value={place.name}>{ways.place_listing(place, state.trip)}</option>
      }
    </select>
    if @stage is some(stage) { <TimeForm stage={stage}/> }
  </div>
}
