// Invites her to say where she is, since advice from her last stop may be too hopeful by now.
import ../airport/places { Place }
import ../rules/choices { Choices }
import ../state
import ../words/ways
import ./report_choice { report_choice }
import ./report_form { TimeForm }

pub view Whereabouts(options: Choices) {
  live choice = report_choice()
  live chosen: Place? = if @choice.target is some(:place(place)) { place } else { none }

  fn choose(place: Place?) {
    if place is some(it) { @choice.choose(:place(it)) } else { @choice.clear() }
  }

  <div class="whereabouts">
    <label for="place">"Where are you now?"</label>
    <small id="place-hint" class="muted">
      "Your route starts from {state.standing.place.label} at "
      "{state.progress.time(state.progress.now())}. "
      "Say where you are before you join a queue, since it counts in full from then."
    </small>
    <select id="place" aria-describedby="place-hint" value={@chosen} on.change={choose(value)}>
      <option value="">"Choose a place"</option>
      for place in options.places() {
        <option value={place.name}>{ways.place_listing(place, state.trip)}</option>
      }
    </select>
    if @choice.target is some(target) and options.stage(target) is some(stage) {
      <TimeForm stage={stage}/>
    }
  </div>
}
