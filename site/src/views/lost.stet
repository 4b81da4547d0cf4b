// Lets her see whether there's time to go back for something. It's only a look, and saves nothing.
import ../rules/retracing { WayBack, retrace }
import ../state
import ../words/stop_names
import ../words/verdicts
import ../words/ways
import ./direction_list { Directions }
import ./settling { SettleOnChange }

pub view LostSomething() {
  live reports = state.progress.reports

  // This is how many reports she had made when she last had it.
  var picked: Size? = none

  <details class="lost panel">
    <summary>"Lost something?"</summary>
    <label>
      "Where did you last have it?"
      <select value={edit @picked}>
        <option value="">"Choose one of your reports"</option>
        for i, report in reverse @reports key i {
          <option value="{i + 1}">
            "{stop_names.reported(state.progress, i)}, {state.progress.time(report.at)}"
          </option>
        }
      </select>
    </label>
    <div class="look" aria-live="polite">
      if @picked is some(count) { <Look count={count}/> }
    </div>
  </details>
}

view Look(count: Size) {
  live place = state.progress.place_after(count).label
  live retracing = retrace(state.progress, state.guide, count)

  // Giving up stairs can change the way back.
  <SettleOnChange mover={:stairs_on_way_back(state.trip.walking.avoids_stairs)}/>
  match @retracing {
    :still_there => {
      <p>"By your last report, you're still there, at {@place}."</p>
      <button on.click={Window.focus("place")}>"Moved on? Say where you are"</button>
    }
    :way_back(way) => <GoingBack place={@place} way={way}/>
    :barred(leg) => <p>"You can't retrace your steps to {@place}. {ways.why_barred(leg)}"</p>
  }
  <p class="staff">"If you don't go back yourself, staff can look for it."</p>
}

view GoingBack(place: Str, way: WayBack) {
  <dl class={way.verdict.name}>
    <div><dt>"Going back"</dt><dd>"{way.minutes} min"</dd></div>
    <div><dt>"There at"</dt><dd>{state.progress.time(way.arrives_at)}</dd></div>
    <div><dt>"Connection then"</dt><dd class="verdict">{verdicts.title(way.verdict)}</dd></div>
  </dl>
  <SettleOnChange mover={:slow_ride_warning(way.is_tight_for_rides)}/>
  if way.is_tight_for_rides { <p>{ways.why_tight(way.legs)}</p> }
  if not way.has_way_on { <p>"There's no open way to your gate from there."</p> }
  <Directions legs={way.legs}/>
  for note in Set.of(way.bypassed.map(ways.why_bypassed)) { <p class="bypassed">{note}</p> }
  <small class="muted">
    "That's from {state.standing.place.label} at {state.progress.time(state.progress.now())}, "
    "with the usual times and none for searching. If you go, report {place} once you're there."
  </small>
}
