import widgets/dialog
import ./map/route_map { RouteMap }
import ./state
import ./views/deadline_chart { DeadlineChart }
import ./views/guidance { Guidance }
import ./views/itinerary { Itinerary }
import ./views/masthead { Masthead }
import ./views/outlook { Outlook }
import ./views/questions { Questions }
import ./views/settling { SettleOnChange }

view Page() {
  <Masthead/>
  <main class.underway={state.is_underway}>
    <div class="controls" class.settling={settling.is_settling}>
      <SettleOnChange mover={:journey(settling.scene)}/>
      if state.is_underway { <Guidance/> } else { <Questions/> }
    </div>
    <div class="results">
      if state.advice is some(advice) { <Outlook advice={advice}/> }
      <RouteMap/>
      <div class="details">
        <Itinerary/>
        if state.advice is some(advice) { <DeadlineChart legs={advice.flight_legs else []}/> }
      </div>
    </div>
  </main>
  <dialog.ConfirmDialog/>
}
