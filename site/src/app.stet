import ./map/route_map { RouteMap }
import ./state
import ./views/itinerary { Itinerary }
import ./views/masthead { Masthead }
import ./views/outlook { Outlook }
import ./views/questions { Questions }

view Page() {
  <Masthead/>
  <main>
    <div class="controls"><Questions/></div>
    <div class="results">
      if state.advice is some(advice) {
        <Outlook advice={advice}/>
        <RouteMap/>
        <Itinerary advice={advice}/>
      }
    </div>
  </main>
}
