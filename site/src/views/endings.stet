// The ways that a journey ends.
import icons { Icon }
import ../rules/deadlines { gate_closes }
import ../rules/trip { Bag }
import ../state

pub view Boarded() {
  live spare = state.progress.left() - gate_closes

  <section class="ending comfortable">
    <span class="picture flying"><Icon name={icons.plane_takeoff}/></span>
    <h2>"You made it."</h2>
    <p>
      "You reached Gate {state.trip.onward.gate} at {state.progress.time(state.progress.now())}, "
      if @spare <= 0 {
        "in the very minute that it closed."
      } else {
        "{@spare.with_noun("minute", "minutes")} before it closed."
      }
    </p>
    <p>"Enjoy {state.trip.onward.city}."</p>
  </section>
}

table where_bags_are(bag: Bag) -> Str {
  :on_belt => "I haven't collected my bags yet."
  :in_hand => "I have my bags with me."
  :settled => "My bags are checked onto that flight."
}

pub view AtDesk() {
  live departs = state.progress.time(state.progress.departure())

  <section class="ending missed">
    <span class="picture"><Icon name={icons.concierge_bell}/></span>
    <h2>"Rebook here, at {state.standing.place.label}."</h2>
    <p>"Tell the staff:"</p>
    <blockquote>
      "I landed from {state.trip.inbound.city} at {state.progress.time(0)}, "
      "and I can't make the {@departs} to {state.trip.onward.city}. "
      if state.has_no_open_way { "There's no open way to Gate {state.trip.onward.gate}. " }
      if state.trip.bags != :no_bags { "{where_bags_are(state.standing.bag)} " }
      if state.trip.walking.avoids_stairs { "I can't use stairs. " }
      "Can you put me on the next flight?"
    </blockquote>
  </section>
}

pub view Stranded() {
  <section class="ending missed">
    <span class="picture"><Icon name={icons.hand}/></span>
    <h2>"Stay where you are and ask staff for help."</h2>
    <p>"No transfer desk can be reached from {state.standing.place.label}."</p>
  </section>
}
