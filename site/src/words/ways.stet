// What each way that she can tell us about is called, and what her posted wait has done to it.
import ../airport/links { Leg, Link }
import ../airport/stops { Queues }
import ../rules/deadlines { minutes }
import ../rules/trip { Trip }

pub fn name(link: Link) -> Text {
  match link.way {
    :queue(stop) => stop.label
    :lift => "Lift to {link.to.label}"
    :shuttle => "Shuttle"
    else => panic("only a queue, a lift or the shuttle has a name")
  }
}

// A short wait changes only the usual time, which a range wouldn't show.
pub fn wait_note(leg: Leg, trip: Trip) -> Text? {
  wait = try trip.conditions.wait_at(leg.link)
  times = Queues.all.map(queues => "{queues.name} {minutes(leg, trip, queues)}")
  "From your posted wait of {wait} min: {times.join(", ")}."
}
