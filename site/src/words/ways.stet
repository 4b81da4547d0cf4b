// What each way and place that she can tell us about is called, and what a posted wait has done.
import ../airport/links { Leg, Link }
import ../airport/places { Place }
import ../airport/stops { Queues }
import ../rules/deadlines { minutes }
import ../rules/trip { Trip }

pub fn name(link: Link) -> Text {
  match link.way {
    :queue(stop) => stop.label
    :lift => "Lift to {link.to.label}"
    :shuttle => "Shuttle"
    else => panic("only a queue, a lift or the shuttle has a name")
  }
}

// She may not know a place's name, but can see the queue, lift or shuttle that's there.
pub fn place_listing(place: Place, trip: Trip) -> Text {
  var sights = List<Text>()
  for link in Link.all {
    if link.from != place and (link.to != place or link.is_one_way()) { continue }
    sight = match link.way {
      :queue(:gate) | :queue(:transfer_desk) => continue  // The place is named after it.
      :queue(stop) => stop.label
      :lift => "lift"
      :shuttle => "shuttle"
      :walk(_) | :stairs | :exit_doors => continue
    }

    sights.push(if trip.conditions.is_shut(link) { "{sight} shut" } else { sight })
  }

  title = place.label[..1].upper_ascii() + place.label[1..]
  if sights.is_empty() { title } else { "{title} ({sights.join(", ")})" }
}

// A short wait changes only the usual time, which a range wouldn't show.
pub fn wait_note(leg: Leg, trip: Trip) -> Text? {
  wait = try trip.conditions.wait_at(leg.link)
  times = Queues.all.map(queues => "{queues.name} {minutes(leg, trip, queues)}")
  "From your posted wait of {wait} min: {times.join(", ")}."
}

// Why she can't retrace this leg.
pub fn why_barred(leg: Leg) -> Text {
  match leg.link.way {
    :queue(:plane_door) => "You can't get back on the plane."
    :queue(stop) => "{stop.label} is one-way."
    :exit_doors => "The doors into the Baggage Hall are one-way."
    :stairs | :lift => "You can't use stairs, and the lift to {leg.link.to.label} is shut."
    :walk(_) | :shuttle => panic("a walk is never shut, and the tunnel is beside the shuttle")
  }
}

// Why the way back leaves out something that she came by.
pub fn why_bypassed(link: Link) -> Text {
  match link.way {
    :stairs => "You came by stairs, which you can't use now, so this takes the lift instead."
    :lift => "You came by a lift that's now shut, so this takes the stairs instead."
    :shuttle => "You came by the shuttle, which is now shut, so this takes the tunnel instead."
    else => panic("only stairs, a lift or the shuttle is bypassed")
  }
}

// Why a way back is tight, though it would be comfortable with the usual times.
pub fn why_tight(legs: [Leg]) -> Text {
  var rides = List<Text>()
  if legs.any(leg => leg.link.way == :lift) { rides.push("the lift") }
  if legs.any(leg => leg.link.way == :shuttle) { rides.push("the shuttle") }
  "It's tight because {rides.join(" or ")} may be slow on the way back."
}
