// The proof that with nothing shut, a search never leaves her stranded. The page doesn't run this.
// It shows one way that always works, however slow. She can walk anywhere within a zone by way of
// its desk, and a few errands take her from zone to zone.
import ../airport/flights { Inbound, Onward }
import ../airport/links { Leg, Link }
import ../airport/places { Place, Zone }
import ./routes { after, may_take }
import ./search { BestRoutes }
import ./trip { Bag, Standing }

// Until she has boarded, a route is found, wherever she is and whatever she holds.
pub proof fn finds_a_way(best: BestRoutes, start: Standing) {
  require not start.is_aboard() and is_all_open(best)
  claim best.has_route(start)

  // If she isn't indoors, she's on the plane that brought her, and its door leads in.
  if is_indoors(start.place) {
    finds_a_way_indoors(best, start)
  } else {
    door = signposts[Int(start.place)].leg
    finds_a_way_indoors(best, after(start, door))
    best.extends(start, door)
  }
}

proof fn finds_a_way_indoors(best: BestRoutes, start: Standing) {
  require is_indoors(start.place) and is_all_open(best)
  claim best.has_route(start)

  if best.search.goal == :flight { runs_errands(best, start) } else { walks_to_desk(best, start) }
}

spec fn is_all_open(best: BestRoutes) -> Bool { best.search.trip.conditions.is_all_open() }

spec fn is_indoors(place: Place) -> Bool {
  (every flight: Inbound { flight.plane != place })
    and every flight: Onward { flight.plane != place }
}

table counter_of(zone: Zone) -> Link {
  :arrivals      => :arrivals_counter
  :international => :international_counter
  :domestic      => :domestic_counter
  :baggage_hall  => :baggage_counter
  :landside      => :landside_counter
}

fn desk_of(zone: Zone) -> Place { counter_of(zone).from }

// The first leg of a step-free way to a desk, and the number of legs on that way.
data Signpost { leg: Leg, distance: Size }

// The build works these out, one for each place. The proof checks them, and doesn't trust them.
const signposts: List<Signpost> = find_signposts()

fn find_signposts() -> List<Signpost> {
  links = Link.all.filter(link => link.way is :walk(_) | :lift | :queue(:plane_door))
  legs = links.flat_map(link => [Leg { link }, Leg { link, is_backward: true }])
  var found = Map<Place, Signpost>()
  for zone in Zone.all {
    found[desk_of(zone)] = Signpost { leg: Leg { link: counter_of(zone) }, distance: 0 }
  }

  for _ in Place.all {
    for leg in legs {
      beyond = found.get(leg.end())?.distance else continue
      if not found.has(leg.start()) { found[leg.start()] = Signpost { leg, distance: beyond + 1 } }
    }
  }

  // A departing plane has no way to a desk, so any signpost will do there.
  Place.all.map(place => found.get(place) else found[desk_of(place.zone)])
}

proof fn signposts_are_right(place: Place) {
  require is_indoors(place) and place != desk_of(place.zone)

  spec leg = signposts[Int(place)].leg
  claim leg.start() == place and is_indoors(leg.end()) and leg.end().zone == place.zone
  claim leg.link.way is :walk(_) | :lift
  claim signposts[Int(leg.end())].distance < signposts[Int(place)].distance
}

// The way to a zone's desk can be walked in both directions.
proof fn walks_to_desk(best: BestRoutes, start: Standing) {
  require is_indoors(start.place) and is_all_open(best)
  decreases signposts[Int(start.place)].distance
  claim best.has_route(start)
    == best.has_route(Standing { ..start, place: desk_of(start.place.zone) })

  if start.place != desk_of(start.place.zone) {
    leg = signposts[Int(start.place)].leg
    signposts_are_right(start.place)
    walks_to_desk(best, after(start, leg))
    best.extends(start, leg)  // This is toward the desk, and the next is away from it.
    best.extends(after(start, leg), Leg { ..leg, is_backward: not leg.is_backward })
  }
}

table gate_of(flight: Onward) -> Link {
  :kirkholm    => :board_a6
  :port_ellery => :board_b14
  :valmont     => :board_c15
  :marakai     => :board_d4
}

// The next errand for someone who has a boarding pass, and a number that falls with each one.
table errand(zone: Zone, bag: Bag) -> (Link, Size) {
  :international | :settled             => (:transfer_passport, 1)
  :domestic      | :settled             => (:exit_passport, 1)
  :landside      | :settled             => (:main_security, 2)
  :landside      | :in_hand             => (:bag_drop, 3)
  :baggage_hall  | :in_hand or :settled => (:customs, 4)
  :baggage_hall  | :on_belt             => (:reclaim, 5)
  :arrivals      | _                    => (:arrivals_passport, 6)
  :domestic      | _                    => (:exit_doors, 6)
  :international | _                    => (:transfer_passport, 7)
  :landside      | :on_belt             => (:main_security, 7)
}

// She can take any link in her zone that would admit her, by walking to it first.
proof fn goes_by(best: BestRoutes, start: Standing, link: Link) {
  spec there = Standing { ..start, place: link.from }

  require is_indoors(start.place) and is_indoors(link.from) and link.from.zone == start.place.zone
  require best.search.goal == :flight and is_all_open(best)
  require may_take(best.search.trip, there, Leg { link })
  require best.has_route(after(start, Leg { link }))

  claim best.has_route(start)

  walks_to_desk(best, start)         // She walks to the desk,
  walks_to_desk(best, there)         // and from there to the link,
  best.extends(there, Leg { link })  // and takes it.
}

proof fn runs_errands(best: BestRoutes, start: Standing) {
  require is_indoors(start.place) and best.search.goal == :flight and is_all_open(best)

  spec zone = start.place.zone
  spec is_ready = zone == best.search.trip.onward.plane.zone and start.bag == :settled

  decreases (Int(not start.has_pass), if is_ready { 0 } else { errand(zone, start.bag).1 })

  claim best.has_route(start)

  if start.has_pass and is_ready {
    link = gate_of(best.search.trip.onward)
    best.arrives(after(start, Leg { link }))
    goes_by(best, start, link)  // Boarding is her last errand.
  } else {
    link = if start.has_pass { errand(zone, start.bag).0 } else { counter_of(zone) }
    runs_errands(best, after(start, Leg { link }))
    goes_by(best, start, link)
  }
}
