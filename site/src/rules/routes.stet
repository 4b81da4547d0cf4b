// Which legs a passenger may take, and so what counts as a route.
import ../airport/links { Leg }
import ../airport/stops { Stop }
import ./trip { Standing, Trip }

pub type Goal = flight | transfer_desk

pub fn Goal.is_reached(self, trip: Trip, standing: Standing) -> Bool {
  match self {
    :flight => standing.place == trip.onward.plane
    :transfer_desk => standing.place.is_transfer_desk()
  }
}

// Someone who needs help isn't made to queue for it, except to get off the plane.
pub fn Goal.allows(self, leg: Leg) -> Bool {
  self == :flight or leg.stop() is none | some(:plane_door)
}

// Whether the staff at a stop would serve her.
fn admits(stop: Stop, trip: Trip, standing: Standing) -> Bool {
  match stop {
    :plane_door | :arrivals_passport | :transfer_passport => true
    :exit_passport | :transfer_security | :main_security | :west_security => {
      standing.has_pass and standing.bag != :in_hand
    }
    :reclaim => standing.bag == :on_belt
    :customs => standing.bag != :on_belt
    :kiosk | :transfer_desk => not standing.has_pass
    :bag_drop => standing.bag == :in_hand and standing.has_pass
    :bag_recheck => standing.bag == :in_hand and trip.bags == :tagged_through
    :gate => standing.has_pass and standing.bag == :settled
  }
}

pub fn may_take(trip: Trip, standing: Standing, leg: Leg) -> Bool {
  if leg.start() != standing.place or leg.is_wrong_way() { return false }
  if trip.conditions.is_shut(leg.link) { return false }

  match leg.link.way {
    :stairs => not trip.walking.avoids_stairs
    :queue(:gate) if leg.end() != trip.onward.plane => false
    :queue(stop) => admits(stop, trip, standing)
    :walk(_) | :lift | :shuttle | :exit_doors => true
  }
}

// A closure bars its own link and no other, and a wait bars nothing.
pub proof fn only_whats_shut_is_barred(trip: Trip, standing: Standing, leg: Leg) {
  claim may_take(trip, standing, leg)
    == (may_take(trip.as_listed(), standing, leg) and not trip.conditions.is_shut(leg.link))
}

pub fn after(standing: Standing, leg: Leg) -> Standing {
  var next = Standing { ..standing, place: leg.end() }
  if leg.is_for(:get_pass) { next.has_pass = true }
  if leg.is_for(:collect_bag) { next.bag = :in_hand }
  if leg.is_for(:drop_bag) { next.bag = :settled }
  next
}

pub spec fn is_route(trip: Trip, start: Standing, legs: [Leg], goal: Goal) -> Bool {
  first = legs.first() else return goal.is_reached(trip, start)
  may_take(trip, start, first)
    and goal.allows(first)
    and is_route(trip, after(start, first), legs[1..], goal)
}

pub spec fn has_no_route(trip: Trip, start: Standing, goal: Goal) -> Bool {
  every legs: List<Leg> { not is_route(trip, start, legs, goal) }
}

// A path is any run of legs that she may take, wherever it ends.
pub spec fn is_path(trip: Trip, start: Standing, legs: [Leg]) -> Bool {
  first = legs.first() else return true
  may_take(trip, start, first) and is_path(trip, after(start, first), legs[1..])
}

pub fn may_take_all(trip: Trip, start: Standing, legs: [Leg]) -> Bool {
  claim result == is_path(trip, start, legs)

  var standing = start
  for at, leg in legs {
    invariant is_path(trip, standing, legs[at..]) == is_path(trip, start, legs)

    if not may_take(trip, standing, leg) { return false }
    standing = after(standing, leg)
  }

  true
}

pub spec fn end_of(start: Standing, legs: [Leg]) -> Standing {
  first = legs.first() else return start
  end_of(after(start, first), legs[1..])
}

pub fn after_all(start: Standing, legs: [Leg]) -> Standing {
  claim result == end_of(start, legs)

  var standing = start
  for at, leg in legs {
    invariant end_of(standing, legs[at..]) == end_of(start, legs)

    standing = after(standing, leg)
  }

  standing
}

pub proof fn routes_are_paths(trip: Trip, start: Standing, legs: [Leg], goal: Goal) {
  claim is_route(trip, start, legs, goal)
    == (is_path(trip, start, legs)
      and goal.is_reached(trip, end_of(start, legs))
      and every leg in legs { goal.allows(leg) })

  if legs.first() is some(first) { routes_are_paths(trip, after(start, first), legs[1..], goal) }
}

pub proof fn paths_join(trip: Trip, start: Standing, front: [Leg], back: [Leg]) {
  spec middle = end_of(start, front)
  claim end_of(start, front + back) == end_of(middle, back)
  claim is_path(trip, start, front + back)
    == (is_path(trip, start, front) and is_path(trip, middle, back))

  if front.first() is some(first) { paths_join(trip, after(start, first), front[1..], back) }
}

// Avoiding stairs and finding a way shut can only take paths away.
pub proof fn hindrances_add_no_paths(trip: Trip, start: Standing, legs: [Leg]) {
  require is_path(trip, start, legs)
  claim is_path(trip.unhindered(), start, legs)

  if legs.first() is some(first) {
    hindrances_add_no_paths(trip, after(start, first), legs[1..])
  }
}

// What a path is like for the person who follows it, said without `may_take`.
pub proof fn paths_are_walkable(trip: Trip, start: Standing, legs: [Leg]) {
  require is_path(trip, start, legs)

  // It begins where she is, and has no gaps.
  claim if legs.size > 0 { legs[0].start() == start.place }
  claim every i in 1..legs.size { legs[i].start() == legs[i - 1].end() }
  claim end_of(start, legs).place == (legs.last()?.end() else start.place)

  // It doesn't put her on the wrong plane.
  claim if not start.is_aboard() and end_of(start, legs).is_aboard() {
    end_of(start, legs).place == trip.onward.plane
  }

  // It never goes backward through a checkpoint, or through any other wall between zones.
  claim every leg in legs {
    if leg.link.way is :queue(_) | :exit_doors { not leg.is_backward }
  }

  claim every leg in legs {
    if leg.link.from.zone != leg.link.to.zone { not leg.is_backward }
  }

  // It uses nothing that's shut.
  claim every leg in legs { not trip.conditions.is_shut(leg.link) }

  // If she can't use stairs, it has none, and only changes floor by lift.
  claim if trip.walking.avoids_stairs {
    every leg in legs {
      leg.link.way != :stairs and (leg.start().floor == leg.end().floor or leg.link.way == :lift)
    }
  }

  if legs.first() is some(first) { paths_are_walkable(trip, after(start, first), legs[1..]) }
}

// A route to her flight leaves out no stop that she needs.
pub proof fn routes_skip_nothing(trip: Trip, start: Standing, legs: [Leg]) {
  require is_route(trip, start, legs, :flight) and start.place != trip.onward.plane
  claim if start.place.zone.is_abroad != trip.onward.goes_abroad() {
    any leg in legs { leg.is_for(:passport) }
  }

  claim if not start.place.zone.is_screened or start.bag != :settled {
    any leg in legs { leg.is_for(:security) }
  }

  claim if not start.has_pass {
    any leg in legs { leg.is_for(:get_pass) }
  }

  claim if start.bag == :on_belt {
    any leg in legs { leg.is_for(:collect_bag) }
  }

  claim if start.bag == :on_belt or start.place.zone == :baggage_hall {
    any leg in legs { leg.is_for(:customs) }
  }

  claim if start.bag != :settled {
    any leg in legs { leg.is_for(:drop_bag) }
  }

  claim any leg in legs { leg.is_for(:board) }

  next = after(start, legs[0])
  if next.place != trip.onward.plane { routes_skip_nothing(trip, next, legs[1..]) }
}

pub proof fn ends_by_boarding(trip: Trip, start: Standing, legs: [Leg]) {
  require is_route(trip, start, legs, :flight) and start.place != trip.onward.plane
  claim legs.size > 0 and legs[legs.size - 1].is_for(:board)

  if legs.size > 1 { ends_by_boarding(trip, after(start, legs[0]), legs[1..]) }
}
