// Routes that have the same margin with one length of queue can differ with the others.
import ../airport/links { Leg, Link }
import ../airport/stops { Queues }
import ./deadlines { duration, gate_closes, lead, lead_splits, minutes }
import ./routes {
  after, after_all, end_of, is_path, is_route, may_take, paths_join, routes_are_paths,
}
import ./search { BestRoutes, Route }
import ./trip { Standing, Trip }

// Whether one route to her flight reaches each deadline at least as early as the other with all
// three lengths of queue, and earlier with one.
pub fn outdoes(one: [Leg], other: [Leg], trip: Trip) -> Bool {
  is_never_later(one, other, trip) and not is_never_later(other, one, trip)
}

fn is_never_later(one: [Leg], other: [Leg], trip: Trip) -> Bool {
  Queues.all.all(queues => {
    time_for(one, trip, queues) <= time_for(other, trip, queues)
      and time_to_bag_drop(one, trip, queues) <= time_to_bag_drop(other, trip, queues)
  })
}

// This is `total_minutes` in a type that no list can overflow, since advice must never panic.
fn time_for(legs: [Leg], trip: Trip, queues: Queues) -> i128 {
  claim result == duration(legs, trip, queues)

  legs.sum(leg => i128(minutes(leg, trip, queues)))
}

fn time_to_bag_drop(legs: [Leg], trip: Trip, queues: Queues) -> i128 {
  at = legs.find_where(leg => leg.is_for(:drop_bag)) else return 0
  time_for(legs[..at + 1], trip, queues)
}

// A route with the most margin that no other outdoes. It's the search's own, unless that's outdone.
pub fn best_of_ties(best: BestRoutes, start: Standing) -> List<Leg>? {
  spec trip = best.search.trip

  proved require best.search.goal == :flight and start.place != trip.onward.plane
  claim (result is not none) == best.has_route(start)
  claim if result is some(legs) {
    is_route(trip, start, legs, :flight)
      and lead(legs, trip, best.search.queues) == best.lead_from(start)
  }

  claim if result is some(legs) {
    every other: List<Leg> {
      if is_route(trip, start, other, :flight) { not outdoes(other, legs, trip) }
    }
  }

  claim never panics
  claim terminates

  found = try best.from(start)
  others = ties(best, start, found)
  var chosen = copy found.legs
  for at, other in others {
    // One pass is enough: a route that outdid the final choice would have outdone each earlier one.
    invariant is_route(trip, start, chosen, :flight) and is_never_later(chosen, found.legs, trip)
    invariant every seen in others[..at] { not outdoes(seen, chosen, trip) }

    if outdoes(other, chosen, best.search.trip) { chosen = other }
  }

  proof never_later_needs_no_more(trip, start, chosen, found.legs, best.search.queues)
  chosen
}

// These include every route that's never later than the search's own. They're grown a leg at a
// time, and there are few, since one is dropped as soon as it falls behind.
fn ties(best: BestRoutes, start: Standing, found: Route) -> List<List<Leg>> {
  spec trip = best.search.trip

  proved require is_best(best, start, found)
  claim every legs in result { is_route(trip, start, legs, :flight) }
  claim every legs: List<Leg> {
    if is_rival(trip, start, legs, found) { result.has(legs) }
  }

  claim never panics
  claim terminates

  var routes = List<List<Leg>>(), begun: List<List<Leg>> = [[]]
  for size in 0..found.lead {
    invariant every legs in routes { is_route(trip, start, legs, :flight) }
    invariant every front in begun { is_path(trip, start, front) }
    invariant every legs: List<Leg> {
      if is_rival(trip, start, legs, found) {
        if legs.size <= size { routes.has(legs) } else { begun.has(legs[..size]) }
      }
    }

    if begun.is_empty() { break }
    spec before = begun
    begun = one_leg_further(best.search.trip, start, begun)
    spec longer = begun
    begun.retain(front => keeps_up(best, start, front, found))
    prove every legs: List<Leg> {
      if is_rival(trip, start, legs, found) and size < legs.size { begun.has(legs[..size + 1]) }
    } by {
      rivals_keep_up(best, start, legs, size, found)
      prove before.has(legs[..size])
      prove legs[..size + 1] == legs[..size] + [legs[size]]
      prove longer.has(legs[..size + 1])
    }

    prove every front in begun {
      (end_of(start, front).place == trip.onward.plane) == is_route(trip, start, front, :flight)
    } by {
      routes_are_paths(trip, start, front, :flight)
    }

    routes += begun.filter(front => after_all(start, front).place == best.search.trip.onward.plane)
  }

  prove every legs: List<Leg> {
    if is_rival(trip, start, legs, found) { legs.size <= found.lead }
  } by {
    never_later_needs_no_more(trip, start, legs, found.legs, best.search.queues)
    lead_is_latest_deadline(trip, start, legs, best.search.queues)
  }

  routes
}

spec fn is_best(best: BestRoutes, start: Standing, found: Route) -> Bool {
  best.search.goal == :flight
    and start.place != best.search.trip.onward.plane
    and is_route(best.search.trip, start, found.legs, :flight)
    and found.lead == lead(found.legs, best.search.trip, best.search.queues)
}

spec fn is_rival(trip: Trip, start: Standing, legs: [Leg], found: Route) -> Bool {
  is_route(trip, start, legs, :flight) and is_never_later(legs, found.legs, trip)
}

fn one_leg_further(trip: Trip, start: Standing, begun: [List<Leg>]) -> List<List<Leg>> {
  proved require every front in begun { is_path(trip, start, front) }
  claim every legs in result { is_path(trip, start, legs) }
  claim every front in begun {
    every leg: Leg {
      if may_take(trip, end_of(start, front), leg) { result.has(front + [leg]) }
    }
  }

  var longer = List<List<Leg>>()
  for front in begun {
    for leg in legs_from(trip, after_all(start, front)) {
      proof paths_join(trip, start, front, [leg])
      longer.push(front + [leg])
    }
  }

  longer
}

fn legs_from(trip: Trip, standing: Standing) -> List<Leg> {
  claim every leg: Leg { result.has(leg) == may_take(trip, standing, leg) }

  var legs = List<Leg>()
  for at, link in Link.all {
    invariant every seen: Leg {
      legs.has(seen) == (Int(seen.link) < at and may_take(trip, standing, seen))
    }

    leg = Leg { link, is_backward: link.from != standing.place }
    if may_take(trip, standing, leg) { legs.push(leg) }
  }

  legs
}

// Whether a route that begins this way could do as well as `found`. Once her bag is settled, that
// goes by the gate alone, or she could wander about in the time that bag drop leaves her.
fn keeps_up(best: BestRoutes, start: Standing, front: [Leg], found: Route) -> Bool {
  (trip, queues) = (best.search.trip, best.search.queues)
  end = after_all(start, front)
  rest = best.from(end) else return false
  limit = if end.bag == :settled {
    time_for(found.legs, trip, queues) + gate_closes
  } else {
    i128(found.lead)
  }

  time_for(front, trip, queues) + rest.lead <= limit
}

proof fn rivals_keep_up(best: BestRoutes, start: Standing, legs: [Leg], size: Size, found: Route) {
  spec trip = best.search.trip

  require is_best(best, start, found) and is_rival(trip, start, legs, found) and size < legs.size

  claim may_take(trip, end_of(start, legs[..size]), legs[size])
  claim keeps_up(best, start, legs[..size + 1], found)

  queues = best.search.queues
  (front, back) = (legs[..size + 1], legs[size + 1..])
  routes_are_paths(trip, start, legs, :flight)
  paths_join(trip, start, legs[..size], legs[size..])
  paths_join(trip, start, front, back)
  routes_are_paths(trip, end_of(start, front), back, :flight)
  best.beats(end_of(start, front), back)
  lead_splits(front, back, trip, queues)
  lead_is_latest_deadline(trip, end_of(start, front), back, queues)
  never_later_needs_no_more(trip, start, legs, found.legs, queues)
}

proof fn never_later_needs_no_more(
  trip: Trip,
  start: Standing,
  one: [Leg],
  other: [Leg],
  queues: Queues,
) {
  require is_route(trip, start, one, :flight) and is_route(trip, start, other, :flight)
  require is_never_later(one, other, trip)
  claim lead(one, trip, queues) <= lead(other, trip, queues)

  lead_is_latest_deadline(trip, start, one, queues)
  lead_is_latest_deadline(trip, start, other, queues)
}

proof fn lead_is_latest_deadline(trip: Trip, start: Standing, legs: [Leg], queues: Queues) {
  require is_route(trip, start, legs, :flight)

  spec for_gate = duration(legs, trip, queues) + 15
  spec for_bag = if start.bag == :settled { 0 } else { time_to_bag_drop(legs, trip, queues) + 35 }
  claim legs.is_empty() == (start.place == trip.onward.plane)
  claim legs.is_empty() or lead(legs, trip, queues) == max(for_gate, for_bag)
  claim legs.is_empty() or start.bag == :settled or any leg in legs { leg.is_for(:drop_bag) }
  claim legs.size <= lead(legs, trip, queues)

  if legs.first() is some(first) {
    lead_is_latest_deadline(trip, after(start, first), legs[1..], queues)
  }
}
