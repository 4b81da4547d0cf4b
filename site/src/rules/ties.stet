// Routes that have the same margin with one length of queue can differ with the others.
// The claims' 35 and 15 are the two deadlines, written out on purpose, as deadlines.stet explains.
import ../airport/links { Leg, Link }
import ../airport/stops { Queues }
import ./deadlines { duration, gate_closes, lead, lead_splits, minutes }
import ./dictionary_order { comes_before, is_not_skipped, parts_at, rank, rank_limit, ranks_rise }
import ./routes {
  paths_are_walkable, after, after_all, end_of, is_path, is_route, may_take, paths_join,
  routes_are_paths,
}
import ./search { BestRoutes, Route, lead_limit }
import ./trip { Standing, Trip }

// Whether one route to her flight reaches each deadline at least as early as the other with all
// three lengths of queue, and earlier with one.
pub fn outdoes(one: [Leg], other: [Leg], trip: Trip) -> Bool {
  is_never_later(one, other, trip) and not is_never_later(other, one, trip)
}

fn is_never_later(one: [Leg], other: [Leg], trip: Trip) -> Bool {
  Queues.all.all(queues => {
    time_for(one, trip, queues) <= time_for(other, trip, queues)
      and time_to_bag_drop(one, trip, queues) <= time_to_bag_drop(other, trip, queues)
  })
}

// This is `total_minutes` in a type that no list can overflow, since advice must never panic.
fn time_for(legs: [Leg], trip: Trip, queues: Queues) -> i128 {
  claim result == duration(legs, trip, queues)

  legs.sum(leg => i128(minutes(leg, trip, queues)))
}

fn time_to_bag_drop(legs: [Leg], trip: Trip, queues: Queues) -> i128 {
  at = legs.find_where(leg => leg.is_for(:drop_bag)) else return 0
  time_for(legs[..at + 1], trip, queues)
}

// A route with the most margin that no other outdoes. It's the search's own, unless that's outdone.
pub fn best_of_ties(best: BestRoutes, start: Standing) -> List<Leg>? {
  spec trip = best.search.trip

  proved require best.search.goal == :flight and start.place != trip.onward.plane
  claim (result is not none) == best.has_route(start)
  claim if result is some(legs) {
    is_route(trip, start, legs, :flight)
      and lead(legs, trip, best.search.queues) == best.lead_from(start)
  }

  claim if result is some(legs) {
    every other: List<Leg> {
      if is_route(trip, start, other, :flight) { not outdoes(other, legs, trip) }
    }
  }

  claim never panics
  claim terminates

  var chosen = try best.from(start)
  loop {
    spec total = total_of_times(chosen.legs, trip)

    // Each swap keeps the margin and saves some time, so they come to an end.
    invariant is_best(best, start, chosen)
    decreases total

    better = first_to_outdo(best, start, chosen) else return chosen.legs
    proof never_later_needs_no_more(trip, start, better, chosen.legs, best.search.queues)
    proof outdoing_saves_time(better, chosen.legs, trip)
    chosen.legs = better
  }
}

spec fn total_of_times(legs: [Leg], trip: Trip) -> Int {
  Queues.all.sum(queues => Int(time_for(legs, trip, queues)) + time_to_bag_drop(legs, trip, queues))
}

proof fn outdoing_saves_time(one: [Leg], other: [Leg], trip: Trip) {
  require outdoes(one, other, trip)
  claim 0 <= total_of_times(one, trip) < total_of_times(other, trip)
}

// Of the routes that outdo this one, the first in dictionary order of those with the fewest legs.
// It holds one candidate at a time. A list of them would have no bound that could be proved, and
// then advice wouldn't be known to return.
fn first_to_outdo(best: BestRoutes, start: Standing, found: Route) -> List<Leg>? {
  spec trip = best.search.trip

  proved require is_best(best, start, found)
  claim if result is some(legs) {
    is_route(trip, start, legs, :flight) and outdoes(legs, found.legs, trip)
  } else {
    every legs: List<Leg> {
      if is_route(trip, start, legs, :flight) { not outdoes(legs, found.legs, trip) }
    }
  }

  claim never panics
  claim terminates

  var front = List<Leg>(), first: List<Leg>? = none
  loop {
    // Until one is found, every route that outdoes `found` is still to come.
    invariant if first is some(legs) {
      is_route(trip, start, legs, :flight) and outdoes(legs, found.legs, trip)
    } else {
      every legs: List<Leg> {
        if is_route(trip, start, legs, :flight) and outdoes(legs, found.legs, trip) {
          comes_before(front, legs)
        }
      }
    }

    decreases rank_limit(found.lead) - rank(front, found.lead)

    next = next_front(best, start, found, front) else return first
    proof ranks_rise(front, next, found.lead)
    proof routes_are_paths(trip, start, next, :flight)
    front = next
    if first is some(legs) and legs.size <= front.size { continue }
    is_whole = front.last()?.end() == best.search.trip.onward.plane
    proof paths_are_walkable(trip, start, front)
    if is_whole and outdoes(front, found.legs, best.search.trip) { first = front }
  }
}

// The next way to begin a route, in dictionary order, that keeps up with `found`. That's this one
// with a leg added, or else as much of it as can be kept with a later link at its end. There are
// few, since one is dropped as soon as it falls behind.
fn next_front(best: BestRoutes, start: Standing, found: Route, front: [Leg]) -> List<Leg>? {
  spec trip = best.search.trip

  proved require is_best(best, start, found) and is_path(trip, start, front)
  claim if result is some(next) {
    is_path(trip, start, next) and next.size <= found.lead and comes_before(front, next)
  }

  claim every legs: List<Leg> {
    if is_rival(trip, start, legs, found) and comes_before(front, legs) {
      result is some(next) and (next == legs or comes_before(next, legs))
    }
  }

  claim never panics
  claim terminates

  for size in reverse 0..=front.size {
    invariant every legs: List<Leg> {
      if is_rival(trip, start, legs, found) {
        every at in size + 1..=front.size { not parts_at(front, legs, at) }
      }
    }

    untried = if size < front.size { Int(front[size].link) + 1 } else { 0 }
    leg = next_leg(best, start, found, front[..size], untried) else continue
    next = front[..size] + [leg]
    proof paths_join(trip, start, front[..size], front[size..])
    proof paths_join(trip, start, front[..size], [leg])
    prove every legs: List<Leg> {
      every at in 0..=size {
        if is_rival(trip, start, legs, found) and parts_at(front, legs, at) {
          next == legs or comes_before(next, legs)
        }
      }
    } by {
      is_not_skipped(front, next, legs, at)
    }

    return next
  }

  none
}

// The first leg that keeps up after `front`, from this position in the table of links onward.
fn next_leg(best: BestRoutes, start: Standing, found: Route, front: [Leg], from: Size) -> Leg? {
  spec trip = best.search.trip

  proved require is_best(best, start, found)
  claim if result is some(leg) {
    may_take(trip, end_of(start, front), leg) and Int(leg.link) >= from and front.size < found.lead
  }

  claim every legs: List<Leg> {
    if is_rival(trip, start, legs, found) and goes_on_from(legs, front, from) {
      result is some(leg)
        and (leg == legs[front.size] or Int(leg.link) < Int(legs[front.size].link))
    }
  }

  claim never panics
  claim terminates

  standing = after_all(start, front)
  prove every legs: List<Leg> {
    if is_rival(trip, start, legs, found) and goes_on_from(legs, front, from) {
      leg = leg_by(legs[front.size].link, standing)
      front.size < found.lead
        and legs[front.size] == leg
        and may_take(trip, standing, leg)
        and keeps_up(best, start, front + [leg], found)
    }
  } by {
    rivals_keep_up(best, start, legs, front.size, found)
    never_later_needs_no_more(trip, start, legs, found.legs, best.search.queues)
    lead_is_latest_deadline(trip, start, legs, best.search.queues)
    link_decides_leg(legs[front.size], standing)
  }

  if front.size >= found.lead { return none }
  for at in from..Link.all.size {
    invariant every legs: List<Leg> {
      if is_rival(trip, start, legs, found) and goes_on_from(legs, front, from) {
        Int(legs[front.size].link) >= at
      }
    }

    leg = leg_by(Link.all[at], standing)
    if may_take(best.search.trip, standing, leg) and keeps_up(best, start, front + [leg], found) {
      return leg
    }
  }

  none
}

fn leg_by(link: Link, standing: Standing) -> Leg {
  Leg { link, is_backward: link.from != standing.place }
}

// Only a counter begins and ends at one place, and that's one-way.
proof fn link_decides_leg(leg: Leg, standing: Standing) {
  require leg.start() == standing.place and not leg.is_wrong_way()
  claim leg == leg_by(leg.link, standing)
}

spec fn goes_on_from(legs: [Leg], front: [Leg], from: Size) -> Bool {
  front.size < legs.size and legs[..front.size] == front and Int(legs[front.size].link) >= from
}

spec fn is_best(best: BestRoutes, start: Standing, found: Route) -> Bool {
  best.search.goal == :flight
    and start.place != best.search.trip.onward.plane
    and is_route(best.search.trip, start, found.legs, :flight)
    and found.lead == lead(found.legs, best.search.trip, best.search.queues)
    and found.lead == best.lead_from(start)
    and found.lead < lead_limit
}

spec fn is_rival(trip: Trip, start: Standing, legs: [Leg], found: Route) -> Bool {
  is_route(trip, start, legs, :flight) and is_never_later(legs, found.legs, trip)
}

// Whether a route that begins this way could do as well as `found`. Once her bag is settled, that
// goes by the gate alone, or she could wander about in the time that bag drop leaves her.
fn keeps_up(best: BestRoutes, start: Standing, front: [Leg], found: Route) -> Bool {
  (trip, queues) = (best.search.trip, best.search.queues)
  end = after_all(start, front)
  rest = best.from(end) else return false
  limit = if end.bag == :settled {
    time_for(found.legs, trip, queues) + gate_closes
  } else {
    i128(found.lead)
  }

  time_for(front, trip, queues) + rest.lead <= limit
}

proof fn rivals_keep_up(best: BestRoutes, start: Standing, legs: [Leg], size: Size, found: Route) {
  spec trip = best.search.trip

  require is_best(best, start, found) and is_rival(trip, start, legs, found) and size < legs.size

  claim may_take(trip, end_of(start, legs[..size]), legs[size])
  claim keeps_up(best, start, legs[..size + 1], found)

  queues = best.search.queues
  (front, back) = (legs[..size + 1], legs[size + 1..])
  routes_are_paths(trip, start, legs, :flight)
  paths_join(trip, start, legs[..size], legs[size..])
  paths_join(trip, start, front, back)
  best.beats(end_of(start, front), back)
  lead_splits(front, back, trip, queues)
  lead_is_latest_deadline(trip, end_of(start, front), back, queues)
  never_later_needs_no_more(trip, start, legs, found.legs, queues)
}

proof fn never_later_needs_no_more(
  trip: Trip,
  start: Standing,
  one: [Leg],
  other: [Leg],
  queues: Queues,
) {
  require is_route(trip, start, one, :flight) and is_route(trip, start, other, :flight)
  require is_never_later(one, other, trip)
  claim lead(one, trip, queues) <= lead(other, trip, queues)

  lead_is_latest_deadline(trip, start, one, queues)
  lead_is_latest_deadline(trip, start, other, queues)
}

proof fn lead_is_latest_deadline(trip: Trip, start: Standing, legs: [Leg], queues: Queues) {
  require is_route(trip, start, legs, :flight)

  spec for_gate = duration(legs, trip, queues) + 15
  spec for_bag = if start.bag == :settled { 0 } else { time_to_bag_drop(legs, trip, queues) + 35 }
  claim legs.is_empty() == (start.place == trip.onward.plane)
  claim legs.is_empty() or lead(legs, trip, queues) == max(for_gate, for_bag)
  claim legs.is_empty() or start.bag == :settled or any leg in legs { leg.is_for(:drop_bag) }
  claim legs.size <= lead(legs, trip, queues)

  if legs.first() is some(first) {
    lead_is_latest_deadline(trip, after(start, first), legs[1..], queues)
  }
}
