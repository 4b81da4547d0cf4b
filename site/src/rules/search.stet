// Finds the route that can be begun latest, from everywhere in the airport at once. It works back
// from the goal, putting one leg in front of the routes found so far, until none can be improved.
import ../airport/links { Leg }
import ../airport/stops { Queues }
import ./deadlines { lead, lead_before, minutes }
import ./moves { Move, all_standings, allowed_moves }
import ./routes { Goal, after, is_route }
import ./trip { Standing, Trip }

pub data Route { legs: List<Leg> = [], lead: Int = 0, minutes: Int = 0 }

pub data Search { trip: Trip, goal: Goal, queues: Queues }

// Every route here is real, and no move improves on any of them.
pub type BestRoutes { pub readonly search: Search, found: Map<Standing, Route> }
  claim @search.is_sound(@found) and @search.has_goals(@found) and is_bounded(@found)
  claim every move: Move {
    if move.is_allowed(@search.trip) { @search.is_no_help(@found, move) }
  }

spec fn Search.is_valid(self, start: Standing, route: Route) -> Bool {
  is_route(@trip, start, route.legs, @goal) and route.lead == lead(route.legs, @trip, @queues)
}

spec fn Search.is_sound(self, found: Map<Standing, Route>) -> Bool {
  every start, route in found { @is_valid(start, route) }
}

spec fn Search.has_goals(self, found: Map<Standing, Route>) -> Bool {
  every standing: Standing {
    if @goal.is_reached(@trip, standing) { found.get(standing) is some(route) and route.lead <= 0 }
  }
}

spec fn Search.is_no_help(self, found: Map<Standing, Route>, move: Move) -> Bool {
  if not @goal.allows(move.leg) { return true }
  rest = found.get(after(move.standing, move.leg)) else return true
  known = found.get(move.standing) else return false
  known.lead <= lead([move.leg] + rest.legs, @trip, @queues)
}

// Nothing can overflow, since a lead only grows when a standing gets its first route, and then by
// at most one leg's minutes and one deadline.
spec fn is_bounded(found: Map<Standing, Route>) -> Bool {
  every _, route in found {
    0 <= route.minutes <= route.lead <= found.size * most_per_leg
  }
}

// This is more than any leg's minutes and a deadline could come to, even a walk of 65,535 m.
const most_per_leg = 2000

// So every lead is below this, and a list has room for any route that's begun within its lead.
pub const lead_limit = 1 << 47

// The search ends, since each improvement makes this smaller. A Map has fewer than 2^32 entries.
spec fn room_to_improve(found: Map<Standing, Route>) -> (Int, Int, Int) {
  known = found.values()
  ((1 << 32) - found.size, known.sum(route => route.lead), known.sum(route => route.minutes))
}

fn Search.empty_routes(self) -> Map<Standing, Route> {
  claim @is_sound(result) and @has_goals(result) and is_bounded(result)

  var found = Map<Standing, Route>()
  standings = all_standings()
  for at, standing in standings {
    invariant every goal, route in found { @goal.is_reached(@trip, goal) and route == Route {} }
    invariant every seen in standings[..at] {
      if @goal.is_reached(@trip, seen) { found.has(seen) }
    }

    if @goal.is_reached(@trip, standing) { found[standing] = Route {} }
  }

  found
}

// The route that begins with this move, if it beats the best one known. When bag drop sets the lead
// of both, the quicker one wins, which leaves her more time at the gate.
fn Search.improvement(self, found: Map<Standing, Route>, move: Move) -> Route? {
  proved require @is_sound(found) and move.is_allowed(@trip)
  claim if result is some(route) {
    @is_valid(move.standing, route)
  } else {
    @is_no_help(found, move)
  }

  if not @goal.allows(move.leg) { return none }
  rest = try found.get(after(move.standing, move.leg))
  new_lead = lead_before(move.leg, rest.lead, @trip, @queues)
  total = rest.minutes + minutes(move.leg, @trip, @queues)
  if found.get(move.standing) is some(known) and (known.lead, known.minutes) <= (new_lead, total) {
    return none
  }

  Route { legs: [move.leg] + rest.legs, lead: new_lead, minutes: total }
}

pub fn Search.run(self) -> BestRoutes {
  claim result.search == self
  claim never panics
  claim terminates

  allowed = allowed_moves(@trip)
  var found = @empty_routes()
  loop {
    spec room = room_to_improve(found)

    invariant @is_sound(found) and @has_goals(found) and is_bounded(found)
    decreases (room.0, room.1, room.2)

    spec room_before = room_to_improve(found)
    var has_improved = false
    for at, move in allowed {
      invariant @is_sound(found) and @has_goals(found) and is_bounded(found)
      invariant if has_improved {
        room_to_improve(found) < room_before
      } else {
        room_to_improve(found) == room_before
      }

      invariant has_improved or every tried in allowed[..at] { @is_no_help(found, tried) }

      found[move.standing] = @improvement(found, move) else continue
      has_improved = true
    }

    if not has_improved { return BestRoutes { search: self, found } }
  }
}

// If no single move helps, then by induction no whole route does.
pub proof fn BestRoutes.beats(self, start: Standing, legs: [Leg]) {
  require is_route(@search.trip, start, legs, @search.goal)
  claim @found.get(start) is some(best) and best.lead <= lead(legs, @search.trip, @search.queues)

  if legs.first() is some(leg) { @beats(after(start, leg), legs[1..]) }
}

pub spec fn BestRoutes.has_route(self, start: Standing) -> Bool { @found.has(start) }

pub spec fn BestRoutes.lead_from(self, start: Standing) -> Int { @found.get(start)?.lead else 0 }

pub proof fn BestRoutes.arrives(self, start: Standing) {
  require @search.goal.is_reached(@search.trip, start)
  claim @has_route(start)
}

pub proof fn BestRoutes.extends(self, start: Standing, leg: Leg) {
  require Move { standing: start, leg }.is_allowed(@search.trip) and @search.goal.allows(leg)
  claim if @has_route(after(start, leg)) { @has_route(start) }
}

pub proof fn BestRoutes.shares_routes(self, other: BestRoutes, start: Standing) {
  require @search.trip == other.search.trip and @search.goal == other.search.goal
  claim if @has_route(start) { other.has_route(start) }

  if @found.get(start) is some(route) { other.beats(start, route.legs) }
}

// Two runs of one search may find different routes, but they have the same lead.
pub proof fn BestRoutes.shares_leads(self, other: BestRoutes, start: Standing) {
  require @search == other.search
  claim @has_route(start) == other.has_route(start) and @lead_from(start) == other.lead_from(start)

  if @found.get(start) is some(route) { other.beats(start, route.legs) }
  if other.found.get(start) is some(route) { @beats(start, route.legs) }
}

pub fn BestRoutes.from(self, start: Standing) -> Route? {
  claim (result is not none) == @has_route(start) and (result?.lead else 0) == @lead_from(start)
  claim (result?.lead else 0) < lead_limit
  claim if result is some(best) {
    is_route(@search.trip, start, best.legs, @search.goal)
      and best.lead == lead(best.legs, @search.trip, @search.queues)
  }

  // If there's any route then one is found, and no other could be begun later.
  claim every legs: List<Leg> {
    if is_route(@search.trip, start, legs, @search.goal) {
      result is some(best) and best.lead <= lead(legs, @search.trip, @search.queues)
    }
  } by {
    @beats(start, legs)
  }

  @found.get(start)
}
