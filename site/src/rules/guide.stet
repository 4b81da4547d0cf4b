// Chooses a route for a passenger, and says how her connection stands.
// The claims' 35 and 15 are the two deadlines, written out on purpose, as deadlines.stet explains.
import ../airport/links { Leg }
import ../airport/stops { Queues }
import ./dead_ends { finds_a_way }
import ./deadlines { lead, lead_covers_deadlines, lead_decides, leads_are_in_order, works }
import ./routes { Goal, ends_by_boarding, has_no_route, is_route, routes_skip_nothing }
import ./search { BestRoutes, Route, Search }
import ./ties { best_of_ties, outdoes }
import ./trip { Standing, Trip }

// In turn, these work with the longest queues, the usual ones, only the shortest, and not at all.
pub type Verdict = comfortable | tight | unlikely | missed

// The minutes before departure that she needs, for each length of queue.
pub data Needs { longest: Int, usual: Int, shortest: Int }

pub spec fn Needs.under(self, queues: Queues) -> Int {
  match queues {
    :longest => @longest
    :usual => @usual
    :shortest => @shortest
  }
}

pub fn Needs.verdict(self, left: Int) -> Verdict {
  if left >= @longest { return :comfortable }
  if left >= @usual { return :tight }
  if left >= @shortest { :unlikely } else { :missed }
}

// Where no way to her gate is open, there are no needs, and no amount of time would do.
pub fn verdict_for(needs: Needs?, left: Int) -> Verdict { needs?.verdict(left) else :missed }

pub data Advice {
  verdict: Verdict,
  // She's sent to a transfer desk if it's missed, and stays where she is if she can't reach one.
  goal: Goal?,
  legs: List<Leg>,
  // The best open way to her flight, even if it's too slow, to show how it meets each deadline.
  flight_legs: List<Leg>?,
}

// Searching is the slow part, and doesn't depend on the time, so it's done once for a trip.
pub type Guide {
  pub readonly trip: Trip,
  longest: BestRoutes,
  usual: BestRoutes,
  shortest: BestRoutes,
  to_desk: BestRoutes,
}
  claim @longest.search == Search { trip: @trip, goal: :flight, queues: :longest }
  claim @usual.search == Search { trip: @trip, goal: :flight, queues: :usual }
  claim @shortest.search == Search { trip: @trip, goal: :flight, queues: :shortest }
  claim @to_desk.search == Search { trip: @trip, goal: :transfer_desk, queues: :longest }

pub fn Guide.new(trip: Trip) -> Guide {
  claim result.trip == trip
  claim never panics
  claim terminates

  Guide {
    trip,
    longest: Search { trip, goal: :flight, queues: :longest }.run(),
    usual: Search { trip, goal: :flight, queues: :usual }.run(),
    shortest: Search { trip, goal: :flight, queues: :shortest }.run(),
    to_desk: Search { trip, goal: :transfer_desk, queues: :longest }.run(),
  }
}

// The lead of the best route to her flight.
pub spec fn Guide.need(self, standing: Standing, queues: Queues) -> Int {
  match queues {
    :longest => @longest.lead_from(standing)
    :usual => @usual.lead_from(standing)
    :shortest => @shortest.lead_from(standing)
  }
}

pub spec fn Guide.has_way(self, standing: Standing) -> Bool { @usual.has_route(standing) }

// Whether there's a way to her gate doesn't depend on how long the queues are.
proof fn Guide.searches_agree(self, standing: Standing) {
  claim @longest.has_route(standing) == @has_way(standing)
  claim @shortest.has_route(standing) == @has_way(standing)

  @longest.shares_routes(@usual, standing)     // If one search has a route,
  @usual.shares_routes(@shortest, standing)    // then so has the next,
  @shortest.shares_routes(@longest, standing)  // all the way round.
}

pub proof fn Guide.agrees_with(self, best: BestRoutes, standing: Standing) {
  require best.search.trip == @trip and best.search.goal == :flight
  claim best.has_route(standing) == @has_way(standing)
  claim best.lead_from(standing) == @need(standing, best.search.queues)

  @searches_agree(standing)
  match best.search.queues {
    :longest => @longest.shares_leads(best, standing)
    :usual => @usual.shares_leads(best, standing)
    :shortest => @shortest.shares_leads(best, standing)
  }
}

// The airport has no dead ends of its own.
pub proof fn Guide.only_closures_strand(self, standing: Standing, left: Int) {
  require not standing.is_aboard() and @trip.conditions.is_all_open()

  spec advice = @advise(standing, left)
  claim advice.flight_legs is not none and advice.goal is not none

  finds_a_way(@usual, standing)
  finds_a_way(@to_desk, standing)
}

fn Guide.best_with(self, queues: Queues) -> read BestRoutes {
  match queues {
    :longest => @longest
    :usual => @usual
    :shortest => @shortest
  }
}

pub fn Guide.route(self, standing: Standing, queues: Queues) -> Route? {
  require not standing.is_aboard() or standing.place == @trip.onward.plane
  claim (result is not none) == @has_way(standing)
  claim if result is some(found) {
    is_route(@trip, standing, found.legs, :flight)
      and found.lead == lead(found.legs, @trip, queues)
      and found.lead == @need(standing, queues)
  }

  claim every legs: List<Leg> {
    if is_route(@trip, standing, legs, :flight) {
      result is some(found) and found.lead <= lead(legs, @trip, queues)
    }
  }

  claim if standing.is_aboard() { result?.lead == 0 }
  claim if not standing.is_aboard() and result is some(found) {
    found.lead >= if standing.bag == :settled { 15 } else { 35 }
  }

  claim never panics

  proof @searches_agree(standing)
  found = try @best_with(queues).from(standing)
  proof lead_covers_deadlines(found.legs, @trip, queues)
  proof if not standing.is_aboard() { routes_skip_nothing(@trip, standing, found.legs) }
  found
}

pub proof fn Guide.needs_no_more_than(self, standing: Standing, legs: [Leg], queues: Queues) {
  require is_route(@trip, standing, legs, :flight)
  claim @has_way(standing) and @need(standing, queues) <= lead(legs, @trip, queues)

  @longest.beats(standing, legs)
  @usual.beats(standing, legs)
  @shortest.beats(standing, legs)
}

pub fn Guide.way_to_desk(self, standing: Standing) -> List<Leg>? {
  require not standing.is_aboard()
  claim if result is some(legs) {
    is_route(@trip, standing, legs, :transfer_desk)
  } else {
    has_no_route(@trip, standing, :transfer_desk)
  }

  claim never panics

  @to_desk.from(standing)?.legs
}

pub fn Guide.needs(self, standing: Standing) -> Needs? {
  require not standing.is_aboard() or standing.place == @trip.onward.plane
  claim (result is not none) == @has_way(standing)
  claim if standing.is_aboard() { result is not none }
  claim every queues: Queues {
    if result?.under(queues) is some(needed) {
      needed == @need(standing, queues)
        and if standing.is_aboard() {
          needed == 0
        } else {
          needed >= if standing.bag == :settled { 15 } else { 35 }
        }
    }
  }

  claim if result is some(needs) { needs.shortest <= needs.usual <= needs.longest }

  longest = try @route(standing, :longest)
  usual = try @route(standing, :usual)
  shortest = try @route(standing, :shortest)
  proof leads_are_in_order(longest.legs, @trip)
  proof leads_are_in_order(usual.legs, @trip)
  Needs { longest: longest.lead, usual: usual.lead, shortest: shortest.lead }
}

// The route is the best one for the longest queues that she can afford.
pub table queues_to_plan_for(verdict: Verdict) -> Queues {
  :comfortable         => :longest
  :tight               => :usual
  :unlikely or :missed => :shortest
}

spec fn no_route_works(trip: Trip, standing: Standing, queues: Queues, left: Int) -> Bool {
  every legs: List<Leg> {
    if is_route(trip, standing, legs, :flight) { not works(legs, trip, queues, left) }
  }
}

// `left` is the minutes until her onward flight departs.
pub fn Guide.advise(self, standing: Standing, left: Int) -> Advice {
  require not standing.is_aboard()

  // There's always advice.
  claim never panics
  claim terminates

  // She's told that there's no way, to her gate or to a desk, only when there's none.
  claim if result.flight_legs is some(legs) {
    is_route(@trip, standing, legs, :flight)
  } else {
    has_no_route(@trip, standing, :flight)
  }

  claim if result.goal is some(goal) {
    is_route(@trip, standing, result.legs, goal)
  } else {
    result.legs.is_empty() and has_no_route(@trip, standing, :transfer_desk)
  }

  claim (result.goal == :flight) == (result.verdict != :missed)
  claim if result.verdict != :missed { result.flight_legs == result.legs }
  claim result.verdict == verdict_for(@needs(standing), left)
  claim (result.flight_legs is none) == (@needs(standing) is none)

  // The verdict is never too hopeful.
  claim if result.verdict == :comfortable { works(result.legs, @trip, :longest, left) }
  claim if result.verdict == :tight { works(result.legs, @trip, :usual, left) }
  claim if result.verdict == :unlikely { works(result.legs, @trip, :shortest, left) }

  // Nor is it too gloomy. Above all, she isn't told to give up on a flight that she could catch.
  claim if result.verdict != :comfortable { no_route_works(@trip, standing, :longest, left) }
  claim if result.verdict is :unlikely | :missed { no_route_works(@trip, standing, :usual, left) }
  claim if result.verdict == :missed { no_route_works(@trip, standing, :shortest, left) }

  // With the queues that it's planned for, no other route has more margin.
  spec planned = queues_to_plan_for(result.verdict)
  claim every less: Int {
    (result.flight_legs is some(legs) and works(legs, @trip, planned, less))
      or no_route_works(@trip, standing, planned, less)
  } by {
    leads_decide(@trip, standing, planned, less)
  }

  // She's never given a route if another is no later at any deadline, and is sometimes earlier.
  claim if result.flight_legs is some(given) {
    every legs: List<Leg> {
      if is_route(@trip, standing, legs, :flight) { not outdoes(legs, given, @trip) }
    }
  }

  proof leads_decide(@trip, standing, :longest, left)   // This settles "comfortable".
  proof leads_decide(@trip, standing, :usual, left)     // This settles "tight".
  proof leads_decide(@trip, standing, :shortest, left)  // This settles "missed".
  verdict = verdict_for(@needs(standing), left)
  flight_legs = best_of_ties(@best_with(queues_to_plan_for(verdict)), standing)
  if verdict != :missed {
    return Advice { verdict, goal: :flight, legs: flight_legs else never, flight_legs }
  }

  match @way_to_desk(standing) {
    some(legs) => Advice { verdict, goal: :transfer_desk, legs, flight_legs }
    none => Advice { verdict, goal: none, legs: [], flight_legs }
  }
}

proof fn leads_decide(trip: Trip, standing: Standing, queues: Queues, left: Int) {
  require standing.place != trip.onward.plane

  claim every legs: List<Leg> {
    if is_route(trip, standing, legs, :flight) {
      works(legs, trip, queues, left) == (lead(legs, trip, queues) <= left)
    }
  } by {
    ends_by_boarding(trip, standing, legs)
    lead_decides(legs, trip, queues, left)
  }
}
