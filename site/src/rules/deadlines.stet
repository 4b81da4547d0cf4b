// How long a route takes, and whether that meets the two deadlines. Every time is in whole minutes,
// and `left` is always the number of them until the onward flight departs.
import ../airport/links { Leg }
import ../airport/rides { Ride }
import ../airport/stops { Queues }
import ./conditions { minutes_with_wait }
import ./trip { Trip, Walking }

// These count back from departure. The closing minute itself is still in time.
// Claims, spec functions and the tests' model write out 35 and 15 on purpose, and never use these
// names. A slip here then fails a proof, where it would otherwise change the rule with the code.
pub const bag_drop_closes = 35
pub const gate_closes = 15

// The shortest, usual and longest times that the airport lists for a leg on which she has to wait.
pub spec fn listed_times(leg: Leg) -> (u8, u8, u8)? {
  match leg.link.way {
    :queue(stop) => (stop.shortest, stop.usual, stop.longest)
    :lift => (Ride.lift.shortest, Ride.lift.usual, Ride.lift.longest)
    :shuttle => (Ride.shuttle.shortest, Ride.shuttle.usual, Ride.shuttle.longest)
    :walk(_) | :stairs | :exit_doors => none
  }
}

// Every other claim about time calls this, so its own claims leave it no freedom.
pub fn minutes(leg: Leg, trip: Trip, queues: Queues) -> u16 {
  claim if listed_times(leg) is some((shortest, usual, longest)) {
    wait = trip.conditions.wait_at(leg.link) else usual
    excess = if wait > usual { wait - usual } else { 0 }
    result == match queues {
      :shortest => shortest + excess
      :usual => if wait < usual { max(wait, shortest) } else { usual + excess }
      :longest => longest + excess
    }
  }

  // A walk is rounded up, so that rounding never makes a connection look easier than it is.
  claim if leg.link.way is :walk(meters) {
    speed = trip.walking.pace.meters_a_minute
    (result - 1) * speed < meters <= result * speed
  }

  claim if leg.link.way == :stairs { result == 1 + Int(trip.walking.pace == :slow) }
  claim if leg.link.way == :exit_doors { result == 1 }

  match leg.link.way {
    :walk(meters) => meters.ceil_div(trip.walking.pace.meters_a_minute)
    :stairs => if trip.walking.pace == :slow { 2 } else { 1 }
    :lift => Ride.lift.minutes(queues)
    :shuttle => Ride.shuttle.minutes(queues)
    :exit_doors => 1
    :queue(stop) => match trip.conditions.wait_at(leg.link) {
      some(wait) => minutes_with_wait(stop, wait, queues)
      none => stop.minutes(queues)
    }
  }
}

pub proof fn listed_times_are_in_order(leg: Leg, trip: Trip) {
  claim minutes(leg, trip, :shortest) <= minutes(leg, trip, :usual) <= minutes(leg, trip, :longest)
}

pub spec fn duration(legs: [Leg], trip: Trip, queues: Queues) -> Int {
  legs.map(leg => minutes(leg, trip, queues)).sum(it => Int(it))
}

pub fn total_minutes(legs: [Leg], trip: Trip, queues: Queues) -> Int {
  claim result == duration(legs, trip, queues)

  legs.map(leg => minutes(leg, trip, queues)).sum(it => Int(it))
}

// The rule itself. If each leg takes the minutes that `taken` gives for it, she is through bag drop
// and the gate before each closes.
pub spec fn meets_deadlines(legs: [Leg], taken: [u16], left: Int) -> Bool {
  taken.size == legs.size and every i, leg in legs {
    left_after = left - taken[..i + 1].sum(it => Int(it))
    (not leg.is_for(:drop_bag) or left_after >= 35) and (not leg.is_for(:board) or left_after >= 15)
  }
}

pub spec fn works(legs: [Leg], trip: Trip, queues: Queues, left: Int) -> Bool {
  meets_deadlines(legs, legs.map(leg => minutes(leg, trip, queues)), left)
}

// How long before departure a leg has to be finished, if it has a deadline.
pub fn closes(leg: Leg) -> u8? {
  if leg.is_for(:drop_bag) { return bag_drop_closes }
  if leg.is_for(:board) { gate_closes } else { none }
}

// A route's lead is how long before departure it has to be begun. This is the lead of one that
// begins with `leg`, given the lead of the rest.
pub fn lead_before(leg: Leg, rest: Int, trip: Trip, queues: Queues) -> Int {
  Int(minutes(leg, trip, queues)) + max(Int(closes(leg) else 0), rest)
}

pub spec fn lead(legs: [Leg], trip: Trip, queues: Queues) -> Int {
  first = legs.first() else return 0
  Int(minutes(first, trip, queues)) + max(Int(closes(first) else 0), lead(legs[1..], trip, queues))
}

pub proof fn lead_covers_deadlines(legs: [Leg], trip: Trip, queues: Queues) {
  claim lead(legs, trip, queues) >= 0
  claim every leg in legs { lead(legs, trip, queues) >= (closes(leg) else 0) }

  if legs.size > 0 { lead_covers_deadlines(legs[1..], trip, queues) }
}

pub proof fn leads_are_in_order(legs: [Leg], trip: Trip) {
  claim lead(legs, trip, :shortest) <= lead(legs, trip, :usual) <= lead(legs, trip, :longest)

  if legs.size > 0 { leads_are_in_order(legs[1..], trip) }
}

// A route's lead covers the time of its first part, and then whatever is still needed.
pub proof fn lead_splits(front: [Leg], back: [Leg], trip: Trip, queues: Queues) {
  require front.size > 0

  spec still_needed = max(Int(closes(front[front.size - 1]) else 0), lead(back, trip, queues))
  claim lead(front + back, trip, queues) >= duration(front, trip, queues) + still_needed

  if front.size > 1 { lead_splits(front[1..], back, trip, queues) }
}

// Legs that have no deadline only add their time.
pub proof fn lead_adds_up(front: [Leg], back: [Leg], trip: Trip, queues: Queues) {
  require every leg in front { closes(leg) is none }
  claim lead(front + back, trip, queues) == duration(front, trip, queues) + lead(back, trip, queues)

  if front.size > 0 { lead_adds_up(front[1..], back, trip, queues) }
}

// One number is enough to check both deadlines, and it's exact to the minute.
pub proof fn lead_decides(legs: [Leg], trip: Trip, queues: Queues, left: Int) {
  require legs.size > 0 and legs[legs.size - 1].is_for(:board)
  claim works(legs, trip, queues, left) == (lead(legs, trip, queues) <= left)

  if legs.size > 1 {
    lead_decides(legs[1..], trip, queues, left - minutes(legs[0], trip, queues))
  }
}

// Real queues are never all at their longest at once. No mixture of shorter ones can do harm.
pub proof fn longest_covers_any_day(legs: [Leg], trip: Trip, taken: [u16], left: Int) {
  require works(legs, trip, :longest, left) and taken.size == legs.size
  require every i, leg in legs { taken[i] <= minutes(leg, trip, :longest) }
  claim meets_deadlines(legs, taken, left)
}

expect minutes(Leg { link: :gallery }, Trip {}, :usual) == 1
expect minutes(Leg { link: :pier_e }, Trip {}, :usual) == 4
expect minutes(Leg { link: :pier_e }, Trip { walking: Walking { pace: :slow } }, :usual) == 6
expect minutes(Leg { link: :hall_lift }, Trip { walking: Walking { pace: :brisk } }, :longest) == 5
expect lead_before(Leg { link: :bag_drop }, 34, Trip {}, :usual) == 39
expect lead_before(Leg { link: :bag_drop }, 36, Trip {}, :usual) == 40
expect lead_before(Leg { link: :board_a6 }, 0, Trip {}, :longest) == 15
