// How long a route takes, and whether that meets the two deadlines. Every time is in whole minutes,
// and `left` is always the number of them until the onward flight departs.
import ../airport/links { Leg }
import ../airport/stops { Queues }
import ./trip { Pace }

// These count back from departure. The closing minute itself is still in time.
pub const bag_drop_closes = 35
pub const gate_closes = 15

// Waiting for a lift or the shuttle is a queue too, so each has three listed times.
pub table Ride | label: Str | shortest: u8 | usual: u8 | longest: u8 {
  lift         | "Any lift" | 2            | 3         | 5
  shuttle      | "Shuttle"  | 3            | 4         | 6
}

fn Ride.minutes(self, queues: Queues) -> u8 {
  match queues {
    :shortest => @shortest
    :usual => @usual
    :longest => @longest
  }
}

// The shortest, usual and longest times that the airport lists for a leg on which she has to wait.
pub spec fn listed_times(leg: Leg) -> (u8, u8, u8)? {
  match leg.link.way {
    :queue(stop) => (stop.shortest, stop.usual, stop.longest)
    :lift => (Ride.lift.shortest, Ride.lift.usual, Ride.lift.longest)
    :shuttle => (Ride.shuttle.shortest, Ride.shuttle.usual, Ride.shuttle.longest)
    :walk(_) | :stairs | :exit_doors => none
  }
}

// Every other claim about time calls this, so its own claims leave it no freedom.
pub fn minutes(leg: Leg, pace: Pace, queues: Queues) -> u16 {
  claim if listed_times(leg) is some((shortest, usual, longest)) {
    result == match queues {
      :shortest => shortest
      :usual => usual
      :longest => longest
    }
  }

  // A walk is rounded up, so that rounding never makes a connection look easier than it is.
  claim if leg.link.way is :walk(meters) {
    (result - 1) * pace.meters_a_minute < meters <= result * pace.meters_a_minute
  }

  claim if leg.link.way == :stairs { result == 1 + Int(pace == :slow) }
  claim if leg.link.way == :exit_doors { result == 1 }

  match leg.link.way {
    :walk(meters) => meters.ceil_div(pace.meters_a_minute)
    :stairs => if pace == :slow { 2 } else { 1 }
    :lift => Ride.lift.minutes(queues)
    :shuttle => Ride.shuttle.minutes(queues)
    :exit_doors => 1
    :queue(stop) => stop.minutes(queues)
  }
}

pub proof fn listed_times_are_in_order(leg: Leg, pace: Pace) {
  claim minutes(leg, pace, :shortest) <= minutes(leg, pace, :usual) <= minutes(leg, pace, :longest)
}

pub spec fn duration(legs: [Leg], pace: Pace, queues: Queues) -> Int {
  legs.map(leg => minutes(leg, pace, queues)).sum(it => Int(it))
}

pub fn total_minutes(legs: [Leg], pace: Pace, queues: Queues) -> Int {
  claim result == duration(legs, pace, queues)

  legs.map(leg => minutes(leg, pace, queues)).sum(it => Int(it))
}

// The rule itself. If each leg takes the minutes that `taken` gives for it, she is through bag drop
// and the gate before each closes.
pub spec fn meets_deadlines(legs: [Leg], taken: [u16], left: Int) -> Bool {
  taken.size == legs.size and every i, leg in legs {
    left_after = left - taken[..i + 1].sum(it => Int(it))
    (not leg.is_for(:drop_bag) or left_after >= 35) and (not leg.is_for(:board) or left_after >= 15)
  }
}

pub spec fn works(legs: [Leg], pace: Pace, queues: Queues, left: Int) -> Bool {
  meets_deadlines(legs, legs.map(leg => minutes(leg, pace, queues)), left)
}

// How long before departure a leg has to be finished, if it has a deadline.
pub fn closes(leg: Leg) -> u8? {
  if leg.is_for(:drop_bag) { return bag_drop_closes }
  if leg.is_for(:board) { gate_closes } else { none }
}

// A route's lead is how long before departure it has to be begun. This is the lead of one that
// begins with `leg`, given the lead of the rest.
pub fn lead_before(leg: Leg, rest: Int, pace: Pace, queues: Queues) -> Int {
  Int(minutes(leg, pace, queues)) + max(Int(closes(leg) else 0), rest)
}

pub spec fn lead(legs: [Leg], pace: Pace, queues: Queues) -> Int {
  first = legs.first() else return 0
  Int(minutes(first, pace, queues)) + max(Int(closes(first) else 0), lead(legs[1..], pace, queues))
}

pub proof fn lead_covers_deadlines(legs: [Leg], pace: Pace, queues: Queues) {
  claim lead(legs, pace, queues) >= 0
  claim every leg in legs { lead(legs, pace, queues) >= (closes(leg) else 0) }

  if legs.size > 0 { lead_covers_deadlines(legs[1..], pace, queues) }
}

pub proof fn leads_are_in_order(legs: [Leg], pace: Pace) {
  claim lead(legs, pace, :shortest) <= lead(legs, pace, :usual) <= lead(legs, pace, :longest)

  if legs.size > 0 { leads_are_in_order(legs[1..], pace) }
}

// A route's lead covers the time of its first part, and then whatever is still needed.
pub proof fn lead_splits(front: [Leg], back: [Leg], pace: Pace, queues: Queues) {
  require front.size > 0

  spec still_needed = max(Int(closes(front[front.size - 1]) else 0), lead(back, pace, queues))
  claim lead(front + back, pace, queues) >= duration(front, pace, queues) + still_needed

  if front.size > 1 { lead_splits(front[1..], back, pace, queues) }
}

// One number is enough to check both deadlines, and it's exact to the minute.
pub proof fn lead_decides(legs: [Leg], pace: Pace, queues: Queues, left: Int) {
  require legs.size > 0 and legs[legs.size - 1].is_for(:board)
  claim works(legs, pace, queues, left) == (lead(legs, pace, queues) <= left)

  if legs.size > 1 {
    lead_decides(legs[1..], pace, queues, left - minutes(legs[0], pace, queues))
  }
}

// Real queues are never all at their longest at once. No mixture of shorter ones can do harm.
pub proof fn longest_covers_any_day(legs: [Leg], pace: Pace, taken: [u16], left: Int) {
  require works(legs, pace, :longest, left) and taken.size == legs.size
  require every i, leg in legs { taken[i] <= minutes(leg, pace, :longest) }
  claim meets_deadlines(legs, taken, left)
}

expect minutes(Leg { link: :gallery }, :steady, :usual) == 1
expect minutes(Leg { link: :pier_e }, :steady, :usual) == 4
expect minutes(Leg { link: :pier_e }, :slow, :usual) == 6
expect minutes(Leg { link: :hall_lift }, :brisk, :longest) == 5
expect lead_before(Leg { link: :bag_drop }, 34, :steady, :usual) == 39
expect lead_before(Leg { link: :bag_drop }, 36, :steady, :usual) == 40
expect lead_before(Leg { link: :board_a6 }, 0, :steady, :longest) == 15
