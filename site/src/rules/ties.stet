// Routes that have the same margin with one length of queue can differ with the others.
import ../airport/links { Leg }
import ../airport/stops { Queues }
import ./deadlines { duration, minutes }
import ./trip { Trip }

// Whether one route to her flight reaches each deadline at least as early as the other with all
// three lengths of queue, and earlier with one.
pub fn outdoes(one: [Leg], other: [Leg], trip: Trip) -> Bool {
  is_never_later(one, other, trip) and not is_never_later(other, one, trip)
}

fn is_never_later(one: [Leg], other: [Leg], trip: Trip) -> Bool {
  Queues.all.all(queues => {
    time_for(one, trip, queues) <= time_for(other, trip, queues)
      and time_to_bag_drop(one, trip, queues) <= time_to_bag_drop(other, trip, queues)
  })
}

// This is `total_minutes` in a type that no list can overflow, since advice must never panic.
fn time_for(legs: [Leg], trip: Trip, queues: Queues) -> i128 {
  claim result == duration(legs, trip, queues)

  legs.sum(leg => i128(minutes(leg, trip, queues)))
}

fn time_to_bag_drop(legs: [Leg], trip: Trip, queues: Queues) -> i128 {
  at = legs.find_where(leg => leg.is_for(:drop_bag)) else return 0
  time_for(legs[..at + 1], trip, queues)
}
