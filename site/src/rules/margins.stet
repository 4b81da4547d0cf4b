// The minutes that she has to spare, at each deadline for the chart, and at the closest of them.
// The claims' 35 and 15 are the two deadlines, written out on purpose, as deadlines.stet explains.
import ../airport/links { Leg }
import ../airport/stops { Queues }
import ./deadlines { closes, duration, total_minutes, works }
import ./trip { Trip }

// `legs` run from where she is until she's through. The times are minutes since landing.
pub data Deadline { legs: List<Leg>, closes_at: Int }

// The deadline for finishing the leg at this position in a route, if it has one.
pub fn deadline_at(legs: [Leg], at: Size, departure: Int) -> Deadline? {
  require at < legs.size
  claim (result is not none) == (legs[at].is_for(:drop_bag) or legs[at].is_for(:board))
  claim if result is some(deadline) {
    deadline.legs == legs[..at + 1]
      and deadline.closes_at == departure - if legs[at].is_for(:drop_bag) { 35 } else { 15 }
  }

  early = try closes(legs[at])
  Deadline { legs: legs[..at + 1], closes_at: departure - early }
}

pub data Forecast { done_at: Int, spare: Int }

pub fn Deadline.forecast(self, trip: Trip, queues: Queues, now: Int) -> Forecast {
  claim result.done_at == now + duration(@legs, trip, queues)
  claim result.done_at + result.spare == @closes_at

  done_at = now + total_minutes(@legs, trip, queues)
  Forecast { done_at, spare: @closes_at - done_at }
}

// The minutes to spare at the closest deadline, or none if the route has no deadline.
pub fn margin(legs: [Leg], trip: Trip, queues: Queues, left: Int) -> Int? {
  claim (result is none)
    == every leg in legs { not leg.is_for(:drop_bag) and not leg.is_for(:board) }

  // She can lose that many minutes, and not one more. If it's negative, she has to gain that many.
  claim every lost: Int {
    works(legs, trip, queues, left - lost) == (lost <= (result else lost))
  }

  var least: Int? = none
  for at in 0..legs.size {
    deadline = deadline_at(legs, at, left) else continue
    spare = deadline.forecast(trip, queues, 0).spare
    least = min(least else spare, spare)
  }

  least
}
