// A route as the passenger meets it, one stop at a time, and the times that it leads her to expect.
import ../airport/links { Leg }
import ../airport/stops { Queues, Stop }
import ./deadlines { closes, minutes, works }
import ./guide { Guide, Needs }
import ./routes { after }
import ./trip { Pace, Standing }

// The way to a stop, and then the stop itself. The last stage to a transfer desk has no stop.
pub data Stage { approach: List<Leg>, queue: Leg? }

pub fn Stage.stop(self) -> Stop? { (try @queue).stop() }

pub fn Stage.legs(self) -> List<Leg> {
  if @queue is some(queue) { @approach + [queue] } else { @approach }
}

pub fn stages_of(legs: [Leg]) -> List<Stage> {
  var stages = List<Stage>(), approach = List<Leg>()
  for leg in legs {
    if leg.stop() is none {
      approach.push(leg)
    } else {
      stages.push(Stage { approach: replace(edit approach, []), queue: leg })
    }
  }

  if not approach.is_empty() { stages.push(Stage { approach, queue: none }) }
  stages
}

pub fn after_all(start: Standing, legs: [Leg]) -> Standing {
  var standing = start
  for leg in legs { standing = after(standing, leg) }
  standing
}

pub fn total_minutes(legs: [Leg], pace: Pace, queues: Queues) -> Int {
  legs.map(leg => minutes(leg, pace, queues)).sum(it => Int(it))
}

// The minutes to spare at the closest deadline, or none if the route has no deadline.
pub fn margin(legs: [Leg], pace: Pace, queues: Queues, left: Int) -> Int? {
  claim ((result else 0) >= 0) == works(legs, pace, queues, left)

  var least: Int? = none
  for at, leg in legs {
    invariant ((least else 0) >= 0) == works(legs[..at], pace, queues, left)

    spare = left - total_minutes(legs[..at + 1], pace, queues) - (closes(leg) else continue)
    least = min(least else spare, spare)
  }

  least
}

// What she'll need to have left as she comes out of a stage, which may have a deadline of its own.
pub fn Stage.needs_after(self, guide: Guide, start: Standing) -> Needs {
  own = Int(if @queue is some(queue) { closes(queue) else 0 } else { 0 })
  rest = guide.needs(after_all(start, @legs()))
  Needs {
    longest: max(own, rest.longest),
    usual: max(own, rest.usual),
    shortest: max(own, rest.shortest),
  }
}
