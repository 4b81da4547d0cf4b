// A route as the passenger meets it, one stop at a time, and the times that it leads her to expect.
import ../airport/links { Leg }
import ../airport/stops { Stop }
import ./deadlines { closes }
import ./guide { Guide, Needs }
import ./routes { after }
import ./trip { Standing }

// The way to a stop, and then the stop itself. The last stage to a transfer desk has no stop.
pub data Stage { approach: List<Leg>, queue: Leg? }

pub fn Stage.stop(self) -> Stop? { (try @queue).stop() }

pub fn Stage.legs(self) -> List<Leg> {
  if @queue is some(queue) { @approach + [queue] } else { @approach }
}

pub fn stages_of(legs: [Leg]) -> List<Stage> {
  var stages = List<Stage>(), approach = List<Leg>()
  for leg in legs {
    if leg.stop() is none {
      approach.push(leg)
    } else {
      stages.push(Stage { approach: replace(edit approach, []), queue: leg })
    }
  }

  if not approach.is_empty() { stages.push(Stage { approach, queue: none }) }
  stages
}

pub fn after_all(start: Standing, legs: [Leg]) -> Standing {
  var standing = start
  for leg in legs { standing = after(standing, leg) }
  standing
}

// What she'll need to have left as she comes out of a stage, which may have a deadline of its own.
pub fn Stage.needs_after(self, guide: Guide, start: Standing) -> Needs {
  own = Int(if @queue is some(queue) { closes(queue) else 0 } else { 0 })
  rest = guide.needs(after_all(start, @legs()))
  Needs {
    longest: max(own, rest.longest),
    usual: max(own, rest.usual),
    shortest: max(own, rest.shortest),
  }
}
