// A route as the passenger meets it, one stop at a time, and the times that it leads her to expect.
import json { Json }
import ../airport/links { Leg }
import ../airport/places { Place }
import ../airport/stops { Queues, Stop }
import ./deadlines { closes }
import ./guide { Guide, Needs }
import ./routes { after, after_all, end_of, paths_join }
import ./trip { Standing, Trip }

// The way to a stop, and then the stop itself. The last stage to a transfer desk has no stop.
// With `is_place`, she's only saying where she is, which may be where she already was.
// Journeys are saved with these fields. To tell the three kinds apart, match on `kind()`.
pub type Stage {
  pub readonly approach: List<Leg>,
  pub readonly queue: Leg?,
  pub readonly is_place: Bool = false,
}
  // She's asked the time at every stop, so none can be passed on the way to another.
  claim every leg in @approach { leg.stop() is none }
  claim if @queue is some(queue) {
    queue.stop() is not none and not @is_place
  } else {
    @is_place or not @approach.is_empty()
  }

pub Stage is Json

pub fn Stage.new(approach: [Leg], queue: Leg) -> Stage {
  proved require queue.stop() is not none and every leg in approach { leg.stop() is none }

  Stage { approach, queue }
}

pub fn Stage.to_place(approach: [Leg]) -> Stage {
  proved require every leg in approach { leg.stop() is none }

  Stage { approach, queue: none, is_place: true }
}

// What a stage ends at, and so what a report of it is of. `desk` is for rebooking.
pub type StageKind = queue(Leg, Stop) | place | desk(Place)

pub fn Stage.kind(self) -> StageKind {
  if @queue is some(queue) { return :queue(queue, queue.stop() else never) }
  if @is_place { :place } else { :desk(@approach[@approach.size - 1].end()) }
}

pub fn StageKind.does_same_job(self, other: StageKind) -> Bool {
  match (self, other) {
    (:queue(_, one), :queue(_, another)) => one.purpose == another.purpose
    (:place, :place) | (:desk(_), :desk(_)) => true
    else => false
  }
}

pub fn Stage.stop(self) -> Stop? { (try @queue).stop() }

pub spec fn Stage.all_legs(self) -> [Leg] {
  if @queue is some(queue) { @approach + [queue] } else { @approach }
}

pub fn Stage.legs(self) -> List<Leg> {
  claim result == @all_legs()

  if @queue is some(queue) { @approach + [queue] } else { @approach }
}

pub fn stages_of(legs: [Leg]) -> List<Stage> {
  claim result.flat_map(stage => stage.all_legs()) == legs
  claim every i in 0..result.size - 1 { result[i].queue is not none }
  claim every stage in result { stage.kind() != :place }

  var stages = List<Stage>(), approach = List<Leg>()
  for at, leg in legs {
    invariant stages.flat_map(stage => stage.all_legs()) + approach == legs[..at]

    if leg.stop() is none {
      approach.push(leg)
    } else {
      stages.push(Stage { approach: replace(edit approach, []), queue: leg })
    }
  }

  if not approach.is_empty() { stages.push(Stage { approach, queue: none }) }
  stages
}

pub fn first_stage(legs: [Leg]) -> Stage? {
  claim if result is some(stage) { stage.all_legs().is_prefix_of(legs) } else { legs.is_empty() }
  claim if result is some(stage) and stage.queue is none { stage.approach == legs }
  claim if result is some(stage) { stage.kind() != :place }

  stages_of(legs).first()
}

pub fn Stage.leads_to(self, start: Standing) -> Standing {
  claim result == end_of(start, @all_legs())

  in_queue = after_all(start, @approach)
  queue = @queue else return in_queue

  // Where a path ends is the same on any trip.
  proof paths_join(Trip {}, start, @approach, [queue])
  after(in_queue, queue)
}

// How long before departure its own deadline is, or 0 if it has none.
pub fn Stage.own_need(self) -> Int {
  if @queue is some(queue) { closes(queue) else 0 } else { 0 }
}

// What she'll need to have left as she comes out of a stage, which may have a deadline of its own.
pub fn Stage.needs_after(self, guide: Guide, start: Standing) -> Needs? {
  require @leads_to(start).place == guide.trip.onward.plane or not @leads_to(start).is_aboard()
  spec closing = if @queue is some(queue) { closes(queue) else 0 } else { 0 }
  spec beyond = guide.needs(@leads_to(start))
  claim (result is none) == (beyond is none)
  claim if result is some(needs) and beyond is some(later) {
    every queues: Queues { needs.under(queues) == max(closing, later.under(queues)) }
  }

  claim never panics

  own = @own_need()
  rest = try guide.needs(@leads_to(start))
  Needs {
    longest: max(own, rest.longest),
    usual: max(own, rest.usual),
    shortest: max(own, rest.shortest),
  }
}
