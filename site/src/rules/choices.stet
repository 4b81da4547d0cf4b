// What she can report next, which needn't be the stop that she was sent to.
import ../airport/links { Link }
import ../airport/places { Place }
import ./approaches { Approaches }
import ./deadlines { total_minutes }
import ./guide { Guide }
import ./journey { Journey, Report }
import ./routes { is_path, paths_join, routes_are_paths }
import ./stages { Stage, first_stage }

// She chooses where she went and not how, so her choice outlasts a change of walking. `desk` is for
// rebooking, and the counter there that gives a boarding pass is a queue. `staff` is for staying
// where she is, when she needs a desk and can't reach one.
pub type Target = queue(Link) | place(Place) | desk | staff

// The queue that a report was of, if it wasn't of a place or the rebooking desk.
pub fn queue_reported(report: Report) -> Target? {
  if report.stage.kind() is :queue(queue, _) { :queue(queue.link) } else { none }
}

pub type Choices {
  pub readonly advised: Target,
  pub readonly ways: Approaches,
  can_reach_desk: Bool,
  to_desk: Stage?,
}
  claim if @to_desk is some(stage) { is_path(@ways.trip, @ways.start, stage.all_legs()) }

// There are none once she has boarded.
pub fn choices_for(progress: Journey, guide: Guide) -> Choices? {
  require guide.trip == progress.answers.trip
  claim (result is none) == progress.end().is_aboard()
  claim if result is some(choices) {
    choices.ways.trip == progress.answers.trip and choices.ways.start == progress.end()
  }

  claim never panics

  advice = try progress.advice(guide)
  standing = progress.standing()
  way_to_desk = guide.way_to_desk(standing)
  desk_legs = way_to_desk else []
  proof routes_are_paths(guide.trip, standing, desk_legs, :transfer_desk)
  to_desk = first_stage(desk_legs)
  proof if to_desk is some(stage) {
    paths_join(guide.trip, standing, stage.all_legs(), desk_legs[stage.all_legs().size..])
  }

  Choices {
    advised: match first_stage(advice.legs)?.queue {
      some(queue) => :queue(queue.link)
      none => if advice.goal is none { :staff } else { :desk }
    },
    ways: Approaches(guide.trip, standing),
    can_reach_desk: way_to_desk is not none,
    to_desk,
  }
}

// What a report of this target would record. At the desk, there's no way to it left to report.
pub fn Choices.stage(self, target: Target) -> Stage? {
  claim if result is some(stage) { is_path(@ways.trip, @ways.start, stage.all_legs()) }

  match target {
    :queue(link) => @ways.stage_to(link)
    :place(place) => @ways.stage_to_place(place)
    :desk => @to_desk
    :staff => none
  }
}

pub fn Choices.is_possible(self, target: Target) -> Bool {
  match target {
    :queue(_) | :place(_) => @stage(target) is not none
    :desk => @can_reach_desk
    :staff => @advised == :staff
  }
}

// The advised target comes first, and then the queues that she'd be through soonest.
pub fn Choices.offered(self, chosen: Target) -> List<Target> {
  claim every link: Link {
    result.has(:queue(link)) == (@ways.stage_to(link) is not none)
  }

  claim result.has(:desk) == (@advised == :desk or chosen == :desk)
  claim result.has(:staff) == (@advised == :staff)

  var targets = List<Target>()
  for at, link in Link.all {
    invariant not targets.has(:desk) and not targets.has(:staff)
    invariant every seen: Link {
      targets.has(:queue(seen)) == (Int(seen) < at and @ways.stage_to(seen) is not none)
    }

    if @ways.stage_to(link) is not none { targets.push(:queue(link)) }
  }

  if @advised == :desk or chosen == :desk { targets.push(:desk) }
  if @advised == :staff { targets.push(:staff) }
  targets.sorted_by(target => (target != @advised, target == :desk, @usual_minutes(target)))
}

// Where she can say that she is. The nearest come first, so it begins with where she already was.
pub fn Choices.places(self) -> List<Place> {
  claim every place: Place {
    result.has(place) == (@ways.stage_to_place(place) is not none)
  }

  var within_reach = List<Place>()
  for at, place in Place.all {
    invariant every seen: Place {
      within_reach.has(seen) == (Int(seen) < at and @ways.stage_to_place(seen) is not none)
    }

    if @ways.stage_to_place(place) is not none { within_reach.push(place) }
  }

  within_reach.sorted_by(place => @usual_minutes(:place(place)))
}

fn Choices.usual_minutes(self, target: Target) -> Int {
  total_minutes(@stage(target)?.legs() else [], @ways.trip, :usual)
}
