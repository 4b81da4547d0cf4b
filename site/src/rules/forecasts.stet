// What she's told before a report, proved against the advice that the report then brings.
// The page never runs this file. Each promise makes the calls that the page would, and is proved to
// return true for any journey and any minute.
import ../airport/links { Leg }
import ../airport/places { Place }
import ../airport/stops { Queues }
import ./choices { Target, choices_for }
import ./deadlines { closes, duration, lead_decides, lead_splits, total_minutes, works }
import ./fallback { Fallback }
import ./guide { Guide, Verdict, queues_to_plan_for, verdict_for }
import ./journey { Journey, Minute }
import ./routes {
  end_of, ends_by_boarding, is_path, is_route, paths_are_walkable, paths_join, routes_are_paths,
}
import ./stages { Stage, first_stage }
import ./trip { Standing, Trip }

// Whichever queue she really used, and however she got there, she can make a report that puts her
// just where she is. So no verdict has to be worked out from somewhere that she has never been.
pub fn she_can_say_where_she_is(
  progress: Journey,
  guide: Guide,
  chosen: Target,
  used: Stage,
) -> Bool {
  require guide.trip == progress.answers.trip and not progress.has_boarded()
  proved require used.queue is not none and is_path(guide.trip, progress.end(), used.all_legs())
  claim result

  choices = choices_for(progress, guide) else return false
  target = Target.queue(used.queue?.link else return false)
  stage = choices.stage(target) else return false
  choices.offered(chosen).has(target)
    and stage.queue == used.queue
    and stage.leads_to(progress.standing()) == used.leads_to(progress.standing())
}

// A report of a place that's offered is taken and is never too late. It moves her there at that
// minute, and changes nothing that she holds, or the numbers of her stops.
pub fn a_place_only_moves_her(progress: Journey, guide: Guide, place: Place, at: Minute) -> Bool {
  require guide.trip == progress.answers.trip and at >= progress.now()
  claim result

  stage = choices_for(progress, guide)?.stage(:place(place)) else return true
  var later = copy progress
  if not later.report(stage, at) { return false }
  later.reports.last()?.was_closed == false
    and later.now() == at
    and later.standing() == Standing { ..progress.standing(), place }
    and later.stops_made() == progress.stops_made()
}

// Until she chooses, her report is of the stop that she was sent to, and leaves her just beyond it.
pub fn advice_needs_no_choosing(progress: Journey, guide: Guide) -> Bool {
  require guide.trip == progress.answers.trip
  claim result

  sent = next_stage(progress, guide) else return true

  // Only the way to a desk can end without a queue.
  spec flight_legs = guide.advise(progress.end(), progress.left()).flight_legs
  proof if flight_legs is some(legs) { ends_by_boarding(guide.trip, progress.end(), legs) }
  choices = choices_for(progress, guide) else return false
  stage = choices.stage(choices.advised) else return false
  stage.queue == sent.queue
    and stage.leads_to(progress.standing()) == sent.leads_to(progress.standing())
}

// Whatever she chooses, her report of it is taken, and brings the verdict that was forecast.
pub fn forecast_comes_true(progress: Journey, guide: Guide, chosen: Target, at: Minute) -> Bool {
  require guide.trip == progress.answers.trip and at >= progress.now()
  claim result
  claim never panics

  stage = choices_for(progress, guide)?.stage(chosen) else return true
  proof how_a_stage_ends(guide.trip, progress.end(), stage)
  forecast = verdict_for(stage.needs_after(guide, progress.standing()), progress.departure() - at)
  verdict_after(progress, guide, stage, at) == forecast
}

// She has missed her flight if she finishes after the minute that's named, and not otherwise.
pub fn last_chance_is_exact(progress: Journey, guide: Guide, chosen: Target, at: Minute) -> Bool {
  require guide.trip == progress.answers.trip and at >= progress.now()
  claim result
  claim never panics

  stage = choices_for(progress, guide)?.stage(chosen) else return true
  proof how_a_stage_ends(guide.trip, progress.end(), stage)
  is_missed = verdict_after(progress, guide, stage, at) == :missed
  plan = Fallback(progress, guide, stage) else return is_missed
  is_missed == (at > plan.last_chance)
}

// If a stage takes no longer than the verdict allowed for, the verdict gets no worse. So a
// comfortable connection stays so through any listed queues, however often it's planned again.
pub fn keeping_up_does_no_harm(progress: Journey, guide: Guide, at: Minute) -> Bool {
  require guide.trip == progress.answers.trip and at >= progress.now()
  claim result

  advice = progress.advice(guide) else return true
  if advice.verdict == :missed { return true }
  stage = next_stage(progress, guide) else return false
  queues = queues_to_plan_for(advice.verdict)
  if at - progress.now() > total_minutes(stage.legs(), guide.trip, queues) { return true }

  proof leaves_enough(guide, progress.end(), advice.legs, stage, queues, progress.left())
  proof how_a_stage_ends(guide.trip, progress.end(), stage)
  choices = choices_for(progress, guide) else return false
  reported = choices.stage(choices.advised) else return false
  prove stage.queue is some(queue) and choices.advised == :queue(queue.link)
  prove end_of(progress.end(), reported.all_legs()) == end_of(progress.end(), stage.all_legs())
  verdict_after(progress, guide, reported, at) is some(next) and Int(next) <= Int(advice.verdict)
}

fn next_stage(progress: Journey, guide: Guide) -> Stage? {
  require guide.trip == progress.answers.trip
  claim if not progress.end().is_aboard() {
    sent = guide.advise(progress.end(), progress.left()).legs
    if result is some(stage) { stage.all_legs().is_prefix_of(sent) } else { sent.is_empty() }
  }

  claim if result is some(stage) {
    is_path(guide.trip, progress.end(), stage.all_legs())
      and not progress.end().is_aboard()
      and stage.kind() != :place
  } else {
    progress.end().is_aboard()
      or progress.end().place.is_transfer_desk()
      or guide.advise(progress.end(), progress.left()).goal is none
  }

  legs = (try progress.advice(guide)).legs
  stage = try first_stage(legs)
  proof {
    routes_are_paths(guide.trip, progress.end(), legs, :flight)
    routes_are_paths(guide.trip, progress.end(), legs, :transfer_desk)
    paths_join(guide.trip, progress.end(), stage.all_legs(), legs[stage.all_legs().size..])
  }

  stage
}

// This is none if the report is refused. Being aboard counts as comfortable.
pub fn verdict_after(progress: Journey, guide: Guide, stage: Stage, at: Minute) -> Verdict? {
  require guide.trip == progress.answers.trip and at >= progress.now()
  proved require is_path(guide.trip, progress.end(), stage.all_legs())
    and not progress.end().is_aboard()
  claim result == verdict_for(stage.needs_after(guide, progress.end()), progress.departure() - at)

  var later = copy progress
  if not later.report(stage, at) { return none }
  proof how_a_stage_ends(guide.trip, progress.end(), stage)
  later.advice(guide)?.verdict else :comfortable
}

pub proof fn how_a_stage_ends(trip: Trip, start: Standing, stage: Stage) {
  require is_path(trip, start, stage.all_legs()) and not start.is_aboard()

  spec purpose = stage.stop()?.purpose
  spec in_queue = end_of(start, stage.approach)
  claim not in_queue.is_aboard()
  claim end_of(start, stage.all_legs()).is_aboard() == (purpose == :board)
  claim if purpose == :board { end_of(start, stage.all_legs()).place == trip.onward.plane }
  claim if purpose == :drop_bag { in_queue.bag == :in_hand }

  if stage.queue is some(queue) { paths_join(trip, start, stage.approach, [queue]) }
  paths_are_walkable(trip, start, stage.approach)
}

proof fn leaves_enough(
  guide: Guide,
  start: Standing,
  legs: [Leg],
  stage: Stage,
  queues: Queues,
  left: Int,
) {
  spec front = stage.all_legs()

  require not start.is_aboard() and is_route(guide.trip, start, legs, :flight)
  require works(legs, guide.trip, queues, left)
    and front.is_prefix_of(legs)
    and stage.kind() != :place

  spec left_after = left - duration(front, guide.trip, queues)
  claim guide.has_way(end_of(start, front))
  claim left_after >= guide.need(end_of(start, front), queues)
  claim if stage.queue is some(queue) { left_after >= (closes(queue) else 0) }

  back = legs[front.size..]
  ends_by_boarding(guide.trip, start, legs)
  lead_decides(legs, guide.trip, queues, left)
  lead_splits(front, back, guide.trip, queues)
  routes_are_paths(guide.trip, start, legs, :flight)
  paths_join(guide.trip, start, front, back)
  guide.needs_no_more_than(end_of(start, front), back, queues)
}
