// What she's told before a report, proved against the advice that the report then brings.
// The page never runs this file. Each promise makes the calls that the page would, and is proved to
// return true for any journey and any minute.
import ./fallback { Fallback }
import ./guide { Guide, Verdict }
import ./journey { Journey, Minute }
import ./routes { end_of, is_path, paths_are_walkable, paths_join, routes_are_paths }
import ./stages { Stage, stages_of }
import ./trip { Standing, Trip }

// Her report of the stage that she was sent on is taken, and brings the verdict that was forecast.
pub fn forecast_comes_true(progress: Journey, adviser: Guide, at: Minute) -> Bool {
  require adviser.trip == progress.answers.trip and at >= progress.now()
  claim result
  claim never panics

  stage = next_stage(progress, adviser) else return true
  proof how_a_stage_ends(adviser.trip, progress.end(), stage)
  forecast = stage.needs_after(adviser, progress.standing()).verdict(progress.departure() - at)
  verdict_after(progress, adviser, stage, at) == forecast
}

// She has missed her flight if she finishes after the minute that's named, and not otherwise.
pub fn last_chance_is_exact(progress: Journey, adviser: Guide, at: Minute) -> Bool {
  require adviser.trip == progress.answers.trip and at >= progress.now()
  claim result
  claim never panics

  stage = next_stage(progress, adviser) else return true
  proof how_a_stage_ends(adviser.trip, progress.end(), stage)
  is_missed = verdict_after(progress, adviser, stage, at) == :missed
  is_missed == (at > Fallback(progress, adviser, stage).last_chance)
}

fn next_stage(progress: Journey, adviser: Guide) -> Stage? {
  require adviser.trip == progress.answers.trip
  claim if result is some(stage) {
    is_path(adviser.trip, progress.end(), stage.all_legs()) and not progress.end().is_aboard()
  } else {
    progress.end().is_aboard() or progress.end().place.is_transfer_desk()
  }

  legs = (try progress.advice(adviser)).legs
  stage = try stages_of(legs).first()
  proof {
    routes_are_paths(adviser.trip, progress.end(), legs, :flight)
    routes_are_paths(adviser.trip, progress.end(), legs, :transfer_desk)
    prove stage.all_legs().is_prefix_of(legs)
    paths_join(adviser.trip, progress.end(), stage.all_legs(), legs[stage.all_legs().size..])
  }

  stage
}

// This is none if the report is refused. Being aboard counts as comfortable.
fn verdict_after(progress: Journey, adviser: Guide, stage: Stage, at: Minute) -> Verdict? {
  require adviser.trip == progress.answers.trip and at >= progress.now()
  proved require is_path(adviser.trip, progress.end(), stage.all_legs())
    and not progress.end().is_aboard()
  claim result == stage.needs_after(adviser, progress.end()).verdict(progress.departure() - at)

  var later = copy progress
  if not later.report(stage, at) { return none }
  proof how_a_stage_ends(adviser.trip, progress.end(), stage)
  prove later.left() == progress.departure() - at
  later.advice(adviser)?.verdict else :comfortable
}

proof fn how_a_stage_ends(trip: Trip, start: Standing, stage: Stage) {
  require is_path(trip, start, stage.all_legs())

  spec purpose = stage.stop()?.purpose
  spec in_queue = end_of(start, stage.approach)
  claim not in_queue.is_aboard()
  claim end_of(start, stage.all_legs()).is_aboard() == (purpose == :board)
  claim if purpose == :board { end_of(start, stage.all_legs()).place == trip.onward.plane }
  claim if purpose == :drop_bag { in_queue.bag == :in_hand }

  if stage.queue is some(queue) { paths_join(trip, start, stage.approach, [queue]) }
  paths_are_walkable(trip, start, stage.approach)
}
