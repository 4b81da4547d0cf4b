// The promises about hurrying: what she's told of a faster pace, against changing to that pace.
// Like those in forecasts.stet, they're never run by the page, and are proved to return true.
import ./fallback { Fallback }
import ./forecasts { how_a_stage_ends }
import ./guide { Guide }
import ./hurrying { FasterGuides, brisk_search, last_chance_briskly }
import ./journey { Journey }
import ./routes { end_of, is_path }
import ./search { BestRoutes }
import ./stages { Stage }
import ./trip { Pace, Walking }

// Whichever faster pace she changes to, it saves her flight only if she was told of it or a slower
// one. The pace that she was told of does save it, and brings the verdict that was promised.
pub fn suggestion_comes_true(
  progress: Journey,
  faster: FasterGuides,
  pace: Pace,
  hurried_guide: Guide,
) -> Bool {
  require faster.trip == progress.answers.trip and not progress.has_boarded()
  require pace.is_faster_than(faster.trip.walking.pace)
    and hurried_guide.trip == faster.trip.at_pace(pace)
  claim result

  verdict = changed_to(progress, pace).advice(hurried_guide)?.verdict else return false
  told = faster.suggestion(progress) else return verdict == :missed
  if told.pace == pace { return verdict == told.verdict and verdict != :missed }
  told.pace.is_faster_than(faster.trip.walking.pace)
    and (verdict == :missed or pace.is_faster_than(told.pace))
}

// If she changes to walking briskly, the minute to give up is the one that she was told for that.
pub fn brisk_minute_comes_true(
  progress: Journey,
  brisk: BestRoutes,
  hurried_guide: Guide,
  stage: Stage,
) -> Bool {
  require brisk.search == brisk_search(progress.answers.trip)
  require hurried_guide.trip == progress.answers.trip.at_pace(:brisk) and not progress.has_boarded()
  proved require is_path(progress.answers.trip, progress.end(), stage.all_legs())
  claim result

  proof how_a_stage_ends(progress.answers.trip, progress.end(), stage)
  proof hurried_guide.agrees_with(brisk, end_of(progress.end(), stage.all_legs()))
  last_chance_briskly(progress, brisk, stage)
    == Fallback(changed_to(progress, :brisk), hurried_guide, stage)?.last_chance
}

fn changed_to(take progress: Journey, pace: Pace) -> Journey {
  progress.set_walking(Walking { ..progress.answers.trip.walking, pace })
  progress
}
