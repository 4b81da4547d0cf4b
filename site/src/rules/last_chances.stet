// Which minutes to give up on a queue are worth telling her: at her own pace, and walking briskly.
import ./fallback { Fallback }
import ./guide { Guide, verdict_for }
import ./hurrying { brisk_search, last_chance_briskly }
import ./journey { Journey }
import ./search { BestRoutes }
import ./stages { Stage }

// `at_her_pace` is none if no time at this stop could save her flight. `briskly` is none unless
// that minute is still to come, and is later than her own.
pub data LastChances { at_her_pace: Fallback?, briskly: Int? }

// Only a queue has these. There's no giving up on a place or the rebooking desk.
pub fn LastChances.new(
  progress: Journey,
  guide: Guide,
  brisk: BestRoutes,
  stage: Stage,
) -> LastChances? {
  require brisk.search == brisk_search(progress.answers.trip)

  // She's told that it's hopeless just when reporting it this minute would be called missed.
  claim if result is some(chances) {
    (chances.at_her_pace is none)
      == (verdict_for(stage.needs_after(guide, progress.end()), progress.left()) == :missed)
  }

  if stage.kind() is not :queue(_, _) { return none }
  plan = Fallback(progress, guide, stage)
  at_her_pace = if plan is some(own) and own.last_chance >= progress.now() { own } else { none }
  too_late_from = if at_her_pace is some(own) { own.last_chance + 1 } else { progress.now() }
  brisk_minute = last_chance_briskly(progress, brisk, stage)
  briskly = if brisk_minute is some(minute) and minute >= too_late_from { minute } else { none }
  LastChances { at_her_pace, briskly }
}
