// The promise about looking back: what she's shown of a way back, against reporting that place.
// Like those in forecasts.stet, it's never run by the page, and is proved to return true.
import ./choices { Target, choices_for }
import ./forecasts { verdict_after }
import ./guide { Guide }
import ./journey { Journey, Minute }
import ./retracing { retrace }
import ./routes { end_of }

// The place that a way back leads to is one that she can report, and doing so at the time that's
// shown brings the verdict that's shown, or "comfortable" where she's told that only a slow lift or
// shuttle makes it tight. If that's too late for any report, it's shown as missed.
pub fn look_back_comes_true(progress: Journey, guide: Guide, count: Size) -> Bool {
  require guide.trip == progress.answers.trip and not progress.has_boarded()
  require count <= progress.reports.size
  claim result

  :way_back(way) = retrace(progress, guide, count) else return true
  target = Target.place(progress.place_after(count))
  stage = choices_for(progress, guide)?.stage(target) else return false
  prove stage.queue is none
    and end_of(progress.end(), stage.all_legs()) == end_of(progress.end(), way.legs)
  at = Minute.of(way.arrives_at) else return way.verdict == :missed
  reported = verdict_after(progress, guide, stage, at)
  if way.is_tight_for_rides {
    reported == :comfortable and way.verdict == :tight
  } else {
    reported == way.verdict
  }
}
