// The promise about undoing a report.
// Like those in forecasts.stet, it's never run by the page, and is proved to return true.
import ../airport/links { Link }
import ./choices { choices_for, queue_reported }
import ./guide { Guide }
import ./journey { Journey, Minute }

// If she undoes a queue's report and enters the same time for the queue that this leaves chosen,
// she has the same journey as before.
pub fn repeating_a_report_changes_nothing(
  progress: Journey,
  guide: Guide,
  link: Link,
  at: Minute,
) -> Bool {
  require guide.trip == progress.answers.trip and at >= progress.now()
  claim result

  stage = choices_for(progress, guide)?.stage(:queue(link)) else return true
  var first = copy progress
  if not first.report(stage, at) { return false }
  chosen = queue_reported(first.reports.last() else return false) else return false

  var second = copy first
  second.undo()
  again = choices_for(second, guide)?.stage(chosen) else return false
  second.report(again, at) and second == first
}
