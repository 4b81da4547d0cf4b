// What the page knows, and the advice that follows from it.
import ./rules/guide { Advice, Guide }
import ./rules/journey { Answers, Delay, Journey, Minute }
import ./rules/stages { Stage, stages_of }
import ./rules/trip { Walking }

pub var progress = Journey(Answers {})
pub var is_underway = false

pub live trip = @progress.answers.trip
pub live pace = @trip.walking.pace
pub live standing = @progress.standing()
pub live planner = Guide(@trip)

// There's nothing to advise once she has boarded.
pub live advice: Advice? = if @progress.has_boarded() {
  none
} else {
  @planner.advise(@standing, @progress.left())
}

pub live is_missed = @advice?.verdict == :missed
pub live legs_ahead = @advice?.legs else []
pub live stages_ahead = stages_of(@legs_ahead)

// What she was told would come next, before she made her last report.
pub live stages_expected = stages_before_last_report(@progress, @planner)

fn stages_before_last_report(take earlier: Journey, adviser: Guide) -> List<Stage> {
  if earlier.reports.is_empty() { return [] }
  earlier.undo()
  if earlier.has_boarded() { return [] }
  planned = stages_of(adviser.advise(earlier.standing(), earlier.left()).legs)
  planned[min(1, planned.size)..]
}

pub fn answer(change: pure fn(edit Answers)) {
  var answers = copy @progress.answers
  change(edit answers)
  @progress = Journey(answers)
}

pub fn set_off() { @is_underway = true }

pub fn report(stage: Stage, at: Minute) { _ = @progress.report(stage, at) }

pub fn undo() { @progress.undo() }

pub fn set_delay(delay: Delay) { @progress.delay = delay }

pub fn set_walking(walking: Walking) { @progress.set_walking(walking) }

// Her answers are kept, since she'll usually want to change only one.
pub fn start_over() {
  @progress = Journey(@progress.answers)
  @is_underway = false
}
