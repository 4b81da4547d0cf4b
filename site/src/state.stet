// What the page knows, and the advice that follows from it.
import json { Json }
import storage
import ./rules/guide { Guide }
import ./rules/journey { Answers, Delay, Journey, Minute }
import ./rules/stages { Stage, stages_of }
import ./rules/trip { Walking }

data Saved { progress: Journey, is_underway: Bool = false }
Saved is Json

// A phone may drop the page while she's in a queue, so the journey is kept in the browser.
live saved = storage.slot("journey", Saved { progress: Journey(Answers {}) })

pub live progress = @saved.value.progress
pub live is_underway = @saved.value.is_underway
pub live trip = @progress.answers.trip
pub live pace = @trip.walking.pace
pub live standing = @progress.standing()
pub live planner = Guide(@trip)
pub live advice = @progress.advice(@planner)
pub live is_missed = @advice?.verdict == :missed
pub live legs_ahead = @advice?.legs else []
pub live stages_ahead = stages_of(@legs_ahead)

// The stages that would have come next, as things stood before her last report.
pub live stages_expected = stages_before_last_report(@progress, @planner)

fn stages_before_last_report(take earlier: Journey, adviser: Guide) -> List<Stage> {
  if earlier.reports.is_empty() { return [] }
  earlier.undo()
  planned = stages_of(earlier.advice(adviser)?.legs else [])
  planned[min(1, planned.size)..]
}

// She chose the change by what's on show, so it's dropped if another tab has moved on.
fn save(change: pure fn(edit Saved)) {
  shown = copy @saved.value
  @saved.change(it => if it == shown { change(edit it) })
}

pub fn answer(change: pure fn(edit Answers)) {
  var answers = copy @progress.answers
  change(edit answers)
  save(it => if not it.is_underway { it.progress = Journey(answers) })
}

pub fn set_off() { save(it => it.is_underway = true) }

pub fn report(stage: Stage, at: Minute) {
  save(it => { _ = it.progress.report(stage, at) })
}

pub fn undo() { save(it => it.progress.undo()) }

pub fn set_delay(delay: Delay) { save(it => it.progress.set_delay(delay)) }

pub fn set_walking(walking: Walking) { save(it => it.progress.set_walking(walking)) }

// Her answers are kept, since she'll usually want to change only one.
pub fn start_over() {
  save(it => it = Saved { progress: Journey(it.progress.answers) })
}
