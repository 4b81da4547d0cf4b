// What the page knows, and the advice that follows from it.
import json { Json }
import storage
import ./airport/links { Link }
import ./rules/choices { choices_for }
import ./rules/conditions { WaitMinutes }
import ./rules/guide { Guide }
import ./rules/hurrying { FasterGuides, brisk_search }
import ./rules/journey { Answers, Delay, Journey, Minute, Report }
import ./rules/stages { Stage, stages_of }
import ./rules/trip { Walking }
import ./words/stop_names

data Saved {
  progress: Journey,
  is_underway: Bool = false,
  // The stops that would be ahead of her, by the list that she had before they last changed.
  stops_expected: List<Text> = [],
}

Saved is Json

// Whether the journey on show came from another tab, with no press here since.
pub var is_from_other_tab = false

// A phone may drop the page while she's in a queue, so the journey is kept in the browser.
live saved = storage.slot(
  "journey",
  Saved { progress: Journey(Answers {}) },
  on.outside_change: @is_from_other_tab = true,
)

pub live progress = @saved.value.progress
pub live is_underway = @saved.value.is_underway
pub live trip = @progress.answers.trip
pub live standing = @progress.standing()
pub live guide = Guide(@trip)
pub live advice = @progress.advice(@guide)
pub live options = choices_for(@progress, @guide)
pub live is_missed = @advice?.verdict == :missed
pub live has_no_open_way = @advice is some(advice) and advice.flight_legs is none
pub live is_stranded = @advice is some(advice) and advice.goal is none
pub live legs_ahead = @advice?.legs else []
pub live stages_ahead = stages_of(@legs_ahead)
pub live stops_ahead = @stages_ahead.map(stop_names.name)
pub live stops_expected = @saved.value.stops_expected

// These searches are only run when they're read, and then once for a trip.
live faster_guides = FasterGuides(@trip)
pub live brisk_routes = brisk_search(@trip).run()
pub live faster_pace = if @is_missed { @faster_guides.suggestion(@progress) } else { none }

// She chose the change by what's on show, so it's dropped if another tab has moved on.
fn save(changed: Saved) {
  shown = copy @saved.value
  @saved.change(it => if it == shown { it = copy changed })
  @is_from_other_tab = false
}

pub fn answer(change: pure fn(edit Answers)) {
  var answers = copy @progress.answers
  change(edit answers)
  if not @is_underway { save(Saved { progress: Journey(answers) }) }
}

pub fn set_off() { save(Saved { ..@saved.value, is_underway: true }) }

// What she was told before can't be worked out later, since the delay or her walking may differ.
fn revise(expected: List<Text>, change: pure fn(edit Journey)) {
  var revised = copy @saved.value
  change(edit revised.progress)
  new_trip = revised.progress.answers.trip
  new_guide = if new_trip == @trip { @guide } else { Guide(new_trip) }
  stages = stages_of(revised.progress.advice(new_guide)?.legs else [])
  if stages.map(stop_names.name) != @stops_ahead { revised.stops_expected = expected }
  save(revised)
}

pub fn report(stage: Stage, at: Minute) {
  // A queue that does the advised stop's job takes its place. After any other, that's still due.
  done = match @stages_ahead.first() {
    some(advised) if advised.kind().does_same_job(stage.kind()) => advised
    else => stage
  }

  expected = @stops_ahead.filter(name => name != stop_names.name_if_stop(done))
  revise(expected, it => { _ = it.report(stage, at) })
}

// Returns the report that has gone. It's none if another tab had moved on, and nothing was undone.
pub fn undo() -> Report? {
  var earlier = copy @progress.reports
  last = try earlier.pop()
  undone: List<Text> = if stop_names.name_if_stop(last.stage) is some(name) { [name] } else { [] }
  revise(undone + @stops_ahead, it => it.undo())
  if @progress.reports == earlier { last } else { none }
}

pub fn set_delay(delay: Delay) { revise(@stops_ahead, it => it.set_delay(delay)) }

pub fn set_walking(walking: Walking) { revise(@stops_ahead, it => it.set_walking(walking)) }

pub fn set_wait(link: Link, wait: WaitMinutes?) {
  var conditions = copy @trip.conditions
  conditions.set_wait(link, wait)
  revise(@stops_ahead, it => it.set_conditions(conditions))
}

pub fn set_shut(link: Link, is_shut: Bool) {
  var conditions = copy @trip.conditions
  conditions.set_shut(link, is_shut)
  revise(@stops_ahead, it => it.set_conditions(conditions))
}

// Her answers are kept, since she'll usually want to change only one.
pub fn start_over() { save(Saved { progress: Journey(@progress.answers) }) }
