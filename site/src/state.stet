// What the page knows, and the advice that follows from it.
import ./rules/guide { Advice, Guide }
import ./rules/journey { Answers, Journey }

var answers = Answers {}

pub live progress = Journey(@answers)
pub live trip = @progress.answers.trip
pub live pace = @trip.walking.pace
pub live standing = @progress.standing()
pub live planner = Guide(@trip)

// There's nothing to advise once she has boarded.
pub live advice: Advice? = if @progress.has_boarded() {
  none
} else {
  @planner.advise(@standing, @progress.left())
}

pub fn answer(change: pure fn(edit Answers)) { change(edit @answers) }
