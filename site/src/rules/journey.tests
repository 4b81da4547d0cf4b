import ../airport/stops { Queues }
import ./guide { Guide, Verdict, verdict_for }
import ./deadlines { total_minutes }
import ./stages { stages_of }

fn verdict(journey: Journey, guide: Guide) -> Verdict {
  if journey.has_boarded() {
    :comfortable
  } else {
    guide.advise(journey.standing(), journey.left()).verdict
  }
}

fn next_stage(journey: Journey, guide: Guide) -> Stage? {
  if journey.has_boarded() { return none }
  legs = guide.advise(journey.standing(), journey.left()).legs
  stages = stages_of(legs)
  expect stages.flat_map(stage => stage.legs()) == legs
  stages.first()
}

fn after_reports(times: [Minute]) -> Journey {
  guide = Guide(Trip {})
  var journey = Journey(Answers {})
  for at in times {
    expect journey.report(next_stage(journey, guide) else panic("no stage"), at)
  }

  journey
}

test "a bag is taken in the minute that bag drop closes, and not in the next" {
  expect after_reports([5, 19, 26, 29, 35]).standing().bag == :settled
  late = after_reports([5, 19, 26, 29, 36])
  expect late.standing() == Standing { place: :recheck_belt, has_pass: true, bag: :in_hand }
  expect verdict(late, Guide(Trip {})) == :missed
}

test "she boards in the minute that the gate closes, and not in the next" {
  expect after_reports([5, 19, 26, 29, 32, 41, 55]).has_boarded()
  late = after_reports([5, 19, 26, 29, 32, 41, 56])
  expect late.standing().place == :gate_b14 and verdict(late, Guide(Trip {})) == :missed
}

test "a delay opens bag drop again" {
  var journey = after_reports([5, 19, 26, 29, 36])
  journey.set_delay(5)
  expect next_stage(journey, Guide(Trip {}))?.stop() == :bag_recheck
}

test "time can't run backward, and undoing a report forgets it" {
  var journey = after_reports([5, 19])
  stage = next_stage(journey, Guide(Trip {})) else panic("no stage")
  expect not journey.report(stage, 18)
  journey.undo()
  expect journey == after_reports([5])
}

test "a stage that's out of date is refused" {
  var journey = after_reports([5])
  by_stairs = next_stage(journey, Guide(Trip {})) else panic("no stage")
  journey.set_walking(Walking { avoids_stairs: true })
  expect not journey.report(by_stairs, 19)
  journey.set_walking(Walking {})
  expect journey.report(by_stairs, 19)

  // She's now beyond it, and after two undos she hasn't reached it.
  expect not journey.report(by_stairs, 19)
  for _ in 0..2 { journey.undo() }
  expect not journey.report(by_stairs, 19)
}

test "a comfortable connection stays so, through any listed queues, until she boards" (
  answers: Answers,
  day: [Queues; 12],
) {
  guide = Guide(answers.trip.as_listed())
  least = guide.needs(answers.trip.on_landing())?.longest else panic("no way")
  var journey = Journey(Answers { ..answers, layover: least })
  for queues in day {
    stage = next_stage(journey, guide) else break
    took = total_minutes(stage.legs(), guide.trip, queues)
    expect journey.report(stage, journey.now() + took)
    expect verdict(journey, guide) == :comfortable
  }

  expect journey.has_boarded()
}

test "each report gives the verdict that was promised for it, and ends aboard or at a desk" (
  answers: Answers,
  waits: [u8; 12],
) {
  guide = Guide(answers.trip.as_listed())
  var journey = Journey(answers)
  for wait in waits {
    stage = next_stage(journey, guide) else break
    at = journey.now() + wait % 20
    promised = verdict_for(stage.needs_after(guide, journey.standing()), journey.departure() - at)
    expect journey.report(stage, at)
    expect verdict(journey, guide) == promised
  }

  expect journey.has_boarded() or journey.standing().place.is_transfer_desk()
}
