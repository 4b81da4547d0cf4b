import ./journey { Answers }
import ./stages { stages_of }
import ./trip { Trip }

// Counting back with the shortest queues, the gate closes after 55 minutes and is 7 from security.
// Bag drop closes after 35, and the stages that lead up to it take 6 + 3, 1 + 2, 1 + 1 and 1 + 1.
test "each stop has its own last chance and its own desk, and a delay moves the minute" {
  delay = each(0, 10)
  guide = Guide(Trip {})
  var progress = Journey(Answers {})
  progress.set_delay(delay)
  for (done_at, last_chance, desk) in [
    (5, 19, Place.arrivals_desk),
    (19, 28, Place.arrivals_desk),
    (26, 31, Place.baggage_desk),
    (29, 33, Place.baggage_desk),
    (32, 35, Place.landside_desk),
    (41, 48, Place.landside_desk),
    (48, 55, Place.domestic_desk),
  ] {
    stage = stages_of(progress.advice(guide)?.legs else [])[0]
    plan = Fallback(progress, guide, stage) else panic("no way")
    expect plan.last_chance == last_chance + delay and plan.desk == desk
    expect progress.report(stage, done_at)
  }
}
