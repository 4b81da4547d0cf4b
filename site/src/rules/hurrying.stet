// What walking faster would do for her. hurrying_promises.stet proves that it comes true.
import ./guide { Guide, Verdict, verdict_for }
import ./journey { Journey }
import ./search { BestRoutes, Search }
import ./stages { Stage }
import ./trip { Pace, Trip }

pub data Suggestion { pace: Pace, verdict: Verdict }

// A guide for each pace that's faster than hers, and for a trip that's otherwise the same.
pub type FasterGuides { pub readonly trip: Trip, steady: Guide?, brisk: Guide? }
  claim is_for_faster(@steady, @trip, :steady) and is_for_faster(@brisk, @trip, :brisk)

spec fn is_for_faster(guide: Guide?, trip: Trip, pace: Pace) -> Bool {
  if pace.is_faster_than(trip.walking.pace) {
    guide?.trip == trip.at_pace(pace)
  } else {
    guide is none
  }
}

pub fn FasterGuides.new(trip: Trip) -> FasterGuides {
  claim result.trip == trip

  FasterGuides {
    trip,
    steady: guide_if_faster(trip, :steady),
    brisk: guide_if_faster(trip, :brisk),
  }
}

fn guide_if_faster(trip: Trip, pace: Pace) -> Guide? {
  if pace.is_faster_than(trip.walking.pace) { Guide(trip.at_pace(pace)) } else { none }
}

// The slowest of these paces at which her connection isn't missed.
pub fn FasterGuides.suggestion(self, progress: Journey) -> Suggestion? {
  require @trip == progress.answers.trip and not progress.has_boarded()

  if @steady is some(guide) and rescue(progress, guide) is some(suggestion) { return suggestion }
  rescue(progress, try @brisk)
}

fn rescue(progress: Journey, guide: Guide) -> Suggestion? {
  verdict = verdict_for(guide.needs(progress.standing()), progress.left())
  if verdict == :missed { none } else { Suggestion { pace: guide.trip.walking.pace, verdict } }
}

// A minute to give up goes by the shortest queues alone, so it doesn't need a whole guide.
pub fn brisk_search(trip: Trip) -> Search {
  Search { trip: trip.at_pace(:brisk), goal: :flight, queues: :shortest }
}

// The last minute at which finishing the stop could get her aboard, if she then walked briskly.
pub fn last_chance_briskly(progress: Journey, brisk: BestRoutes, stage: Stage) -> Int? {
  require brisk.search == brisk_search(progress.answers.trip)

  rest = try brisk.from(stage.leads_to(progress.standing()))
  progress.departure() - max(stage.own_need(), rest.lead)
}
