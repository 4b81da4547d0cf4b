// The brief's rules, in the passenger's terms, proved of the advice that she's given.
import ./deadlines { listed_times, longest_covers_any_day, meets_deadlines, minutes }
import ./guide { Guide }
import ./routes { paths_are_walkable, routes_are_paths }
import ./trip { Standing }

// These hold whether she's sent to her flight or to a desk.
pub proof fn she_can_follow_it(adviser: Guide, standing: Standing, left: Int) {
  require not standing.is_aboard()

  spec advice = adviser.advise(standing, left)

  claim every leg in advice.legs {
    if leg.start().zone != leg.end().zone { not leg.is_backward }
  }

  claim every leg in advice.legs {
    if adviser.trip.walking.avoids_stairs { leg.link.way != :stairs }
  }

  goal = if advice.verdict == :missed { routes.Goal.transfer_desk } else { routes.Goal.flight }
  routes_are_paths(adviser.trip, standing, advice.legs, goal)
  paths_are_walkable(adviser.trip, standing, advice.legs)
}

// Someone who's told that it's comfortable is never late, if she keeps her pace and no wait is
// longer than the airport lists.
pub proof fn comfortable_is_safe(adviser: Guide, standing: Standing, left: Int, taken: [u16]) {
  require not standing.is_aboard()

  spec advice = adviser.advise(standing, left)

  require advice.verdict == :comfortable and taken.size == advice.legs.size
  require every i, leg in advice.legs {
    if listed_times(leg) is some((_, _, longest)) {
      taken[i] <= longest
    } else {
      taken[i] <= minutes(leg, adviser.trip.walking.pace, :usual)
    }
  }

  claim meets_deadlines(advice.legs, taken, left)

  // The route works with the longest queues, and shorter ones only make her earlier.
  longest_covers_any_day(advice.legs, adviser.trip.walking.pace, taken, left)
}
