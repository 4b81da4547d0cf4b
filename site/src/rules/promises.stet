// The brief's rules, in the passenger's terms, proved of each piece of advice and of her whole way.
import ../airport/links { Leg }
import ../airport/stops { Purpose }
import ./deadlines { listed_times, longest_covers_any_day, meets_deadlines, minutes }
import ./guide { Guide }
import ./journey { Journey, way_of }
import ./routes {
  Goal, after, end_of, is_path, paths_are_walkable, paths_join, routes_are_paths,
  routes_skip_nothing, hindrances_add_no_paths,
}
import ./trip { Standing, Trip }

// These hold whether she's sent to her flight or to a desk.
pub proof fn she_can_follow_it(adviser: Guide, standing: Standing, left: Int) {
  require not standing.is_aboard()

  spec advice = adviser.advise(standing, left)

  claim every leg in advice.legs {
    if leg.start().zone != leg.end().zone { not leg.is_backward }
  }

  claim every leg in advice.legs {
    if adviser.trip.walking.avoids_stairs { leg.link.way != :stairs }
  }

  goal = if advice.verdict == :missed { Goal.transfer_desk } else { Goal.flight }
  routes_are_paths(adviser.trip, standing, advice.legs, goal)
  paths_are_walkable(adviser.trip, standing, advice.legs)
}

// Someone who's told that it's comfortable is never late, if she keeps her pace and no wait is
// longer than the airport lists, plus however much a posted wait is over the usual one.
pub proof fn comfortable_is_safe(adviser: Guide, standing: Standing, left: Int, taken: [u16]) {
  require not standing.is_aboard()

  spec advice = adviser.advise(standing, left)

  require advice.verdict == :comfortable and taken.size == advice.legs.size
  require every i, leg in advice.legs {
    if listed_times(leg) is some((_, usual, longest)) {
      taken[i] <= longest
        or (adviser.trip.conditions.wait_at(leg.link) is some(wait)
          and taken[i] <= longest + wait - usual)
    } else {
      taken[i] <= minutes(leg, adviser.trip, :usual)
    }
  }

  claim meets_deadlines(advice.legs, taken, left)

  // The route works with the longest queues, and shorter ones only make her earlier.
  longest_covers_any_day(advice.legs, adviser.trip, taken, left)
}

// All that she has reported, and then the way that she's now sent. The promises about it hold of
// any Journey, and so after any run of reports, undos, delays and changes of walking.
spec fn whole_way(progress: Journey, adviser: Guide) -> [Leg] {
  require adviser.trip == progress.answers.trip

  behind = way_of(progress.reports)
  if progress.end().is_aboard() { return behind }
  behind + adviser.advise(progress.end(), progress.left()).legs
}

spec fn is_sent_to_desk(progress: Journey, adviser: Guide) -> Bool {
  not progress.end().is_aboard()
    and adviser.advise(progress.end(), progress.left()).verdict == :missed
}

proof fn whole_way_is_a_route(progress: Journey, adviser: Guide) {
  require adviser.trip == progress.answers.trip

  spec trip = progress.answers.trip
  spec way = whole_way(progress, adviser)
  spec goal = if is_sent_to_desk(progress, adviser) { Goal.transfer_desk } else { Goal.flight }
  claim is_path(trip.unhindered(), trip.on_landing(), way)
  claim goal.is_reached(trip, end_of(trip.on_landing(), way))

  behind = way_of(progress.reports)
  if progress.end().is_aboard() {
    paths_are_walkable(trip.unhindered(), trip.on_landing(), behind)
  } else {
    ahead = adviser.advise(progress.end(), progress.left()).legs
    routes_are_paths(trip, progress.end(), ahead, goal)
    hindrances_add_no_paths(trip, progress.end(), ahead)
    paths_join(trip.unhindered(), trip.on_landing(), behind, ahead)
  }
}

pub proof fn whole_way_is_walkable(progress: Journey, adviser: Guide) {
  require adviser.trip == progress.answers.trip

  spec trip = progress.answers.trip
  spec way = whole_way(progress, adviser)

  // It runs from her plane, without a gap, to her own next plane or else to a desk.
  claim way.first()?.start() == trip.inbound.plane
  claim every i in 1..way.size { way[i].start() == way[i - 1].end() }
  claim way.last() is some(last)
    and if is_sent_to_desk(progress, adviser) {
      last.end().is_transfer_desk()
    } else {
      last.end() == trip.onward.plane
    }

  // It never goes backward through a checkpoint.
  claim every leg in way {
    if leg.start().zone != leg.end().zone { not leg.is_backward }
  }

  whole_way_is_a_route(progress, adviser)
  paths_are_walkable(trip.unhindered(), trip.on_landing(), way)
}

// Unless she's sent to a desk, it has every stop that her answers call for.
pub proof fn whole_way_skips_nothing(progress: Journey, adviser: Guide) {
  require adviser.trip == progress.answers.trip and not is_sent_to_desk(progress, adviser)

  spec trip = progress.answers.trip
  spec way = whole_way(progress, adviser)
  spec from = trip.inbound.plane.zone
  spec to = trip.onward.plane.zone
  spec enters_country = from.is_abroad and not to.is_abroad
  claim if from.is_abroad != to.is_abroad { stops_for(way, :passport) }
  claim if not from.is_screened { stops_for(way, :security) }
  claim if not trip.has_pass { stops_for(way, :get_pass) }
  claim if trip.bags == :tagged_here or (trip.bags == :tagged_through and enters_country) {
    every purpose in [Purpose.collect_bag, :customs, :drop_bag, :security] {
      stops_for(way, purpose)
    }
  }

  whole_way_is_a_route(progress, adviser)
  routes_are_paths(trip.unhindered(), trip.on_landing(), way, :flight)
  routes_skip_nothing(trip.unhindered(), trip.on_landing(), way)
}

// She's never sent to a counter that would turn her away, or made to leave her bag astray.
pub proof fn whole_way_is_in_order(progress: Journey, adviser: Guide, at: Size) {
  require adviser.trip == progress.answers.trip and at < whole_way(progress, adviser).size

  spec trip = progress.answers.trip
  spec way = whole_way(progress, adviser)
  spec leg = way[at]
  spec has_pass = trip.has_pass or stops_for(way[..at], :get_pass)
  spec has_collected = stops_for(way[..at], :collect_bag)
  spec has_suitcase = has_collected and not stops_for(way[..at], :drop_bag)
  spec is_bag_on_belt = trip.on_landing().bag == :on_belt and not has_collected
  claim if leg.is_for(:security) or leg.stop() == :exit_passport or leg.is_for(:board) {
    has_pass and not has_suitcase
  }

  claim if leg.is_for(:collect_bag) { is_bag_on_belt }
  claim if leg.is_for(:customs) or leg.is_for(:board) { not is_bag_on_belt }
  claim if leg.stop() == :bag_drop { has_suitcase and has_pass }
  claim if leg.stop() == :bag_recheck { has_suitcase and trip.bags == :tagged_through }

  whole_way_is_a_route(progress, adviser)
  paths_join(trip.unhindered(), trip.on_landing(), way[..at], way[at..])
  stops_decide_what_she_holds(trip.unhindered(), trip.on_landing(), way[..at])
}

proof fn stops_decide_what_she_holds(trip: Trip, start: Standing, way: [Leg]) {
  require is_path(trip, start, way)

  spec end = end_of(start, way)
  claim end.has_pass == (start.has_pass or stops_for(way, :get_pass))
  claim (end.bag == :on_belt) == (start.bag == :on_belt and not stops_for(way, :collect_bag))
  claim (end.bag == :settled) == (start.bag == :settled or stops_for(way, :drop_bag))
  claim if stops_for(way, :collect_bag) { start.bag == :on_belt }

  if way.first() is some(first) {
    stops_decide_what_she_holds(trip, after(start, first), way[1..])
  }
}

spec fn stops_for(way: [Leg], purpose: Purpose) -> Bool {
  any leg in way { leg.is_for(purpose) }
}
