// The brief's rules, in the passenger's terms, proved of each piece of advice and of her whole way.
import ../airport/links { Leg, Link }
import ../airport/stops { Purpose }
import ./deadlines {
  lead, lead_decides, listed_times, longest_covers_any_day, meets_deadlines, minutes,
}
import ./guide { Guide }
import ./journey { Journey, way_of }
import ./routes {
  Goal, after, end_of, ends_by_boarding, is_path, is_route, paths_are_walkable, paths_join,
  routes_are_paths, routes_skip_nothing, hindrances_add_no_paths,
}
import ./trip { Standing, Trip }

// Advice neither panics, runs for ever nor outgrows a list, so no promise has to suppose that.
pub proof fn advice_always_comes(guide: Guide, standing: Standing, left: Int) {
  require not standing.is_aboard()
  claim guide.advise(standing, left) returns _
}

// These hold whether she's sent to her flight or to a desk.
pub proof fn she_can_follow_it(guide: Guide, standing: Standing, left: Int) {
  require not standing.is_aboard()

  spec advice = guide.advise(standing, left)

  claim every leg in advice.legs {
    if leg.start().zone != leg.end().zone { not leg.is_backward }
  }

  claim every leg in advice.legs {
    if guide.trip.walking.avoids_stairs { leg.link.way != :stairs }
  }

  claim every leg in advice.legs { not guide.trip.conditions.is_shut(leg.link) }
  claim every leg in advice.legs {
    if advice.verdict == :missed { leg.stop() is none | some(:plane_door) }
  }

  if advice.goal is some(goal) { routes_are_paths(guide.trip, standing, advice.legs, goal) }
  paths_are_walkable(guide.trip, standing, advice.legs)
}

// Someone who's told that it's comfortable is never late, if she keeps her pace and no wait is
// longer than the airport lists, plus however much a posted wait is over the usual one.
pub proof fn comfortable_is_safe(guide: Guide, standing: Standing, left: Int, taken: [u16]) {
  require not standing.is_aboard()

  spec advice = guide.advise(standing, left)

  require advice.verdict == :comfortable and taken.size == advice.legs.size
  require every i, leg in advice.legs {
    if listed_times(leg) is some((_, usual, longest)) {
      taken[i] <= longest
        or (guide.trip.conditions.wait_at(leg.link) is some(wait)
          and taken[i] <= longest + wait - usual)
    } else {
      taken[i] <= minutes(leg, guide.trip, :usual)
    }
  }

  claim meets_deadlines(advice.legs, taken, left)

  // The route works with the longest queues, and shorter ones only make her earlier.
  longest_covers_any_day(advice.legs, guide.trip, taken, left)
}

// Whether these are the same trip, except that `fewer` lacks some of the waits and closures.
spec fn knows_less(fewer: Trip, trip: Trip) -> Bool {
  fewer.as_listed() == trip.as_listed() and every link: Link {
    wait = fewer.conditions.wait_at(link)
    (wait is none or wait == trip.conditions.wait_at(link))
      and (trip.conditions.is_shut(link) or not fewer.conditions.is_shut(link))
  }
}

// No wait or closure, and no set of them, makes a connection comfortable that wouldn't be without.
pub proof fn findings_never_comfort(
  guide: Guide,
  guide_without: Guide,
  standing: Standing,
  left: Int,
) {
  require not standing.is_aboard() and knows_less(guide_without.trip, guide.trip)
  require guide.advise(standing, left).verdict == :comfortable
  claim guide_without.advise(standing, left).verdict == :comfortable

  // Her comfortable route would be open without them, and no slower with the longest queues.
  legs = guide.advise(standing, left).legs
  knowing_less_is_no_worse(guide_without.trip, guide.trip, standing, legs)
  ends_by_boarding(guide.trip, standing, legs)
  lead_decides(legs, guide.trip, :longest, left)
  lead_decides(legs, guide_without.trip, :longest, left)
}

proof fn knowing_less_is_no_worse(fewer: Trip, trip: Trip, start: Standing, legs: [Leg]) {
  require knows_less(fewer, trip) and is_route(trip, start, legs, :flight)
  claim is_route(fewer, start, legs, :flight)
  claim lead(legs, fewer, :longest) <= lead(legs, trip, :longest)

  if legs.first() is some(first) {
    knowing_less_is_no_worse(fewer, trip, after(start, first), legs[1..])
  }
}

// All that she has reported, and then the way that she's now sent. The promises about it hold of
// any Journey, and so after any run of reports, undos and changes on the way.
spec fn whole_way(progress: Journey, guide: Guide) -> [Leg] {
  require guide.trip == progress.answers.trip

  behind = way_of(progress.reports)
  if progress.end().is_aboard() { return behind }
  behind + guide.advise(progress.end(), progress.left()).legs
}

// She needs a desk, and can't reach one.
spec fn is_stranded(progress: Journey, guide: Guide) -> Bool {
  not progress.end().is_aboard() and guide.advise(progress.end(), progress.left()).goal is none
}

spec fn is_missed(progress: Journey, guide: Guide) -> Bool {
  not progress.end().is_aboard()
    and guide.advise(progress.end(), progress.left()).verdict == :missed
}

proof fn whole_way_is_a_route(progress: Journey, guide: Guide) {
  require guide.trip == progress.answers.trip

  spec trip = progress.answers.trip
  spec way = whole_way(progress, guide)
  spec goal = if is_missed(progress, guide) { Goal.transfer_desk } else { Goal.flight }
  claim is_path(trip.unhindered(), trip.on_landing(), way)
  claim is_stranded(progress, guide) or goal.is_reached(trip, end_of(trip.on_landing(), way))

  behind = way_of(progress.reports)
  if progress.end().is_aboard() {
    paths_are_walkable(trip.unhindered(), trip.on_landing(), behind)
  } else {
    ahead = guide.advise(progress.end(), progress.left()).legs
    routes_are_paths(trip, progress.end(), ahead, goal)
    hindrances_add_no_paths(trip, progress.end(), ahead)
    paths_join(trip.unhindered(), trip.on_landing(), behind, ahead)
  }
}

pub proof fn whole_way_is_walkable(progress: Journey, guide: Guide) {
  require guide.trip == progress.answers.trip

  spec trip = progress.answers.trip
  spec way = whole_way(progress, guide)

  // It runs from her plane, without a gap, to her own next plane or else to a desk. If she's
  // stranded, it ends where she is.
  claim way.first()?.start() == trip.inbound.plane
    or (way.is_empty() and is_stranded(progress, guide))
  claim every i in 1..way.size { way[i].start() == way[i - 1].end() }
  spec end = way.last()?.end() else trip.inbound.plane
  claim if is_stranded(progress, guide) {
    end == progress.end().place
  } else if is_missed(progress, guide) {
    end.is_transfer_desk()
  } else {
    end == trip.onward.plane
  }

  // It never goes backward through a checkpoint.
  claim every leg in way {
    if leg.start().zone != leg.end().zone { not leg.is_backward }
  }

  whole_way_is_a_route(progress, guide)
  paths_are_walkable(trip.unhindered(), trip.on_landing(), way)
}

// Unless it's missed, it has every stop that her answers call for.
pub proof fn whole_way_skips_nothing(progress: Journey, guide: Guide) {
  require guide.trip == progress.answers.trip and not is_missed(progress, guide)

  spec trip = progress.answers.trip
  spec way = whole_way(progress, guide)
  spec from = trip.inbound.plane.zone
  spec to = trip.onward.plane.zone
  spec enters_country = from.is_abroad and not to.is_abroad
  claim if from.is_abroad != to.is_abroad { stops_for(way, :passport) }
  claim if not from.is_screened { stops_for(way, :security) }
  claim if not trip.has_pass { stops_for(way, :get_pass) }
  claim if trip.bags == :tagged_here or (trip.bags == :tagged_through and enters_country) {
    every purpose in [Purpose.collect_bag, :customs, :drop_bag, :security] {
      stops_for(way, purpose)
    }
  }

  whole_way_is_a_route(progress, guide)
  routes_are_paths(trip.unhindered(), trip.on_landing(), way, :flight)
  routes_skip_nothing(trip.unhindered(), trip.on_landing(), way)
}

// She's never sent to a counter that would turn her away, or made to leave her bag astray.
pub proof fn whole_way_is_in_order(progress: Journey, guide: Guide, at: Size) {
  require guide.trip == progress.answers.trip and at < whole_way(progress, guide).size

  spec trip = progress.answers.trip
  spec way = whole_way(progress, guide)
  spec leg = way[at]
  spec has_pass = trip.has_pass or stops_for(way[..at], :get_pass)
  spec has_collected = stops_for(way[..at], :collect_bag)
  spec has_suitcase = has_collected and not stops_for(way[..at], :drop_bag)
  spec is_bag_on_belt = trip.on_landing().bag == :on_belt and not has_collected
  claim if leg.is_for(:security) or leg.stop() == :exit_passport or leg.is_for(:board) {
    has_pass and not has_suitcase
  }

  claim if leg.is_for(:collect_bag) { is_bag_on_belt }
  claim if leg.is_for(:customs) or leg.is_for(:board) { not is_bag_on_belt }
  claim if leg.stop() == :bag_drop { has_suitcase and has_pass }
  claim if leg.stop() == :bag_recheck { has_suitcase and trip.bags == :tagged_through }

  whole_way_is_a_route(progress, guide)
  paths_join(trip.unhindered(), trip.on_landing(), way[..at], way[at..])
  stops_decide_what_she_holds(trip.unhindered(), trip.on_landing(), way[..at])
}

proof fn stops_decide_what_she_holds(trip: Trip, start: Standing, way: [Leg]) {
  require is_path(trip, start, way)

  spec end = end_of(start, way)
  claim end.has_pass == (start.has_pass or stops_for(way, :get_pass))
  claim (end.bag == :on_belt) == (start.bag == :on_belt and not stops_for(way, :collect_bag))
  claim (end.bag == :settled) == (start.bag == :settled or stops_for(way, :drop_bag))
  claim if stops_for(way, :collect_bag) { start.bag == :on_belt }

  if way.first() is some(first) {
    stops_decide_what_she_holds(trip, after(start, first), way[1..])
  }
}

spec fn stops_for(way: [Leg], purpose: Purpose) -> Bool {
  any leg in way { leg.is_for(purpose) }
}
