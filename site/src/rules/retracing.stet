// The way back over her own steps, to look for something that she has lost, and what it would cost.
import ../airport/links { Leg, Link }
import ../airport/places { Place }
import ./deadlines { duration, lead_adds_up, lead_decides, total_minutes, works }
import ./guide { Guide, Verdict, verdict_for }
import ./journey { Journey, way_of }
import ./routes {
  end_of, ends_by_boarding, is_path, is_route, may_take, paths_join, routes_are_paths,
}
import ./trip { Standing, Trip }

// `barred` has the first leg of the way back that she can neither take nor get round.
pub type Retracing = still_there | way_back(WayBack) | barred(Leg)

pub data WayBack {
  legs: List<Leg>,
  // What she came by but can't take now, and so won't get to search.
  bypassed: List<Link>,
  minutes: Int,
  arrives_at: Int,
  // This is what reporting that place at that time would bring, unless `is_tight_for_rides`.
  verdict: Verdict,
  // Whether there's an open way from that place to her gate.
  has_way_on: Bool,
  // The report would bring "comfortable", but a slow lift or shuttle on the way back could spoil
  // that, so the verdict here is "tight".
  is_tight_for_rides: Bool,
}

// Each leg that moved her, last first and turned about.
spec fn trail_of(came: [Leg]) -> [Leg] {
  came
    .filter(leg => leg.link.from != leg.link.to)
    .reversed()
    .map(leg => Leg { link: leg.link, is_backward: not leg.is_backward })
}

spec fn runs(from: Place, legs: [Leg], to: Place) -> Bool {
  first = legs.first() else return from == to
  first.start() == from and runs(first.end(), legs[1..], to)
}

spec fn is_ruled_out(trip: Trip, link: Link) -> Bool {
  trip.conditions.is_shut(link) or (link.way == :stairs and trip.walking.avoids_stairs)
}

// She's taken between the same two places, and by another way only if hers is ruled out.
spec fn follows(trip: Trip, leg: Leg, retraced: Leg) -> Bool {
  leg.start() == retraced.start()
    and leg.end() == retraced.end()
    and leg.stop() is none
    and not retraced.link.is_one_way()
    and (leg == retraced or is_ruled_out(trip, retraced.link))
}

// It's one-way, or it and every two-way link beside it is ruled out.
spec fn is_impassable(trip: Trip, link: Link) -> Bool {
  link.is_one_way() or every other: Link {
    if other.from == link.from and other.to == link.to and not other.is_one_way() {
      is_ruled_out(trip, other)
    }
  }
}

spec fn can_go_on(trip: Trip, start: Standing, back: [Leg], left: Int) -> Bool {
  any onward: List<Leg> {
    is_route(trip, start, back + onward, :flight) and works(back + onward, trip, :longest, left)
  }
}

// But for a checkpoint, only a shut lift bars her way, and only if she can't use stairs.
pub proof fn only_a_lift_bars_her(trip: Trip, link: Link) {
  require is_impassable(trip, link) and not link.is_one_way()
  claim link.way is :stairs | :lift and trip.walking.avoids_stairs
}

// The way back to where she was once she had made this many reports.
pub fn retrace(progress: Journey, guide: Guide, count: Size) -> Retracing {
  require guide.trip == progress.answers.trip and not progress.has_boarded()
  require count <= progress.reports.size

  spec came_by = trail_of(way_of(progress.reports[count..]))
  spec there = Standing { ..progress.end(), place: progress.end_after(count).place }
  claim (result == :still_there) == came_by.is_empty()
  claim if result == :still_there { progress.end() == there }
  claim if result is :barred(leg) { came_by.has(leg) and is_impassable(guide.trip, leg.link) }

  // It's a way that she may take, and leaves her there with what she holds now.
  claim if result is :way_back(way) {
    is_path(guide.trip, progress.end(), way.legs) and end_of(progress.end(), way.legs) == there
  }

  claim if result is :way_back(way) {
    way.legs.size == came_by.size
      and every i, leg in way.legs { follows(guide.trip, leg, came_by[i]) }
  }

  claim if result is :way_back(way) {
    way.minutes == duration(way.legs, guide.trip, :usual)
      and way.arrives_at == progress.now() + way.minutes
  }

  claim if result is :way_back(_) { not there.is_aboard() }
  claim if result is :way_back(way) {
    needs = guide.needs(there)
    on_time = verdict_for(needs, progress.departure() - way.arrives_at)
    if_slow = verdict_for(needs, progress.left() - duration(way.legs, guide.trip, :longest))
    way.is_tight_for_rides == (on_time == :comfortable and if_slow != :comfortable)
      and way.verdict == if way.is_tight_for_rides { Verdict.tight } else { on_time }
  }

  // If it's called comfortable, she can go back and on to her flight with every time at its
  // longest.
  claim if result is :way_back(way) and way.verdict == :comfortable {
    can_go_on(guide.trip, progress.end(), way.legs, progress.left())
  }

  // She's given no hope if the gate would close while she was still on her way back. The 15 is
  // written out on purpose, as deadlines.stet explains.
  claim if result is :way_back(way) and way.arrives_at > progress.departure() - 15 {
    way.verdict == :missed
  }

  came = progress.legs_since(count)
  proof trails_lead_back(guide.trip.unhindered(), progress.end_after(count), came)
  trail = in_reverse(came)
  if trail.is_empty() { return :still_there }

  var standing = progress.standing(), legs = List<Leg>(), bypassed = List<Link>()
  for at, retraced in trail {
    invariant standing == Standing { ..there, place: standing.place } and not standing.is_aboard()
    invariant runs(standing.place, trail[at..], there.place)
    invariant is_path(guide.trip, progress.end(), legs) and end_of(progress.end(), legs) == standing

    leg = same_or_beside(guide.trip, standing, retraced) else return :barred(retraced)
    if leg != retraced { bypassed.push(retraced.link) }
    proof paths_join(guide.trip, progress.end(), legs, [leg])
    legs.push(leg)
    standing.place = leg.end()
  }

  minutes = total_minutes(legs, guide.trip, :usual)
  needs = guide.needs(standing)
  on_time = verdict_for(needs, progress.left() - minutes)
  if_slow = verdict_for(needs, progress.left() - total_minutes(legs, guide.trip, :longest))
  is_tight_for_rides = on_time == :comfortable and if_slow != :comfortable
  proof if if_slow == :comfortable { goes_on(guide, progress.end(), legs, progress.left()) }
  :way_back(WayBack {
    legs,
    bypassed,
    minutes,
    arrives_at: progress.now() + minutes,
    verdict: if is_tight_for_rides { :tight } else { on_time },
    has_way_on: needs is not none,
    is_tight_for_rides,
  })
}

// A counter didn't move her, so she walks past it.
fn in_reverse(came: [Leg]) -> List<Leg> {
  claim result == trail_of(came)

  moves = came.filter(leg => leg.start() != leg.end())
  moves.reversed().map(leg => Leg { link: leg.link, is_backward: not leg.is_backward })
}

// This leg if she may take it, or else another between the same two places. That's never a queue,
// though the two passport controls at Clock Court do run side by side.
fn same_or_beside(trip: Trip, standing: Standing, leg: Leg) -> Leg? {
  proved require standing.place == leg.start()
  claim if result is some(taken) {
    may_take(trip, standing, taken) and follows(trip, taken, leg)
  } else {
    is_impassable(trip, leg.link)
  }

  if leg.link.is_one_way() { return none }
  if may_take(trip, standing, leg) { return leg }
  for link in Link.all {
    other = Leg { link, is_backward: link.from != leg.start() }
    if not link.is_one_way() and other.end() == leg.end() and may_take(trip, standing, other) {
      return other
    }
  }

  none
}

proof fn goes_on(guide: Guide, start: Standing, back: [Leg], left: Int) {
  spec trip = guide.trip
  spec there = end_of(start, back)
  spec left_there = left - duration(back, trip, :longest)

  require is_path(trip, start, back) and every leg in back { leg.stop() is none }
  require not there.is_aboard() and verdict_for(guide.needs(there), left_there) == :comfortable

  claim can_go_on(trip, start, back, left)

  onward = guide.route(there, :longest)?.legs else never
  routes_are_paths(trip, there, onward, :flight)
  routes_are_paths(trip, start, back + onward, :flight)
  paths_join(trip, start, back, onward)
  ends_by_boarding(trip, there, onward)
  lead_decides(back + onward, trip, :longest, left)
  lead_adds_up(back, onward, trip, :longest)
}

proof fn trails_lead_back(trip: Trip, start: Standing, came: [Leg]) {
  require is_path(trip, start, came)
  claim runs(end_of(start, came).place, trail_of(came), start.place)

  if came.last() is some(last) {
    front = came[..came.size - 1]
    paths_join(trip, start, front, [last])
    trails_lead_back(trip, start, front)
  }
}
