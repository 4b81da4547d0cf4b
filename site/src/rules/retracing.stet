// The way back over her own steps, to look for something that she has lost, and what it would cost.
import ../airport/links { Leg, Link }
import ./deadlines { total_minutes }
import ./guide { Guide, Verdict, verdict_for }
import ./journey { Journey }
import ./routes { may_take }
import ./trip { Standing, Trip }

// `barred` has the first leg of the way back that she can neither take nor get round.
pub type Retracing = still_there | way_back(WayBack) | barred(Leg)

pub data WayBack {
  legs: List<Leg>,
  // What she came by but can't take now, and so won't get to search.
  bypassed: List<Link>,
  minutes: Int,
  arrives_at: Int,
  // These are for her connection, if she then reported that place.
  verdict: Verdict,
  has_way_on: Bool,
}

// The way back to where she was once she had made this many reports.
pub fn retrace(progress: Journey, adviser: Guide, count: Size) -> Retracing {
  require adviser.trip == progress.answers.trip and not progress.has_boarded()
  require count <= progress.reports.size

  trail = in_reverse(progress.legs_since(count))
  if trail.is_empty() { return :still_there }

  var standing = progress.standing(), legs = List<Leg>(), bypassed = List<Link>()
  for retraced in trail {
    leg = same_or_beside(adviser.trip, standing, retraced) else return :barred(retraced)
    if leg != retraced { bypassed.push(retraced.link) }
    legs.push(leg)
    standing.place = leg.end()
  }

  minutes = total_minutes(legs, adviser.trip, :usual)
  needs = adviser.needs(standing)
  :way_back(WayBack {
    legs,
    bypassed,
    minutes,
    arrives_at: progress.now() + minutes,
    verdict: verdict_for(needs, progress.left() - minutes),
    has_way_on: needs is not none,
  })
}

// A counter didn't move her, so she walks past it.
fn in_reverse(came: [Leg]) -> List<Leg> {
  moves = came.filter(leg => leg.start() != leg.end())
  moves.reversed().map(leg => Leg { link: leg.link, is_backward: not leg.is_backward })
}

// This leg if she may take it, or else another between the same two places. That's never a queue,
// though the two passport controls at Clock Court do run side by side.
fn same_or_beside(trip: Trip, standing: Standing, leg: Leg) -> Leg? {
  if leg.link.is_one_way() { return none }
  if may_take(trip, standing, leg) { return leg }
  for link in Link.all {
    other = Leg { link, is_backward: link.from != leg.start() }
    if not link.is_one_way() and other.end() == leg.end() and may_take(trip, standing, other) {
      return other
    }
  }

  none
}
