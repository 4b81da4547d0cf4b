// When to give up on a stop, and where to go instead. forecasts.stet proves the minute exact.
import ../airport/links { Leg }
import ../airport/places { Place }
import ./guide { Guide, verdict_for }
import ./journey { Journey }
import ./routes { after_all, end_of, has_no_route, is_path, routes_are_paths }
import ./stages { Stage, first_stage }

// `last_chance` is the last minute at which finishing the stop could still get her aboard.
// `other_stop` is one that could still do so after that, which spares her the way to the desk.
// `desk` is none if she can't reach one from the stop's queue.
pub data Fallback { last_chance: Int, other_stop: Stage?, way: List<Leg>, desk: Place? }

// There's no minute to give up if no way to her gate is open beyond the stop.
pub fn Fallback.new(progress: Journey, guide: Guide, stage: Stage) -> Fallback? {
  spec needs = stage.needs_after(guide, progress.end())
  claim if needs is some(needed) {
    result is some(plan) and plan.last_chance == progress.departure() - needed.shortest
  } else {
    result is none
  }

  // She can follow the way from the stop's queue, and it ends at the desk that's named.
  spec start = end_of(progress.end(), stage.approach)
  claim if result is some(plan) {
    is_path(guide.trip, start, plan.way)
      and every leg in plan.way { leg.stop() is none | some(:plane_door) }
  }

  claim if result is some(plan) {
    if plan.desk is some(desk) {
      desk == end_of(start, plan.way).place and desk.is_transfer_desk()
    } else {
      plan.way.is_empty() and has_no_route(guide.trip, start, :transfer_desk)
    }
  }

  // A queue that she chose may be a detour, so its last chance needn't be her flight's. She's only
  // told to rebook if it's missed from that queue by every route.
  claim if result is some(plan) {
    left_then = progress.departure() - plan.last_chance - 1
    (plan.other_stop is none) == (verdict_for(guide.needs(start), left_then) == :missed)
  }

  standing = progress.standing()
  needed = try stage.needs_after(guide, standing)?.shortest
  in_queue = after_all(standing, stage.approach)
  way = guide.way_to_desk(in_queue)
  proof if way is some(legs) { routes_are_paths(guide.trip, in_queue, legs, :transfer_desk) }

  too_late = guide.advise(in_queue, needed - 1)
  Fallback {
    last_chance: progress.departure() - needed,
    other_stop: if too_late.verdict == :missed { none } else { first_stage(too_late.legs) },
    desk: if way is some(legs) { after_all(in_queue, legs).place } else { none },
    way: way else [],
  }
}
