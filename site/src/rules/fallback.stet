// When to give up on a stop, and where to go instead. forecasts.stet proves the minute exact.
import ../airport/links { Leg }
import ../airport/places { Place }
import ./guide { Guide }
import ./journey { Journey }
import ./routes { after_all, end_of, is_path, routes_are_paths }
import ./stages { Stage, first_stage }

// `last_chance` is the last minute at which finishing the stop could still get her aboard.
// `other_stop` is one that could still do so after that, which spares her the way to the desk.
pub data Fallback { last_chance: Int, other_stop: Stage?, way: List<Leg>, desk: Place }

pub fn Fallback.new(progress: Journey, adviser: Guide, stage: Stage) -> Fallback {
  claim result.last_chance
    == progress.departure() - stage.needs_after(adviser, progress.end()).shortest

  // She can follow the way from the stop's queue, and it ends at the desk that's named.
  spec start = end_of(progress.end(), stage.approach)
  claim is_path(adviser.trip, start, result.way)
  claim result.desk == end_of(start, result.way).place and result.desk.is_transfer_desk()

  // A queue that she chose may be a detour, so its last chance needn't be her flight's. She's only
  // told to rebook if it's missed from that queue by every route.
  spec left_then = progress.departure() - result.last_chance - 1
  claim (result.other_stop is none) == (adviser.needs(start).verdict(left_then) == :missed)

  standing = progress.standing()
  in_queue = after_all(standing, stage.approach)
  way = adviser.way_to_desk(in_queue)
  proof routes_are_paths(adviser.trip, in_queue, way, :transfer_desk)
  needed = stage.needs_after(adviser, standing).shortest
  too_late = adviser.advise(in_queue, needed - 1)
  Fallback {
    last_chance: progress.departure() - needed,
    other_stop: if too_late.verdict == :missed { none } else { first_stage(too_late.legs) },
    desk: after_all(in_queue, way).place,
    way,
  }
}
