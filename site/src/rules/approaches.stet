// Finds the quickest way, with the usual times, to each queue or place that could be next. It works
// outward from where she is, adding one leg to the ways found so far, until none can be improved.
import ../airport/links { Leg, Link }
import ../airport/places { Place }
import ./deadlines { duration, minutes }
import ./moves { Move, allowed_moves }
import ./routes { after, end_of, is_path, may_take, paths_join }
import ./stages { Stage }
import ./trip { Standing, Trip }

data Approach { legs: List<Leg> = [], minutes: Int = 0 }

type Found = Map<Standing, Approach>

// Every way here is real and passes no queue, and no move improves on any of them.
pub type Approaches { pub readonly trip: Trip, pub readonly start: Standing, found: Found }
  claim is_sound(@trip, @start, @found)
  claim every move: Move {
    if move.is_allowed(@trip) { is_no_help(@trip, @found, move) }
  }

spec fn is_valid(trip: Trip, start: Standing, end: Standing, way: Approach) -> Bool {
  is_path(trip, start, way.legs)
    and end_of(start, way.legs) == end
    and way.minutes == duration(way.legs, trip, :usual)
    and every leg in way.legs { leg.stop() is none }
}

spec fn is_sound(trip: Trip, start: Standing, found: Found) -> Bool {
  found.get(start)?.minutes == 0 and every end, way in found { is_valid(trip, start, end, way) }
}

spec fn is_no_help(trip: Trip, found: Found, move: Move) -> Bool {
  if move.leg.stop() is not none { return true }
  so_far = found.get(move.standing) else return true
  known = found.get(after(move.standing, move.leg)) else return false
  known.minutes <= so_far.minutes + minutes(move.leg, trip, :usual)
}

// Nothing can overflow, since a standing's first way is only one leg longer than another's.
spec fn is_bounded(found: Found) -> Bool {
  every _, way in found { 0 <= way.minutes <= found.size * u16.max_value() }
}

// The search ends, since each improvement makes this smaller. A Map has fewer than 2^32 entries.
spec fn room_to_improve(found: Found) -> (Int, Int) {
  ((1 << 32) - found.size, found.values().sum(way => way.minutes))
}

// The way that ends with this move, if it passes no queue and beats the best one known.
fn improvement(trip: Trip, start: Standing, found: Found, move: Move) -> Approach? {
  proved require is_sound(trip, start, found) and move.is_allowed(trip)
  claim if result is some(way) {
    is_valid(trip, start, after(move.standing, move.leg), way)
  } else {
    is_no_help(trip, found, move)
  }

  if move.leg.stop() is not none { return none }
  so_far = try found.get(move.standing)
  total = so_far.minutes + minutes(move.leg, trip, :usual)
  if found.get(after(move.standing, move.leg)) is some(known) and known.minutes <= total {
    return none
  }

  proof paths_join(trip, start, so_far.legs, [move.leg])
  Approach { legs: so_far.legs + [move.leg], minutes: total }
}

pub fn Approaches.new(trip: Trip, start: Standing) -> Approaches {
  claim result.trip == trip and result.start == start
  claim never panics
  claim terminates

  allowed = allowed_moves(trip)
  var found = Found()
  found[start] = Approach {}
  loop {
    spec room = room_to_improve(found)

    invariant is_sound(trip, start, found) and is_bounded(found)
    decreases (room.0, room.1)

    var has_improved = false
    for at, move in allowed {
      invariant is_sound(trip, start, found) and is_bounded(found)
      invariant if has_improved {
        room_to_improve(found) < room
      } else {
        room_to_improve(found) == room
      }

      invariant has_improved or every tried in allowed[..at] { is_no_help(trip, found, tried) }

      found[after(move.standing, move.leg)] = improvement(trip, start, found, move) else continue
      has_improved = true
    }

    if not has_improved { return Approaches { trip, start, found } }
    prove room_to_improve(found).1 >= 0
  }
}

// If no single move helps, then by induction no whole way does. Only a queue changes what she
// holds.
proof fn Approaches.beats(self, from: Standing, legs: [Leg]) {
  require @found.has(from) and is_path(@trip, from, legs)
  require every leg in legs { leg.stop() is none }

  spec end = end_of(from, legs)
  claim end == Standing { ..from, place: end.place }
  claim @found.get(end) is some(best)
    and best.minutes <= @found[from].minutes + duration(legs, @trip, :usual)

  if legs.first() is some(leg) { @beats(after(from, leg), legs[1..]) }
}

// Her way to this queue and through it, or none if it can't be her next.
pub fn Approaches.stage_to(self, link: Link) -> Stage? {
  claim if result is some(stage) {
    stage.queue == Leg { link } and is_path(@trip, @start, stage.all_legs())
  }

  // If there's any way then one is found. It leaves her just as that one would, and is no slower.
  claim every other: Stage {
    if other.queue?.link == link and is_path(@trip, @start, other.all_legs()) {
      result is some(stage)
        and stage.queue == other.queue
        and end_of(@start, stage.all_legs()) == end_of(@start, other.all_legs())
        and duration(stage.approach, @trip, :usual) <= duration(other.approach, @trip, :usual)
    }
  } by {
    paths_join(@trip, @start, other.approach, [other.queue else never])
    @beats(@start, other.approach)
  }

  queue = Leg { link }
  in_queue = Standing { ..@start, place: link.from }
  if queue.stop() is none or not may_take(@trip, in_queue, queue) { return none }
  way = try @found.get(in_queue)
  proof paths_join(@trip, @start, way.legs, [queue])
  Stage(way.legs, queue)
}

// Her way to this place, or none if she can't get there without passing a queue.
pub fn Approaches.stage_to_place(self, place: Place) -> Stage? {
  // It leaves her there, and changes nothing that she holds.
  claim if result is some(stage) {
    stage.kind() == :place
      and is_path(@trip, @start, stage.all_legs())
      and end_of(@start, stage.all_legs()) == Standing { ..@start, place }
  }

  // If there's any way then one is found, and it's no slower.
  claim every legs: List<Leg> {
    has_no_queue = every leg in legs { leg.stop() is none }
    if has_no_queue and is_path(@trip, @start, legs) and end_of(@start, legs).place == place {
      result is some(stage)
        and duration(stage.approach, @trip, :usual) <= duration(legs, @trip, :usual)
    }
  } by {
    @beats(@start, legs)
  }

  way = try @found.get(Standing { ..@start, place })
  Stage.to_place(way.legs)
}
