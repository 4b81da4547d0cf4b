import ../airport/flights { Onward }
import ./guide { Guide }
import ./moves { all_standings }
import ./stages { stages_of }
import ./trip { Pace, Walking }

fn queues(trip: Trip, start: Standing) -> List<Link> {
  ways = Approaches(trip, start)
  Link.all.filter(link => ways.stage_to(link) is not none)
}

fn way_to(queue: Link, trip: Trip, start: Standing) -> List<Link> {
  stage = Approaches(trip, start).stage_to(queue) else panic("no way")
  stage.approach.map(leg => leg.link)
}

test "no queue is reached by passing another" {
  expect queues(Trip {}, Trip {}.on_landing()) == [:leave_e7]
  at_belts = Standing { place: :reclaim_east, has_pass: true, bag: :on_belt }
  expect queues(Trip {}, at_belts) == [:reclaim]
}

test "only the counters that would serve her are found" {
  ready = Standing { place: :meeting_point, has_pass: true, bag: :settled }
  with_bag = Standing { ..ready, bag: :in_hand }
  expect queues(Trip {}, ready) == [:main_security, :west_security]
  expect queues(Trip {}, Standing { ..ready, has_pass: false }) == [:landside_counter, :kiosk]
  expect queues(Trip {}, with_bag) == [:bag_recheck, :bag_drop]
  expect queues(Trip { bags: :tagged_here }, with_bag) == [:bag_drop]
}

test "the exit doors are no queue, so customs can be reached from the gates, by stairs or lift" {
  start = Standing { place: :clock_court, has_pass: true, bag: :settled }
  expect queues(Trip {}, start) == [:exit_passport, :board_b14, :customs]
  expect way_to(:customs, Trip {}, start) == [:exit_stairs, :exit_corridor, :exit_doors]
  step_free = Trip { walking: Walking { avoids_stairs: true } }
  expect way_to(:customs, step_free, start) == [:exit_lift, :exit_corridor, :exit_doors]
}

test "the shuttle is taken and not the tunnel" {
  start = Standing { place: :shuttle_platform, has_pass: true, bag: :settled }
  expect way_to(:board_d4, Trip { onward: :marakai }, start) == [:shuttle, :pier_d]
}

test "from anywhere, the quickest way to the advised stop is the one in her directions" {
  set_time_limit(3m)
  walking = Walking { pace: each(Pace.all), avoids_stairs: each(false, true) }
  guide = Guide(Trip { onward: each(Onward.all), walking })
  for start in all_standings() {
    if start.is_aboard() { continue }
    (ways, needs) = (Approaches(guide.trip, start), guide.needs(start) else panic("no way"))
    for left in [needs.shortest, needs.usual, needs.longest] {
      advised = stages_of(guide.advise(start, left).legs)[0]
      expect advised.queue is some(queue) and ways.stage_to(queue.link) == advised
    }
  }
}
