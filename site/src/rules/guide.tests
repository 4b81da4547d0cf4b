import ../airport/flights { Inbound, Onward }
import ../airport/stops { Purpose }
import ./moves { all_standings }
import ./routes { after_all }
import ./stages { stages_of }
import ./trip { BagTag, Pace, Walking }

fn verdicts(trip: Trip, layovers: [Int]) -> List<Verdict> {
  guide = Guide(trip)
  layovers.map(left => guide.advise(trip.on_landing(), left).verdict)
}

const each_boundary: List<Verdict> = [:comfortable, :tight, :tight, :unlikely, :unlikely, :missed]

test "the gate's deadline is checked to the minute" {
  // Getting off takes 9, 5 or 2 minutes, the walk takes 4, and the gate closes 15 early.
  expect verdicts(Trip { inbound: :inverlay }, [28, 27, 24, 23, 21, 20]) == each_boundary
}

test "the shuttle and the lift each count with their own three times" {
  // Getting off takes 9, 5 or 2 minutes, and the shuttle 6, 4 or 3. The walk takes 3 + 2 + 1 + 3,
  // the stairs 1, and the gate closes 15 early.
  trip = Trip { inbound: :nordhavn, onward: :marakai }
  expect verdicts(trip, [40, 39, 34, 33, 30, 29]) == each_boundary

  // The lift takes 5, 3 or 2 in place of the stairs.
  step_free = Trip { ..trip, walking: Walking { avoids_stairs: true } }
  expect verdicts(step_free, [44, 43, 36, 35, 31, 30]) == each_boundary
}

test "bag drop's deadline is checked to the minute, when the gate alone would allow more" {
  guide = Guide(Trip { bags: :tagged_here })
  standing = Standing { place: :bag_counters, has_pass: true, bag: :in_hand }

  // The usual queue is 4 minutes and the shortest 2, and bag drop closes 35 early. The gate would
  // usually need only 4 + 7 for security + 9 of walking + 15 = 35.
  given = [39, 38, 37, 36].map(left => guide.advise(standing, left).verdict)
  expect given == [:tight, :unlikely, :unlikely, :missed]
}

test "a missed connection leads to the nearest desk" {
  trip = Trip {}
  advice = Guide(trip).advise(trip.on_landing(), 20)
  expect advice.legs == [Leg { link: :leave_e7 }, Leg { link: :pier_e }]
}

fn expect_no_needless_stops(trip: Trip, legs: [Leg]) {
  is_rescreened = trip.inbound == :san_telmo or trip.must_collect_bag()
  passports = match (trip.inbound.is_from_abroad(), trip.onward.goes_abroad()) {
    (false, false) => 0
    (true, true) => if trip.must_collect_bag() { 2 } else { 0 }
    else => 1
  }

  expect legs.count(leg => leg.is_for(:passport)) == passports
  expect legs.count(leg => leg.is_for(:security)) == Int(is_rescreened)
  expect legs.count(leg => leg.is_for(:get_pass)) == Int(not trip.has_pass)
  expect legs.count(leg => leg.is_for(:customs)) == Int(legs.any(leg => leg.end() == :belts))
  for purpose in [Purpose.collect_bag, Purpose.drop_bag] {
    expect legs.count(leg => leg.is_for(purpose)) == Int(trip.must_collect_bag())
  }
}

fn expect_no_dead_ends(guide: Guide) {
  for standing in all_standings() {
    if Onward.all.any(flight => flight.plane == standing.place) { continue }
    needs = guide.needs(standing) else panic("no way to her gate")
    expect 15 <= needs.shortest <= needs.usual <= needs.longest
    to_desk = guide.way_to_desk(standing) else panic("no way to a desk")
    expect to_desk.all(leg => leg.stop() is none | some(:plane_door))
    for queues in Queues.all { expect_no_better_queue(guide, standing, queues) }
  }
}

// By the time that she's told to leave a queue for the desk, no other queue could save her.
fn expect_no_better_queue(guide: Guide, standing: Standing, queues: Queues) {
  stage = stages_of(guide.route(standing, queues)?.legs else panic("no way"))[0]
  in_queue = after_all(standing, stage.approach)
  beyond = stage.needs_after(guide, standing) else panic("no way")
  expect guide.needs(in_queue) is some(needs) and needs.shortest >= beyond.shortest
}

test "every trip has just the stops it needs, and from anywhere a way to its gate and to a desk" {
  set_time_limit(3m)
  walking = Walking { pace: each(Pace.all), avoids_stairs: each(false, true) }
  onward = each(Onward.all)
  bags = each(BagTag.all)

  // Where she lands and her boarding pass only set where she starts, so they can share a search.
  guide = Guide(Trip { onward, bags, walking })
  expect_no_dead_ends(guide)
  for inbound in Inbound.all {
    for has_pass in [false, true] {
      trip = Trip { ..guide.trip, inbound, has_pass }
      for queues in Queues.all {
        expect_no_needless_stops(
          trip,
          guide.route(trip.on_landing(), queues)?.legs else panic("no way"),
        )
      }
    }
  }
}
