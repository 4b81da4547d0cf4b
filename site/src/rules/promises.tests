// Whole journeys, checked after each event against a plain model. The model reads the airport's
// tables, and calls none of the rules. It searches forward in time, where the guide works back.
import json
import ../airport/flights { Inbound, Onward }
import ../airport/links { Link }
import ../airport/stops { Queues }
import ./approaches { Approaches }
import ./choices { Target, choices_for }
import ./conditions { WaitMinutes }
import ./fallback { Fallback }
import ./guide { Verdict, verdict_for }
import ./journey { Answers }
import ./moves { all_standings }
import ./retracing { retrace }
import ./stages { Stage, stages_of }
import ./trip { BagTag, Pace, Trip, Walking }

// `stops` has where she was after each report, and when, beginning with her landing.
// `footsteps` has the legs by which each report moved her.
data Model {
  trip: Trip,
  departure: Int,
  stops: List<(Standing, Int)>,
  footsteps: List<List<Leg>> = [],
  waits: Map<Link, Int> = Map(),
  shut: Set<Link> = Set(),
}

fn Model.new(answers: Answers) -> Model {
  trip = answers.trip
  enters_country = trip.inbound != :inverlay and trip.onward is :kirkholm | :port_ellery
  collects = trip.bags == :tagged_here or (trip.bags == :tagged_through and enters_country)
  landed = Standing {
    place: trip.inbound.plane,
    has_pass: trip.has_pass,
    bag: if collects { :on_belt } else { :settled },
  }

  Model { trip, departure: answers.layover, stops: [(landed, 0)] }
}

fn Model.latest(self) -> (Standing, Int) { @stops[@stops.size - 1] }

// Where a leg leaves her, or none if she isn't allowed to take it.
fn Model.step(self, her: Standing, leg: Leg) -> Standing? {
  link = leg.link
  (from, to) = if leg.is_backward { (link.to, link.from) } else { (link.from, link.to) }
  if from != her.place or (leg.is_backward and link.way is :queue(_) | :exit_doors) { return none }
  if link.way == :stairs and @trip.walking.avoids_stairs { return none }
  if @shut.has(link) { return none }
  moved = Standing { ..her, place: to }
  :queue(stop) = link.way else return moved
  (is_served, served) = match stop {
    :plane_door | :arrivals_passport | :transfer_passport => (true, moved)
    :exit_passport | :transfer_security | :main_security | :west_security =>
      (her.has_pass and her.bag != :in_hand, moved)
    :reclaim => (her.bag == :on_belt, Standing { ..moved, bag: :in_hand })
    :customs => (her.bag != :on_belt, moved)
    :kiosk | :transfer_desk => (not her.has_pass, Standing { ..moved, has_pass: true })
    :bag_drop => (her.bag == :in_hand and her.has_pass, Standing { ..moved, bag: :settled })
    :bag_recheck =>
      (her.bag == :in_hand and @trip.bags == :tagged_through, Standing { ..moved, bag: :settled })
    :gate => (her.has_pass and her.bag == :settled and to == @trip.onward.plane, moved)
  }

  if is_served { served } else { none }
}

fn Model.minutes(self, link: Link, queues: Queues) -> Int {
  speed = [95, 70, 40][Int(@trip.walking.pace)]
  match link.way {
    :walk(meters) => (meters + speed - 1) / speed
    :stairs => [1, 1, 2][Int(@trip.walking.pace)]
    :exit_doors => 1
    :lift => [2, 3, 5][Int(queues)]
    :shuttle => [3, 4, 6][Int(queues)]
    :queue(stop) => {
      var times = [Int(stop.shortest), Int(stop.usual), Int(stop.longest)]
      wait = @waits.get(link) else times[1]
      if wait > stop.usual {
        for edit time in times { time += wait - stop.usual }
      }

      if wait < stop.usual { times[1] = max(wait, times[0]) }
      times[Int(queues)]
    }
  }
}

fn Model.is_closed(self, link: Link, at: Int) -> Bool {
  match link.way {
    :queue(:bag_drop) | :queue(:bag_recheck) => at > @departure - 35
    :queue(:gate) => at > @departure - 15
    else => false
  }
}

fn Model.can_board(self, start: Standing, now: Int, queues: Queues) -> Bool {
  var earliest = Map<Standing, Int>(), waiting = Deque<(Standing, Int)>()
  waiting.push_back((start, now))
  while waiting.pop_front() is some((her, at)) {
    if her.place == @trip.onward.plane { return true }
    if earliest.get(her) is some(known) and known <= at { continue }
    earliest[her] = at
    for link in Link.all {
      next = @step(her, Leg { link, is_backward: link.from != her.place }) else continue
      done_at = at + @minutes(link, queues)
      if not @is_closed(link, done_at) { waiting.push_back((next, done_at)) }
    }
  }

  false
}

fn Model.has_open_way(self, start: Standing) -> Bool {
  Model { ..self, departure: 100_000 }.can_board(start, 0, :usual)
}

fn Model.verdict(self) -> Verdict {
  (her, now) = @latest()
  if @can_board(her, now, :longest) { return :comfortable }
  if @can_board(her, now, :usual) { return :tight }
  if @can_board(her, now, :shortest) { :unlikely } else { :missed }
}

// Where she is if she says at this minute that she has taken these legs.
fn Model.follow(self, legs: [Leg], at: Int) -> Standing {
  var her = @latest().0
  for leg in legs {
    next = @step(her, leg) else panic("she was sent by {leg.link.name}, which she can't take")
    if not @is_closed(leg.link, at) { her = next }
  }

  her
}

fn Model.report(edit self, legs: [Leg], at: Int) {
  moves = legs.filter(leg => leg.link.from != leg.link.to and not @is_closed(leg.link, at))
  @stops.push((@follow(legs, at), at))
  @footsteps.push(moves)
}

// Wherever she could get without queueing, with the fewest minutes that it usually takes.
fn Model.within_reach(self, start: Standing) -> Map<Standing, Int> {
  var quickest = Map<Standing, Int>(), waiting = Deque<(Standing, Int)>()
  waiting.push_back((start, 0))
  while waiting.pop_front() is some((her, taken)) {
    if quickest.get(her) is some(known) and known <= taken { continue }
    quickest[her] = taken
    for link in Link.all {
      next = @step(her, Leg { link, is_backward: link.from != her.place }) else continue
      if link.way is not :queue(_) { waiting.push_back((next, taken + @minutes(link, :usual))) }
    }
  }

  quickest
}

// Each queue that she could join next, with the fewest minutes that it usually takes to get there.
fn Model.next_queues(self) -> Map<Link, Int> {
  var queues = Map<Link, Int>()
  for her, taken in @within_reach(@latest().0) {
    for link in Link.all {
      if link.way is :queue(_) and @step(her, Leg { link }) is not none { queues[link] = taken }
    }
  }

  queues
}

fn Model.can_reach_desk(self, start: Standing) -> Bool {
  door = Link.all.first_where(link => link.way == :queue(:plane_door) and link.from == start.place)
  indoors = Standing { ..start, place: door?.to else start.place }
  @within_reach(indoors).any((her, _) => her.place.is_transfer_desk())
}

// The minutes to the gate with each length of queue, and then those to bag drop.
type Times = [Int; 6]

fn Model.times_after(self, take times: Times, her: Standing, link: Link) -> Times {
  for i, queues in Queues.all {
    times[i] += @minutes(link, queues)
    if her.bag != :settled { times[i + 3] += @minutes(link, queues) }
  }

  times
}

fn are_no_later(one: Times, other: Times) -> Bool {
  [0, 1, 2, 3, 4, 5].all(i => one[i] <= other[i])
}

// Every route that's nowhere later than this one must have just the same times.
fn expect_not_outdone(model: Model, start: Standing, legs: [Leg]) {
  var given: Times = [0; 6], along = start
  for leg in legs {
    given = model.times_after(given, along, leg.link)
    along = model.step(along, leg) else panic("she can't take {leg.link.name}")
  }

  var seen = Map<Standing, List<Times>>(), waiting = Deque<(Standing, Times)>()
  waiting.push_back((start, [0; 6]))
  while waiting.pop_front() is some((her, times)) {
    edit known = seen.get_or_insert(her, [])
    if not are_no_later(times, given) or known.any(it => are_no_later(it, times)) { continue }
    known.push(times)
    if her.place == model.trip.onward.plane { expect times == given }
    for link in Link.all {
      next = model.step(her, Leg { link, is_backward: link.from != her.place }) else continue
      waiting.push_back((next, model.times_after(times, her, link)))
    }
  }
}

fn expect_same_fallback(model: Model, progress: Journey, adviser: Guide, stage: Stage) {
  plan = Fallback(progress, adviser, stage)
  expect (plan is not none) == model.has_open_way(model.follow(stage.legs(), model.departure - 35))
  Fallback { last_chance, other_stop, desk, .. } = plan else return
  for at in [last_chance, last_chance + 1] {
    expect model.can_board(model.follow(stage.legs(), at), at, :shortest) == (at == last_chance)
  }

  in_queue = model.follow(stage.approach, last_chance)
  expect model.can_board(in_queue, last_chance + 1, :shortest) == (other_stop is not none)
  expect other_stop?.queue != stage.queue
  expect (desk is not none) == model.can_reach_desk(in_queue)
}

fn expect_same_choices(model: Model, progress: Journey, adviser: Guide) {
  (her, queues) = (model.latest().0, model.next_queues())
  expect (choices_for(progress, adviser) is none) == (her.place == model.trip.onward.plane)
  choices = choices_for(progress, adviser) else return
  offered = choices.offered(choices.advised)

  // Help is offered too if it's missed, except on the plane, where the door comes first.
  needs_help = model.verdict() == :missed and her.place != model.trip.inbound.plane
  expect offered.size == queues.size + Int(needs_help)
  expect offered.has(:desk) == (needs_help and model.can_reach_desk(her))
  expect offered[0] == choices.advised
  for link, quickest in queues {
    expect offered.has(:queue(link))
    stage = choices.stage(:queue(link)) else panic("there's no way to {link.name}")
    expect stage.queue?.link == link
    expect stage.approach.sum(leg => model.minutes(leg.link, :usual)) == quickest
    expect_same_fallback(model, progress, adviser, stage)
  }

  (reach, places) = (model.within_reach(her), choices.places())
  expect places.size == reach.size and places[0] == her.place
  for there, quickest in reach {
    stage = choices.stage(:place(there.place)) else panic("there's no way to {there.place.name}")
    expect places.has(there.place) and model.follow(stage.legs(), 0) == there
    expect stage.approach.sum(leg => model.minutes(leg.link, :usual)) == quickest
  }
}

const side_by_side: List<(Link, Link)> = [
  (:gallery_stairs, :gallery_lift), (:shuttle_stairs, :shuttle_lift), (:exit_stairs, :exit_lift),
  (:hall_stairs, :hall_lift), (:shuttle, :tunnel),
]

fn expect_same_way_back(model: Model, progress: Journey, adviser: Guide, count: Size) {
  found = retrace(progress, adviser, count)
  var (her, at) = model.latest()
  var came = model.footsteps[count..].flat_map(it => it)
  var legs = List<Leg>()
  var bypassed = List<Link>()
  while came.pop() is some(forward) {
    back = Leg { link: forward.link, is_backward: not forward.is_backward }
    var leg = back
    if model.step(her, back) is none {
      bypassed.push(back.link)
      for (one, other) in side_by_side {
        if back.link == one { leg.link = other }
        if back.link == other { leg.link = one }
      }
    }

    her = model.step(her, leg) else {
      expect found == :barred(back)
      return
    }

    at += model.minutes(leg.link, :usual)
    legs.push(leg)
  }

  expect her == Standing { ..model.latest().0, place: model.stops[count].0.place }
  expect (found == :still_there) == legs.is_empty()
  if legs.is_empty() { return }
  :way_back(way) = found else panic("she could go back")
  expect (way.legs, way.bypassed) == (legs, bypassed)
  expect (way.minutes, way.arrives_at) == (at - model.latest().1, at)
  slowest = model.latest().1 + legs.sum(leg => model.minutes(leg.link, :longest))
  expect way.verdict != :comfortable or model.can_board(her, slowest, :longest)
  on_time = Model { ..model, stops: [(her, at)] }.verdict()
  is_risky = on_time == :comfortable and not model.can_board(her, slowest, :longest)
  expect way.verdict == if is_risky { Verdict.tight } else { on_time }
  expect way.is_tight_for_rides == is_risky
  expect way.has_way_on == model.has_open_way(her)
}

fn expect_same_advice(model: Model, progress: Journey, adviser: Guide) {
  (her, now) = model.latest()
  expect (progress.standing(), progress.now()) == (her, now)
  expect (progress.advice(adviser) is none) == (her.place == model.trip.onward.plane)
  expect_same_choices(model, progress, adviser)
  advice = progress.advice(adviser) else return
  for count in 1..model.stops.size { expect_same_way_back(model, progress, adviser, count) }
  expect advice.verdict == model.verdict()
  expect (advice.flight_legs is not none) == model.has_open_way(her)
  if advice.flight_legs is some(legs) { expect_not_outdone(model, her, legs) }
  if advice.verdict != :missed {
    expect model.follow(advice.legs, now).place == model.trip.onward.plane
    expect_same_fallback(model, progress, adviser, stages_of(advice.legs)[0])
  } else if model.can_reach_desk(her) {
    expect advice.goal == :transfer_desk and model.follow(advice.legs, now).place.is_transfer_desk()
  } else {
    expect advice.goal is none and advice.legs.is_empty()
  }
}

test "for every set of answers, the verdict changes at the same minutes as the model's" {
  set_time_limit(3m)
  walking = Walking { pace: each(Pace.all), avoids_stairs: each(false, true) }
  adviser = Guide(Trip { onward: each(Onward.all), bags: each(BagTag.all), walking })
  for inbound in Inbound.all {
    for has_pass in [false, true] {
      trip = Trip { ..adviser.trip, inbound, has_pass }
      needs = adviser.needs(trip.on_landing()) else panic("no way")
      for least in [needs.shortest, needs.usual, needs.longest] {
        for departure in [least - 1, least] {
          model = Model { ..Model(Answers { trip }), departure }
          advice = adviser.advise(trip.on_landing(), departure)
          expect advice.verdict == model.verdict()
          expect_not_outdone(model, trip.on_landing(), advice.flight_legs else panic("no way"))
        }
      }
    }
  }
}

// These are small, so that most journeys stay near a deadline. The proofs cover any size.
type Wait = Int where 0 <= it <= 25
type ShortDelay = Int where 0 <= it <= 60

type Event =
  | report(Wait)
  | choose(u8, Wait)
  | locate(u8, Wait)
  | undo
  | delay(ShortDelay)
  | walk(Walking)
  | post(u8, WaitMinutes?)
  | shut_or_open(u8)

const signed_queues: List<Link> = [
  :arrivals_passport, :transfer_passport, :exit_passport, :transfer_security, :main_security,
  :west_security, :reclaim, :customs, :kiosk, :bag_drop, :bag_recheck,
]

const rides: List<Link> = [:gallery_lift, :shuttle_lift, :exit_lift, :hall_lift, :shuttle]
const closable = signed_queues + rides

fn play(answers: Answers, events: [Event]) -> Journey {
  var progress = Journey(answers), adviser = Guide(answers.trip.as_listed()), model = Model(answers)
  expect_same_advice(model, progress, adviser)
  for event in events {
    match event {
      :report(wait) => {
        stage = stages_of(progress.advice(adviser)?.legs else []).first() else continue
        at = model.latest().1 + wait
        model.report(stage.legs(), at)
        expect progress.report(stage, at)
      }
      :choose(which, wait) => {
        choices = choices_for(progress, adviser) else continue
        links = model.next_queues().keys()
        if links.is_empty() { continue }
        stage = choices.stage(:queue(links[which % links.size])) else panic("it isn't offered")
        at = model.latest().1 + wait
        forecast =
          verdict_for(stage.needs_after(adviser, progress.standing()), model.departure - at)
        model.report(stage.legs(), at)
        expect progress.report(stage, at) and model.verdict() == forecast
      }
      :locate(which, wait) => {
        choices = choices_for(progress, adviser) else continue
        reach = model.within_reach(model.latest().0).keys()
        (her, at) = (reach[which % reach.size], model.latest().1 + wait)
        stage = choices.stage(:place(her.place)) else panic("it isn't offered")
        forecast =
          verdict_for(stage.needs_after(adviser, progress.standing()), model.departure - at)
        model.report(stage.legs(), at)
        expect model.latest() == (her, at)
        expect progress.report(stage, at) and model.verdict() == forecast
        expect progress.reports.last()?.was_closed == false
      }
      :undo => {
        progress.undo()
        if model.stops.size > 1 { _ = model.stops.pop() }
        _ = model.footsteps.pop()
      }
      :delay(delay) => {
        progress.set_delay(delay)
        model.departure = answers.layover + delay
      }
      :walk(walking) => {
        progress.set_walking(walking)
        adviser = Guide(progress.answers.trip)
        model.trip.walking = walking
      }
      :shut_or_open(which) => {
        link = closable[which % closable.size]
        if model.shut.has(link) {
          _ = model.shut.swap_remove(link)
        } else {
          _ = model.shut.add(link)
        }

        var found = copy adviser.trip.conditions
        found.set_shut(link, model.shut.has(link))
        progress.set_conditions(found)
        adviser = Guide(progress.answers.trip)
      }
      :post(which, wait) => {
        link = signed_queues[which % signed_queues.size]
        var found = copy adviser.trip.conditions
        found.set_wait(link, wait)
        progress.set_conditions(found)
        adviser = Guide(progress.answers.trip)
        if wait is some(posted) {
          model.waits[link] = posted
        } else {
          _ = model.waits.swap_remove(link)
        }
      }
    }

    expect_same_advice(model, progress, adviser)
    expect json.try_decode<Journey>(json.encode(progress)) == progress
  }

  progress
}

// A report follows each event, so that she gets somewhere.
test "any mix of reports, choices, undos and changes on the way agrees with the model" (
  answers: Answers,
  turns: [(Event, Wait); 8],
) {
  set_time_limit(3m)
  _ = play(answers, turns.flat_map(((event, wait)) => [event, :report(wait)]))
}

test "from anywhere, with a few ways shut, she's sent by the way that a report would record" (
  answers: Answers,
  closures: [u8; 4],
) {
  set_time_limit(3m)
  var trip = answers.trip.as_listed()
  for which in closures {
    trip.conditions.set_shut(closable[which % closable.size], true)
  }

  adviser = Guide(trip)
  for start in all_standings() {
    if start.is_aboard() { continue }
    (ways, needs) = (Approaches(trip, start), adviser.needs(start) else continue)
    for left in [needs.shortest, needs.usual, needs.longest] {
      advised = stages_of(adviser.advise(start, left).legs)[0]
      expect advised.queue is some(queue) and ways.stage_to(queue.link) == advised
    }
  }
}

test "whichever way shuts at whichever stop, with or without stairs, it agrees with the model" {
  set_time_limit(3m)
  walking = Walking { avoids_stairs: each(false, true) }
  trip = Trip { inbound: each(Inbound.all), onward: :marakai, bags: :tagged_here, walking }
  which = u8(each(0..closable.size))
  turn: List<Event> = [:shut_or_open(which), :shut_or_open(which), :report(10)]
  expect play(Answers { trip, layover: 180 }, List.filled(9, turn).flat_map(it => it)).has_boarded()
}

test "wherever she wanders, and whatever is then ruled out, the way back agrees with the model" (
  places: [u8; 4],
  walking: Walking,
) {
  set_time_limit(3m)
  (inbound, stops) = each((Inbound.nordhavn, 1), (Inbound.inverlay, 1), (Inbound.san_telmo, 5))
  events = List.filled(stops, Event.report(5))
    + places.flat_map(which => [Event.locate(which, 3), :walk(walking)])
    + [:walk(Walking { avoids_stairs: not walking.avoids_stairs })]
    + List.filled_by(rides.size, i => Event.shut_or_open(u8(signed_queues.size + i)))
  _ = play(Answers { trip: Trip { inbound } }, events)
}

test "at each minute near comfortable, a way back by lift or shuttle agrees with the model" {
  set_time_limit(3m)
  walking = Walking { avoids_stairs: each(false, true) }
  trip = Trip { inbound: :nordhavn, onward: each(Onward.valmont, :marakai), walking }
  to_gate_d4: List<Event> = [:report(5), :locate(7, 10)]
  delays = List.filled_by(36, minutes => Event.delay(minutes))
  expect play(Answers { trip, layover: 50 }, to_gate_d4 + delays).standing().place == :gate_d4
}

test "a shut bag drop, a delay, an undo and giving up stairs still end with her aboard" {
  to_desk: List<Event> = [:report(5), :report(14), :report(7), :report(3), :report(7), :report(2)]
  rescued: List<Event> = [:delay(20), :report(4), :report(9), :undo]
  by_lift: List<Event> = [
    :walk(Walking { pace: :slow, avoids_stairs: true }),
    :report(12),
    :report(11),
  ]
  progress = play(Answers {}, to_desk + rescued + by_lift)
  expect progress.has_boarded() and progress.now() == 65
  expect progress.reports.count(report => report.was_closed) == 1
  changes = progress.legs_taken().filter(leg => leg.start().floor != leg.end().floor)
  expect changes.map(leg => leg.link) == [:gallery_stairs, :hall_lift]
}

test "taking a delay back doesn't undo a bag drop that it allowed" {
  to_recheck: List<Event> = [:report(5), :report(14), :report(7), :report(3)]
  late: List<Event> = [:delay(5), :report(9), :delay(0)]
  expect play(Answers {}, to_recheck + late).standing().bag == :settled

  // If she makes that report again, it's judged by the deadline as it now stands.
  expect play(Answers {}, to_recheck + late + [:undo, :report(9)]).standing().bag == :in_hand
}
