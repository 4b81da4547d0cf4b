// Compares each of the guide's answers with the model's, at one moment of a journey.
import ../airport/links { Leg, Link }
import ../rules/choices { choices_for }
import ../rules/fallback { Fallback }
import ../rules/guide { Guide, Verdict }
import ../rules/journey { Journey }
import ../rules/retracing { retrace }
import ../rules/stages { Stage, stages_of }
import ../rules/trip { Standing }
import ./model { Model, Times }

fn are_no_later(one: Times, other: Times) -> Bool {
  [0, 1, 2, 3, 4, 5].all(i => one[i] <= other[i])
}

// Every route that's nowhere later than this one must have just the same times.
pub fn expect_not_outdone(model: Model, start: Standing, legs: [Leg]) {
  var given: Times = [0; 6], along = start
  for leg in legs {
    given = model.times_after(given, along, leg.link)
    along = model.step(along, leg) else panic("she can't take {leg.link.name}")
  }

  var seen = Map<Standing, List<Times>>(), waiting = Deque<(Standing, Times)>()
  waiting.push_back((start, [0; 6]))
  while waiting.pop_front() is some((her, times)) {
    edit known = seen.get_or_insert(her, [])
    if not are_no_later(times, given) or known.any(it => are_no_later(it, times)) { continue }
    known.push(times)
    if her.place == model.trip.onward.plane { expect times == given }
    for link in Link.all {
      next = model.step(her, Leg { link, is_backward: link.from != her.place }) else continue
      waiting.push_back((next, model.times_after(times, her, link)))
    }
  }
}

fn expect_same_fallback(model: Model, progress: Journey, guide: Guide, stage: Stage) {
  plan = Fallback(progress, guide, stage)
  expect (plan is not none) == model.has_open_way(model.follow(stage.legs(), model.departure - 35))
  Fallback { last_chance, other_stop, desk, .. } = plan else return
  for at in [last_chance, last_chance + 1] {
    expect model.can_board(model.follow(stage.legs(), at), at, :shortest) == (at == last_chance)
  }

  in_queue = model.follow(stage.approach, last_chance)
  expect model.can_board(in_queue, last_chance + 1, :shortest) == (other_stop is not none)
  expect other_stop?.queue != stage.queue
  expect (desk is not none) == model.can_reach_desk(in_queue)
}

fn expect_same_choices(model: Model, progress: Journey, guide: Guide) {
  (her, queues) = (model.latest().0, model.next_queues())
  expect (choices_for(progress, guide) is none) == (her.place == model.trip.onward.plane)
  choices = choices_for(progress, guide) else return
  offered = choices.offered(choices.advised)

  // Help is offered too if it's missed, except on the plane, where the door comes first.
  needs_help = model.verdict() == :missed and her.place != model.trip.inbound.plane
  expect offered.size == queues.size + Int(needs_help)
  expect offered.has(:desk) == (needs_help and model.can_reach_desk(her))
  expect offered[0] == choices.advised
  for link, quickest in queues {
    expect offered.has(:queue(link))
    stage = choices.stage(:queue(link)) else panic("there's no way to {link.name}")
    expect stage.queue?.link == link
    expect stage.approach.sum(leg => model.minutes(leg.link, :usual)) == quickest
    expect_same_fallback(model, progress, guide, stage)
  }

  (reach, places) = (model.within_reach(her), choices.places())
  expect places.size == reach.size and places[0] == her.place
  for there, quickest in reach {
    stage = choices.stage(:place(there.place)) else panic("there's no way to {there.place.name}")
    expect places.has(there.place) and model.follow(stage.legs(), 0) == there
    expect stage.approach.sum(leg => model.minutes(leg.link, :usual)) == quickest
  }
}

const side_by_side: List<(Link, Link)> = [
  (:gallery_stairs, :gallery_lift), (:shuttle_stairs, :shuttle_lift), (:exit_stairs, :exit_lift),
  (:hall_stairs, :hall_lift), (:shuttle, :tunnel),
]

fn expect_same_way_back(model: Model, progress: Journey, guide: Guide, count: Size) {
  retracing = retrace(progress, guide, count)
  var (her, at) = model.latest()
  var came = model.footsteps[count..].flat_map(it => it)
  var legs = List<Leg>()
  var bypassed = List<Link>()
  while came.pop() is some(forward) {
    back = Leg { link: forward.link, is_backward: not forward.is_backward }
    var leg = back
    if model.step(her, back) is none {
      bypassed.push(back.link)
      for (one, other) in side_by_side {
        if back.link == one { leg.link = other }
        if back.link == other { leg.link = one }
      }
    }

    her = model.step(her, leg) else {
      expect retracing == :barred(back)
      return
    }

    at += model.minutes(leg.link, :usual)
    legs.push(leg)
  }

  expect her == Standing { ..model.latest().0, place: model.stops[count].0.place }
  expect (retracing == :still_there) == legs.is_empty()
  if legs.is_empty() { return }
  :way_back(way) = retracing else panic("she could go back")
  expect (way.legs, way.bypassed) == (legs, bypassed)
  expect (way.minutes, way.arrives_at) == (at - model.latest().1, at)
  slowest = model.latest().1 + legs.sum(leg => model.minutes(leg.link, :longest))
  expect way.verdict != :comfortable or model.can_board(her, slowest, :longest)
  on_time = Model { ..model, stops: [(her, at)] }.verdict()
  is_risky = on_time == :comfortable and not model.can_board(her, slowest, :longest)
  expect way.verdict == if is_risky { Verdict.tight } else { on_time }
  expect way.is_tight_for_rides == is_risky
  expect way.has_way_on == model.has_open_way(her)
}

pub fn expect_same_advice(model: Model, progress: Journey, guide: Guide) {
  (her, now) = model.latest()
  expect (progress.standing(), progress.now()) == (her, now)
  expect (progress.advice(guide) is none) == (her.place == model.trip.onward.plane)
  expect_same_choices(model, progress, guide)
  advice = progress.advice(guide) else return
  for count in 1..model.stops.size { expect_same_way_back(model, progress, guide, count) }
  expect advice.verdict == model.verdict()
  expect (advice.flight_legs is not none) == model.has_open_way(her)
  if advice.flight_legs is some(legs) { expect_not_outdone(model, her, legs) }
  if advice.verdict != :missed {
    expect model.follow(advice.legs, now).place == model.trip.onward.plane
    expect_same_fallback(model, progress, guide, stages_of(advice.legs)[0])
  } else if model.can_reach_desk(her) {
    expect advice.goal == :transfer_desk and model.follow(advice.legs, now).place.is_transfer_desk()
  } else {
    expect advice.goal is none and advice.legs.is_empty()
  }
}
