// Whole journeys, which are compared with the model after each event.
import json
import ../airport/flights { Inbound, Onward }
import ../airport/links { Link }
import ../rules/approaches { Approaches }
import ../rules/choices { choices_for }
import ../rules/conditions { WaitMinutes }
import ../rules/guide { Guide, verdict_for }
import ../rules/journey { Answers, Journey }
import ../rules/moves { all_standings }
import ../rules/stages { Stage, stages_of }
import ../rules/trip { BagTag, Pace, Trip, Walking }
import ./comparisons { expect_not_outdone, expect_same_advice }
import ./model { Model }

test "for every set of answers, the verdict changes at the same minutes as the model's" {
  set_time_limit(3m)
  walking = Walking { pace: each(Pace.all), avoids_stairs: each(false, true) }
  guide = Guide(Trip { onward: each(Onward.all), bags: each(BagTag.all), walking })
  for inbound in Inbound.all {
    for has_pass in [false, true] {
      trip = Trip { ..guide.trip, inbound, has_pass }
      needs = guide.needs(trip.on_landing()) else panic("no way")
      for least in [needs.shortest, needs.usual, needs.longest] {
        for departure in [least - 1, least] {
          model = Model { ..Model(Answers { trip }), departure }
          advice = guide.advise(trip.on_landing(), departure)
          expect advice.verdict == model.verdict()
          expect_not_outdone(model, trip.on_landing(), advice.flight_legs else panic("no way"))
        }
      }
    }
  }
}

// These are small, so that most journeys stay near a deadline. The proofs cover any size.
type Wait = Int where 0 <= it <= 25
type ShortDelay = Int where 0 <= it <= 60

type Event =
  | report(Wait)
  | choose(u8, Wait)
  | locate(u8, Wait)
  | undo
  | delay(ShortDelay)
  | walk(Walking)
  | post(u8, WaitMinutes?)
  | shut_or_open(u8)

const signed_queues: List<Link> = [
  :arrivals_passport, :transfer_passport, :exit_passport, :transfer_security, :main_security,
  :west_security, :reclaim, :customs, :kiosk, :bag_drop, :bag_recheck,
]

const rides: List<Link> = [:gallery_lift, :shuttle_lift, :exit_lift, :hall_lift, :shuttle]
const closable = signed_queues + rides

// She reports the stage this long after her last report. It's taken, and brings what was forecast.
fn report_in_both(
  edit model: Model,
  edit progress: Journey,
  guide: Guide,
  stage: Stage,
  wait: Wait,
) {
  at = model.latest().1 + wait
  forecast = verdict_for(stage.needs_after(guide, progress.standing()), model.departure - at)
  model.report(stage.legs(), at)
  expect progress.report(stage, at) and model.latest().1 == at and model.verdict() == forecast
}

fn play(answers: Answers, events: [Event]) -> Journey {
  var progress = Journey(answers), guide = Guide(answers.trip.as_listed()), model = Model(answers)
  expect_same_advice(model, progress, guide)
  for event in events {
    match event {
      :report(wait) => {
        stage = stages_of(progress.advice(guide)?.legs else []).first() else continue
        report_in_both(edit model, edit progress, guide, stage, wait)
      }
      :choose(which, wait) => {
        choices = choices_for(progress, guide) else continue
        links = model.next_queues().keys()
        if links.is_empty() { continue }
        stage = choices.stage(:queue(links[which % links.size])) else panic("it isn't offered")
        report_in_both(edit model, edit progress, guide, stage, wait)
      }
      :locate(which, wait) => {
        choices = choices_for(progress, guide) else continue
        reach = model.within_reach(model.latest().0).keys()
        her = reach[which % reach.size]
        stage = choices.stage(:place(her.place)) else panic("it isn't offered")
        report_in_both(edit model, edit progress, guide, stage, wait)
        expect model.latest().0 == her and progress.reports.last()?.was_closed == false
      }
      :undo => {
        progress.undo()
        if model.stops.size > 1 { _ = model.stops.pop() }
        _ = model.footsteps.pop()
      }
      :delay(delay) => {
        progress.set_delay(delay)
        model.departure = answers.layover + delay
      }
      :walk(walking) => {
        progress.set_walking(walking)
        guide = Guide(progress.answers.trip)
        model.trip.walking = walking
      }
      :shut_or_open(which) => {
        link = closable[which % closable.size]
        if model.shut.has(link) {
          _ = model.shut.swap_remove(link)
        } else {
          _ = model.shut.add(link)
        }

        var conditions = copy guide.trip.conditions
        conditions.set_shut(link, model.shut.has(link))
        progress.set_conditions(conditions)
        guide = Guide(progress.answers.trip)
      }
      :post(which, wait) => {
        link = signed_queues[which % signed_queues.size]
        var conditions = copy guide.trip.conditions
        conditions.set_wait(link, wait)
        progress.set_conditions(conditions)
        guide = Guide(progress.answers.trip)
        if wait is some(posted) {
          model.waits[link] = posted
        } else {
          _ = model.waits.swap_remove(link)
        }
      }
    }

    expect_same_advice(model, progress, guide)
    expect json.try_decode<Journey>(json.encode(progress)) == progress
  }

  progress
}

// A report follows each event, so that she gets somewhere.
test "any mix of reports, choices, undos and changes on the way agrees with the model" (
  answers: Answers,
  turns: [(Event, Wait); 8],
) {
  set_time_limit(3m)
  _ = play(answers, turns.flat_map(((event, wait)) => [event, :report(wait)]))
}

test "from anywhere, with a few ways shut, she's sent by the way that a report would record" (
  answers: Answers,
  closures: [u8; 4],
) {
  set_time_limit(3m)
  var trip = answers.trip.as_listed()
  for which in closures {
    trip.conditions.set_shut(closable[which % closable.size], true)
  }

  guide = Guide(trip)
  for start in all_standings() {
    if start.is_aboard() { continue }
    (ways, needs) = (Approaches(trip, start), guide.needs(start) else continue)
    for left in [needs.shortest, needs.usual, needs.longest] {
      advised = stages_of(guide.advise(start, left).legs)[0]
      expect advised.queue is some(queue) and ways.stage_to(queue.link) == advised
    }
  }
}

test "whichever way shuts at whichever stop, with or without stairs, it agrees with the model" {
  set_time_limit(3m)
  walking = Walking { avoids_stairs: each(false, true) }
  trip = Trip { inbound: each(Inbound.all), onward: :marakai, bags: :tagged_here, walking }
  which = u8(each(0..closable.size))
  turn: List<Event> = [:shut_or_open(which), :shut_or_open(which), :report(10)]
  expect play(Answers { trip, layover: 180 }, List.filled(9, turn).flat_map(it => it)).has_boarded()
}

test "wherever she wanders, and whatever is then ruled out, the way back agrees with the model" (
  places: [u8; 4],
  walking: Walking,
) {
  set_time_limit(3m)
  (inbound, stops) = each((Inbound.nordhavn, 1), (Inbound.inverlay, 1), (Inbound.san_telmo, 5))
  events = List.filled(stops, Event.report(5))
    + places.flat_map(which => [Event.locate(which, 3), :walk(walking)])
    + [:walk(Walking { avoids_stairs: not walking.avoids_stairs })]
    + List.filled_by(rides.size, i => Event.shut_or_open(u8(signed_queues.size + i)))
  _ = play(Answers { trip: Trip { inbound } }, events)
}

test "at each minute near comfortable, a way back by lift or shuttle agrees with the model" {
  set_time_limit(3m)
  walking = Walking { avoids_stairs: each(false, true) }
  trip = Trip { inbound: :nordhavn, onward: each(Onward.valmont, :marakai), walking }
  to_gate_d4: List<Event> = [:report(5), :locate(7, 10)]
  delays = List.filled_by(36, minutes => Event.delay(minutes))
  expect play(Answers { trip, layover: 50 }, to_gate_d4 + delays).standing().place == :gate_d4
}

test "a shut bag drop, a delay, an undo and giving up stairs still end with her aboard" {
  to_desk: List<Event> = [:report(5), :report(14), :report(7), :report(3), :report(7), :report(2)]
  rescued: List<Event> = [:delay(20), :report(4), :report(9), :undo]
  by_lift: List<Event> = [
    :walk(Walking { pace: :slow, avoids_stairs: true }),
    :report(12),
    :report(11),
  ]
  progress = play(Answers {}, to_desk + rescued + by_lift)
  expect progress.has_boarded() and progress.now() == 65
  expect progress.reports.count(report => report.was_closed) == 1
  changes = progress.legs_taken().filter(leg => leg.start().floor != leg.end().floor)
  expect changes.map(leg => leg.link) == [:gallery_stairs, :hall_lift]
}

test "taking a delay back doesn't undo a bag drop that it allowed" {
  to_recheck: List<Event> = [:report(5), :report(14), :report(7), :report(3)]
  late: List<Event> = [:delay(5), :report(9), :delay(0)]
  expect play(Answers {}, to_recheck + late).standing().bag == :settled

  // If she makes that report again, it's judged by the deadline as it now stands.
  expect play(Answers {}, to_recheck + late + [:undo, :report(9)]).standing().bag == :in_hand
}
