// Turns legs into instructions.
import ../airport/links { Leg, Link }
import ../airport/stops { Purpose, Stop }
import ../rules/deadlines { total_minutes }
import ../rules/trip { Trip }
import ./ways

pub data Direction { link: Link, text: Text, duration: Text, note: Text? }

table task_at(stop: Stop) -> Str {
  :plane_door                              => "Take your hand luggage and get off"
  :arrivals_passport or :transfer_passport => "Show your passport to enter the country"
  :exit_passport                           => "Show your passport and boarding pass"
  :transfer_security or :main_security or :west_security => "Scan your boarding pass and go through security"
  :reclaim                                 => "Collect your bags from the belt"
  :customs                                 => "Go out through customs"
  :kiosk                                   => "Print your boarding pass"
  :transfer_desk                           => "Ask for your boarding pass"
  :bag_drop                                => "Check in your bags"
  :bag_recheck                             => "Put your bags on the belt"
  :gate                                    => "Show your boarding pass and board"
}

// What she says when a stop is behind her.
pub table done(purpose: Purpose) -> Str {
  :leave_plane => "I'm off the plane"
  :passport    => "I'm through passport control"
  :security    => "I'm through security"
  :collect_bag => "I have my bags"
  :customs     => "I'm through customs"
  :get_pass    => "I have my boarding pass"
  :drop_bag    => "I've been served at bag drop"
  :board       => "I'm at the gate"
}

fn meters(leg: Leg) -> Int? {
  if leg.link.way is :walk(length) { Int(length) } else { none }
}

// The tunnel is named, or she might look for the shuttle that runs beside it.
fn is_plain_walk(leg: Leg) -> Bool { meters(leg) is not none and leg.link != :tunnel }

// Whether the second leg takes her straight back to where the first began.
fn turns_round(first: Leg, second: Leg) -> Bool {
  second.end() == first.start() and first.stop() is none and second.stop() is none
}

// Walks that follow one another are grouped until she turns round, and any other leg is by itself.
fn stretches(legs: [Leg]) -> List<List<Leg>> {
  var groups = List<List<Leg>>()
  for i, leg in legs {
    walks_on = i > 0
      and is_plain_walk(legs[i - 1])
      and is_plain_walk(leg)
      and not turns_round(legs[i - 1], leg)
    if walks_on { groups[groups.size - 1].push(leg) } else { groups.push([leg]) }
  }

  groups
}

fn instruction(stretch: [Leg]) -> Text {
  end = stretch[stretch.size - 1].end()
  up_or_down = if end.floor == :upper { "up" } else { "down" }
  match stretch[0].link.way {
    :walk(length) if stretch[0].link == :tunnel =>
      "Walk {length} m through the tunnel to {end.label}"
    :walk(_) => "Walk {stretch.filter_map(meters).sum()} m to {end.label}"
    :stairs => "Take the stairs {up_or_down} to {end.label}"
    :lift => "Take the lift {up_or_down} to {end.label}"
    :shuttle => "Ride the shuttle to {end.label}"
    :exit_doors => "Go through the one-way doors to the Baggage Hall"
    :queue(stop) => task_at(stop)
  }
}

pub fn duration(stretch: [Leg], trip: Trip) -> Text {
  (least, most) = (total_minutes(stretch, trip, :shortest), total_minutes(stretch, trip, :longest))
  if most == 0 { return "" }
  if least == most { "{most} min" } else { "{least}–{most} min" }
}

pub fn along(legs: [Leg], trip: Trip) -> List<Direction> {
  var steps = List<Direction>(), previous: Leg? = none
  for stretch in stretches(legs) {
    var text = instruction(stretch)
    if previous is some(came) and turns_round(came, stretch[0]) {
      text = "Turn round at {came.end().label}, and {text[..1].lower_ascii()}{text[1..]}"
    }

    steps.push(Direction {
      link: stretch[0].link,
      text,
      duration: duration(stretch, trip),
      note: ways.wait_note(stretch[0], trip),
    })

    previous = stretch.last()
  }

  steps
}
