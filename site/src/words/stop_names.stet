// What each stop is called, and why she has to make it.
import ../airport/links { Leg }
import ../rules/journey { Journey }
import ../rules/stages { Stage }
import ../rules/trip { Trip }

// This is none for a place, since saying where she is isn't a stop.
pub fn name_if_stop(stage: Stage) -> Text? {
  match stage.kind() {
    :queue(_, :plane_door) => "Leave the plane"
    :queue(queue, :gate | :transfer_desk) => queue.start().label
    :queue(_, stop) => stop.label
    :desk(desk) => desk.label
    :place => none
  }
}

pub fn name(stage: Stage) -> Text { name_if_stop(stage) else panic("a place isn't a stop") }

// What one of her reports is called, among her stops and wherever else it's listed.
pub fn reported(progress: Journey, index: Size) -> Text {
  name_if_stop(progress.reports[index].stage) else "At {progress.place_after(index + 1).label}"
}

pub fn reason(stage: Stage, trip: Trip) -> Text {
  :queue(_, stop) = stage.kind() else return "The staff there can put you on a later flight."
  match stop.purpose {
    :leave_plane => "You've landed from {trip.inbound.city}."
    :passport if stop == :exit_passport => "{trip.onward.city} is abroad."
    :passport if trip.onward.goes_abroad() and not trip.must_collect_bag() =>
      "This route goes into the country, and out again."
    :passport if trip.onward.goes_abroad() => "The baggage belts are inside the border."
    :passport => "Your next flight is domestic, so you enter the country here."
    :security if stop == :transfer_security =>
      "Screening at {trip.inbound.city} doesn't count here."
    :security => "This route leaves the secure area, so you're screened again."
    :collect_bag if trip.bags == :tagged_here => "Your bags are tagged only as far as Halcyon."
    :collect_bag => "Bags entering the country clear customs here, even if tagged all the way."
    :customs => "It's the only way out of the Baggage Hall."
    :get_pass => "You need a boarding pass for {trip.onward.city}."
    :drop_bag if trip.bags == :tagged_through =>
      "Your bags are tagged already, so just hand them back."
    :drop_bag => "Your bags need a tag for {trip.onward.city}."
    :board => "Your flight to {trip.onward.city} boards here."
  }
}

// The kinds of queue that a whole route spares her, which a nervous passenger might go looking for.
pub fn skipped(legs: [Leg]) -> List<Text> {
  var names = List<Text>()
  if not legs.any(leg => leg.is_for(:passport)) { names.push("passport control") }
  if not legs.any(leg => leg.is_for(:collect_bag)) { names.push("baggage reclaim") }
  if not legs.any(leg => leg.is_for(:security)) { names.push("security") }
  names
}
