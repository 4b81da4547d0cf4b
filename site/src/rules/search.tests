import ../airport/links { Link }
import ../airport/stops { Stop }
import ./trip { Walking }

fn best(trip: Trip, queues: Queues) -> Route {
  Search { trip, goal: :flight, queues }.run().from(trip.on_landing()) else panic("no route")
}

fn stops(trip: Trip, queues: Queues = :usual) -> List<Stop> {
  best(trip, queues).legs.filter_map(leg => leg.stop())
}

test "a domestic connection has no checkpoint" {
  trip = Trip { inbound: :inverlay, onward: :port_ellery }
  expect stops(trip) == [:plane_door, :gate]

  // It takes 5 minutes to get off and 4 to walk 280 m, and the gate closes 15 before departure.
  expect best(trip, :usual).lead == 24
}

test "passport control is needed just when the border is crossed" {
  expect stops(Trip { inbound: :inverlay, onward: :valmont })
    == [:plane_door, :exit_passport, :gate]
  expect stops(Trip { inbound: :nordhavn, onward: :valmont }) == [:plane_door, :gate]
  entering = Trip { inbound: :nordhavn, onward: :kirkholm, bags: :no_bags }
  expect stops(entering) == [:plane_door, :transfer_passport, :gate]
}

test "a boarding pass is fetched before security" {
  trip = Trip { inbound: :san_telmo, onward: :marakai, has_pass: false }
  expect stops(trip) == [:plane_door, :transfer_desk, :transfer_security, :gate]
}

test "a bag that's entering the country clears customs, and is handed back" {
  entry: List<Stop> = [:plane_door, :arrivals_passport, :reclaim, :customs]
  expect stops(Trip { bags: :tagged_through }) == entry + [:bag_recheck, :main_security, :gate]
  expect stops(Trip { bags: :tagged_here, has_pass: false })
    == entry + [:kiosk, :bag_drop, :main_security, :gate]
}

test "when queues are at their longest, the farther security is worth the walk" {
  trip = Trip { bags: :tagged_here }
  ready = Standing { place: :bag_counters, has_pass: true, bag: :settled }
  for (queues, security) in [
    (Queues.usual, Stop.main_security),
    (Queues.longest, Stop.west_security),
  ] {
    route = Search { trip, goal: :flight, queues }.run().from(ready) else panic("no route")
    expect route.legs.filter_map(leg => leg.stop()) == [security, :gate]
  }
}

test "a step-free route takes the lifts" {
  route = best(Trip { walking: Walking { avoids_stairs: true } }, :usual)
  changes = route.legs.filter(leg => leg.start().floor != leg.end().floor)
  expect changes.map(leg => leg.link) == [:gallery_lift, :hall_lift]
}

fn with_shut(take trip: Trip, link: Link) -> Trip {
  trip.conditions.set_shut(link, true)
  trip
}

test "a route goes round what's shut, even through the country and out again" {
  expect stops(with_shut(Trip { onward: :valmont }, :transfer_security))
    == [:plane_door, :arrivals_passport, :customs, :main_security, :exit_passport, :gate]
}

test "a way to a desk doesn't go through security, even if there's no other" {
  trip = with_shut(Trip { walking: Walking { avoids_stairs: true } }, :hall_lift)
  upstairs = Standing { place: :departures_hall, has_pass: true, bag: :settled }
  expect Search { trip, goal: :flight, queues: :usual }.run().from(upstairs) is not none
  expect Search { trip, goal: :transfer_desk, queues: :usual }.run().from(upstairs) is none
}
