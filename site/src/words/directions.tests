fn texts(legs: [Leg]) -> List<Text> { along(legs, Trip {}).map(direction => direction.text) }

fn back(link: Link) -> Leg { Leg { link, is_backward: true } }

test "a walk is split wherever she turns round, and that place is named" {
  legs = [
    Leg { link: :kiosk_aisle }, Leg { link: :counter_aisle }, back(:counter_aisle),
    Leg { link: :counter_aisle }, Leg { link: :west_aisle },
  ]
  expect texts(legs) == [
    "Walk 80 m to the bag drop counters",
    "Turn round at the bag drop counters, and walk 40 m to the check-in kiosks",
    "Turn round at the check-in kiosks, and walk 140 m to the West Hall",
  ]
}

test "going up by the stairs and straight down by the lift is turning round too" {
  expect texts([Leg { link: :hall_stairs }, back(:hall_lift), Leg { link: :recheck_aisle }]) == [
    "Take the stairs up to the Departures Hall",
    "Turn round at the Departures Hall, and take the lift down to the Meeting Point",
    "Walk 50 m to the re-check belt",
  ]
}
