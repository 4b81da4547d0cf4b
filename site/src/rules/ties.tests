import test_tabs { css, open_tab }
import ../helpers { advice, kirkholm_before_security, press, report }
import ./moves { all_standings }
import ./search { Search }
import ./trip { Pace, Walking }

fn forward(links: [Link]) -> List<Leg> { links.map(link => Leg { link }) }

test "an earlier bag drop outdoes a later one, though the gate is reached at the same time" {
  to_desk =
    forward([:desk_aisle, :landside_counter]) + [Leg { link: :desk_aisle, is_backward: true }]
  drop = forward([:bag_recheck])
  expect outdoes(drop + to_desk, to_desk + drop, Trip {})
  expect not outdoes(to_desk + drop, drop + to_desk, Trip {})
  expect not outdoes(drop + to_desk, drop + to_desk, Trip {})
}

// With the shortest, usual and longest queues, these take 3, 7 and 20, and 6, 9 and 12.
test "a route that's later with any one length of queue doesn't outdo another" {
  (by_main, by_west) = (forward([:main_security]), forward([:west_security]))
  expect not outdoes(by_main, by_west, Trip {}) and not outdoes(by_west, by_main, Trip {})
}

// The whole routes among those that `first_to_outdo` goes through.
fn count_ties(best: BestRoutes, start: Standing) -> Int {
  found = best.from(start) else panic("no way")
  var count = 0, front = List<Leg>()
  while next_front(best, start, found, front) is some(next) {
    front = next
    if after_all(start, front).place == best.search.trip.onward.plane { count += 1 }
  }

  count
}

// A wait at one of the two bag drops can leave her time to wander after the other.
test "few routes have to be compared, whatever the wait at a bag drop" {
  set_time_limit(3m)
  walking = Walking { pace: each(Pace.all), avoids_stairs: each(false, true) }
  (link, queues) = (each(Link.bag_drop, :bag_recheck), each(Queues.all))
  for wait in [6, 8, 10, 12, 120] {
    var trip = Trip { onward: :kirkholm, walking }
    trip.conditions.set_wait(link, wait)
    best = Search { trip, goal: :flight, queues }.run()
    for start in all_standings() {
      if start.is_aboard() { continue }
      expect 1 <= count_ties(best, start) <= 50
    }
  }
}

test "she isn't sent to a desk for her pass when the kiosk is never slower, and can be quicker"
    with test_tabs {
  tab = open_tab("/")
  for answer in ["No bags", "Not yet"] { tab.click(answer) }
  tab.type("Minutes between flights", "56")
  expect tab.texts(css(".itinerary .name"))[1..5]
    == ["Arrivals passport control", "Customs", "Check-in kiosk", "Main security"]
  expect advice(tab) == "unlikely, 1 min late, 13 min spare"
  press(tab, "Guide me through")
  report(tab, ["14:05"])
  expect advice(tab) == "unlikely, Arrivals passport control, 1 min late, 10 min spare"
}

test "when both security halls are as quick with the shortest queues, she gets the better one"
    with test_tabs {
  tab = kirkholm_before_security("14:32")
  press(tab, "Slowly")
  expect advice(tab) == "unlikely, West security, 3 min late, 0 min spare"
}
