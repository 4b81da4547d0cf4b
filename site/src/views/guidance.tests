import test_tabs { css, wait }
import ../helpers { first_four, kirkholm_before_security, press, report, set_off }

with test_tabs

test "she is led from stop to stop, and boards" {
  tab = set_off()
  expect tab.texts(css(".next-stop h2")) == ["Leave the plane"]
  report(tab, ["14:03"])
  expect tab.is_visible("Stop 2 of 7") and tab.is_focused(css("#instruction"))
  expect tab.texts(css(".next-stop .direction")) == [
    "Walk 290 m to the Arrivals Gallery",
    "Take the stairs down to the Passport Hall",
    "Show your passport to enter the country",
  ]
  expect tab.texts(css(".next-stop .duration")) == ["5 min", "1 min", "3–18 min"]
  expect tab.is_visible("As of 14:03")
  expect tab.texts(css(".outlook dd")) == ["5 min spare", "28 min late"]
  expect tab.texts(css(".itinerary time"))
    == ["14:03", "14:17", "14:24", "14:27", "14:30", "14:39", "14:46"]
  expect tab.attribute(css(".behind"), "points") == "925,482 925,405"
  expect tab.attribute(css(".you"), "transform") == "translate(925 405)"
  expect tab.texts(css(".stop-number")) == ["2", "3", "4", "5", "6", "7"]

  report(tab, ["14:17", "14:24", "14:27", "14:30", "14:40"])
  expect tab.is_visible("Yes, it's comfortable.")
  report(tab, ["14:47"])
  expect tab.is_visible("You reached Gate B14 at 14:47, 8 minutes before it closed.")
}

test "the longest way through the airport has the right instructions at every stop" {
  tab = set_off(answers: ["Inverlay", "Marakai", "Only Halcyon", "Not yet"])
  for _ in 0..6 { press(tab, "Add to the delay") }
  var told = List<Text>()
  for _ in 0..8 {
    told.push((tab.texts(css(".next-stop .direction")) + tab.texts(css(".report .go"))).join(". "))
    tab.click(css(".report .go"))
    wait(1s)
  }

  // After bag drop it's comfortable, and with the longest queues West security saves 4 minutes.
  expect told == [
    "Take your hand luggage and get off. I'm off the plane",
    "Walk 350 m to Clock Court. Take the stairs down to the exit corridor. "
      + "Walk 180 m to the domestic exit. Go through the one-way doors to the Baggage Hall. "
      + "Walk 70 m to the baggage belts. Collect your bags from the belt. I have my bags",
    "Walk 70 m to the west end of the Baggage Hall. Go out through customs. I'm through customs",
    "Take the stairs up to the Departures Hall. Walk 40 m to the check-in kiosks. "
      + "Print your boarding pass. I have my boarding pass",
    "Walk 40 m to the bag drop counters. Check in your bags. I've been served at bag drop",
    "Walk 100 m to the West Hall. Scan your boarding pass and go through security. "
      + "I'm through security",
    "Walk 480 m to Clock Court. Show your passport and boarding pass. I'm through passport control",
    "Walk 210 m to Skylight Hall. Take the stairs down to the shuttle platform. "
      + "Ride the shuttle to Satellite D. Walk 200 m to Gate D4. "
      + "Show your boarding pass and board. I'm at the gate",
  ]

  // The usual times add up to 5 + 18 + 3 + 4 + 5 + 11 + 12 + 11, and the gate closes after 85.
  expect tab.is_visible("You reached Gate D4 at 15:09, 16 minutes before it closed.")
}

test "a minute late at bag drop, she takes her bags to the desk" {
  tab = set_off()
  report(tab, first_four + ["14:36", "14:38"])
  expect tab.texts(css(".itinerary .missed .name")) == ["Bag re-check"]
  expect tab.is_visible("Rebook here, at Transfer desk 5.")
  expect tab.has_text(
    css("blockquote"),
    "I can't make the 15:10 to Port Ellery. I have my bags with me.",
  )
}

test "the gate takes her at 14:55, and not at 14:56" {
  tab = set_off(answers: ["Inverlay"])
  report(tab, ["14:05", "14:55"])
  expect tab.is_visible("You reached Gate B14 at 14:55, in the very minute that it closed.")
  press(tab, "Undo last report")
  report(tab, ["14:56"])
  expect tab.texts(css(".next-stop .direction")) == ["Walk 570 m to Transfer desk 3"]
}

test "someone who can't use stairs is sent by lift, to the desk as well" {
  tab = set_off(answers: ["I can't use stairs"])
  report(tab, ["14:05"])
  tab.click("The way there from this stop")
  expect tab.is_visible("Take the lift down to the Passport Hall")
  expect tab.is_visible("Take the lift up to the Arrivals Gallery")
}

test "starting over asks first, and keeps her answers" {
  tab = set_off(answers: ["Valmont"])
  expect tab.is_disabled("Undo last report")
  report(tab, ["14:05"])
  tab.click("Start over")
  tab.click("Cancel")
  expect tab.is_visible("Stop 2 of 3")
  tab.click("Start over")
  tab.click("Forget them")
  expect tab.is_checked("Valmont") and tab.is_visible("As of 14:00")
}

test "starting over asks first at the desk too, where a delay could still rescue her" {
  tab = set_off()
  report(tab, first_four + ["14:36", "14:38"])
  tab.click("Start over")
  expect tab.is_visible("Start over?")
}

test "until she has boarded, starting over asks just when there's something to forget" {
  set_time_limit(2m)
  tab = set_off(answers: ["Valmont"])
  times: List<Str> = each(
    [],
    ["14:05"],
    ["14:05", "14:20"],
    ["14:50"],
    ["14:50", "14:54"],
    ["14:05", "14:20", "15:05", "15:15"],
  )
  is_delayed = each(false, true)
  report(tab, times)
  if is_delayed { press(tab, "Add to the delay") }
  before = tab.stored(:local, "journey")
  tab.click("Start over")
  if times.is_empty() and not is_delayed {
    expect tab.is_visible("Guide me through")
  } else {
    expect tab.is_visible("Start over?")
    tab.click("Cancel")
    expect tab.stored(:local, "journey") == before
  }
}

// Gate A6 closes at 15:00. It's 9 minutes from Main security, and 5 from West security.
test "she keeps her place at Main security when a delay sends her to West security" {
  tab = kirkholm_before_security("14:34")
  press(tab, "Add to the delay")
  tab.click("Main security")
  report(tab, ["14:54"])
  expect tab.is_visible("No. You'll need to rebook.")
  expect tab.texts(css(".outlook dd")) == ["3 min late", "3 min late"]
  expect tab.texts(css(".next-stop h2")) == ["Transfer desk 3"]
  expect tab.texts(css(".passed.comfortable .name")).last() == "Main security"
}
