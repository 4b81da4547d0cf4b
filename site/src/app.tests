import test_tabs { css, open_tab }
import ./helpers

with test_tabs

// With the usual queues, her bag is re-checked after 5 to get off + 6 to walk + 8 at passports + 1
// + 6 at the belts + 1 + 2 at customs + 1 + 2 = 32 minutes, and bag drop closes after 35. The
// shortest queues make that 18. The longest make it 60, and bring her to the gate after 89.
test "the first screen answers for seventy minutes" {
  tab = open_tab("/")
  expect tab.texts(css(".board dd")) == ["14:00", "15:10", "B14"]
  expect tab.is_visible("Probably, but it's tight.")
  expect tab.texts(css(".outlook dt")) == ["Usual queues", "Longest queues"]
  expect tab.texts(css(".outlook dd")) == ["3 min spare", "34 min late"]
  expect tab.texts(css(".thresholds li"))
    == ["Unlikely from 53 min", "Tight from 67 min", "Comfortable from 104 min"]
}

// If this has to change, so does the table in README.md.
test "the journey in the README runs as it's shown" {
  tab = open_tab("/")
  tab.click("Kirkholm")
  expect tab.is_visible("Probably, but it's tight.")
  expect tab.texts(css(".itinerary .name")).has("Main security")
  helpers.press(tab, "Guide me through")
  (tight, comfortable) = ("Probably, but it's tight.", "Yes, it's comfortable.")
  for (stop, time, button, headline, usual, longest) in [
    ("Leave the plane", "14:05", "I'm off the plane", tight, "3 min spare", "32 min late"),
    (
      "Arrivals passport control",
      "14:19",
      "I'm through passport control",
      tight,
      "3 min spare",
      "22 min late",
    ),
    ("Baggage reclaim", "14:26", "I have my bags", tight, "3 min spare", "14 min late"),
    ("Customs", "14:29", "I'm through customs", tight, "3 min spare", "11 min late"),
    (
      "Bag re-check",
      "14:32",
      "I've been served at bag drop",
      comfortable,
      "3 min spare",
      "0 min spare",
    ),
    ("West security", "14:47", "I'm through security", comfortable, "3 min spare", "3 min spare"),
  ] {
    expect tab.texts(css(".next-stop h2")) == [stop]
    tab.type(helpers.time_field, time)
    helpers.press(tab, button)
    expect tab.texts(css(".outlook h2, .outlook dd")) == [headline, usual, longest]
    expect tab.is_visible("New route: use West security instead of Main security.")
      == (time == "14:32")
  }

  expect tab.texts(css(".next-stop h2")) == ["Gate A6"]
  tab.type(helpers.time_field, "14:52")
  helpers.press(tab, "I'm at the gate")
  expect tab.is_visible("You made it.")
}

test "the verdict changes at just the minutes that the slider names" {
  tab = open_tab("/")
  for (layover, headline) in [
    (52, "No. You'll need to rebook."),
    (53, "It's unlikely, but not over."),
    (66, "It's unlikely, but not over."),
    (67, "Probably, but it's tight."),
    (103, "Probably, but it's tight."),
    (104, "Yes, it's comfortable."),
  ] {
    tab.type("Minutes between flights", "{layover}")
    expect tab.texts(css(".outlook h2")) == [headline]
  }

  expect tab.count(css(".track .missed")) == 53 - 20
  expect tab.count(css(".track .comfortable")) == 181 - 104
}

test "each answer changes the margin" {
  tab = open_tab("/")

  // There are 55 minutes until the gate closes. Getting off takes 5 or 9, and the walk 4.
  tab.click("Inverlay")
  expect tab.texts(css(".outlook dd")) == ["46 min spare", "42 min spare"]

  // The walk to A6 takes 3 + 2 + 2 + 5.
  tab.click("Kirkholm")
  expect tab.texts(css(".outlook dd")) == ["38 min spare", "34 min spare"]

  // The desk is on her way, and takes 7 or 15.
  tab.click("Not yet")
  expect tab.texts(css(".outlook dd")) == ["31 min spare", "19 min spare"]

  // Now the walk takes 4 + 4 + 4 + 8.
  tab.click("Slowly")
  expect tab.texts(css(".outlook dd")) == ["23 min spare", "11 min spare"]
}

test "the gate on the departures board is the one that she's led to" {
  tab = open_tab("/")
  tab.click("Inverlay")
  for (city, gate) in [
    ("Kirkholm", "A6"), ("Port Ellery", "B14"), ("Valmont", "C15"), ("Marakai", "D4"),
  ] {
    tab.click(city)
    expect tab.texts(css(".board dd")).last() == gate
    expect tab.texts(css(".itinerary .name")).last() == "Gate {gate}"
    expect tab.texts(css(".lit[data-link^=board] text")) == [gate]
  }
}

test "a late landing departs after midnight, and clearing the time changes nothing" {
  tab = open_tab("/")
  tab.type("Landed at", "23:30")
  expect tab.texts(css(".board dd")) == ["23:30", "00:40", "B14"]
  tab.type("Landed at", "")
  expect tab.is_disabled("Guide me through")
  expect tab.texts(css(".board dd")) == ["23:30", "00:40", "B14"]
}

test "on a phone nothing overflows, and a report brings the verdict and the map along" {
  set_time_limit(2m)
  tab = open_tab("/")
  tab.resize(340, 640)
  expect not tab.overflows_horizontally(css("html"))
  helpers.press(tab, "Guide me through")
  helpers.press(tab, "I'm off the plane")
  expect not tab.overflows_horizontally(css("html"))
  expect 0.0 <= tab.bounding_box(css(".outlook")).y < 200.0

  (frame, marker) = (tab.bounding_box(css(".map")), tab.bounding_box(css(".you circle:last-child")))
  expect marker.width > 10.0
  expect frame.x < marker.x < frame.x + frame.width and frame.y < marker.y < frame.y + frame.height
}

test "an unlikely connection shows what the shortest queues would leave" {
  tab = open_tab("/")
  tab.type("Minutes between flights", "58")
  expect tab.texts(css(".outlook dt")) == ["Usual queues", "Shortest queues"]
  expect tab.texts(css(".outlook dd")) == ["9 min late", "5 min spare"]
}

// The gate closes at 15:05. She has 6 + 2 minutes of walking, and then 4, 10 or 22 at security.
// After that come 2 on the stairs, 3, 4 or 6 for the shuttle, and 5 of walking.
test "every figure follows her last report, her pace and the delay, all at once" {
  tab = helpers.set_off(answers: ["Marakai"])
  helpers.report(tab, ["14:06"])
  for change in ["Slowly", "Add to the delay", "Add to the delay"] { helpers.press(tab, change) }
  expect tab.texts(css(".next-stop .duration")) == ["8 min", "4–22 min"]
  expect tab.texts(css(".itinerary time")) == ["14:06", "14:24", "14:35"]
  expect tab.texts(css(".outlook dd")) == ["30 min spare", "16 min spare"]
  expect tab.texts(css(".forecast p")) == [
    "Shortest queues: 14:28 37 min spare",
    "Usual queues: 14:35 30 min spare",
    "Longest queues: 14:49 16 min spare",
  ]
  expect tab.texts(css(".fallback h2"))
    == ["Transfer security: not done by 14:55 at your pace? Rebook at Transfer desk 1."]
  expect tab.texts(css(".fallback .briskly")) == ["Walking briskly, you have until 14:58."]
  expect tab.texts(css(".thresholds li"))
    == ["Comfortable if done by 14:52", "Tight if done by 14:54", "Unlikely if done by 14:55"]
  expect (tab.count(css(".track .comfortable")), tab.count(css(".track .tight"))) == (47, 2)
  expect tab.value(helpers.time_field) == "14:24"
  for (time, outcome) in [
    ("14:52", "Comfortable."),
    ("14:53", "Tight."),
    ("14:55", "Unlikely."),
    ("14:56", "Missed."),
  ] {
    tab.type(helpers.time_field, time)
    expect tab.texts(css("#preview b")) == [outcome]
  }
}
