import test_tabs { BrowserTab, css }
import ../helpers {
  advice, findings, first_four, kirkholm_before_security, mark_shut, place_field, place_time_field,
  press, report, report_place, set_off, time_field,
}

with test_tabs

fn places(tab: BrowserTab) -> List<Text> { tab.texts(css("#place option"))[1..] }

test "she finds West security shut on getting there, and is advised from there" {
  tab = kirkholm_before_security("14:32")
  expect advice(tab) == "comfortable, West security, 3 min spare, 0 min spare"
  expect places(tab) == [
    "The re-check belt (Bag re-check)",
    "The Meeting Point (lift)",
    "Transfer desk 5",
    "The Departures Hall (lift, Main security)",
    "The check-in kiosks (Check-in kiosk)",
    "The bag drop counters (Bag drop)",
    "The West Hall (West security)",
  ]
  report_place(tab, "The West Hall (West security)", "14:38")
  expect advice(tab) == "comfortable, West security, 3 min spare, 0 min spare"
  expect tab.is_visible("Stop 6 of 7") and tab.texts(css(".stop-number")) == ["6", "7"]
  expect tab.texts(css(".itinerary .name"))[5..] == ["At the West Hall", "West security", "Gate A6"]
  expect tab.texts(css(".itinerary .marker"))[5..] == ["", "6", "7"]
  expect tab.attribute(css(".you"), "transform") == "translate(120 405)"

  mark_shut(tab, "West security")
  expect advice(tab) == "unlikely, Main security, 3 min late, 1 min spare"
  expect places(tab)[0] == "The West Hall (West security shut)"
  press(tab, "Undo last report")
  expect tab.has_text(css("#place-hint"), "Your route starts from the re-check belt at 14:32.")
  expect findings(tab) == ["West security: shut"]
  expect advice(tab) == "tight, Main security, 5 min spare, 8 min late"
  expect tab.texts(css(".rerouted")) == ["New route: use Main security instead of West security."]
}

test "with the shuttle shut she walks the tunnel, if she's on the platform in time" {
  tab = set_off(answers: ["Nordhavn", "Marakai", "No bags", "Slowly"])
  report(tab, ["14:18"])
  report_place(tab, "The shuttle platform (lift, shuttle)", "14:33")
  mark_shut(tab, "Shuttle")
  expect advice(tab) == "comfortable, Gate D4, 0 min spare, 0 min spare"
  expect tab.texts(css(".next-stop .direction"))[..2]
    == ["Walk 680 m through the tunnel to Satellite D", "Walk 200 m to Gate D4"]

  press(tab, "Undo last report")
  report_place(tab, "The shuttle platform (lift, shuttle shut)", "14:34")
  expect advice(tab) == "missed, Transfer desk 2, 1 min late, 1 min late"
}

test "a place that she can no longer reach isn't offered, or left chosen" {
  tab = set_off()
  report(tab, first_four)
  press(tab, "I can't use stairs")
  tab.type(place_field, "The West Hall (West security)")
  expect tab.value(place_time_field) == "14:36"
  mark_shut(tab, "Lift to the Departures Hall")
  expect places(tab)
    == ["The Meeting Point (lift shut)", "The re-check belt (Bag re-check)", "Transfer desk 5"]
  expect not tab.is_visible("I'm here")
  press(tab, "I can't use stairs")
  expect not tab.is_visible("I'm here")
}

test "a lift that shuts behind her stays on her way, and leaves her no desk" {
  tab = set_off()
  report(tab, first_four + ["14:32"])
  press(tab, "I can't use stairs")
  report_place(tab, "The Departures Hall (lift, Main security)", "14:36")
  mark_shut(tab, "Lift to the Departures Hall")
  expect tab.count(css(".lit[data-link=hall_lift] .cross")) == 1
  expect advice(tab) == "tight, Main security, 5 min spare, 8 min late"
  expect tab.texts(css(".fallback h2")) == [
    "Main security: not done by 14:48 at your pace? "
      + "Stay where you are and ask staff for help, since no desk can be reached.",
  ]

  for queue in ["Main security", "West security"] { mark_shut(tab, queue) }
  for _ in 0..2 {
    expect advice(tab) == "missed, Stay where you are and ask staff for help."
    expect tab.is_visible("There's no open way to your gate.") and findings(tab).size == 3
    expect places(tab).size == 4 and not tab.is_disabled("Undo last report")
    tab.reload()
  }

  for button in ["Start over", "Forget them", "Guide me through"] { press(tab, button) }
  expect findings(tab).is_empty() and tab.count(css(".cross")) == 0
}

test "she can say that she's still on the plane, but not at an earlier time" {
  tab = set_off()
  plane = "The plane at E7 (Plane door)"
  expect places(tab) == [plane]
  report_place(tab, plane, "14:03")
  expect advice(tab) == "tight, Leave the plane, 0 min spare, 37 min late"
  expect tab.is_visible("Stop 1 of 7")
  report_place(tab, plane, "14:04")
  expect advice(tab) == "unlikely, Leave the plane, 1 min late, 13 min spare"

  tab.reload()
  tab.type(place_field, plane)
  tab.type(place_time_field, each("14:02", "02:00"))
  tab.press("enter")
  expect tab.texts(css("#place-preview")) == ["It can't be earlier than 14:04."]
  expect tab.is_disabled("I'm here") and tab.texts(css(".passed time")) == ["14:03", "14:04"]
}

test "a place has its forecast, leaves her suitcase in her hand, and is never too late" {
  tab = set_off()
  report(tab, first_four)
  tab.type(place_field, "The re-check belt (Bag re-check)")
  expect tab.texts(css("#place-preview")) == ["That's the usual time. Tight."]
  tab.type(place_time_field, "14:40")
  expect tab.texts(css("#place-preview b")) == ["Missed."]
  press(tab, "I'm here")
  report_place(tab, "Transfer desk 5", "14:42")
  expect tab.count(css(".passed.missed")) == 0
  expect tab.has_text(css("blockquote"), "I have my bags with me.")
}

test "saying where she is clears her choice, and a stop that it swaps is announced, as by its undo" {
  tab = kirkholm_before_security("14:34")
  tab.click("Main security")
  report_place(tab, "The West Hall (West security)", "14:40")
  expect tab.is_visible("Reporting: West security")
  expect tab.texts(css(".rerouted")) == ["New route: use West security instead of Main security."]
  press(tab, "Undo last report")
  expect tab.texts(css(".rerouted")) == ["New route: use Main security instead of West security."]
}

test "her choice of place and her choice of queue each keep their own form and time" {
  tab = kirkholm_before_security("14:32")
  tab.click("Main security")
  tab.type(time_field, "14:47")
  tab.type(place_field, "The West Hall (West security)")
  expect tab.value(place_time_field) == "14:38"
  tab.click("A minute later there")
  expect tab.value(place_time_field) == "14:39"
  expect tab.texts(css("#place-preview")) == ["That's 1 min slower than usual. Tight."]
  expect tab.value(time_field) == "14:47" and tab.is_visible("Reporting: Main security")
  expect tab.texts(css("#preview")) == ["That's 6 min slower than usual. Missed."]

  tab.type(place_field, "Choose a place")
  expect not tab.is_visible("I'm here") and tab.is_visible("Reporting: Main security")
}
