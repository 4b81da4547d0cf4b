import test_tabs { css }
import ../helpers {
  advice, enter_delay, enter_wait, findings, first_four, kirkholm_before_security, mark_shut, press,
  report, set_off, time_field, wait_field, way_field,
}

with test_tabs

test "a long wait at Main security sends her to West security, and every figure follows" {
  tab = kirkholm_before_security("14:34")
  expect advice(tab) == "tight, Main security, 3 min spare, 10 min late"
  figures = css(".outlook, .duration, .when, .deadlines, .fallback h2, .report")
  before = tab.texts(figures)
  enter_wait(tab, "Main security", "7")
  expect tab.texts(figures) == before

  enter_wait(tab, "Main security", "25")
  expect findings(tab) == ["Main security: 25 min wait"]
  expect tab.texts(css(".rerouted")) == ["New route: use West security instead of Main security."]
  expect advice(tab) == "tight, West security, 1 min spare, 2 min late"
  tab.click(css(".queue-choice label", text: "Main security"))
  expect tab.value(time_field) == "15:01"
  expect tab.texts(css(".fallback h2"))
    == ["Main security: not done by 14:46 at your pace? Rebook at Transfer desk 5."]
}

// Main security is 2 minutes away and 7 from Gate B14. West security is 6 away and 11 from the
// gate.
test "as the waits grow, the verdict changes at just the right minute" {
  tab = set_off()
  report(tab, first_four + ["14:32"])
  for (queue, wait, expected) in [
    ("Main security", "0", "tight, Main security, 11 min spare, 6 min late"),
    ("Main security", "14", "tight, Main security, 0 min spare, 13 min late"),
    ("Main security", "15", "unlikely, Main security, 1 min late, 3 min spare"),
    ("Main security", "25", "unlikely, West security, 3 min late, 0 min spare"),
    ("West security", "10", "missed, Transfer desk 5, 4 min late, 1 min late"),
  ] {
    enter_wait(tab, queue, wait)
    expect advice(tab) == expected
  }

  for queue in ["Main security", "West security"] { press(tab, "Remove the wait: {queue}") }
  expect advice(tab) == "tight, Main security, 7 min spare, 6 min late"
  expect findings(tab).is_empty() and tab.value(wait_field) == ""
}

test "directions, stops and the chart have the times that count, and the table the listed ones" {
  tab = set_off()
  report(tab, first_four + ["14:32"])
  expect tab.count(css(".posted")) == 0
  enter_wait(tab, "Main security", "0")
  note = "From your posted wait of 0 min: shortest 3, usual 3, longest 20."
  expect tab.texts(css(".next-stop .posted, .itinerary .posted")) == [note, note]

  enter_delay(tab, "15")
  enter_wait(tab, "West security", "120")
  enter_wait(tab, "Main security", "25")
  raised = "From your posted wait of 25 min: shortest 21, usual 25, longest 38."
  expect tab.texts(css(".next-stop .posted, .itinerary .posted")) == [raised, raised]
  expect tab.texts(css(".next-stop .duration")).last() == "21–38 min"
  expect tab.texts(css(".when small")) == ["21–38 min"]
  expect tab.texts(css(".when time")) == ["14:59", "15:06"]
  expect tab.texts(css(".forecast b")) == ["8 min spare", "4 min spare", "9 min late"]
  tab.click("See all the listed queue times")
  expect tab.texts(css("dialog tbody :is(th, td)"))[4..8] == ["Main security", "3", "7", "20"]
}

test "a wait counts when she confirms it, and anything but 0 to 120 is refused" {
  tab = set_off()
  tab.type(way_field, "Main security")
  tab.type(wait_field, " 25 ")
  tab.focus("Slowly")
  expect findings(tab).is_empty()
  tab.press_in(wait_field, "enter")
  for typed in ["121", "-1", "2.5", "1e2", "", "18446744073709551619", "long"] {
    tab.type(wait_field, typed)
    expect tab.count(css("#wait-refusal")) == 0
    tab.press("enter")
    expect tab.texts(css("#wait-refusal")) == ["Type a whole number of minutes from 0 to 120."]
    expect findings(tab) == ["Main security: 25 min wait"]
  }

  // What she typed for one queue isn't left there for another.
  tab.type(way_field, "Customs")
  expect tab.value(wait_field) == "" and tab.count(css("#wait-refusal")) == 0
}

test "a wait outlasts a report, an undo and a reload, and starting over asks before clearing it" {
  tab = set_off()
  enter_wait(tab, "Customs", "4")
  report(tab, ["14:05"])
  press(tab, "Undo last report")
  tab.reload()
  expect findings(tab) == ["Customs: 4 min wait"]
  expect advice(tab) == "tight, Leave the plane, 1 min spare, 36 min late"
  for button in ["Start over", "Forget them", "Guide me through"] { press(tab, button) }
  expect findings(tab).is_empty()
  expect advice(tab) == "tight, Leave the plane, 3 min spare, 34 min late"
}

test "she can shut just these ways, and enter a wait at those that are queues" {
  tab = set_off()
  names = tab.texts(css(".findings > label option"))[1..]
  expect names == [
    "Arrivals passport control", "Bag drop", "Bag re-check", "Baggage reclaim", "Check-in kiosk",
    "Customs", "Exit passport control", "Lift to the Departures Hall", "Lift to the Passport Hall",
    "Lift to the exit corridor", "Lift to the shuttle platform", "Main security", "Shuttle",
    "Transfer passport control", "Transfer security", "West security",
  ]
  for name in names {
    tab.type(way_field, name)
    expect tab.is_visible(wait_field) == not (name.starts_with("Lift") or name == "Shuttle")
  }
}

test "a shut queue isn't offered, and has its wait again when it opens" {
  tab = set_off()
  report(tab, first_four)
  enter_wait(tab, "Bag re-check", "5")
  expect advice(tab) == "tight, Bag re-check, 0 min spare, 12 min late"
  tab.click("Bag re-check")
  mark_shut(tab, "Bag re-check")
  expect findings(tab) == ["Bag re-check: 5 min wait", "Bag re-check: shut"]
  expect tab.is_visible("Reporting: Bag drop") and tab.count(css(".queue-choice")) == 0
  expect tab.texts(css(".rerouted")) == ["New route: use Bag drop instead of Bag re-check."]
  expect advice(tab) == "unlikely, Bag drop, 1 min late, 1 min spare"
  enter_delay(tab, "1")
  expect advice(tab) == "tight, Bag drop, 0 min spare, 15 min late"
  press(tab, each("Open again: Bag re-check", "It's shut"))
  expect findings(tab) == ["Bag re-check: 5 min wait"] and not tab.is_checked("It's shut")
  expect advice(tab) == "tight, Bag re-check, 1 min spare, 11 min late"
}

test "a choice that's shut or cut off is cleared for good, and any other stays" {
  tab = set_off()
  report(tab, first_four)
  tab.click("Bag drop")
  enter_wait(tab, "Bag drop", "9")
  mark_shut(tab, "Lift to the Departures Hall")
  expect tab.is_visible("Reporting: Bag drop")
  tab.type(way_field, "Bag drop")
  (switch, advised) = each(("It's shut", "Bag re-check"), ("I can't use stairs", "Transfer desk 5"))
  press(tab, switch)
  expect tab.is_visible("Reporting: {advised}")
  press(tab, switch)
  expect tab.is_visible("Reporting: Bag re-check")
}

test "with no open way to her gate she's sent to a desk, and shown no figures for the flight" {
  tab = set_off()
  report(tab, first_four)
  press(tab, "I can't use stairs")
  mark_shut(tab, "Lift to the Departures Hall")
  for delay in ["180", "0"] {
    enter_delay(tab, delay)
    expect tab.texts(css(".outlook h2")) == ["There's no open way to your gate."]
    expect advice(tab) == "missed, Transfer desk 5"
    expect tab.count(css(".deadline, .fallback, .thresholds")) == 0
    expect tab.is_visible("See all the listed queue times")
  }

  tab.click("Bag re-check")
  expect tab.texts(css("#preview b")) == ["No open way to your gate from there."]
  expect tab.count(css(".hopeless")) == 1 and tab.count(css(".fallback, .thresholds")) == 0
  for control in ["Rebooking desk", "I'm at the desk"] { press(tab, control) }
  expect tab.has_text(css("blockquote"), "There's no open way to Gate B14.")

  for control in ["Undo last report", "I can't use stairs"] { press(tab, control) }
  expect advice(tab) == "tight, Bag re-check, 3 min spare, 9 min late"
  expect tab.count(css(".lit[data-link=hall_stairs]")) == 1
}

test "cut off from every desk, she's told to ask staff, and can still report the one queue left" {
  tab = set_off()
  report(tab, first_four)
  for control in ["I can't use stairs", "Bag drop"] { press(tab, control) }
  report(tab, ["14:35"])
  mark_shut(tab, "West security")
  enter_wait(tab, "Main security", "60")
  tab.click("Rebooking desk")
  mark_shut(tab, "Lift to the Departures Hall")
  expect advice(tab)
    == "missed, Stay where you are and ask staff for help., 49 min late, 45 min late"
  expect tab.texts(css(".queue-choice strong")) == ["Ask staff here", "Main security"]
  expect tab.is_checked("Ask staff here") and tab.count(css(".report")) == 0
  tab.click("Main security")
  report(tab, ["14:45"])
  expect advice(tab) == "comfortable, Gate B14, 3 min spare, 3 min spare"
}

test "a way round Transfer security isn't put down to bags that she needn't collect" {
  tab = set_off(answers: ["Valmont"])
  mark_shut(tab, "Transfer security")
  expect tab.texts(css(".reason"))[1] == "This route goes into the country, and out again."
}

test "the map crosses out what's shut, and nothing else" {
  tab = set_off()
  expect tab.count(css(".cross")) == 0
  for way in ["Shuttle", "Main security"] { mark_shut(tab, way) }
  expect tab.texts(css(".sign:has(.cross)")) == ["Shuttle", "Main security"]
  expect tab.texts(css(".legend li")).last() == "Shut"
}

test "on a small phone, waits, closures and places fit, suit a finger and work by keyboard" {
  set_time_limit(2m)
  tab = set_off()
  report(tab, first_four)
  tab.resize(340, 640)
  tab.type(way_field, "Arrivals passport control")
  tab.focus(way_field)
  for key in ["tab", "2", "5", "enter", "tab", "tab", "space"] { tab.press(key) }
  expect findings(tab)
    == ["Arrivals passport control: 25 min wait", "Arrivals passport control: shut"]
  tab.type("Where are you now?", "The Departures Hall (lift, Main security)")
  expect not tab.overflows_horizontally(css("html"))
  remove = "Remove the wait: Arrivals passport control"
  for control in [
    way_field,
    wait_field,
    "Set the wait",
    css(".findings .switch"),
    remove,
    "Where are you now?",
    "I'm here",
  ] {
    box = tab.bounding_box(control)
    expect box.width >= 44.0 and box.height >= 44.0
  }

  tab.press_in(remove, "enter")
  expect findings(tab).size == 1 and tab.is_focused(css(".findings"))
  tab.focus("Where are you now?")
  for key in ["tab", "tab", "enter", "enter"] { tab.press(key) }
  expect tab.texts(css(".passed .name"))[4..] == ["At the Departures Hall"]
  expect tab.is_focused(css("#instruction"))
}
