import test_tabs { css, open_tab }
import ../helpers {
  advice, delay_field, enter_delay, enter_wait, findings, first_four, is_unset,
  kirkholm_before_security, press, report, set_off, wait_field, way_field,
}

with test_tabs

test "a delay that's typed over says that it isn't set, until it's typed back or set" {
  tab = set_off()
  report(tab, first_four)
  enter_delay(tab, "30")
  tab.type(delay_field, "0")
  tab.focus("Slowly")
  expect is_unset(tab, "Delay") and advice(tab).starts_with("comfortable")
  tab.type(delay_field, "30")
  expect not is_unset(tab, "Delay")
  enter_delay(tab, "0")
  expect not is_unset(tab, "Delay") and advice(tab).starts_with("tight")
}

test "a wait that's typed and left says that it isn't set, until it is" {
  tab = kirkholm_before_security("14:32")
  tab.type(way_field, "West security")
  tab.type(wait_field, "25")
  tab.focus("Slowly")
  expect is_unset(tab, "Posted wait") and advice(tab).starts_with("comfortable, West security")
  press(tab, "Set the wait")
  expect not is_unset(tab, "Posted wait")
  expect advice(tab).starts_with("tight, Main security, 5 min spare")
}

// Each is a text, and the minutes that it stands for. No entry can stand for -1.
const entries: List<(Str, Int?)> = [
  ("", none), ("  ", none), ("0", 0), ("7", 7), (" 07 ", 7), ("70", 70), ("999", -1), ("7x", -1),
]

test "whatever counts and whatever is typed, a field says that it isn't set just when they differ" {
  set_time_limit(2m)
  (form, field, button, if_empty) = each<(Str, Str, Str, Int?)>(
    ("Delay", delay_field, "Set the delay", some(0)),
    ("Posted wait", wait_field, "Set the wait", none),
  )
  tab = set_off()
  tab.type(way_field, "Customs")
  expect not is_unset(tab, form)
  for set in [none, some(0), some(7)] {
    if set is some(minutes) {
      tab.type(field, "{minutes}")
      press(tab, button)
      expect not is_unset(tab, form)
    }

    for (typed, minutes) in entries {
      tab.type(field, typed)
      tab.focus("Slowly")
      expect is_unset(tab, form) == ((minutes else if_empty) != (set else if_empty))
    }
  }

  // A refusal takes the notice's place.
  press(tab, button)
  expect tab.count(css(".controls [role=alert]")) == 1 and not is_unset(tab, form)

  // What counts may change under what she has typed.
  tab.type(field, "7")
  other = open_tab("/")
  other.type(way_field, "Customs")
  other.type(field, "8")
  press(other, button)
  expect tab.value(field) == "7" and is_unset(tab, form)
}

test "Set does nothing until she types, and then a wait of 0 shows, though a delay of 0 doesn't" {
  tab = set_off()
  tab.type(way_field, "Customs")
  before = (tab.stored(:local, "journey"), tab.screen())
  for button in ["Set the wait", "Set the delay"] { press(tab, button) }
  expect tab.count(css(".controls [role=alert]")) == 0
  expect (tab.stored(:local, "journey"), tab.screen()) == before

  enter_wait(tab, "Customs", "0")
  enter_delay(tab, "0")
  expect tab.value(wait_field) == "0" and findings(tab) == ["Customs: 0 min wait"]
  expect tab.value(delay_field) == ""
  expect not is_unset(tab, "Posted wait") and not is_unset(tab, "Delay")
  expect advice(tab) == "tight, Leave the plane, 4 min spare, 34 min late"
}

test "what she has typed outlasts a report, and +5 replaces only what's typed for the delay" {
  tab = set_off()
  tab.type(way_field, "Customs")
  tab.type(wait_field, "9")
  tab.type(delay_field, "10")
  report(tab, ["14:05"])
  expect tab.value(wait_field) == "9" and is_unset(tab, "Posted wait")
  expect tab.value(delay_field) == "10" and is_unset(tab, "Delay")
  expect advice(tab) == "tight, Arrivals passport control, 3 min spare, 30 min late"

  press(tab, "Add to the delay")
  expect tab.value(wait_field) == "9" and is_unset(tab, "Posted wait")
  expect tab.value(delay_field) == "5" and not is_unset(tab, "Delay")
  expect advice(tab) == "tight, Arrivals passport control, 8 min spare, 25 min late"
}
