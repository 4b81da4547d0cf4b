import test_tabs { css, open_tab }
import ../helpers { advice, enter_delay, first_four, report, report_place, set_off }

with test_tabs

test "the stops are listed with their times, their queues and their reasons" {
  tab = open_tab("/")
  expect tab.texts(css(".itinerary .name")) == [
    "Leave the plane",
    "Arrivals passport control",
    "Baggage reclaim",
    "Customs",
    "Bag re-check",
    "Main security",
    "Gate B14",
  ]
  expect tab.texts(css(".itinerary time"))
    == ["14:05", "14:19", "14:26", "14:29", "14:32", "14:41", "14:48"]
  expect tab.texts(css(".when small"))
    == ["2–9 min", "3–18 min", "2–14 min", "1–5 min", "1–5 min", "3–20 min"]
  expect tab.is_visible("Bags entering the country clear customs here, even if tagged all the way.")
  expect tab.count(css(".skipped")) == 0
}

test "someone who stays airside is told what she skips" {
  tab = open_tab("/")
  tab.click("Valmont")
  expect tab.texts(css(".itinerary .name")) == ["Leave the plane", "Transfer security", "Gate C15"]
  expect tab.is_visible("Screening at San Telmo doesn't count here.")
  expect tab.texts(css(".skipped")) == ["You skip passport control and baggage reclaim."]
}

test "a bag that's tagged to Halcyon takes her into the country and out again" {
  tab = open_tab("/")
  for answer in ["Valmont", "Only Halcyon", "Not yet"] { tab.click(answer) }
  expect tab.texts(css(".itinerary .reason")) == [
    "You've landed from San Telmo.",
    "The baggage belts are inside the border.",
    "Your bags are tagged only as far as Halcyon.",
    "It's the only way out of the Baggage Hall.",
    "You need a boarding pass for Valmont.",
    "Your bags need a tag for Valmont.",
    "This route leaves the secure area, so you're screened again.",
    "Valmont is abroad.",
    "Your flight to Valmont boards here.",
  ]
}

test "a hopeless connection lists the way to the desk" {
  tab = open_tab("/")
  tab.type("Minutes between flights", "30")
  expect tab.texts(css(".itinerary .name")) == ["Leave the plane", "Transfer desk 1"]
  expect tab.count(css(".skipped")) == 0
}

test "stops keep their numbers, and one that's behind her isn't called skipped" {
  tab = set_off(answers: ["Valmont"])
  report(tab, ["14:05", "14:20"])
  expect tab.texts(css(".itinerary li:not(.passed) .marker")) == ["3"]
  expect tab.texts(css(".skipped")) == ["You skip passport control and baggage reclaim."]
}

test "a stop that had closed, a place and the rebooking desk are each listed and counted as such" {
  tab = set_off()
  report(tab, first_four + ["14:36"])
  report_place(tab, "The Meeting Point (lift)", "14:37")
  report(tab, ["14:40"])
  tab.reload()
  expect tab.texts(css(".itinerary .name"))[4..]
    == ["Bag re-check", "At the Meeting Point", "Transfer desk 5"]
  expect tab.texts(css(".passed small"))[4..] == ["It had already closed.", "Done"]

  enter_delay(tab, "30")
  expect tab.is_visible("Stop 7 of 9")
  expect advice(tab) == "comfortable, Bag re-check, 21 min spare, 9 min spare"
}
