import test_tabs { BrowserTab, css, open_tab }
import ../helpers {
  advice, at_the_satellite, enter_delay, first_four, kirkholm_before_security, look_back, mark_shut,
  pick_field, place_field, press, report, report_place, set_off,
}

with test_tabs

const upstairs = "The Departures Hall (lift, Main security)"

fn way_back(tab: BrowserTab) -> List<Text> { tab.texts(css(".lost .direction")) }

// The minutes, the time there and the verdict, as in "5 min, 14:15, Unlikely".
fn cost(tab: BrowserTab) -> Text { tab.texts(css(".lost dd")).join(", ") }

fn remarks(tab: BrowserTab) -> List<Text> { tab.texts(css(".lost p:not(.staff)")) }

fn expect_folded(tab: BrowserTab) {
  expect tab.is_visible("Lost something?") and not tab.is_visible(pick_field)
  tab.click("Lost something?")
  expect tab.value(pick_field) == "" and tab.count(css(".look *")) == 0
}

fn in_the_west_hall() -> BrowserTab {
  tab = kirkholm_before_security("14:32")
  report_place(tab, "The West Hall (West security)", "14:38")
  tab
}

test "it's offered from her first report, and she's still there until she says otherwise" {
  tab = set_off()
  expect not tab.is_visible("Lost something?")
  report(tab, ["14:05"])
  look_back(tab, "Leave the plane, 14:05")
  expect remarks(tab) == ["By your last report, you're still there, at Gate E7."]
  expect way_back(tab).is_empty() and cost(tab) == ""
  tab.click("Moved on? Say where you are")
  expect tab.is_focused(place_field)

  report_place(tab, "The Arrivals Gallery (lift, Transfer security)", "14:10")
  expect_folded(tab)
  look_back(tab, "Leave the plane, 14:05")
  expect way_back(tab) == ["Walk 290 m to Gate E7"] and cost(tab) == "5 min, 14:15, Unlikely"
  expect advice(tab).starts_with("tight") and remarks(tab).is_empty()
  enter_delay(tab, "6")
  expect cost(tab) == "5 min, 14:15, Unlikely"
  enter_delay(tab, "7")
  expect cost(tab) == "5 min, 14:15, Tight"
}

test "her reports are listed newest first, and looking changes nothing else" {
  tab = in_the_west_hall()
  tab.click("Main security")
  rest = css(".results, #instruction, .queue-choice, .fallback, .report, .rerouted")
  before = (tab.stored(:local, "journey"), tab.texts(rest))
  look_back(tab, "Bag re-check, 14:32")
  expect tab.texts(css(".lost option"))[1..] == [
    "At the West Hall, 14:38", "Bag re-check, 14:32", "Customs, 14:29", "Baggage reclaim, 14:26",
    "Arrivals passport control, 14:19", "Leave the plane, 14:05",
  ]
  expect way_back(tab) == [
    "Walk 180 m to the Departures Hall",
    "Take the stairs down to the Meeting Point",
    "Walk 50 m to the re-check belt",
  ]
  expect cost(tab) == "6 min, 14:44, Missed" and tab.count(css(".lost .missed")) == 1
  expect tab.texts(css(".lost .muted")) == [
    "That's from the West Hall at 14:38, with the usual times and none for searching. "
      + "If you go, report the re-check belt once you're there.",
  ]
  expect advice(tab) == "comfortable, West security, 3 min spare, 0 min spare"
  expect tab.is_visible("Reporting: Main security")
  expect (tab.stored(:local, "journey"), tab.texts(rest)) == before
}

test "looking raises no notice of a new route, and leaves one that a report raised" {
  tab = in_the_west_hall()
  from_recheck: List<Text> = ["New route: use West security instead of Main security."]
  expect tab.texts(css(".rerouted")) == from_recheck
  look_back(tab, "Bag re-check, 14:32")
  expect tab.texts(css(".rerouted")) == from_recheck

  // Going back would swap her gate for a desk.
  report(tab, ["14:47"])
  report_place(tab, "Gate A6", "14:52")
  look_back(tab, "West security, 14:47")
  expect cost(tab) == "5 min, 14:57, Missed" and tab.count(css(".rerouted")) == 0
}

test "she walks past a counter, and is told where to turn round" {
  tab = in_the_west_hall()
  look_back(tab, "Customs, 14:29")
  expect way_back(tab) == [
    "Walk 180 m to the Departures Hall",
    "Take the stairs down to the Meeting Point",
    "Walk 50 m to the re-check belt",
    "Turn round at the re-check belt, and walk 50 m to the Meeting Point",
  ]
  expect cost(tab) == "7 min, 14:45, Missed"
  enter_delay(tab, "10")
  expect cost(tab) == "7 min, 14:45, Tight"
  mark_shut(tab, "Bag re-check")
  expect cost(tab) == "7 min, 14:45, Tight"
  tab.reload()
  expect_folded(tab)
}

test "the way back follows her pace and the delay" {
  tab = set_off()
  report(tab, first_four + ["14:32", "14:41"])
  report_place(tab, "Gate B3", "14:44")
  look_back(tab, "Main security, 14:41")
  expect way_back(tab) == ["Walk 150 m to Market Square"]
  expect cost(tab) == "3 min, 14:47, Comfortable"
  press(tab, "Slowly")
  expect cost(tab) == "4 min, 14:48, Missed"
  enter_delay(tab, "3")
  expect cost(tab) == "4 min, 14:48, Missed"
  enter_delay(tab, "4")
  expect cost(tab) == "4 min, 14:48, Comfortable"
}

test "the shuttle counts at its usual time, and there's no looking once she has boarded" {
  tab = at_the_satellite()
  look_back(tab, "Leave the plane, 14:05")
  expect way_back(tab) == [
    "Ride the shuttle to the shuttle platform",
    "Take the stairs up to Skylight Hall",
    "Walk 360 m to Gate C3",
  ]
  expect cost(tab) == "11 min, 14:27, Comfortable"
  report(tab, ["14:20"])
  expect tab.is_visible("You made it.") and not tab.is_visible("Lost something?")
}

const slow_shuttle = "It's tight because the shuttle may be slow on the way back."

// The shuttle takes 4 minutes or 6. From C3 she needs 16 at the longest, and the gate closes at
// 14:55.
test "a way back that's comfortable only if the shuttle takes its usual time is tight, and says why" {
  tab = at_the_satellite(time: "14:28")
  look_back(tab, "Leave the plane, 14:05")
  for delay in ["0", "1"] {
    enter_delay(tab, delay)
    expect cost(tab) == "11 min, 14:39, Tight" and remarks(tab) == [slow_shuttle]
  }

  enter_delay(tab, "2")
  expect cost(tab) == "11 min, 14:39, Comfortable" and remarks(tab).is_empty()
}

// With the lift it's 13 minutes back, or 17, and then she needs 20. The tunnel takes 10.
test "the reason names the lift too, and reporting the place on time is comfortable" {
  tab = at_the_satellite(time: "14:19")
  press(tab, "I can't use stairs")
  look_back(tab, "Leave the plane, 14:05")
  expect cost(tab) == "13 min, 14:32, Tight"
  expect remarks(tab)[0]
    == "It's tight because the lift or the shuttle may be slow on the way back."

  mark_shut(tab, "Shuttle")
  enter_delay(tab, "7")
  expect cost(tab) == "19 min, 14:38, Tight"
  expect remarks(tab)[0] == "It's tight because the lift may be slow on the way back."
  report_place(tab, "Gate C3", "14:38")
  expect advice(tab) == "comfortable, Gate D4, 2 min spare, 0 min spare"
}

test "a slow shuttle changes no other verdict on a way back" {
  (time, expected) = each(
    ("14:26", "11 min, 14:37, Comfortable"),
    ("14:30", "11 min, 14:41, Tight"),
    ("14:31", "11 min, 14:42, Unlikely"),
  )
  tab = at_the_satellite(time: time)
  look_back(tab, "Leave the plane, 14:05")
  expect cost(tab) == expected and remarks(tab).is_empty()
}

test "if she came by the lift she goes back by it, though the stairs are quicker" {
  tab = set_off()
  report(tab, first_four + ["14:32"])
  press(tab, "I can't use stairs")
  report_place(tab, upstairs, "14:36")
  press(tab, "I can't use stairs")
  look_back(tab, "Bag re-check, 14:32")
  expect way_back(tab)
    == ["Take the lift down to the Meeting Point", "Walk 50 m to the re-check belt"]
  expect cost(tab) == "4 min, 14:40, Unlikely" and remarks(tab).is_empty()

  mark_shut(tab, "Lift to the Departures Hall")
  expect way_back(tab)[0] == "Take the stairs down to the Meeting Point"
  expect cost(tab) == "2 min, 14:38, Tight"
  expect remarks(tab) == ["You came by a lift that's now shut, so this takes the stairs instead."]
}

test "with her bags in hand, the verdict is the one that reporting the place then brings" {
  (left_belt, back_at, verdict, advised) = each(
    ("14:30", "14:31", "Tight", "tight, Bag re-check, 1 min spare"),
    ("14:32", "14:33", "Unlikely", "unlikely"),
    ("14:33", "14:34", "Missed", "missed"),
  )
  tab = set_off()
  report(tab, first_four)
  report_place(tab, "The re-check belt (Bag re-check)", left_belt)
  look_back(tab, "Customs, 14:29")
  expect way_back(tab) == ["Walk 50 m to the Meeting Point"]
  expect cost(tab) == "1 min, {back_at}, {verdict}"
  report_place(tab, "The Meeting Point (lift)", back_at)
  expect advice(tab).starts_with(advised)
}

fn expect_barred(tab: BrowserTab, place: Str, reason: Str) {
  expect remarks(tab) == ["You can't retrace your steps to {place}. {reason}"]
  expect way_back(tab).is_empty() and cost(tab) == ""
}

test "she isn't sent back through a checkpoint, and the first that she'd meet is named" {
  tab = set_off()
  report_place(tab, "The plane at E7 (Plane door)", "14:02")
  report(tab, ["14:05"])
  look_back(tab, "At the plane at E7, 14:02")
  expect_barred(tab, "the plane at E7", "You can't get back on the plane.")
  report(tab, first_four[1..])
  look_back(tab, "Leave the plane, 14:05")
  expect_barred(tab, "Gate E7", "Customs is one-way.")
}

test "nor is she sent back through the one-way doors" {
  tab = set_off(answers: ["Inverlay", "Only Halcyon"])
  report(tab, ["14:05", "14:20"])
  look_back(tab, "Leave the plane, 14:05")
  expect_barred(tab, "Gate B3", "The doors into the Baggage Hall are one-way.")
}

test "the passport control that runs the other way is no way back" {
  tab = set_off(answers: ["Nordhavn", "No bags"])
  report(tab, ["14:05", "14:14"])
  look_back(tab, "Leave the plane, 14:05")
  expect_barred(tab, "Gate C3", "Transfer passport control is one-way.")
}

test "a shut shuttle gives way to the tunnel, and stairs to the lift unless that's shut too" {
  tab = at_the_satellite()
  look_back(tab, "Leave the plane, 14:05")
  mark_shut(tab, "Shuttle")
  press(tab, "I can't use stairs")
  expect way_back(tab) == [
    "Walk 680 m through the tunnel to the shuttle platform",
    "Take the lift up to Skylight Hall",
    "Walk 360 m to Gate C3",
  ]

  // From C3 it's 6 minutes' walk, 2 or 3 for the lift and 13 more, and the gate closes at 14:55.
  expect cost(tab) == "19 min, 14:35, Missed"
  enter_delay(tab, "1")
  expect cost(tab) == "19 min, 14:35, Unlikely"
  expect remarks(tab) == [
    "You came by the shuttle, which is now shut, so this takes the tunnel instead.",
    "You came by stairs, which you can't use now, so this takes the lift instead.",
  ]

  mark_shut(tab, "Lift to the shuttle platform")
  expect_barred(
    tab,
    "Gate C3",
    "You can't use stairs, and the lift to the shuttle platform is shut.",
  )
}

test "she's told if there'd be no open way to her gate" {
  tab = in_the_west_hall()
  look_back(tab, "Bag re-check, 14:32")
  for queue in ["Main security", "West security"] { mark_shut(tab, queue) }
  enter_delay(tab, "180")
  expect cost(tab) == "6 min, 14:44, Missed"
  expect remarks(tab) == ["There's no open way to your gate from there."]
}

test "a gate that had closed left her outside it, and going back may outlast the twelve hours" {
  tab = set_off(answers: ["Inverlay"])
  report(tab, ["14:05", "14:56"])
  report_place(tab, "Gate B3", "01:58")
  look_back(tab, "Gate B14, 14:56")
  expect way_back(tab) == ["Walk 280 m to Gate B14"] and cost(tab) == "4 min, 02:02, Missed"
}

test "an undo, starting over or another tab's report clears her pick" {
  set_time_limit(2m)
  tab = in_the_west_hall()
  look_back(tab, each("At the West Hall, 14:38", "Customs, 14:29"))
  match each(0..3) {
    0 => press(tab, "Undo last report")
    1 => report(open_tab("/"), ["14:47"])
    else => {
      for button in ["Start over", "Forget them", "Guide me through"] { press(tab, button) }
      expect not tab.is_visible("Lost something?")
      report(tab, ["14:05"])
    }
  }

  expect_folded(tab)
}

test "on a phone it's one line until it's opened, and then works by keyboard and fits" {
  set_time_limit(2m)
  tab = set_off(answers: ["Inverlay"])
  report(tab, ["14:05"])
  report_place(tab, "Market Square", "14:08")
  tab.resize(320, 640)
  expect 44.0 <= tab.bounding_box(css(".lost")).height < 50.0
  tab.focus("Start over")
  for key in ["tab", "enter", "tab", "down", "down"] { tab.press(key) }
  expect tab.is_focused(pick_field) and cost(tab) == "3 min, 14:11, Comfortable"
  expect not tab.overflows_horizontally(css("html"))
    and not tab.overflows_horizontally(css(".look"))
}
