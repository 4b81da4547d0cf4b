import test_tabs { BrowserTab, css, open_tab }
import ../helpers {
  advice, delay_field, enter_delay, first_four, kirkholm_before_security, mark_shut, press,
  press_unheard, report, report_place, set_off, time_field,
}

with test_tabs

fn offered(tab: BrowserTab) -> List<Text> { tab.texts(css(".queue-choice strong")) }

fn expect_form_for(tab: BrowserTab, queue: Str) {
  expect tab.is_checked(queue) and tab.texts(css(".report h2")) == ["Reporting: {queue}"]
}

test "choosing changes the whole form, and no route or verdict until she reports" {
  tab = kirkholm_before_security("14:34")
  enter_delay(tab, "5")
  expect offered(tab) == ["West security", "Main security"]
  expect_form_for(tab, "West security")
  expect tab.value(time_field) == "14:49"

  plan = css(".next-stop, .outlook, .itinerary, .deadlines")
  before = (tab.texts(plan), tab.attribute(css(".ahead"), "points"))
  tab.click("Main security")
  expect (tab.texts(plan), tab.attribute(css(".ahead"), "points")) == before
  expect_form_for(tab, "Main security")
  expect (tab.value(time_field), tab.value("Slide to the time")) == ("14:43", "43")
  expect tab.texts(css("#preview")) == ["That's the usual time. Comfortable."]
  expect tab.texts(css(".thresholds li")) == ["Comfortable if done by 14:51"]
  expect tab.texts(css(".fallback h2"))
    == ["Main security: not done by 14:51 at your pace? Rebook at Transfer desk 5."]

  report(tab, ["14:51"])
  expect tab.is_visible("Yes, it's comfortable.")
  expect tab.texts(css(".outlook dd")) == ["0 min spare", "0 min spare"]
  expect tab.texts(css(".lit[data-link$=security] text")) == ["Main security"]
  expect tab.texts(css(".next-stop .direction"))[0] == "Walk 570 m to Gate A6"
  expect tab.count(css(".rerouted")) == 0
}

test "once she has chosen, a delay or a change of walking leaves her choice" {
  tab = kirkholm_before_security("14:34")
  for queue in ["West security", "Main security"] { tab.click(queue) }
  enter_delay(tab, "1")
  expect tab.is_visible("Probably, but it's tight.")
  expect tab.texts(css(".next-stop h2")) == ["Main security"]
  enter_delay(tab, "2")
  expect tab.is_visible("Yes, it's comfortable.")
  expect tab.texts(css(".next-stop h2")) == ["West security"]
  expect tab.texts(css(".outlook dd")) == ["3 min spare", "0 min spare"]
  expect_form_for(tab, "Main security")

  // Her way there is now 2 minutes of walking and 3 in the lift.
  for change in ["Slowly", "I can't use stairs"] { press(tab, change) }
  expect_form_for(tab, "Main security")
  expect tab.value(time_field) == "14:46"
  press(tab, "I'm through security")
  expect tab.count(css(".lit[data-link=hall_lift]")) == 1
  expect tab.count(css(".lit[data-link=hall_stairs]")) == 0
}

test "pressing the advised queue makes it her own choice" {
  tab = kirkholm_before_security("14:34")
  if each(false, true) {
    tab.click("Main security")
  } else {
    tab.press_in("Main security", "space")
  }

  enter_delay(tab, "5")
  expect_form_for(tab, "Main security")
}

test "a time that she has typed stays when she chooses another queue" {
  tab = kirkholm_before_security("14:34")
  tab.type(time_field, "14:48")
  expect tab.texts(css("#preview")) == ["That's 5 min slower than usual. Missed."]
  tab.click("West security")
  expect tab.texts(css("#preview")) == ["That's 1 min quicker than usual. Comfortable."]
}

test "a report or starting over clears her choice, and an undo replaces it" {
  set_time_limit(2m)
  tab = kirkholm_before_security("14:34")
  tab.click("West security")
  report(tab, ["14:45"])
  expect_form_for(tab, "Gate A6")
  press(tab, "Undo last report")
  expect_form_for(tab, "West security")

  press(tab, "Undo last report")
  expect_form_for(tab, "Bag re-check")

  tab.click("Bag drop")
  for button in ["Start over", "Forget them", "Guide me through"] { press(tab, button) }
  report(tab, first_four)
  expect_form_for(tab, "Bag re-check")
}

// It's 14:32, so it's comfortable by West security, and she takes Main security instead.
fn through_main_security() -> BrowserTab {
  tab = kirkholm_before_security("14:32")
  tab.click("Main security")
  report(tab, ["14:45"])
  tab
}

test "undoing a queue's report to correct its time leaves that queue chosen" {
  tab = through_main_security()
  press(tab, "Undo last report")
  expect_form_for(tab, "Main security")
  expect tab.attribute("West security", "aria-description") == "Advised"
  report(tab, ["14:48"])
  expect advice(tab) == "missed, Transfer desk 3, 2 min late, 2 min late"
}

test "an undo leaves the queue chosen only in the tab where she pressed it" {
  (first, second) = (through_main_security(), open_tab("/"))
  press(first, "Undo last report")
  expect_form_for(first, "Main security")
  expect_form_for(second, "West security")
}

test "an undo that another tab has just made too leaves the queue chosen, and removes no more" {
  tab = through_main_security()
  undone = press_unheard(tab, "Undo last report")
  press(tab, "Undo last report")
  expect tab.stored(:local, "journey") == undone
  expect_form_for(tab, "Main security")
}

test "the queue that an undo leaves chosen outlasts a change of advice, but not a reload" {
  tab = kirkholm_before_security("14:34")
  report(tab, ["14:43"])
  press(tab, "Undo last report")
  enter_delay(tab, "5")
  expect offered(tab) == ["West security", "Main security"]
  expect_form_for(tab, "Main security")
  tab.reload()
  expect_form_for(tab, "West security")
}

test "the form follows the advice if the undone queue is shut, even once it has opened again" {
  tab = through_main_security()
  mark_shut(tab, "Main security")
  press(tab, "Undo last report")
  expect tab.is_visible("Reporting: West security")
  press(tab, "It's shut")
  expect_form_for(tab, "West security")
}

test "the form follows the advice after undoing a place or the rebooking desk" {
  tab = two_minutes_late()
  if each(false, true) {
    tab.click("Rebooking desk")
    report(tab, ["14:52"])
  } else {
    tab.click("Customs")
    report_place(tab, "Gate B3", "14:52")
  }

  press(tab, "Undo last report")
  enter_delay(tab, "10")
  expect_form_for(tab, "Gate B14")
}

test "an undo that's dropped, since another tab has moved on, leaves her choice as it was" {
  tab = set_off(answers: ["Not yet"])
  report(tab, ["14:05"])
  delayed = press_unheard(tab, "Add to the delay")
  tab.click("Transfer desk 1")
  press(tab, "Undo last report")
  expect tab.stored(:local, "journey") == delayed
  expect_form_for(tab, "Transfer desk 1")
}

test "her choice is cleared if another tab has swapped her last report for another" {
  tab = kirkholm_before_security("14:34")
  report(tab, ["14:43"])
  by_main = tab.stored(:local, "journey")
  for control in ["Undo last report", "West security", "I'm through security", "Customs"] {
    press(tab, control)
  }

  tab.store(:local, "journey", by_main)
  expect_form_for(tab, "Gate A6")
}

test "a wrong turn through Transfer security is put right from beyond it" {
  tab = open_tab("/")
  tab.type("Minutes between flights", "120")
  press(tab, "Guide me through")
  expect tab.count(css(".queue-choice")) == 0
  report(tab, ["14:05"])
  expect offered(tab) == ["Arrivals passport control", "Transfer security"]
  tab.click("Transfer security")
  expect tab.texts(css(".report .go")) == ["I'm through security"]
  report(tab, ["14:20"])
  expect tab.is_visible("Yes, it's comfortable.")
  expect tab.texts(css(".outlook dd"))[1] == "7 min spare"
  expect tab.texts(css(".next-stop h2")) == ["Transfer passport control"]
  expect tab.count(css(".queue-choice")) == 0
  expect tab.texts(css(".itinerary li:not(.passed) .name")).has("Baggage reclaim")
  expect tab.texts(css(".rerouted"))
    == ["New route: use Transfer passport control instead of Arrivals passport control."]
}

test "a stop that she makes early isn't named as one that was swapped" {
  tab = set_off(answers: ["Not yet"])
  report(tab, first_four)
  expect offered(tab) == ["Bag re-check", "Check-in kiosk", "Transfer desk 5"]
  expect tab.texts(css(".queue-choice label > span")) == ["Advised", "For a boarding pass"]
  tab.click("Check-in kiosk")
  report(tab, ["14:32"])
  expect tab.texts(css(".rerouted")) == ["New route: use Bag drop instead of Bag re-check."]
  expect tab.texts(css(".reason"))[0] == "Your bags are tagged already, so just hand them back."
}

test "with her suitcase she can choose Bag drop, by the lift, until its closing minute" {
  set_time_limit(2m)
  tab = set_off()
  report(tab, first_four)
  press(tab, "I can't use stairs")
  expect offered(tab) == ["Bag re-check", "Bag drop"]
  tab.click("Bag drop")
  report(tab, ["14:35"])
  expect tab.is_visible("Probably, but it's tight.")
  expect tab.count(css(".lit[data-link=hall_lift]")) == 1
  expect tab.count(css(".lit[data-link=hall_stairs]")) == 0

  for control in ["Undo last report", "Bag drop"] { press(tab, control) }
  report(tab, ["14:36"])
  expect tab.is_visible("No. You'll need to rebook.")
  expect tab.texts(css(".passed.missed .name")) == ["Bag drop"]
  press(tab, "I'm at the desk")
  expect tab.has_text(css("blockquote"), "I have my bags with me.")

  for _ in 0..2 { press(tab, "Undo last report") }
  enter_delay(tab, "2")
  tab.click("Bag drop")
  report(tab, ["14:37"])
  expect tab.texts(css(".passed.comfortable .name")).last() == "Bag drop"
}

fn two_minutes_late() -> BrowserTab {
  tab = set_off()
  report(tab, first_four + ["14:32", "14:50"])
  expect tab.is_visible("No. You'll need to rebook.")
  expect tab.texts(css(".outlook dd")) == ["2 min late", "2 min late"]
  tab
}

test "after it's called missed, she can still run for her own gate, even from the desk" {
  tab = two_minutes_late()
  if each(false, true) {
    report(tab, ["14:51"])
    expect tab.is_visible("Rebook here, at Transfer desk 3.") and tab.count(css(".report")) == 0
  }

  expect offered(tab) == ["Rebooking desk", "Gate B14", "Exit passport control", "Customs"]
  expect tab.is_checked("Rebooking desk")
  tab.click("Gate B14")
  report(tab, ["14:55"])
  expect tab.is_visible("You made it.") and tab.count(css(".queue-choice")) == 0

  for control in ["Undo last report", "Gate B14"] { press(tab, control) }
  report(tab, ["14:56"])
  expect tab.texts(css(".passed.missed .name")) == ["Gate B14"]
  expect tab.texts(css(".next-stop h2")) == ["Transfer desk 3"]
}

test "if she has chosen the desk, a delay that rescues her doesn't turn that into the gate" {
  tab = two_minutes_late()
  for target in ["Gate B14", "Rebooking desk"] { tab.click(target) }
  enter_delay(tab, "10")
  expect offered(tab) == ["Gate B14", "Exit passport control", "Customs", "Rebooking desk"]
  expect tab.is_checked("Rebooking desk") and tab.is_visible("Reporting: Transfer desk 3")

  // She's there at 14:52, which is 9 minutes from a gate that closes at 15:05.
  press(tab, "I'm at the desk")
  expect tab.texts(css(".outlook dd")) == ["4 min spare", "4 min spare"]
  expect offered(tab) == ["Gate B14", "Exit passport control", "Customs"]
}

test "when it's missed, a queue still has its forecast, or says that no time there could help" {
  tab = two_minutes_late()
  expect tab.count(css(".fallback, .hopeless, .report .slider, #preview b")) == 0

  tab.click("Gate B14")
  expect tab.texts(css(".fallback h2"))
    == ["Gate B14: not done by 14:55 at your pace? Rebook at Transfer desk 3."]
  expect tab.value(time_field) == "14:57" and tab.texts(css("#preview b")) == ["Missed."]
  tab.type("Slide to the time", "55")
  expect tab.texts(css("#preview")) == ["That's 2 min quicker than usual. In time."]
  expect tab.count(css(".hopeless")) == 0

  tab.click("Customs")
  expect tab.texts(css(".hopeless")) == ["No time at this stop could save your flight."]
  expect tab.count(css(".fallback, .thresholds li")) == 0
  press(tab, "I'm through customs")
  expect tab.texts(css(".next-stop h2")) == ["Transfer desk 5"]
}

// Beyond Exit passport control she needs at least 2 minutes to come back in, and 10 to walk to B14.
test "a detour is hopeless from just the minute after its last chance, and isn't a cause to rebook" {
  tab = set_off()
  report(tab, first_four + ["14:32", "14:43"])
  tab.click("Exit passport control")
  expect tab.count(css(".hopeless")) == 0
  expect tab.texts(css(".fallback h2"))
    == ["Exit passport control: not done by 14:43 at your pace? Try Gate B14 instead."]
  tab.click("The way there from this stop")
  expect tab.texts(css(".fallback .direction"))[0] == "Walk 630 m to Gate B14"

  press(tab, "Undo last report")
  report(tab, ["14:44"])
  tab.click("Exit passport control")
  expect (tab.count(css(".hopeless")), tab.count(css(".fallback"))) == (1, 0)
  expect tab.is_visible("Yes, it's comfortable.")
}

// Between them, these reach every zone, with and without her pass and her bag.
const places_to_choose_from: List<(List<Str>, List<Str>)> = [
  ([], ["14:05"]),
  (["Not yet"], ["14:05"]),
  (["Not yet"], ["14:05", "14:19"]),
  (["Not yet"], first_four),
  (["I can't use stairs"], first_four),
  (["Nordhavn", "Marakai"], ["14:05"]),
  (["Inverlay", "Valmont"], ["14:05"]),
]

test "each queue on offer is taken on both sides of each threshold, and brings what was forecast" {
  set_time_limit(3m)
  (answers, reported) = each(places_to_choose_from)
  tab = set_off(answers: answers)
  report(tab, reported)
  expect offered(tab).size > 1
  for queue in offered(tab) {
    tab.click(queue)
    limits = tab.texts(css(".thresholds li")).map(limit => "{limit[limit.size - 5..]}")
    for (time, is_later) in limits.flat_map(it => [(it, false), (it, true)]) + [("01:59", false)] {
      tab.click(queue)
      tab.type(time_field, time)
      if is_later { tab.click("A minute later") }
      forecast = tab.attribute(css("#preview b"), "class") else panic("nothing was forecast")
      press(tab, css(".report .go"))
      expect tab.texts(css(".passed .name"))[reported.size..] == [queue]
      expect tab.count(css(":is(.outlook, .ending.comfortable).{forecast}")) == 1
      press(tab, "Undo last report")
    }
  }
}

fn journey(tab: BrowserTab) -> Text {
  saved = tab.stored(:local, "journey") else panic("nothing was saved")
  saved.cut_text(`"is_underway"`).0
}

test "whichever queue she reports, undoing it and entering the same time gives the same journey" {
  set_time_limit(3m)
  (answers, reported) = each(places_to_choose_from)
  tab = set_off(answers: answers)
  report(tab, reported)
  for queue in offered(tab) {
    // By the second of these, bag drop and the gate have closed.
    for time in ["14:33", "14:56"] {
      tab.click(queue)
      report(tab, [time])
      first = journey(tab)
      press(tab, "Undo last report")
      report(tab, [time])
      expect journey(tab) == first
      press(tab, "Undo last report")
    }
  }
}

test "on a small phone the choice of queue and the delay fit, suit a finger and work by keyboard" {
  set_time_limit(2m)
  tab = kirkholm_before_security("14:34")
  tab.resize(340, 640)
  expect not tab.overflows_horizontally(css("html")) and not tab.overflows_horizontally(time_field)
  tile = css(".queue-choice label:last-child")
  for control in [tile, delay_field, "Set the delay", "Add to the delay"] {
    box = tab.bounding_box(control)
    expect box.width >= 44.0 and box.height >= 44.0
  }

  tab.press("tab")
  expect tab.is_focused("Main security")
  if each(false, true) { tab.press("space") } else { tab.click(css("label:has(:focus)")) }
  tab.type(delay_field, "2")
  tab.press("enter")
  expect offered(tab) == ["West security", "Main security"]
  expect_form_for(tab, "Main security")

  tab.press_in("Main security", "left")
  expect tab.is_focused("West security")
  expect_form_for(tab, "West security")
}
