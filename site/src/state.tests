import test_tabs { BrowserTab, css, open_tab, wait }
import ./helpers { press_unheard }

with test_tabs

test "a reload keeps her answers, her reports and the delay" {
  tab = helpers.set_off(answers: ["Valmont"])
  helpers.report(tab, ["14:07"])
  tab.click("Add to the delay")
  tab.reload()
  expect tab.is_visible("Stop 2 of 3") and tab.is_visible("As of 14:07")
  expect tab.texts(css(".board dd")) == ["14:00", "15:15", "C15"]
}

test "two tabs follow one journey" {
  (first, second) = (open_tab("/"), open_tab("/"))
  first.type("Landed at", "0900")
  wait(1s)
  expect second.value("Landed at") == "09:00"
  helpers.press(first, "Guide me through")
  second.type(helpers.time_field, "09:03")
  helpers.report(first, ["09:06"])

  // The time that was half entered belonged to the stop before.
  expect second.is_visible("Stop 2 of 7") and second.value(helpers.time_field) == "09:20"
  helpers.report(second, ["09:18"])
  expect first.texts(css(".passed time")) == ["09:06", "09:18"]
}

test "a report is dropped if another tab has just changed the journey" {
  tab = helpers.set_off()
  helpers.report(tab, ["14:05"])
  change = each(
    "I'm through passport control",
    "Undo last report",
    "I can't use stairs",
    "Add to the delay",
  )
  changed = press_unheard(tab, change)
  expect tab.is_visible("Take the stairs down to the Passport Hall")
  helpers.report(tab, ["14:20"])
  expect tab.stored(:local, "journey") == changed
}

test "a tab that's behind doesn't put her back on the stairs" {
  tab = helpers.set_off()
  helpers.report(tab, ["14:05"])
  _ = press_unheard(tab, "I can't use stairs")
  tab.click("Slowly")
  expect tab.is_visible("Take the lift down to the Passport Hall")
}

// What the other tab saved is kept, and this one now shows just that.
fn expect_caught_up(tab: BrowserTab, changed: Str) {
  wait(1s)
  expect tab.stored(:local, "journey") == changed
  shown = tab.screen()
  tab.reload()
  expect shown == tab.screen()
}

test "no answer in a tab that's behind overwrites what another has saved" {
  set_time_limit(2m)
  tab = open_tab("/")
  tab.click("Valmont")
  changed = press_unheard(tab, each("I can't use stairs", "Only Halcyon", "Guide me through"))
  tab.click(each("Nordhavn", "Marakai", "No bags", "Not yet", "Slowly", "Guide me through"))
  expect_caught_up(tab, changed)
}

test "a landing time that was dropped doesn't stay in its field" {
  tab = open_tab("/")
  tab.click("Valmont")
  changed = press_unheard(tab, "Slowly")
  tab.type("Landed at", "9:00")
  expect tab.value("Landed at") == "14:00"
  expect_caught_up(tab, changed)
}

test "a delay that was dropped doesn't stay in its field" {
  tab = helpers.set_off()
  changed = press_unheard(tab, "Add to the delay")
  helpers.enter_delay(tab, "3")
  expect tab.value(helpers.delay_field) == "5"
  expect_caught_up(tab, changed)
}

test "no change on the way, in a tab that's behind, overwrites what another has saved" {
  set_time_limit(2m)
  tab = helpers.set_off()
  helpers.report(tab, ["14:05"])
  tab.click("Add to the delay")
  controls = [
    "I'm through passport control",
    "Undo last report",
    "Add to the delay",
    "Shorten the delay",
    "Slowly",
    "I can't use stairs",
  ]
  changed = press_unheard(tab, each(controls))
  tab.click(each(controls))
  expect_caught_up(tab, changed)
}

test "no wait, closure or place, in a tab that's behind, overwrites another tab's closure" {
  set_time_limit(2m)
  tab = helpers.set_off()
  tab.type(helpers.way_field, "Main security")
  changed = press_unheard(tab, "It's shut")
  tab.type(helpers.way_field, "Customs")
  tab.type(helpers.wait_field, "9")
  tab.type("Where are you now?", "The plane at E7 (Plane door)")
  helpers.press(tab, each("Set the wait", "It's shut", "I'm here"))
  expect tab.stored(:local, "journey") == changed
  expect helpers.findings(tab) == ["Main security: shut"] and not tab.is_checked("It's shut")
}

test "starting over in a tab that's behind doesn't forget a report that it never showed" {
  tab = helpers.set_off()
  changed = press_unheard(tab, "I'm off the plane")
  tab.click("Start over")
  expect_caught_up(tab, changed)
}

// This is how the first release saved two reports.
const first_release = `{"progress":{"answers":{"trip":{"inbound":"san_telmo",`
  + `"onward":"port_ellery","bags":"tagged_through","has_pass":true,`
  + `"walking":{"pace":"steady","avoids_stairs":false}},"lands_at":840,"layover":70},"delay":0,`
  + `"reports":[{"stage":{"approach":[],"queue":{"link":"leave_e7","is_backward":false}},`
  + `"at":5,"was_closed":false},{"stage":{"approach":[{"link":"pier_e","is_backward":false},`
  + `{"link":"gallery","is_backward":false},{"link":"gallery_stairs","is_backward":false}],`
  + `"queue":{"link":"arrivals_passport","is_backward":false}},"at":19,"was_closed":false}]},`
  + `"is_underway":true}`

test "a journey that the first release saved is still read" {
  tab = open_tab("/")
  tab.store(:local, "journey", first_release)
  tab.reload()
  expect tab.is_visible("Stop 3 of 7") and tab.is_visible("As of 14:19")
}

test "an old save's report of a desk still counts as a stop" {
  to_desk = `,{"stage":{"approach":[{"link":"east_belts","is_backward":false},`
    + `{"link":"baggage_aisle","is_backward":false}],"queue":null},"at":21,"was_closed":false}]},`
  tab = open_tab("/")
  tab.store(:local, "journey", first_release.replace(`]},`, to_desk))
  tab.reload()
  expect tab.is_visible("Stop 4 of 8") and helpers.findings(tab).is_empty()
  expect tab.texts(css(".passed .name")).last() == "Transfer desk 4"
}

test "a saved journey that has a gap isn't believed" {
  tab = open_tab("/")
  (link, elsewhere) = each(("arrivals_passport", "board_b14"), ("pier_e", "pier_a"))
  tab.store(:local, "journey", first_release.replace(link, elsewhere))
  tab.reload()
  expect tab.is_visible("Guide me through")
}

test "a saved journey that can't be read gives way to the questions" {
  tab = helpers.set_off()
  tab.store(:local, "journey", `{"progress":{"answers":{"layover":-5}},"is_underway":true}`)
  tab.reload()
  expect tab.is_visible("Guide me through")
}

test "random use never breaks the page" {
  set_time_limit(3m)
  tab = if each(false, true) { helpers.set_off() } else { open_tab("/") }
  tab.run_random_steps(60)
}
