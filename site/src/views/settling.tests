import test_tabs { BrowserTab, css, open_tab, wait }
import ../helpers {
  at_the_satellite, delay_field, findings, first_four, look_back, mark_shut, press_twice,
  press_unheard, report, set_off, time_field, way_field,
}

with test_tabs

test "a double click on a report doesn't change how she walks" {
  set_time_limit(2m)
  tab = set_off(answers: ["Slowly"])
  tab.resize(1366, 768)
  report(tab, ["14:05"])
  tab.type(time_field, "14:29")
  press_twice(tab, css(".report .go"))
  expect tab.is_checked("Slowly")
}

// Each is the reports so far, a time to type, and a control whose press rearranges the others.
const rearrangements: List<(List<Str>, Text?, Text)> = [
  ([], "14:05", "I'm off the plane"),
  (["14:05"], "14:29", "I'm through passport control"),
  (["14:05", "14:29"], "14:31", "I'm at the desk"),
  (first_four, none, "Undo last report"),
  (["14:05", "14:29"], none, "Add to the delay"),
  ([], none, "Start over"),
]

fn expect_same_as_one_press(tab: BrowserTab, control: Str, time: Text?) {
  (width, height, across) = each((1366, 768, 0.15), (1366, 768, 0.9), (390, 800, 0.5))
  tab.resize(width, height)
  before = tab.stored(:local, "journey")
  var outcomes = List<(Text?, List<Text>)>()
  for is_double in [false, true] {
    tab.store(:local, "journey", before)
    tab.reload()
    if time is some(typed) { tab.type(time_field, typed) }
    if is_double { press_twice(tab, control, across: across) } else { tab.click(control) }
    outcomes.push((tab.stored(:local, "journey"), tab.texts(css("#preview, dialog"))))
  }

  expect outcomes[0].0 != before and outcomes[1] == outcomes[0]
}

test "wherever a double click lands on the way, it does what one click does" {
  set_time_limit(3m)
  (reported, time, control) = each(rearrangements)
  tab = set_off()
  report(tab, reported)
  expect_same_as_one_press(tab, control, time)
}

test "a double click on Guide me through does what one click does" {
  set_time_limit(3m)
  expect_same_as_one_press(open_tab("/"), "Guide me through", none)
}

test "a double click that removes the advice to walk faster doesn't land on another control" {
  set_time_limit(3m)
  reported: List<Str> = each(["14:32"], ["14:32", "14:49"])
  tab = set_off()
  report(tab, first_four + reported)
  tab.resize(390, 3000)
  press_twice(tab, css(".changes label", text: "Briskly"), down: 0.9)
  expect tab.is_checked("Briskly") and not tab.is_checked("I can't use stairs")
}

test "a double click shuts a way once, and opens only one again" {
  set_time_limit(2m)
  tab = set_off()
  tab.resize(1366, 768)
  mark_shut(tab, "Exit passport control")
  tab.type(way_field, "Shuttle")
  press_twice(tab, "It's shut")
  expect findings(tab) == ["Shuttle: shut", "Exit passport control: shut"]
  press_twice(tab, "Open again: Shuttle")
  expect findings(tab) == ["Exit passport control: shut"]
}

test "a double click that reroutes the way back doesn't land on her pace" {
  set_time_limit(2m)
  tab = at_the_satellite()
  tab.resize(1366, 2000)
  look_back(tab, "Leave the plane, 14:05")
  wait(1s)
  press_twice(tab, "I can't use stairs")
  expect tab.is_checked("I can't use stairs") and tab.is_checked("Steadily")
}

test "a double click on +5 counts once if it removes a way back's warning, and otherwise twice" {
  set_time_limit(2m)
  tab = at_the_satellite(time: "14:28")
  tab.resize(1366, 2000)
  look_back(tab, "Leave the plane, 14:05")
  warning = "It's tight because the shuttle may be slow on the way back."
  expect tab.is_visible(warning)
  wait(1s)
  press_twice(tab, "Add to the delay")
  expect not tab.is_visible(warning) and tab.value(delay_field) == "5"
  press_twice(tab, "Add to the delay")
  expect tab.value(delay_field) == "15"
}

fn is_guarded(tab: BrowserTab) -> Bool { tab.count(css(".controls.settling")) == 1 }

// From Inverlay her stops are the same at any pace.
test "the controls settle for half a second when the minute for walking briskly comes or goes" {
  tab = set_off(answers: ["Inverlay"])
  for (pace, lines, settles) in [
    ("Slowly", 1, false), ("Briskly", 0, true), ("Steadily", 1, true),
  ] {
    tab.click(pace)
    expect tab.count(css(".briskly")) == lines and is_guarded(tab) == settles
    wait(499ms)
    expect is_guarded(tab) == settles
    wait(1ms)
    expect not is_guarded(tab)
  }
}

test "another tab's report doesn't start the guard here, unless a press of hers brings it to light" {
  tab = set_off()
  open_tab("/").click("I'm off the plane")
  expect tab.is_visible("Stop 2 of 7") and not is_guarded(tab)

  _ = press_unheard(tab, "I'm through passport control")
  expect not is_guarded(tab)
  tab.click("Add to the delay")
  expect tab.is_visible("Stop 3 of 7") and is_guarded(tab)
}
