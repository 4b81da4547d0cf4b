import test_tabs { css, open_tab }
import ../helpers { press, report, set_off, time_field }

with test_tabs

test "the buttons, the slider and the field set one time, and say what it would mean" {
  tab = set_off()
  expect tab.value(time_field) == "14:05"
  expect tab.texts(css(".thresholds li")) == ["Tight if done by 14:08", "Unlikely if done by 14:19"]
  tab.click("A minute earlier")
  expect tab.texts(css("#preview")) == ["That's 1 min quicker than usual. Tight."]
  tab.type("Slide to the time", "8")
  tab.click("A minute later")
  expect tab.value(time_field) == "14:09"
  expect tab.texts(css("#preview")) == ["That's 4 min slower than usual. Unlikely."]
  tab.type(time_field, "1420")
  expect tab.value("Slide to the time") == "20"
  expect tab.texts(css("#preview")) == ["That's 15 min slower than usual. Missed."]
  expect (tab.count(css(".track .tight")), tab.count(css(".track .unlikely"))) == (9, 11)
}

test "a time that's half typed, or before her last report, isn't taken" {
  tab = set_off()
  report(tab, ["14:05"])
  for (text, message) in [
    ("14:", "Use the 24-hour clock, as in 14:19."),
    ("", "Use the 24-hour clock, as in 14:19."),
    ("14:04", "It can't be earlier than 14:05."),
    ("2:19", "It can't be earlier than 14:05."),
  ] {
    tab.type(time_field, text)
    tab.press("enter")
    expect tab.texts(css("#preview")) == [message]
    expect tab.is_disabled("I'm through passport control")
  }
}

test "pressing Enter twice reports one stop" {
  tab = set_off()
  tab.press_in(each(time_field, "I'm off the plane"), "enter")
  tab.press("enter")
  expect tab.is_visible("Stop 2 of 7")
}

test "reports run on past midnight" {
  tab = open_tab("/")
  tab.type("Landed at", "23:50")
  press(tab, "Guide me through")
  report(tab, ["23:55", "00:09"])
  expect tab.is_visible("As of 00:09")
  expect tab.texts(css(".outlook dd"))[0] == "3 min spare"
}

test "it stays comfortable until just the minute that's named" {
  tab = set_off(answers: ["Valmont"])

  // Once off the plane she has 16 minutes of walking, and security takes 22, 10 or 4.
  expect tab.texts(css(".thresholds li"))
    == ["Comfortable if done by 14:17", "Tight if done by 14:29", "Unlikely if done by 14:35"]
  report(tab, ["14:17"])
  expect tab.is_visible("Yes, it's comfortable.")
  press(tab, "Undo last report")
  report(tab, ["14:18"])
  expect tab.is_visible("Probably, but it's tight.")
}

test "two stops can be reported in the same minute" {
  tab = set_off()
  report(tab, ["14:05", "14:05"])
  expect tab.texts(css(".passed time")) == ["14:05", "14:05"]
}

test "a report has to be less than twelve hours after landing" {
  tab = set_off()
  tab.type(time_field, "02:00")
  expect tab.is_disabled("I'm off the plane")
  report(tab, ["01:59"])
  expect tab.is_visible("As of 01:59") and tab.is_visible("No. You'll need to rebook.")
}

test "at the gate, she's told whether a time is in time before she reports it" {
  tab = set_off(answers: ["Inverlay"])
  report(tab, ["14:05"])
  for (time, outcome) in [("14:55", "In time."), ("14:56", "Missed.")] {
    tab.type(time_field, time)
    expect tab.texts(css("#preview b")) == [outcome]
  }
}

test "just short of twelve hours, the time that's filled in can be reported" {
  tab = set_off()
  report(tab, ["01:58"])
  expect not tab.is_disabled("I'm at the desk")
}

test "at either limit, any time that the form fills in or steps to can be reported" {
  tab = set_off()
  report(tab, [each("14:00", "01:54", "01:55", "01:56", "01:59")])
  nudge = each("A minute earlier", "A minute later")
  for _ in 0..16 {
    expect not tab.is_disabled(css(".report .go"))
    tab.click(nudge)
  }
}
