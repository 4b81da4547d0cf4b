import test_tabs { css, open_tab }
import ../helpers { advice, first_four, press, report, report_place, set_off }

with test_tabs

test "she is told when to give up, and that minute is exact" {
  tab = set_off()
  report(tab, ["14:05"])

  // After passports she needs at least 1 + 2 + 1 + 1 + 1 + 1 minutes, and bag drop closes at 14:35.
  expect tab.texts(css(".fallback h2"))
    == ["Arrivals passport control: not done by 14:28 at your pace? Rebook at Transfer desk 1."]
  tab.click("The way there from this stop")
  expect tab.texts(css(".fallback .direction"))
    == ["Take the stairs up to the Arrivals Gallery", "Walk 70 m to Transfer desk 1"]
  report(tab, ["14:28"])
  expect tab.is_visible("It's unlikely, but not over.")

  // Once she's through, Desk 1 is behind a one-way checkpoint.
  press(tab, "Undo last report")
  report(tab, ["14:29"])
  expect tab.is_visible("No. You'll need to rebook.") and tab.count(css(".fallback")) == 0
  expect tab.texts(css(".next-stop .direction")) == ["Walk 120 m to Transfer desk 4"]
}

test "the minute to give up is for her pace, and the one for walking briskly is added if it's later" {
  tab = set_off()
  report(tab, first_four)

  // No pace keeps bag drop open.
  expect tab.count(css(".briskly")) == 0
  report(tab, ["14:32"])
  for (pace, minute, briskly) in [
    ("Steadily", "14:48", some("Walking briskly, you have until 14:50.")),
    ("Slowly", "14:44", some("Walking briskly, you have until 14:50.")),
    ("Briskly", "14:50", none),
  ] {
    press(tab, pace)
    expect tab.texts(css(".fallback h2"))
      == ["Main security: not done by {minute} at your pace? Rebook at Transfer desk 5."]
    expect tab.texts(css(".fallback .briskly")).first() == briskly
  }
}

test "midnight can fall between the minute to give up and the one for walking briskly" {
  tab = open_tab("/")
  tab.type("Landed at", "23:11")
  press(tab, "Guide me through")
  report(tab, ["23:16", "23:30", "23:37", "23:40", "23:43"])
  expect tab.texts(css(".fallback h2"))
    == ["Main security: not done by 23:59 at your pace? Rebook at Transfer desk 5."]
  expect tab.texts(css(".fallback .briskly")) == ["Walking briskly, you have until 00:01."]
  report(tab, ["00:01"])
  expect advice(tab) == "missed, Transfer desk 3, 2 min late, 2 min late"
  expect tab.texts(css(".outlook .faster b")) == ["But walking briskly, it's comfortable."]
}

test "a stop isn't called hopeless while walking briskly from it could save her" {
  tab = set_off()
  report(tab, first_four + ["14:32"])
  report_place(tab, "The Departures Hall (lift, Main security)", "14:50")
  tab.click("Main security")
  expect tab.texts(css(".hopeless")) == [
    "At your pace, no time at this stop could save your flight. "
      + "Walking briskly, you have until 14:50.",
  ]

  report_place(tab, "The Departures Hall (lift, Main security)", "14:51")
  tab.click("Main security")
  expect tab.texts(css(".hopeless")) == ["No time at this stop could save your flight."]
}
