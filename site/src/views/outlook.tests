import test_tabs { BrowserTab, css, open_tab }
import ../helpers {
  advice, enter_delay, enter_wait, first_four, kirkholm_before_security, mark_shut, press, report,
  report_place, set_off,
}

with test_tabs

// From Inverlay to Port Ellery she needs 28, 24 or 21 minutes, as the queues get shorter.
test "on each side of a boundary, the verdict has the right color, meaning and margins" {
  tab = open_tab("/")
  tab.click("Inverlay")
  for (layover, verdict, meaning, usual, extreme) in [
    (28, "comfortable", "even if every queue is at its longest", "4 min spare", "0 min spare"),
    (27, "tight", "with the usual queues, but not with the longest", "3 min spare", "1 min late"),
    (24, "tight", "with the usual queues, but not with the longest", "0 min spare", "4 min late"),
    (23, "unlikely", "only if the queues are shorter than usual", "1 min late", "2 min spare"),
    (21, "unlikely", "only if the queues are shorter than usual", "3 min late", "0 min spare"),
    (20, "missed", "no route is in time", "4 min late", "1 min late"),
  ] {
    tab.type("Minutes between flights", "{layover}")
    expect tab.attribute(css(".outlook"), "class") == "outlook panel {verdict}"
    expect tab.texts(css(".outlook h2 + p"))[0].contains(meaning)
    margins = tab.texts(css(".outlook dd"))
    expect margins == [usual, extreme]
    expect tab.texts(css(".outlook dd.missed")) == margins.filter(it => it.ends_with("late"))
  }
}

fn suggested(tab: BrowserTab) -> List<Text> { tab.texts(css(".outlook .faster b")) }

// Gate B14 closes at 14:55. From Main security it's 11 minutes slowly, 7 steadily and 5 briskly.
fn through_security(time: Str) -> BrowserTab {
  tab = set_off()
  report(tab, first_four + ["14:32", time])
  tab
}

test "when it's missed at her pace she's told that hurrying would do, and nothing changes till then" {
  tab = through_security("14:49")
  expect suggested(tab) == ["But walking briskly, it's comfortable."]
  expect advice(tab) == "missed, Transfer desk 3, 1 min late, 1 min late"
  expect tab.is_checked("Steadily")
  press(tab, "Briskly")
  expect advice(tab) == "comfortable, Gate B14, 1 min spare, 1 min spare"
  expect suggested(tab).is_empty()
}

test "no pace is suggested if none would do" {
  tab = through_security("14:51")
  expect advice(tab).starts_with("missed") and suggested(tab).is_empty()
}

test "a pace is no longer suggested once there's no open way to her gate" {
  tab = set_off(answers: ["Slowly", "I can't use stairs"])
  report(tab, ["14:13"])
  expect advice(tab).starts_with("missed")
  expect suggested(tab) == ["But walking steadily, it's possible, though unlikely."]
  mark_shut(tab, "Lift to the Departures Hall")
  expect tab.is_visible("There's no open way to your gate.")
  expect advice(tab) == "missed, Transfer desk 1" and suggested(tab).is_empty()
}

test "it's the slowest pace that would do that's suggested" {
  tab = through_security("14:49")
  press(tab, "Slowly")
  expect suggested(tab) == ["But walking briskly, it's comfortable."]
  enter_delay(tab, "1")
  expect suggested(tab) == ["But walking steadily, it's comfortable."]
}

test "a faster pace is suggested before she sets off too" {
  tab = open_tab("/")
  tab.click("Slowly")
  for (layover, verdict, pace) in [
    (60, "unlikely", none),
    (59, "missed", some("steadily")),
    (52, "missed", some("briskly")),
    (51, "missed", none),
  ] {
    tab.type("Minutes between flights", "{layover}")
    expect advice(tab).starts_with(verdict)
    expect suggested(tab).first()
      == pace.map(it => "But walking {it}, it's possible, though unlikely.")
  }
}

const slowest_first: List<Str> = ["Slowly", "Steadily", "Briskly"]

// Tries each pace with each of these minutes, and expects the suggestions to match the verdicts.
fn expect_right_suggestions(tab: BrowserTab, minutes: [Int], enter: fn(Int)) {
  var verdicts = Map<(Size, Int), Text>(), told = Map<(Size, Int), List<Text>>()
  for pace, label in slowest_first {
    press(tab, label)
    for minute in minutes {
      enter(minute)
      verdicts[(pace, minute)] = advice(tab).cut(',').0
      told[(pace, minute)] = suggested(tab)
    }
  }

  for (pace, minute), sentences in told {
    saving =
      [0, 1, 2].first_where(it => it >= pace and verdicts[(it, minute)] != "missed") else pace
    expect sentences.size == Int(saving != pace)
    for sentence in sentences {
      expect sentence.contains(slowest_first[saving].lower_ascii())
      expect sentence.contains(verdicts[(saving, minute)])
    }
  }

  expect told.any((_, sentences) => not sentences.is_empty())
}

test "before she sets off, she's told of just the slowest pace that would save her, and its verdict" {
  set_time_limit(3m)
  (answers, least) = each((["Inverlay", "Kirkholm"], 24), (["Marakai", "I can't use stairs"], 31))
  tab = open_tab("/")
  for answer in answers { tab.click(answer) }
  layovers = List.filled_by(14, i => least + i)
  expect_right_suggestions(tab, layovers, it => tab.type("Minutes between flights", "{it}"))
}

test "on the way she's told the same, whatever she can't use and whatever she has found" {
  set_time_limit(3m)
  tab = kirkholm_before_security("14:35")
  report_place(tab, "The Meeting Point (lift)", "14:46")
  match each(0..3) {
    0 => press(tab, "I can't use stairs")
    1 => mark_shut(tab, "Main security")
    else => enter_wait(tab, "Main security", "10")
  }

  expect_right_suggestions(tab, List.filled_by(7, i => 2 * i), it => enter_delay(tab, "{it}"))
}
