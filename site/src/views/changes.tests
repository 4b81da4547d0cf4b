import test_tabs { BrowserTab, css, wait }
import ../helpers {
  delay_field, enter_delay, first_four, kirkholm_before_security, press, report, set_off,
  time_field,
}

with test_tabs

test "a delay moves both deadlines, and can be taken back" {
  tab = set_off()
  expect tab.is_disabled("Shorten the delay")
  for _ in 0..2 { tab.click("Add to the delay") }
  expect tab.texts(css(".delay")) == ["Your next flight is 10 min late"]
  expect tab.texts(css(".board dd")) == ["14:00", "15:20", "B14"]
  expect tab.texts(css(".deadline h3")) == ["Bag drop closes at 14:45", "Gate B14 closes at 15:05"]
  tab.click("Shorten the delay")
  expect tab.texts(css(".outlook dd")) == ["8 min spare", "29 min late"]
}

// Gate B14 is 7 minutes from Main security, so she's there at 14:59.
test "a delay of three minutes isn't enough where she needs four" {
  tab = set_off()
  report(tab, first_four + ["14:32"])
  enter_delay(tab, "3")
  report(tab, ["14:52"])
  expect tab.texts(css(".board dd")) == ["14:00", "15:13", "B14"]
  expect tab.texts(css(".deadline h3")) == ["Gate B14 closes at 14:58"]
  expect tab.is_visible("No. You'll need to rebook.")
  expect tab.texts(css(".outlook dd")) == ["1 min late", "1 min late"]
  enter_delay(tab, "4")
  expect tab.is_visible("Yes, it's comfortable.")
  expect tab.texts(css(".outlook dd")) == ["0 min spare", "0 min spare"]
}

fn after_two_o_clock(minutes: Int) -> Text { "{14 + minutes / 60}:{(minutes % 60).zero_pad(2)}" }

fn expect_delay(tab: BrowserTab, delay: Int) {
  departure = 70 + delay
  expect tab.texts(css(".board dd"))[1] == after_two_o_clock(departure)
  expect tab.texts(css(".deadline h3")) == [
    "Bag drop closes at {after_two_o_clock(departure - 35)}",
    "Gate B14 closes at {after_two_o_clock(departure - 15)}",
  ]
}

test "every delay that could be announced moves both deadlines by just that much" {
  set_time_limit(3m)
  tab = set_off()
  for delay in reverse 0..=180 {
    enter_delay(tab, "{delay}")
    expect_delay(tab, delay)
  }
}

test "from any delay near a limit, the buttons move it by five or else to the limit" {
  set_time_limit(2m)
  tab = set_off()
  for delay in [0, 1, 4, 5, 6, 174, 175, 176, 179, 180] {
    for (button, stepped) in [
      ("Shorten the delay", max(delay - 5, 0)),
      ("Add to the delay", min(delay + 5, 180)),
    ] {
      enter_delay(tab, "{delay}")
      expect tab.is_disabled(button) == (stepped == delay)
      if stepped != delay { press(tab, button) }
      expect_delay(tab, stepped)
    }
  }
}

test "a typed delay counts when she confirms it, and not before" {
  tab = set_off()
  for so_far in ["1", "12", " 120 "] {
    tab.type(delay_field, so_far)
    expect_delay(tab, 0)
  }

  tab.focus("Slowly")
  expect_delay(tab, 0)

  // A second press changes nothing.
  tab.press_in(each(delay_field, "Set the delay"), "enter")
  tab.press("enter")
  expect_delay(tab, 120)
  expect tab.texts(css(".delay")) == ["Your next flight is 120 min late"]
  expect tab.value(delay_field) == "120" and tab.count(css("#refusal")) == 0
}

test "anything but a whole number from 0 to 180 is refused, and the delay stays" {
  tab = set_off()
  enter_delay(tab, "3")
  for typed in ["181", "-1", "2.5", "2,5", "1e2", "1 5", "", "18446744073709551619", "soon"] {
    tab.type(delay_field, typed)
    expect tab.count(css("#refusal")) == 0
    tab.press("enter")
    expect tab.texts(css("#refusal")) == ["Type a whole number of minutes from 0 to 180."]
    expect tab.value(delay_field) == typed
    expect_delay(tab, 3)
  }

  press(tab, "Add to the delay")
  expect_delay(tab, 8)
  expect tab.value(delay_field) == "8" and tab.count(css("#refusal")) == 0
  for _ in 0..2 { press(tab, "Shorten the delay") }
  expect_delay(tab, 0)
  enter_delay(tab, "178")
  press(tab, "Add to the delay")
  expect_delay(tab, 180)
}

test "a delay that she hears of at the desk rescues her, from there" {
  tab = set_off()
  report(tab, first_four + ["14:36", "14:38"])
  press(tab, "Add to the delay")
  expect tab.is_visible("Rebook here, at Transfer desk 5.")
  expect tab.is_visible("But walking briskly, it's possible, though unlikely.")
  tab.click("Add to the delay")
  expect tab.texts(css(".next-stop .direction"))
    == ["Walk 90 m to the re-check belt", "Put your bags on the belt"]
}

test "giving up stairs on the way changes what's ahead, and keeps the time she has typed" {
  tab = set_off()
  report(tab, first_four + ["14:32"])
  tab.type(time_field, "14:44")
  tab.click("I can't use stairs")
  expect tab.is_visible("Take the lift up to the Departures Hall")
  expect tab.count(css(".lit[data-link=gallery_stairs]")) == 1
  expect tab.value(time_field) == "14:44"
}

test "she is told when a report changes her route" {
  tab = set_off(answers: ["Kirkholm"])
  report(tab, first_four)
  expect tab.texts(css(".itinerary .name")).has("Main security")
  expect tab.count(css(".rerouted")) == 0

  // With the longest queues, West security gets her to the gate in 6 + 12 + 5 minutes, at 14:55.
  report(tab, ["14:32"])
  expect tab.texts(css(".rerouted")) == ["New route: use West security instead of Main security."]
  expect tab.is_visible("Yes, it's comfortable.")
  expect tab.texts(css(".outlook dd")) == ["3 min spare", "0 min spare"]
}

test "she is told when a delay changes her route" {
  tab = kirkholm_before_security("14:34")
  expect tab.texts(css(".next-stop h2")) == ["Main security"]
  tab.click("Add to the delay")
  expect tab.texts(css(".next-stop h2")) == ["West security"]
  expect tab.texts(css(".rerouted")) == ["New route: use West security instead of Main security."]
}

test "an undo that leaves her route as it was leaves the notice too" {
  tab = kirkholm_before_security("14:39")
  for step in [Step.lengthen, Step.avoid_stairs, Step.undo] {
    perform(tab, step)
    expect tab.texts(css(".rerouted"))
      == ["New route: use Bag re-check, Main security, and Gate A6 instead of Transfer desk 5."]
  }
}

type Step = report_done | undo | lengthen | shorten | hurry | avoid_stairs | reload

fn perform(tab: BrowserTab, step: Step) {
  match step {
    :report_done => tab.click(css(".report .go"))
    :undo => if tab.count(css(".passed")) > 0 { tab.click("Undo last report") }
    :lengthen => tab.click("Add to the delay")
    :shorten => if not tab.is_disabled("Shorten the delay") { tab.click("Shorten the delay") }
    :hurry => tab.click("Briskly")
    :avoid_stairs => tab.click("I can't use stairs")
    :reload => tab.reload()
  }

  wait(1s)
}

fn stops_ahead(tab: BrowserTab) -> List<Text> { tab.texts(css(".itinerary li:not(.passed) .name")) }

// The stops that the notice says to use, and those that it says they replace.
fn announced(tab: BrowserTab) -> List<List<Text>> {
  notice = tab.texts(css(".rerouted")).first() else return []
  names = notice.replace("New route: use ", "").replace(".", "").replace(", and ", ", ")
  sides = names.replace(" and ", ", ").split_text(" instead of ").list()
  sides.map(side => side.split_text(", ").list().map(name => "{name}"))
}

// Over these minutes at bag drop, the route to Kirkholm goes by each security hall and to a desk.
type DropMinute = Int where 31 <= it <= 39

test "the notice names the stops that were really swapped on screen, and stays till they change" (
  dropped_at: DropMinute,
  steps: [Step; 6],
) {
  set_time_limit(3m)
  tab = kirkholm_before_security("14:{dropped_at}")
  for step in steps {
    if stops_ahead(tab).is_empty() { break }
    (listed, ahead, notice) = (tab.texts(css(".itinerary .name")), stops_ahead(tab), announced(tab))
    perform(tab, step)
    (expected, now) = (listed[tab.count(css(".passed"))..], stops_ahead(tab))
    added = now.filter(name => not expected.has(name))
    dropped = expected.filter(name => not now.has(name))
    if now == ahead {
      expect announced(tab) == notice
    } else if added.is_empty() or dropped.is_empty() or tab.count(css(".outlook.missed")) == 1 {
      expect announced(tab).is_empty()
    } else {
      expect announced(tab) == [added, dropped]
    }
  }
}
