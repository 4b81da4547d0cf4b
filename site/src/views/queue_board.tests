import test_tabs { css, open_tab }

test "the board lists every queue, with the worst first" with test_tabs {
  tab = open_tab("/")
  tab.click("See all the listed queue times")
  cells = tab.texts(css("dialog tbody :is(th, td)"))
  expect cells.chunks(4).map(row => row.join(" ")) == [
    "Transfer security 4 10 22",
    "Main security 3 7 20",
    "Arrivals passport control 3 8 18",
    "Transfer desk 3 7 15",
    "Transfer passport control 2 6 14",
    "Baggage reclaim 2 6 14",
    "Exit passport control 2 5 12",
    "West security 6 9 12",
    "Bag drop 2 4 10",
    "Plane door 2 5 9",
    "Shuttle 3 4 6",
    "Customs 1 2 5",
    "Bag re-check 1 2 5",
    "Any lift 2 3 5",
    "Check-in kiosk 1 2 4",
  ]
  expect tab.has_text(css(".small-print"), "closes 35 minutes before departure, and the gate 15.")
  tab.click("Close")
  expect tab.count(css("dialog")) == 0
}
