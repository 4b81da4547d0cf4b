import test_tabs { css, open_tab }

test "the board lists every queue, with the worst first" with test_tabs {
  tab = open_tab("/")
  tab.click("See all the listed queue times")
  cells = tab.texts(css("dialog tbody :is(th, td)"))
  expect cells.size == 15 * 4
  expect cells[..8] == ["Transfer security", "4", "10", "22", "Main security", "3", "7", "20"]
  rows = cells.chunks(4).map(row => row.join(" "))
  expect rows.has("Shuttle 3 4 6") and rows.has("Any lift 2 3 5")
  expect tab.has_text(css(".small-print"), "closes 35 minutes before departure, and the gate 15.")
  tab.click("Close")
  expect tab.count(css("dialog")) == 0
}
