import test_tabs { css, open_tab }
import ../helpers { report, set_off }

with test_tabs

test "each deadline is forecast for each length of queue" {
  tab = open_tab("/")
  expect tab.texts(css(".deadline h3")) == ["Bag drop closes at 14:35", "Gate B14 closes at 14:55"]
  expect tab.texts(css(".forecast p")) == [
    "Shortest queues: 14:18 17 min spare",
    "Usual queues: 14:32 3 min spare",
    "Longest queues: 15:00 25 min late",
    "Shortest queues: 14:30 25 min spare",
    "Usual queues: 14:48 7 min spare",
    "Longest queues: 15:29 34 min late",
  ]
}

test "a deadline that's been met goes, and the bars start from her last report" {
  tab = set_off()
  report(tab, ["14:02", "14:11", "14:14", "14:16", "14:20"])
  expect tab.texts(css(".deadline h3")) == ["Gate B14 closes at 14:55"]
  expect tab.texts(css(".forecast b")) == ["23 min spare", "19 min spare", "6 min spare"]

  // The bars span the 50 minutes to departure. The gate closes after 35, and security may take 20.
  expect tab.attribute(css(".forecast:last-child .closed"), "style") == "left: 70%;"
  expect tab.attribute(css(".forecast:last-child .waiting:nth-child(3)"), "style") == "width: 40%;"
}

test "a missed connection still shows which deadline it misses" {
  tab = open_tab("/")
  tab.type("Minutes between flights", "50")
  margins = tab.texts(css(".forecast b"))
  expect (margins[0], margins[3]) == ("3 min late", "5 min spare")
}

test "a bar is only colored as missed once it's past the closing minute" {
  tab = open_tab("/")
  tab.click("Inverlay")
  tab.type("Minutes between flights", "24")
  expect tab.texts(css(".forecast.missed b")) == ["4 min late"]
  tab.type("Minutes between flights", "23")
  expect tab.texts(css(".forecast.missed b")) == ["1 min late", "5 min late"]
}
