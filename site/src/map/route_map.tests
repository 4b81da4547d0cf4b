import test_tabs { css, open_tab }

with test_tabs

test "the line runs from her plane to the next, past a number for each stop" {
  tab = open_tab("/")
  tab.click("Inverlay")
  tab.click("Kirkholm")
  expect tab.attribute(css(".ahead"), "points")
    == "377,150 310,150 310,250 215,250 120,250 120,95 53,95"
  expect tab.attribute(css(".you"), "transform") == "translate(377 150)"
  expect tab.texts(css(".stop-number")) == ["1", "2"]
  expect tab.texts(css(".sign.lit")) == ["B3", "A6"]
  expect tab.count(css(".plane.hers")) == 2
}

test "the lifts light up in place of the stairs" {
  tab = open_tab("/")
  (stairs, lifts) = (css(".lit[data-link$=stairs]"), css(".lit[data-link$=lift]"))
  expect (tab.count(stairs), tab.count(lifts)) == (2, 0)
  tab.click("I can't use stairs")
  expect (tab.count(stairs), tab.count(lifts)) == (0, 2)
}

test "a missed connection is drawn only as far as the desk" {
  tab = open_tab("/")
  tab.type("Minutes between flights", "30")
  expect tab.attribute(css(".ahead.missed"), "points") == "925,482 925,405 835,405"
}

test "a stop's number is on the corner of its sign" {
  tab = open_tab("/")
  expect tab.attribute(css("[data-link=main_security]"), "transform") == "translate(310 327)"
  expect tab.attribute(css(".stop-number", text: "6"), "transform") == "translate(325 311)"
}
