import test_tabs { css, open_tab }

with test_tabs

// From Inverlay to Port Ellery she needs 28, 24 or 21 minutes, as the queues get shorter.
test "on each side of a boundary, the verdict has the right color, meaning and margins" {
  tab = open_tab("/")
  tab.click("Inverlay")
  for (layover, verdict, meaning, usual, extreme) in [
    (28, "comfortable", "even if every queue is at its longest", "4 min spare", "0 min spare"),
    (27, "tight", "with the usual queues, but not with the longest", "3 min spare", "1 min late"),
    (24, "tight", "with the usual queues, but not with the longest", "0 min spare", "4 min late"),
    (23, "unlikely", "only if the queues are shorter than usual", "1 min late", "2 min spare"),
    (21, "unlikely", "only if the queues are shorter than usual", "3 min late", "0 min spare"),
    (20, "missed", "no route is in time", "4 min late", "1 min late"),
  ] {
    tab.type("Minutes between flights", "{layover}")
    expect tab.attribute(css(".outlook"), "class") == "outlook panel {verdict}"
    expect tab.texts(css(".outlook h2 + p"))[0].contains(meaning)
    margins = tab.texts(css(".outlook dd"))
    expect margins == [usual, extreme]
    expect tab.texts(css(".outlook dd.missed")) == margins.filter(it => it.ends_with("late"))
  }
}
