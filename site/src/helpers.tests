// Steps that the page tests share.
import test_tabs { BrowserTab, css, open_tab, wait }

pub const time_field = "When you've done that, what's the time?"
pub const delay_field = "Delay in minutes"
pub const way_field = "A posted wait, or a way that's shut"
pub const wait_field = "Wait in minutes"
pub const place_field = "Where are you now?"
pub const place_time_field = "What's the time there?"
pub const pick_field = "Where did you last have it?"

// With the page's first answers, these reports bring her through Customs.
pub const first_four: List<Str> = ["14:05", "14:19", "14:26", "14:29"]

// Clicks a control, and gives the others time to settle.
pub fn press(tab: BrowserTab, control: Str) {
  tab.click(control)
  wait(1s)
}

// The pointer stays where it is, so the second press lands on whatever is there by then.
pub fn press_twice(tab: BrowserTab, control: Str, across: F64 = 0.5, down: F64 = 0.5) {
  tab.hover(control)
  box = tab.bounding_box(control)
  tab.point_at(control, box.width * across, box.height * down)
  for _ in 0..2 {
    tab.pointer_down()
    tab.pointer_up()
    wait(200ms)
  }

  wait(1s)
}

// Presses a control as another tab would, without this one's hearing of it. Returns what was saved.
pub fn press_unheard(tab: BrowserTab, control: Str) -> Text {
  before = tab.stored(:local, "journey") else panic("nothing was saved")
  tab.click(control)
  changed = tab.stored(:local, "journey") else panic("nothing was saved")
  expect changed != before
  tab.store(:local, "journey", before)
  tab.reload()
  tab.store(:local, "journey", changed, is_heard: false)
  changed
}

pub fn set_off(answers: [Str] = []) -> BrowserTab {
  tab = open_tab("/")
  for answer in answers { tab.click(answer) }
  press(tab, "Guide me through")
  tab
}

pub fn report(tab: BrowserTab, times: [Str]) {
  for time in times {
    tab.type(time_field, time)
    press(tab, css(".report .go"))
  }
}

// She's flying to Kirkholm, and handed her bags back at this time. Main security is 2 minutes away
// and 9 from Gate A6, and West security is 6 away and 5 from the gate. At 14:32 it's comfortable by
// West security, and at 14:34 it's tight by Main.
pub fn kirkholm_before_security(time: Str) -> BrowserTab {
  tab = set_off(answers: ["Kirkholm"])
  report(tab, first_four)
  report(tab, [time])
  tab
}

pub fn report_place(tab: BrowserTab, place: Str, time: Str) {
  tab.type(place_field, place)
  tab.type(place_time_field, time)
  press(tab, "I'm here")
}

pub fn enter_delay(tab: BrowserTab, typed: Str) {
  tab.type(delay_field, typed)
  press(tab, "Set the delay")
}

pub fn enter_wait(tab: BrowserTab, queue: Str, typed: Str) {
  tab.type(way_field, queue)
  tab.type(wait_field, typed)
  press(tab, "Set the wait")
}

// The verdict, her next stop and her margins, as in "tight, Customs, 3 min spare, 9 min late".
pub fn advice(tab: BrowserTab) -> Text {
  classes = tab.attribute(css(".outlook"), "class") else panic("there's no verdict")
  shown = tab.texts(css("#instruction h2")) + tab.texts(css(".outlook dd"))
  "{classes.replace("outlook panel ", "")}, {shown.join(", ")}"
}

// Whether the form with this name says that what's in its field doesn't count.
pub fn is_unset(tab: BrowserTab, form: Str) -> Bool {
  tab.has_text(css("form[aria-label='{form}']"), "This isn't set yet.")
}

pub fn findings(tab: BrowserTab) -> List<Text> { tab.texts(css(".findings > ul span")) }

pub fn mark_shut(tab: BrowserTab, way: Str) {
  tab.type(way_field, way)
  press(tab, "It's shut")
}

// She has come from Gate C3 by the stairs and the shuttle.
pub fn at_the_satellite(time: Str = "14:16") -> BrowserTab {
  tab = set_off(answers: ["Nordhavn", "Marakai", "No bags"])
  report(tab, ["14:05"])
  report_place(tab, "Satellite D (shuttle)", time)
  tab
}

// Picks one of her reports under "Lost something?".
pub fn look_back(tab: BrowserTab, listed: Str) {
  if not tab.is_visible(pick_field) { tab.click("Lost something?") }
  tab.type(pick_field, listed)
  expect tab.is_visible("If you don't go back yourself, staff can look for it.")
}
