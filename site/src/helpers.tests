// Steps that the page tests share.
import test_tabs { BrowserTab, css, open_tab, wait }

pub const time_field = "When you've done that, what's the time?"

pub fn set_off(answers: [Str] = []) -> BrowserTab {
  tab = open_tab("/")
  for answer in answers { tab.click(answer) }
  tab.click("Guide me through")
  tab
}

pub fn report(tab: BrowserTab, times: [Str]) {
  for time in times {
    tab.type(time_field, time)
    tab.click(css(".report .go"))
    wait(1s)
  }
}
