// Steps that the page tests share. The tests' clock starts on March 1, 2027.
import test_tabs { BrowserTab, css, open_tab }

pub fn open_sample(page: Str) -> BrowserTab {
  tab = open_tab("/")
  tab.click("See a sample wedding")
  turn_to(tab, page)
  tab
}

pub fn turn_to(tab: BrowserTab, page: Str) { tab.click(css("nav .name", text: page)) }

pub fn reopen(tab: BrowserTab, topic: Str) { tab.click(css(".topic", text: topic)) }

pub fn fill_in(tab: BrowserTab, text: Str) {
  tab.type(css("#answer"), text)
  tab.click("Next")
}

pub fn answers(tab: BrowserTab) -> List<Text> { tab.texts(css(".closed-question .answer")) }
