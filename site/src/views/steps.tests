// Steps that the page tests share. The tests' clock starts on March 1, 2027.
import clock { FakeClock }
import json
import test_tabs { BrowserTab, css, open_blank_tab, open_tab }
import ../rules/catalog
import ../rules/days { day_of }
import ../rules/diary { Diary }
import ../rules/flowers { Flower }
import ../rules/notebook { Notebook }

pub fn at_noon_on(year: Int, month: Int, day: Int) -> FakeClock {
  FakeClock { ms: (day_of(year, month, day) * 24 + 12) * 60 * 60 * 1000 }
}

pub fn open_sample(page: Str) -> BrowserTab {
  tab = open_tab("/")
  tab.click("See a sample wedding")
  turn_to(tab, page)
  tab
}

pub fn open_wedding(
  wedding: Notebook,
  page: Str,
  flowers: List<Flower> = catalog.original,
) -> BrowserTab {
  tab = open_blank_tab()
  tab.store(:local, "wedding", json.encode(wedding))
  tab.store(:local, "catalog", json.encode(flowers))
  tab.visit("/")
  turn_to(tab, page)
  tab
}

pub fn open_season(diary: Diary, couple: Str, page: Str) -> BrowserTab {
  tab = open_blank_tab()
  tab.store(:local, "wedding", json.encode(diary))
  tab.visit("/")
  turn_to_wedding(tab, couple, page)
  tab
}

pub fn turn_to_wedding(tab: BrowserTab, couple: Str, page: Str) {
  turn_to(tab, "The season")
  tab.click("Open {couple}")
  turn_to(tab, page)
}

pub fn saved_wedding(tab: BrowserTab) -> Notebook {
  saved = tab.stored(:local, "wedding") else panic("none is saved")
  (json.decode_saved<Diary>(saved) catch _ { panic("it can't be read") }).notebook(0)
}

pub fn turn_to(tab: BrowserTab, page: Str) { tab.click(css("nav .name", text: page)) }

pub fn reopen(tab: BrowserTab, topic: Str) { tab.click(css(".topic", text: topic)) }

pub fn fill_in(tab: BrowserTab, text: Str) {
  tab.type(css("#answer"), text)
  tab.click("Next")
}

pub fn answers(tab: BrowserTab) -> List<Text> { tab.texts(css(".closed-question .answer")) }

// An attribute of each element that matches, where those are the first children of one parent.
pub fn attributes(tab: BrowserTab, selector: Str, name: Str) -> List<Text> {
  List.filled_by(tab.count(css(selector)), at => {
    tab.attribute(css("{selector}:nth-child({at + 1})"), name) else ""
  })
}
