// Steps that the page tests share. The tests' clock starts on March 1, 2027.
import clock { FakeClock }
import json
import test_tabs { BrowserTab, css, open_blank_tab, open_tab }
import ../rules/days { day_of }
import ../rules/diary { Diary }
import ../rules/flowers { Flower }
import ../rules/notebook { Notebook }

const season_key = "wedding"

pub fn at_noon_on(year: Int, month: Int, day: Int) -> FakeClock {
  FakeClock { ms: (day_of(year, month, day) * 24 + 12) * 60 * 60 * 1000 }
}

pub fn open_sample(page: Str) -> BrowserTab {
  tab = open_tab("/")
  tab.click("See a sample wedding")
  go_to(tab, page)
  tab
}

// An open page hears this as another tab's change.
pub fn save_season(tab: BrowserTab, diary: Diary) {
  tab.store(:local, season_key, json.encode(diary))
}

// A blank tab, in a browser that has this season saved, and this catalog if she has edited it.
pub fn tab_with(diary: Diary, catalog: List<Flower>? = none) -> BrowserTab {
  tab = open_blank_tab()
  save_season(tab, diary)
  if catalog is some(edited) { tab.store(:local, "catalog", json.encode(edited)) }
  tab
}

// Opens the cover with this text where her season is saved, as an older page may have left it.
pub fn open_saved_text(text: Str) -> BrowserTab {
  tab = open_blank_tab()
  tab.store(:local, season_key, text)
  tab.visit("/")
  tab
}

// Opens a season that has just this wedding.
pub fn open_wedding(wedding: Notebook, page: Str, catalog: List<Flower>? = none) -> BrowserTab {
  tab = tab_with(Diary.of(wedding), catalog: catalog)
  tab.visit("/")
  go_to(tab, page)
  tab
}

pub fn open_season(diary: Diary, couple: Str, page: Str) -> BrowserTab {
  tab = tab_with(diary)
  tab.visit("/")
  go_to_wedding(tab, couple, page)
  tab
}

pub fn go_to_wedding(tab: BrowserTab, couple: Str, page: Str) {
  go_to(tab, "The season")
  tab.click("Open {couple}")
  go_to(tab, page)
}

pub fn saved_wedding(tab: BrowserTab) -> Notebook {
  saved = tab.stored(:local, season_key) else panic("none is saved")
  (json.decode_saved<Diary>(saved) catch _ { panic("it can't be read") }).notebook(0)
}

pub fn go_to(tab: BrowserTab, page: Str) { tab.click(css("nav .name", text: page)) }

pub fn reopen(tab: BrowserTab, topic: Str) { tab.click(css(".topic", text: topic)) }

pub fn fill_in(tab: BrowserTab, text: Str) {
  tab.type(css("#answer"), text)
  tab.click("Next")
}

pub fn answers(tab: BrowserTab) -> List<Text> { tab.texts(css(".closed-question .answer")) }

// An attribute of each element that matches, where those are the first children of one parent.
pub fn attributes(tab: BrowserTab, selector: Str, name: Str) -> List<Text> {
  List.filled_by(tab.count(css(selector)), at => {
    tab.attribute(css("{selector}:nth-child({at + 1})"), name) else ""
  })
}
