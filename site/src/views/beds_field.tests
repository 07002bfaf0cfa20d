import test_tabs { open_tab }
import ./steps { answers, open_sample, reopen }

with test_tabs

test "a bed with no length stops Next, but the others are kept" {
  tab = open_tab("/?page=beds")
  tab.type("Feet long, bed 1", "30")
  tab.click("Add a bed")
  expect tab.is_focused("Name of bed 2")
  tab.click("Next")
  expect tab.is_visible("Which beds can you give to this wedding?")
  tab.reload()
  expect answers(tab) == ["1 bed, 30 feet"]
}

test "removing a bed leaves the others as they were" {
  tab = open_sample("Free beds")
  reopen(tab, "Free beds")
  tab.click("Remove bed 2")
  expect tab.value("Name of bed 2") == "Garlic bed"
    and tab.value("Free from, bed 2") == "2027-07-05"
  tab.click("Next")
  expect answers(tab)[0] == "2 beds, 110 feet"
}
