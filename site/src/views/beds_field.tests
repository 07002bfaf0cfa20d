import test_tabs { css, open_tab }
import ./steps { answers, open_sample, reopen, turn_to }

with test_tabs

test "a bed with no length stops Next, but the others are kept" {
  tab = open_tab("/?page=beds")
  tab.type("Feet long, bed 1", "30")
  tab.click("Add a bed")
  expect tab.is_focused("Name of bed 2")
  tab.click("Next")
  expect tab.is_visible("Which beds can you give to this wedding?")
  tab.reload()
  expect answers(tab) == ["1 bed, 30 feet"]
}

test "removing a bed leaves the others as they were" {
  tab = open_sample("Free beds")
  reopen(tab, "Free beds")
  tab.click("Remove bed 2")
  expect tab.value("Name of bed 2") == "Garlic bed"
    and tab.value("Free from, bed 2") == "2027-07-05"
  tab.click("Next")
  expect answers(tab)[0] == "2 beds, 110 feet"
}

test "a slip in a bed's length or date doesn't lose what was saved" {
  tab = open_sample("Free beds")
  reopen(tab, "Free beds")
  (field, slip) = each(("Feet long, bed 3", "5o"), ("Free from, bed 3", "0027-07-05"))
  tab.type(field, slip)
  tab.focus("Name of bed 1")
  tab.reload()
  expect tab.texts(css(".bed small"))[2] == "0 of 50 feet used, free from Jul 5"
}

test "a new length is kept if she leaves straight from its field" {
  tab = open_sample("Free beds")
  reopen(tab, "Free beds")
  tab.type("Feet long, bed 1", "70")
  turn_to(tab, "The letter")
  tab.back()
  expect answers(tab)[0] == "3 beds, 160 feet"
}

test "a double click removes only one bed" {
  tab = open_sample("Free beds")
  reopen(tab, "Free beds")
  tab.double_click("Remove bed 1")
  expect tab.texts(css(".bed strong")) == ["Orchard bed", "Garlic bed", "Tunnel"]
}

test "a bed that's added after another was removed doesn't take its neighbor's name" {
  tab = open_tab("/?page=beds")
  tab.type("Feet long, bed 1", "20")
  tab.click("Add a bed")
  tab.type("Feet long, bed 2", "30")
  tab.click("Next")

  reopen(tab, "Free beds")
  tab.click("Remove bed 1")
  tab.click("Add a bed")
  tab.type("Feet long, bed 2", "40")
  tab.click("Next")
  expect tab.texts(css(".bed strong")) == ["Bed 1", "Bed 2"]
}

test "a row that's still blank doesn't stop her other changes from being kept" {
  tab = open_sample("Free beds")
  reopen(tab, "Free beds")
  tab.click("Add a bed")
  tab.type("Feet long, bed 1", "20")
  tab.click("Remove bed 2")
  turn_to(tab, "The letter")
  tab.back()
  expect answers(tab)[0] == "2 beds, 70 feet"
}
