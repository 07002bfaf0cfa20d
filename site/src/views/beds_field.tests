import random
import test_tabs { css, open_tab }
import ../rules/days { date_of, day_of }
import ../rules/helpers { ordering, sample_with, with_beds }
import ../rules/questions { Question }
import ./steps { answers, open_sample, open_wedding, reopen, saved_wedding, go_to }

with test_tabs

test "a bed with no length stops Next, but the others are kept" {
  tab = open_tab("/?page=beds")
  tab.type("Feet long, bed 1", "30")
  tab.click("Add a bed")
  expect tab.is_focused("Name of bed 2")
  tab.click("Next")
  expect tab.is_visible("Which beds can you give to your weddings?")
  tab.reload()
  expect answers(tab) == ["1 bed, 30 feet"]
}

test "removing a bed leaves the others as they were" {
  tab = open_sample("Free beds")
  reopen(tab, "Free beds")
  tab.click("Remove bed 2")
  expect tab.value("Name of bed 2") == "Garlic bed"
    and tab.value("Free from, bed 2") == "2027-07-05"
  tab.click("Next")
  expect answers(tab)[0] == "2 beds, 110 feet"
}

test "a slip in a bed's length or date doesn't lose what was saved" {
  tab = open_sample("Free beds")
  reopen(tab, "Free beds")
  (field, slip) = each(("Feet long, bed 3", "5o"), ("Free from, bed 3", "0027-07-05"))
  tab.type(field, slip)
  tab.focus("Name of bed 1")
  tab.reload()
  expect tab.texts(css(".bed small"))[2] == "0 of 50 feet used, free from Jul 5"
}

test "a new length is kept if she leaves straight from its field" {
  tab = open_sample("Free beds")
  reopen(tab, "Free beds")
  tab.type("Feet long, bed 1", "70")
  go_to(tab, "The letter")
  tab.back()
  expect answers(tab)[0] == "3 beds, 160 feet"
}

test "a double click removes only one bed" {
  tab = open_sample("Free beds")
  reopen(tab, "Free beds")
  tab.double_click("Remove bed 1")
  expect tab.texts(css(".bed strong")) == ["Orchard bed", "Garlic bed", "Tunnel"]
}

test "a bed that's added after another was removed doesn't take its neighbor's name" {
  tab = open_tab("/?page=beds")
  tab.type("Feet long, bed 1", "20")
  tab.click("Add a bed")
  tab.type("Feet long, bed 2", "30")
  tab.click("Next")

  reopen(tab, "Free beds")
  tab.click("Remove bed 1")
  tab.click("Add a bed")
  tab.type("Feet long, bed 2", "40")
  tab.click("Next")
  expect tab.texts(css(".bed strong")) == ["Bed 1", "Bed 2"]
}

test "a row that's still blank doesn't stop her other changes from being kept" {
  tab = open_sample("Free beds")
  reopen(tab, "Free beds")
  tab.click("Add a bed")
  tab.type("Feet long, bed 1", "20")
  tab.click("Remove bed 2")
  go_to(tab, "The letter")
  tab.back()
  expect answers(tab)[0] == "2 beds, 70 feet"
}

test "every whole entry is saved at once, whatever slips the other fields hold" {
  set_time_limit(2m)
  var rng = random.new(each(0..6))
  first = List.filled(3, FreeBed { name: "Bed", feet: 10 })
  tab = open_wedding(sample_with(with_beds(first) + ordering([])), "Free beds")
  reopen(tab, "Free beds")

  var rows = first.map(bed => Row { id: 0, name: bed.name, feet: bed.feet })
  for step in 1..=20 {
    at = rng.below(rows.size)
    (feet, date) = ("Feet long, bed {at + 1}", "Free from, bed {at + 1}")
    match rng.below(8) {
      0 => tab.type(feet, ["", "0", "5o"][rng.below(3)])
      1 => tab.type(date, "0027-07-05")
      2 => {
        tab.type(feet, "{step}")
        rows[at].feet = step
      }
      3 => {
        tab.type(date, "2027-07-{step.zero_pad(2)}")
        rows[at].free_from = date_of(day_of(2027, 7, step))
      }
      4 => {
        tab.type(date, "")
        rows[at].free_from = none
      }
      5 => {
        tab.type("Name of bed {at + 1}", "Plot {step}")
        rows[at].name = "Plot {step}"
      }
      6 if rows.size > 1 => {
        tab.press_in("Remove bed {at + 1}", "enter")
        _ = rows.remove(at)
      }
      else => {
        tab.press_in("Add a bed", "enter")
        rows.push(Row { id: 0 })
      }
    }

    tab.focus("Next")
    beds =
      rows.filter_map(it => FreeBed { name: it.name, feet: try it.feet, free_from: it.free_from })
    expect saved_wedding(tab).counted(Question { topic: :beds }) == Answer.beds(beds)
  }
}

test "a date can be typed a key at a time, and one that's half erased doesn't free its bed" {
  tab = open_sample("Free beds")
  reopen(tab, "Free beds")
  _ = tab.bounding_box("Free from, bed 3")  // Only Chromium has a date field's parts.
  tab.focus("Free from, bed 3")
  for key in "06152027".chars { tab.press("{key}") }
  tab.focus("Name of bed 1")
  expect tab.texts(css(".bed small"))[2].ends_with("free from Jun 15")

  tab.press_in("Free from, bed 3", "backspace")
  tab.click("Next")
  expect tab.is_visible("Which beds can you give to your weddings?")
  tab.reload()
  expect tab.texts(css(".bed small"))[2].ends_with("free from Jun 15")
}
