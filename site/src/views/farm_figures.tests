import test_tabs { css }
import ./steps { fill_in, open_sample, reopen, go_to }

with test_tabs

test "the invitation counts the growing days, and notices a date in the wrong year" {
  tab = open_sample("The wedding")
  expect tab.is_visible("You have 229 days to grow them.")
  reopen(tab, "Wedding day")
  fill_in(tab, "2026-09-18")
  expect tab.is_visible("Your sowing would start too late for this wedding. Check both dates.")
}

test "the frosts move with each season" {
  tab = open_sample("The wedding")
  reopen(tab, "Wedding day")
  fill_in(tab, "2027-10-09")
  go_to(tab, "Frosts and losses")
  expect tab.texts(css(".verdict")) == ["158 days between the frosts"]
  expect tab.attribute(css(".track:nth-child(2) .summer"), "aria-label") == "Apr 28 to Oct 2"
  expect tab.texts(css(".track-note")) == ["frost", "no frost", "no frost"]
}

test "the beds are drawn to scale" {
  tab = open_sample("Free beds")
  expect tab.texts(css(".bed small")) == [
    "60 of 60 feet used",
    "32 of 40 feet used",
    "0 of 50 feet used, free from Jul 5",
    "12 of 30 feet used",
  ]
  expect tab.texts(css(".bed:nth-child(2) .planting")) == ["China aster", "Café dahlia"]
  expect tab.texts(css(`.planting[style*="left: 20%"][style*="width: 60%"]`)) == ["Café dahlia"]
  expect tab.texts(css(`.soil[style*="width: 50%"]`)) == ["Lisianthus"]
}
