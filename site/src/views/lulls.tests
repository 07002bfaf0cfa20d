// What the pages say when a year between the three seasons falls in a lull between sowings.
import test_tabs { css }
import ../rules/helpers { sunflowers_a_swing_apart }
import ./steps { open_wedding, turn_to }

with test_tabs

// Eight days early, the second sowing is over on September 13 and the third opens on the 18th.
test "a flower that a slightly early year wouldn't give is promised nothing, and isn't sown" {
  tab = open_wedding(sunflowers_a_swing_apart(14, 200), "The letter")
  expect tab.texts(css(".letter li")) == []
  expect tab.is_visible("You asked for 40 stems of Sunflower, and I cannot be sure of any.")
  for page in ["Sowing calendar", "Seed order", "Bed lengths"] {
    turn_to(tab, page)
    expect not tab.has_text(css("main"), "Sunflower")
  }
}

// Six days early, only one of the two cutting days has a sowing in bloom.
test "a flower that a slightly early year would halve is promised that half" {
  tab = open_wedding(sunflowers_a_swing_apart(11, 63), "The letter")
  expect tab.texts(css(".letter li")) == ["Sunflower, yellow 20 stems"]
}
