// What the pages say when a year between the three paces falls in a lull between sowings.
import test_tabs { css }
import ../rules/helpers {
  Given, ann, bed_of, growing, ordering, pinched, staggered, wanting, wedding_of,
}
import ./steps { fill_in, go_to, open_wedding, reopen }

with test_tabs

// Forty sunflowers, from three sowings that are a swing apart. Each blooms for ten days, so a wider
// swing than that leaves lulls between the three paces.
fn sunflowers_a_swing_apart(swing: Int, bed_feet: Int) -> List<Given> {
  farm = bed_of(bed_feet) + [("", :swing, :number(swing))]
  farm + ann + wanting("sunflower", 40) + staggered("sunflower", 3, swing)
}

// Eight days early, the second sowing is over on September 13 and the third opens on the 18th.
test "a flower that a slightly early year wouldn't give is promised nothing, and isn't sown" {
  tab = open_wedding(wedding_of(sunflowers_a_swing_apart(14, 200)), "The letter")
  expect tab.texts(css(".letter li")) == []
  expect tab.is_visible("You asked for 40 stems of Sunflower, and I cannot be sure of any.")
  for page in ["Sowing calendar", "Seed order", "Bed lengths"] {
    go_to(tab, page)
    expect not tab.has_text(css("main"), "Sunflower")
  }
}

// Six days early, only one of the two cutting days has a sowing in bloom.
test "a flower that a slightly early year would halve is promised that half" {
  tab = open_wedding(wedding_of(sunflowers_a_swing_apart(11, 63)), "The letter")
  expect tab.texts(css(".letter li")) == ["Sunflower, yellow 20 stems"]
}

test "a lull is a gap, which isn't blamed on room, and closer sowings close it" {
  tab = open_wedding(wedding_of(sunflowers_a_swing_apart(14, 200)), "Sunflower")
  expect tab.texts(css(".verdict")) == ["You can promise 0 of 40 stems"]
  expect tab.texts(css(".track-note")) == ["in time", "in time", "in time"]
  expect tab.texts(css(".shortfall h2, .reason")) == [
    "A gap over the wedding day",
    "If the season is only somewhat early or late, the days when you need to cut can fall between two sowings.",
  ]
  expect tab.has_text(css(".lull"), "A season that ran 8 days early would give nothing,")
  expect tab.texts(css(".offer strong")).has("Goldenrod")
  expect tab.texts(css(".remedy strong, .remedy small"))
    == ["Make 3 sowings, 10 days apart", "Promise 40 stems from 63 feet of bed"]

  tab.click(css(".remedy"))
  expect tab.count(css(".lull, .shortfall")) == 0
  go_to(tab, "Sowing calendar")
  expect tab.texts(css(".month h2")) == ["July 2027", "September 2027"]
  expect tab.texts(css(".month:first-child .day")) == ["Sun 4", "Wed 14", "Sat 24"]
  expect tab.texts(css(".month:first-child .detail")).all(it => it.starts_with("278 seeds in "))
  go_to(tab, "The letter")
  expect tab.texts(css(".letter li")) == ["Sunflower, yellow 40 stems"]
  expect tab.has_text(
    css(".letter"),
    "whether the season runs 14 days early, 14 days late or anywhere between,",
  )
}

test "a flower with a gap between the seasons leaves its bed to the next" {
  wedding = wedding_of(
    sunflowers_a_swing_apart(14, 80) + wanting("zinnia", 80) + ordering(["sunflower", "zinnia"])
  )
  tab = open_wedding(wedding, "The letter")
  expect tab.texts(css(".letter li")) == ["Zinnia, apricot 80 stems"]
  go_to(tab, "Sowing calendar")
  expect tab.texts(css(".detail")).has("280 plants in Bed, 0–53 ft")
}

test "a substitute makes up what the leanest year lacks" {
  tab = open_wedding(wedding_of(sunflowers_a_swing_apart(11, 63)), "Sunflower")
  tab.click(css(".offer strong", text: "Goldenrod"))
  tab.click("Next: Goldenrod")
  tab.click("Yes")
  for answer in ["3", "100"] { fill_in(tab, answer) }
  go_to(tab, "The letter")
  expect tab.texts(css(".letter li"))
    == ["Sunflower, yellow 20 stems", "Goldenrod, yellow 20 stems"]
}

test "sowings are sized for the leanest year, which is mentioned only if the bed is too short" {
  (bed_feet, sowing, at_each_pace, promised, lulls) = each(
    (63, "280 seeds in Bed, 0–21 ft (sowing 1 of 3)", "40 stems", "20", 1),
    (200, "556 seeds in Bed, 0–42 ft (sowing 1 of 3)", "80 stems", "40", 0),
  )
  tab = open_wedding(wedding_of(sunflowers_a_swing_apart(11, bed_feet)), "Sowing calendar")
  expect tab.texts(css(".detail"))[0] == sowing
  go_to(tab, "Sunflower")
  expect tab.texts(css(".track-note")) == [at_each_pace, at_each_pace, at_each_pace]
  expect tab.texts(css(".verdict strong")) == [promised] and tab.count(css(".lull")) == lulls
  told = tab.texts(css(".lull"))
  expect told.all(it => it.contains("A season that ran 6 days early would give 20 stems,"))
  go_to(tab, "Three seasons")
  expect tab.texts(css(".lull")) == told
}

// A foot for each sowing gives a stem at each of the three paces, and none 6 days early. With two
// feet in all, no year would give any.
test "a crop that's given up for want of room has a lull only if the seasons would give more" {
  (bed_feet, lulls) = each((3, 1), (2, 0))
  tab = open_wedding(wedding_of(sunflowers_a_swing_apart(11, bed_feet)), "Sunflower")
  expect tab.texts(css(".shortfall h2")) == ["40 stems short"]
  expect tab.has_text(css(".reason"), "too little bed is free")
  told = tab.texts(css(".lull"))
  expect told.size == lulls and told.all(it => it.contains("6 days early would give nothing,"))
}

test "Three seasons names a lull under its own flower" {
  others = wanting("zinnia", 80) + pinched("zinnia") + wanting("peony", 30) + growing("peony", 24)
  wedding = wedding_of(
    sunflowers_a_swing_apart(14, 200) + others + ordering(["zinnia", "sunflower", "peony"])
  )
  expect open_wedding(wedding, "Three seasons").texts(css(".year h2 a, .lull")) == [
    "Zinnia",
    "Sunflower",
    "There’s a lull between your sowings. A season that ran 8 days early would give nothing, so it’s safer to sow closer together.",
    "Peony",
  ]
}

// The prompt goes as she presses Next, so the page gets shorter and scrolls under the pointer.
test "Next takes a typed answer that closes a gap" {
  tab = open_wedding(wedding_of(sunflowers_a_swing_apart(14, 200)), "Sunflower")
  tab.resize(1280, 720)
  tab.scroll_by(css("html"), 0.0, 200.0)
  reopen(tab, "Between sowings")
  fill_in(tab, "10")
  expect tab.count(css(".open-question, .shortfall")) == 0
  expect tab.texts(css(".verdict strong")) == ["40"]
}
