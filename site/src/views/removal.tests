// What she's told before she removes a wedding.
import test_tabs { BrowserTab, css, wait }
import ../rules/helpers { ann, couple, season_of, staggered, wanting }
import ./steps { at_noon_on, open_season, turn_to }

with test_tabs

const as_ever = "Any weddings booked later will be planned again, so their promises and sowings may change. Your answers about the farm will stay."

// Bea's zinnias are started on June 11 and go out on July 2. Cat's sunflowers are sown from
// July 14.
const three_weddings = season_of(
  [],
  [
    couple("Ann", 7, 10) + wanting("cornflower", 60),
    couple("Bea", 9, 18) + wanting("zinnia", 80),
    couple("Cat", 9, 25) + wanting("sunflower", 15) + staggered("sunflower", 3, 7),
  ],
)

// What the question about removing a wedding says. She then cancels.
fn asked_of(tab: BrowserTab, name: Str) -> Text {
  tab.click("Remove {name}")
  said = tab.texts(css("dialog p")).join(" ")
  tab.click("Cancel")
  said
}

fn warning_of(named: Str) -> Text {
  "That would change what was to be sown or planted out before today, for {named}. "
    + "These would no longer match what you’ve done. Keeping the wedding leaves them as they are. "
    + as_ever
}

test "a removal names the sowings and plantings before today that it would change"
    with Clock = at_noon_on(2027, 7, 1) {
  set_time_limit(2m)
  (day, of_ann) = each(
    (2, as_ever),
    (12, warning_of("Bea’s Zinnia")),
    (14, warning_of("Bea’s Zinnia")),
    (15, warning_of("Bea’s Zinnia and Cat’s Sunflower")),
  )
  wait(24h * (day - 1))
  tab = open_season(three_weddings, "Ann", "The season")
  expect asked_of(tab, "Ann") == of_ann
  expect asked_of(tab, "Bea") == if day == 15 { warning_of("Cat’s Sunflower") } else { as_ever }
  expect asked_of(tab, "Cat") == as_ever
}

test "Cancel leaves those crops where they are, and Remove still moves them"
    with Clock = at_noon_on(2027, 7, 12) {
  (answer, stretch) = each(("Cancel", "21–74 ft"), ("Remove", "0–53 ft"))
  tab = open_season(three_weddings, "Ann", "The season")
  tab.click("Remove Ann")
  tab.click(answer)
  turn_to(tab, "Bed lengths")
  expect tab.has_text(css("tbody tr", showing: "Zinnia"), stretch)
}

test "it names a wedding that would have needed a sowing of its own"
    with Clock = at_noon_on(2027, 7, 12) {
  weddings = [ann + wanting("zinnia", 80), couple("Bea", 9, 25) + wanting("zinnia", 60)]
  tab = open_season(season_of([], weddings), "Ann", "The season")
  expect asked_of(tab, "Ann") == warning_of("Bea’s Zinnia")
}
