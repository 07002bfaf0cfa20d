// What the almanac says of several weddings.
import clock { FakeClock }
import test_tabs { BrowserTab, css }
import ../rules/helpers {
  ann, ann_and_bea, anns_zinnias, beas_zinnias, bed_of, couple, dated, growing, ordering, pulling,
  season_of, sown_once, staggered, wanting, with_beds,
}
import ../rules/questions { FreeBed }
import ./steps { at_noon_on, fill_in, go_to, go_to_wedding, open_season }

with test_tabs

fn cells(tab: BrowserTab) -> Text { tab.texts(css("tbody td")).join(" | ") }

test "the calendar has every wedding's chores, each with its couple" {
  tab = open_season(ann_and_bea, each("Ann", "Bea"), "Sowing calendar")
  expect tab.texts(css(".chore")) == [
    "Fri 4 Start indoors Zinnia for Bea 165 seeds",
    "Fri 11 Start indoors Zinnia for Ann 330 seeds",
    "Fri 25 Plant out Zinnia for Bea 140 plants in Bed, 53–80 ft",
    "Fri 2 Plant out Zinnia for Ann 280 plants in Bed, 0–53 ft",
    "Fri 13 Start picking Zinnia for Bea twice a week, from when the first ones open",
    "Fri 20 Start picking Zinnia for Ann twice a week, from when the first ones open",
    "Thu 9 Cut Zinnia for Bea daily through Sep 10, into water, for 120 stems",
    "Thu 16 Cut Zinnia for Ann daily through Sep 17, into water, for 80 stems",
  ]
  expect tab.texts(css(".red-letter")) == [
    "Bea’s wedding is on Saturday, September 11, 2027",
    "Ann’s wedding is on Saturday, September 18, 2027",
  ]
}

// All but 80 of Bea's stems are sown, at three and a half plants each.
test "the seed order has one line for each flower, with commas" {
  (stems, line) = each(
    (120, "Zinnia | 2 | 80 | 420 | 85% | 495 seeds"),
    (1600, "Zinnia | 2 | 1,051 | 5,600 | 85% | 6,589 seeds"),
  )
  beds = List.filled(2, FreeBed { name: "", feet: 653 })
  diary = season_of(with_beds(beds), [anns_zinnias, beas_zinnias + wanting("zinnia", stems)])
  expect cells(open_season(diary, "Ann", "Seed order")) == line
}

test "each stretch names its couple, and the map runs to the last wedding day" {
  diary = season_of([], [anns_zinnias, couple("Cy", 9, 25) + wanting("zinnia", 20), beas_zinnias])
  tab = open_season(diary, "Bea", "Bed lengths")
  expect cells(tab)
    == "Zinnia | Ann | Bed | 0–53 ft | 53 | Jul 2 | Oct 17 | "
      + "Zinnia | Bea | Bed | 53–80 ft | 27 | Jun 25 | Oct 15"
  expect tab.texts(css(".walk strong, .bed small")) == ["80 of 200 feet used", "Sep 25"]
  expect tab.attribute("Day to show", "max") == "0"
  tab.type("Day to show", "-90")
  expect tab.texts(css(".planting:not(.absent), .walk strong")) == ["Zinnia for Bea", "Jun 27"]

  go_to_wedding(tab, "Ann", "Free beds")
  expect tab.texts(css(".planting")) == ["Zinnia for Ann", "Zinnia for Bea"]
}

test "a sowing that has two stretches of one bed shows both, on every page" {
  set_time_limit(2m)
  diary = season_of(bed_of(40), [
    couple("Ann", 7, 10)
      + wanting("cornflower", 60)
      + sown_once("cornflower")
      + pulling("cornflower"),
    couple("Bea", 9, 4) + wanting("zinnia", 13),
    couple("Cat", 9, 25) + wanting("sunflower", 15) + staggered("sunflower", 3, 7),
  ])
  tab = open_season(diary, "Cat", "Sunflower")
  expect tab.texts(css(".figures dd, .shortfall")) == ["Jul 14", "282", "24 feet"]
  go_to(tab, "Sowing calendar")
  expect tab.texts(css(".detail", showing: "sowing 2"))
    == ["105 seeds in Bed, 38–40 ft and Bed, 0–6 ft (sowing 2 of 3)"]

  go_to(tab, "Bed lengths")
  expect tab.texts(css("tbody tr", showing: "Cat")) == [
    "Sunflower Cat Bed 0–6 ft 6 Jul 21 Oct 6",
    "Sunflower Cat Bed 6–14 ft 8 Jul 28 Oct 13",
    "Sunflower Cat Bed 30–38 ft 8 Jul 14 Sep 29",
    "Sunflower Cat Bed 38–40 ft 2 Jul 21 Oct 6",
  ]
  expect tab.count(css(".planting:not(.absent)"), showing: "Sunflower for Cat") == 4
}

test "the bed lengths show a couple's whole name, on any screen and on paper" {
  set_time_limit(2m)
  name = each("Beatrice and Oluwaseun", "Bea Featherstonehaugh and Oluwaseunfunmilayoadebayo")
  diary = season_of([], [couple(name, 9, 18) + wanting("zinnia", 80), beas_zinnias])
  tab = open_season(diary, "Bea", "Bed lengths")
  cell = css("tbody td:nth-child(2)", text: name)
  for (width, is_printing) in [(1280, false), (820, false), (360, false), (720, true)] {
    tab.resize(width, 1000)
    tab.set_printing(is_printing)
    expect tab.is_visible(cell) and not tab.overflows_horizontally(cell)
  }
}

test "the season's pages stop before an unfinished wedding, and later letters wait for it" {
  set_time_limit(2m)
  no_stems = beas_zinnias.filter(((_, topic, _)) => topic != :stems)
  diary = season_of([], [anns_zinnias, no_stems, couple("Cy", 9, 12) + wanting("zinnia", 50)])
  tab = open_season(diary, "Ann", "The letter")
  expect tab.texts(css(".letter li, .stops-short")) == ["Zinnia, apricot 80 stems"]
  for page in ["Seed order", "Bed lengths", "Sowing calendar"] {
    go_to(tab, page)
    expect tab.has_text(css(".stops-short"), "Bea’s wedding is unfinished")
    if page == "Seed order" {
      expect cells(tab) == "Zinnia | 1 | 53 | 280 | 85% | 330 seeds"
    }

    if page == "Bed lengths" { expect tab.texts(css(".planting")) == ["Zinnia for Ann"] }
  }

  expect tab.texts(css(".chore .couple")) == ["for Ann", "for Ann", "for Ann", "for Ann"]
  for name in ["Bea", "Cy"] {
    for page in ["Three seasons", "The letter"] {
      go_to_wedding(tab, name, page)
      expect tab.has_text(css(".not-yet"), "Bea’s wedding is unfinished.")
      tab.click("Go to “Zinnia”")
      expect tab.texts(css(".open-wedding, #prompt")) == ["Bea", "How many stems would they like?"]
    }
  }

  fill_in(tab, "50")
  go_to_wedding(tab, "Cy", "The letter")
  expect tab.texts(css(".letter li")) == ["Zinnia, apricot 50 stems"]
  go_to(tab, "Bed lengths")
  expect cells(tab).contains("Zinnia | Cy | Bed | 53–67 ft") and tab.count(css(".stops-short")) == 0
}

test "if the first wedding is unfinished, every page waits for it" {
  tab = open_season(season_of([], [[], beas_zinnias]), "Bea", "The wedding")
  for page in ["Three seasons", "Sowing calendar", "Seed order", "Bed lengths", "The letter"] {
    go_to(tab, page)
    expect tab.has_text(css(".not-yet"), "Couple 1’s wedding is unfinished.")
  }
}

test "the cautions are the open wedding's, and include the plantings that it cuts from"
    with Clock = at_noon_on(2027, 6, 12) {
  for_cy = couple("Cy", 9, 30) + wanting("calendula", 10)
  diary = season_of([], [anns_zinnias, beas_zinnias + dated(:start_date, 8, 1), for_cy])
  tab = open_season(diary, "Bea", "The letter")
  expect tab.texts(css(".letter li")) == ["Zinnia, apricot 80 stems"]
  caution =
    "Zinnia was due to be started on June 11. The promise holds only if you kept to the calendar."
  for page in ["The letter", "Zinnia"] {
    go_to(tab, page)
    expect tab.texts(css(".gone-by")) == [caution]
  }

  go_to(tab, "Sowing calendar")
  expect tab.texts(css(".gone-by")) == ["For Bea: {caution}"]
  go_to_wedding(tab, "Cy", "Sowing calendar")
  expect tab.count(css(".gone-by")) == 0
}

test "a season of two years has one seed order, and each letter has its own year" {
  set_time_limit(2m)
  farm = growing("hydrangea", 100) + [("hydrangea", :plant_age, :number(2))]
  order = wanting("dahlia", 30) + wanting("hydrangea", 60) + ordering(["dahlia", "hydrangea"])
  next_year = couple("Bea", 9, 16) + dated(:wedding_date, 9, 16, year: 2028)
  tab = open_season(season_of(farm, [ann + order, next_year + order]), "Ann", "Seed order")
  heading = css(".book-leaf > header .rubric")
  expect tab.texts(heading) == ["The almanac for 2027–2028"]
  expect cells(tab) == "Café dahlia | 2 | 136 | 170 | 95% | 180 tubers"

  for (name, year) in [("Ann", 2027), ("Bea", 2028)] {
    go_to_wedding(tab, name, "The letter")
    expect tab.texts(heading) == ["The almanac for {year}"]
    expect tab.texts(css(".letter li"))
      == ["Café dahlia, blush 30 stems", "Hydrangea, cream 20 stems"]
  }
}
