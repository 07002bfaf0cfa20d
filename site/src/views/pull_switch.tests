// The switch for pulling a crop, and what the pages then show.
import test_tabs { BrowserTab, css }
import ../rules/helpers {
  ann, anns_zinnias, bed_of, couple, growing, replacing, season_of, staggered, wanting,
}
import ./steps { go_to, go_to_wedding, open_saved_text, open_season }

with test_tabs

const switch = "Pull them after the wedding"

// The page wrote this before it had the switch.
const saved_earlier = `{"stet_version":2,"farm":{"answers":[`
  + `[{"topic":"grower"},{"words":"Hazel"}],`
  + `[{"topic":"last_frost"},{"yearly":{"month":5,"day":5}}],`
  + `[{"topic":"first_frost"},{"yearly":{"month":10,"day":10}}],`
  + `[{"topic":"swing"},{"number":7}],[{"topic":"losses"},{"number":20}],`
  + `[{"topic":"beds"},{"beds":[{"name":"Bed","feet":200}]}],`
  + `[{"topic":"bed_width"},{"number":36}],`
  + `[{"topic":"has_cooler"},"no"],[{"topic":"has_tunnel"},"no"],`
  + `[{"topic":"is_established","flower":"mint"},"no"]]},`
  + `"weddings":[{"id":"","answers":{"answers":[[{"topic":"couple"},{"words":"Ann"}],`
  + `[{"topic":"wedding_date"},{"date":"2027-09-18"}],`
  + `[{"topic":"start_date"},{"date":"2027-02-01"}],`
  + `[{"topic":"order"},{"flowers":["zinnia","mint"]}],`
  + `[{"topic":"stems","flower":"zinnia"},{"number":80}],`
  + `[{"topic":"pinches","flower":"zinnia"},"no"],`
  + `[{"topic":"picking","flower":"zinnia"},{"picking":"often"}],`
  + `[{"topic":"stems","flower":"mint"},{"number":10}]]}}]}`

fn read_page(tab: BrowserTab, page: Str, selector: Str) -> Text {
  go_to(tab, page)
  tab.texts(css(selector)).join(" | ")
}

fn lengths(tab: BrowserTab) -> Text { read_page(tab, "Bed lengths", "tbody td") }

fn pulls(tab: BrowserTab) -> List<Text> {
  go_to(tab, "Sowing calendar")
  tab.texts(css(".chore")).filter(it => it.contains("Pull"))
}

fn flip(tab: BrowserTab, flower: Str) {
  go_to(tab, flower)
  tab.click(switch)
}

test "a wedding that was saved earlier has its switch off, and she can turn it on and off again" {
  set_time_limit(2m)
  tab = open_saved_text(saved_earlier)
  (letter, order) = (read_page(tab, "The letter", ".letter"), read_page(tab, "Seed order", "td"))
  expect letter.contains("I can promise you 90 stems")

  mint = "Mountain mint | Bed | 53–100 ft | 47 | Apr 14 | It stays"
  standing = "Zinnia | Bed | 0–53 ft | 53 | Jul 2 | Oct 17 | {mint}"
  expect lengths(tab) == standing and pulls(tab) == []

  flip(tab, "Zinnia")
  expect lengths(tab) == "Zinnia | Bed | 0–53 ft | 53 | Jul 2 | Sep 19 | {mint}"
  expect pulls(tab) == ["Sun 19 Pull Zinnia Bed, 0–53 ft"]
  expect read_page(tab, "The letter", ".letter") == letter
  expect read_page(tab, "Seed order", "td") == order

  go_to(tab, "Mountain mint")
  expect not tab.is_visible(switch)
  go_to(tab, "Zinnia")
  tab.reload()
  expect tab.is_visible(switch) and tab.is_checked(switch)

  tab.click(switch)
  expect lengths(tab) == standing and pulls(tab) == []
}

test "the next wedding has the pulled ground, and the chore and the maps name the couple" {
  set_time_limit(2m)
  weddings = [
    couple("Ann", 7, 10) + wanting("cornflower", 60),
    couple("Bea", 9, 25) + wanting("sunflower", 15) + staggered("sunflower", 3, 7),
  ]
  tab = open_season(season_of(bed_of(30), weddings), "Bea", "Sunflower")
  expect tab.texts(css(".verdict strong")) == ["5"] and not tab.is_checked(switch)

  go_to_wedding(tab, "Ann", "Cornflower")
  tab.click(switch)
  expect tab.texts(css(".verdict strong")) == ["60"]
  go_to_wedding(tab, "Bea", "Sunflower")
  expect tab.texts(css(".verdict strong")) == ["15"] and not tab.is_checked(switch)
  expect pulls(tab) == ["Sun 11 Pull Cornflower for Ann Bed, 0–21 ft"]

  go_to(tab, "Bed lengths")
  for (days, shown) in [("-77", "Cornflower for Ann | Jul 10"), ("-76", "Jul 11")] {
    tab.type("Day to show", days)
    expect tab.texts(css(".planting:not(.absent), .walk strong")).join(" | ") == shown
  }

  go_to(tab, "Free beds")
  expect tab.attribute(css(".planting:first-child"), "aria-label")
    == "Cornflower for Ann: 21 feet, Apr 14 to Jul 10"
}

test "a substitute has the switch" {
  set_time_limit(2m)
  peonies = wanting("dahlia", 1) + wanting("peony", 30) + replacing("peony", "dahlia")
  tab = open_season(season_of(growing("peony", 20), [ann + peonies]), "Ann", "Peony")
  expect lengths(tab) == "Café dahlia | Bed | 0–68 ft | 68 | May 14 | Oct 17"

  flip(tab, "Café dahlia")
  expect lengths(tab) == "Café dahlia | Bed | 0–68 ft | 68 | May 14 | Sep 19"
  expect read_page(tab, "The letter", ".letter li") == "Café dahlia, blush 30 stems"
  expect read_page(tab, "Seed order", "tbody strong") == "90 tubers"
}

test "each wedding has its own switch, and a shared bloom is drawn only until it's pulled" {
  set_time_limit(2m)
  weddings = [anns_zinnias, couple("Bea", 9, 20) + wanting("zinnia", 40)]
  tab = open_season(season_of([], weddings), "Bea", "Zinnia")
  ordinary = css(".source + .track + .track .bloom")
  expect tab.attribute(ordinary, "aria-label") == "Aug 20 to Oct 9"
  expect tab.count(css(".frosted")) == 3 and tab.has_text(css("figcaption"), "lost to frost")

  go_to_wedding(tab, "Ann", "Zinnia")
  tab.click(switch)
  go_to_wedding(tab, "Bea", "Zinnia")
  expect not tab.is_checked(switch)
  expect tab.texts(css(".source"))
    == ["40 stems from Ann’s planting, holding 280 of 280 free plants. It’s pulled on Sep 19."]
  expect tab.attribute(ordinary, "aria-label") == "Aug 20 to Sep 18"
  expect tab.count(css(".frosted")) == 0 and not tab.has_text(css("figcaption"), "lost to frost")
}
