import test_tabs { BrowserTab, css, open_tab, wait }
import ../rules/diary { Diary }
import ../rules/helpers {
  ann, couple, dated, growing, ordering, sample_with, sown_once, wanting, wedding_of,
}
import ./steps { at_noon_on, fill_in, go_to, open_wedding, saved_wedding, tab_with }

with test_tabs

const kept_to_it = "The promise holds only if you kept to the calendar."

// The lisianthus are started on February 10, and the zinnias on April 23.
const july_wedding = wedding_of(
  couple("Ann", 7, 31)
    + wanting("zinnia", 80)
    + wanting("lisianthus", 60)
    + sown_once("lisianthus")
    + ordering(["zinnia", "lisianthus"])
)

const last_year =
  ann + dated(:wedding_date, 9, 19, year: 2026) + dated(:start_date, 2, 1, year: 2026)

// The zinnias are started on June 12.
const last_years_wedding = wedding_of(last_year + wanting("zinnia", 80))

fn caution_on(tab: BrowserTab, page: Str) -> Text {
  go_to(tab, page)
  tab.texts(css(".gone-by")).join(" | ")
}

test "a sowing day that has passed is named above the letter and the calendar, and in its chapter" {
  tab = open_wedding(july_wedding, "The letter")
  expect tab.count(css(".gone-by ~ .letter")) == 1
  for page in ["The letter", "Lisianthus", "Sowing calendar"] {
    expect caution_on(tab, page) == "Lisianthus was due to be started on February 10. {kept_to_it}"
  }

  expect tab.count(css(".gone-by ~ .months")) == 1
  expect caution_on(tab, "Zinnia") == "" and caution_on(tab, "The wedding") == ""
}

test "a sowing that's due today hasn't passed" with Clock = at_noon_on(2027, 2, 10) {
  tab = open_wedding(july_wedding, "The letter")
  for page in ["The letter", "Lisianthus", "Sowing calendar"] { expect caution_on(tab, page) == "" }
}

test "several are listed by their days, and each chapter has its own"
    with Clock = at_noon_on(2027, 4, 24) {
  tab = open_wedding(july_wedding, "The letter")
  for page in ["The letter", "Sowing calendar"] {
    expect caution_on(tab, page)
      == "Lisianthus was due to be started on February 10 and Zinnia on April 23. {kept_to_it}"
  }

  expect caution_on(tab, "Zinnia") == "Zinnia was due to be started on April 23. {kept_to_it}"
}

test "a substitute is warned of, but not perennials that she has or a flower that has a gap"
    with Clock = at_noon_on(2027, 8, 1) {
  tab = open_wedding(sample_with([]), "The letter")
  expect caution_on(tab, "The letter")
    == "Lisianthus was due to be started on April 6, Café dahlia on May 12, China aster on May 18 and Zinnia on May 28. {kept_to_it}"
  expect caution_on(tab, "Café dahlia").starts_with("Café dahlia was due")
  for page in ["Mountain mint", "Ivory sunflower", "Peony"] { expect caution_on(tab, page) == "" }
}

// All that the almanac says apart from its cautions, and then the letter as it's copied.
fn almanac_despite(caution: Str) -> List<Text> {
  tab = open_wedding(july_wedding, "The wedding")
  var said = List<Text>()
  for page in ["Three seasons", "Sowing calendar", "Seed order", "Bed lengths", "The letter"] {
    go_to(tab, page)
    said.append(tab.texts(css(".book-leaf > :not(.gone-by)")))
  }

  expect caution_on(tab, "The letter").contains(caution)
  tab.click("Copy the letter")
  said.push(tab.copied() else "")
  expect saved_wedding(tab) == july_wedding
  tab.close()
  said
}

test "today's date changes nothing else in the almanac, or in the letter that's copied"
    with Clock = at_noon_on(2027, 2, 10) {
  set_time_limit(2m)
  before_any = almanac_despite("")
  expect before_any[before_any.size - 1].contains("I can promise you 140 stems")

  // These lead to March 1, April 24 and the day after the wedding.
  for (days, caution) in [(19, "February 10."), (54, "April 23."), (99, "has passed")] {
    wait(24h * days)
    expect almanac_despite(caution) == before_any
  }
}

test "a wedding day that has passed is told instead, and in its own chapter too" {
  tab = open_wedding(last_years_wedding, "The letter")
  expect tab.texts(css(".letter li")) == ["Zinnia, apricot 80 stems"]
  for page in ["The letter", "Sowing calendar", "Zinnia", "The wedding"] {
    expect caution_on(tab, page)
      == "The wedding day, Saturday, September 19, 2026, has passed. Check its date."
  }

  expect not tab.is_visible("You have 230 days to grow them.")
}

test "on the wedding day itself, it's the sowing that has passed"
    with Clock = at_noon_on(2026, 9, 19) {
  tab = open_wedding(last_years_wedding, "The letter")
  for page in ["The letter", "Sowing calendar", "Zinnia"] {
    expect caution_on(tab, page) == "Zinnia was due to be started on June 12. {kept_to_it}"
  }

  expect caution_on(tab, "The wedding") == "" and tab.is_visible("You have 230 days to grow them.")
}

test "a past wedding with nothing to sow is still told of, but not in its flowers' chapters" {
  mint = wanting("mint", 45) + growing("mint", 40)
  sunflowers = wanting("white_sunflower", 40) + sown_once("white_sunflower")
  wedding = wedding_of(last_year + mint + sunflowers + ordering(["mint", "white_sunflower"]))
  tab = open_wedding(wedding, "The letter")
  for page in ["The letter", "Sowing calendar"] {
    expect caution_on(tab, page).contains("has passed")
  }

  for page in ["Mountain mint", "Ivory sunflower"] { expect caution_on(tab, page) == "" }
}

test "a mistyped year is noticed as soon as it's given" {
  tab = open_tab("/?page=wedding")
  for answer in ["Ana and Bo", "2026-09-19"] { fill_in(tab, answer) }
  expect tab.has_text(css(".gone-by"), "September 19, 2026, has passed")
}

test "the cautions aren't printed" {
  tab = open_wedding(each(july_wedding, last_years_wedding), "The letter")
  for page in ["The letter", "Sowing calendar"] {
    go_to(tab, page)
    expect tab.is_visible(css(".gone-by"))
    tab.set_printing(true)
    expect not tab.is_visible(css(".gone-by")) and tab.is_visible(css(".letter, .months"))
    tab.set_printing(false)
  }
}

// At noon in Greenwich, Auckland is an hour into the next day.
test "today is her own date, as it was when the page opened" with Clock = at_noon_on(2027, 2, 10) {
  (zone, cautions) = each(("Pacific/Auckland", 1), ("America/Chicago", 0))
  tab = tab_with(Diary.of(july_wedding))
  tab.set_time_zone(zone)
  tab.visit("/")
  wait(24h)
  go_to(tab, "The letter")
  expect tab.count(css(".gone-by")) == cautions
  tab.reload()
  expect tab.count(css(".gone-by")) == 1
}
