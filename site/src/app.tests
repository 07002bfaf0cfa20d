import test_tabs { BrowserTab, css, open_tab }
import ./rules/catalog { original }
import ./rules/flowers { Flower, Habit }
import ./rules/generated { Setting, any_catalog }
import ./rules/notebook { Notebook }
import ./rules/plans { Plan }
import ./rules/season { plans_for }
import ./rules/troubles { Trouble, trouble_with }
import ./views/steps { fill_in, go_to, open_sample, open_season, open_wedding }

with test_tabs

test "the page opens at its cover" {
  tab = open_tab("/")
  expect tab.texts(css("h1")) == ["Flowers for a Fixed Date"]
  expect tab.count(css(".bouquet .blossom")) == 16
}

test "the pages turn, and Back and a reload keep their place" {
  tab = open_tab("/")
  tab.click("Begin the interview")
  tab.click("Next: Frosts and losses")
  tab.reload()
  expect tab.texts(css("h1")) == ["Frosts and losses"]
  tab.back()
  expect tab.texts(css("h1")) == ["The wedding"]
}

test "the sample has a chapter for each flower, and her own wedding has none yet" {
  tab = open_tab("/")
  tab.click("See a sample wedding")
  expect tab.texts(css("nav a:has(.sprig) .name")) == [
    "Lisianthus", "Ivory sunflower", "Zinnia", "China aster", "Peony", "Café dahlia",
    "Mountain mint",
  ]
  tab.click("Go to my own wedding")
  expect tab.count(css("nav .sprig")) == 0
}

test "an address that has no page shows the cover" {
  expect open_tab("/?page=flower-triffid").is_visible("Begin the interview")
}

test "a page opens at its top, with the focus on its heading" {
  tab = open_sample("Three seasons")
  tab.resize(1280, 500)
  tab.click("Next: Sowing calendar")
  expect tab.bounding_box(css("h1")).y > 0.0
  expect tab.is_focused(css("h1"))
}

test "the keyboard can reach every tooltip" {
  set_time_limit(2m)
  tab = open_sample("The wedding")
  var tips = 0
  for page in tab.texts(css("nav .name")) {
    go_to(tab, page)
    tips += tab.count(css("[data-tip]"))
    expect tab.count(css(`[data-tip]:not(button, a, [tabindex="0"])`)) == 0
  }

  expect tips > 0
}

test "every page fits a phone" {
  set_time_limit(2m)
  tab = open_sample("The wedding")
  tab.resize(360, 740)
  while tab.count(css("#next-page")) == 1 {
    tab.click(css("#next-page"))
    expect not tab.overflows_horizontally(css("html"))
  }

  tab.click("Contents")
  go_to(tab, "The catalog")
  expect not tab.overflows_horizontally(css("html")) and not tab.is_visible("The almanac")
}

// Twenty feet hold 60 cosmos. Pinched and picked weekly, each gives 14.4 stems over 42 days, so two
// days' cutting is 41.1 stems, and losses leave 32.9.
test "a whole interview ends in a letter that her one bed can keep" {
  set_time_limit(2m)
  tab = open_tab("/")
  tab.click("Begin the interview")
  for answer in ["Ana and Bo", "2027-09-11", "2027-03-15", "Iris"] { fill_in(tab, answer) }
  tab.click("Next: Frosts and losses")
  for _ in 0..4 { tab.click("Next") }
  tab.click("Next: Free beds")
  tab.type("Feet long, bed 1", "20")
  for _ in 0..2 { tab.click("Next") }
  tab.click("Next: Cooler and tunnel")
  for _ in 0..2 { tab.click("No") }
  tab.click("Next: The couple’s wishes")
  tab.click(css(".gallery button", text: "Cosmos"))
  tab.click("Next: Cosmos")
  fill_in(tab, "50")
  tab.click("Yes")
  tab.click("Once a week")
  expect tab.is_focused(css(".shortfall")) and tab.texts(css(".shortfall h2")) == ["18 stems short"]

  go_to(tab, "The letter")
  expect tab.texts(css(".letter li")) == ["Cosmos, white 32 stems"]
  expect tab.is_visible("You asked for 50 stems of Cosmos, and I can only be sure of 32.")
}

fn ask_for_zinnias(tab: BrowserTab, stems: Str) {
  go_to(tab, "The couple’s wishes")
  tab.click(css(".gallery button", text: "Zinnia"))
  tab.click("Next: Zinnia")
  fill_in(tab, stems)
  for answer in ["No", "Twice a week"] { tab.click(answer) }
}

test "the README's example goes just as it's shown" {
  set_time_limit(3m)
  tab = open_tab("/")
  tab.click("Begin the interview")
  for answer in ["Ann", "2027-09-18", "2027-02-01", "Hazel"] { fill_in(tab, answer) }
  tab.click("Next: Frosts and losses")
  for (month, day) in [("May", "5"), ("October", "10")] {
    tab.type("Month", month)
    tab.type("Day", day)
    tab.click("Next")
  }

  for answer in ["7", "20"] { fill_in(tab, answer) }
  tab.click("Next: Free beds")
  tab.type("Feet long, bed 1", "200")
  tab.click("Next")
  fill_in(tab, "36")
  tab.click("Next: Cooler and tunnel")
  for _ in 0..2 { tab.click("No") }
  ask_for_zinnias(tab, "80")
  expect tab.texts(css(".verdict")) == ["You can promise 80 of 80 stems"]

  go_to(tab, "The letter")
  expect tab.texts(css(".letter li")) == ["Zinnia, apricot 80 stems"]
  go_to(tab, "Seed order")
  expect tab.texts(css("tbody strong")) == ["330 seeds"]
  go_to(tab, "Bed lengths")
  expect tab.texts(css("tbody td:last-child")) == ["Oct 17"]
  go_to(tab, "Sowing calendar")
  expect tab.texts(css(".month h2, .chore")) == [
    "June 2027",
    "Fri 11 Start indoors Zinnia 330 seeds",
    "July 2027",
    "Fri 2 Plant out Zinnia 280 plants in Bed 1, 0–53 ft",
    "August 2027",
    "Fri 20 Start picking Zinnia twice a week, from when the first ones open",
    "September 2027",
    "Thu 16 Cut Zinnia daily through Sep 17, into water, for 80 stems",
  ]

  go_to(tab, "The season")
  tab.click("Add a wedding")
  for answer in ["Bea", "2027-09-11", "2027-02-01"] { fill_in(tab, answer) }
  ask_for_zinnias(tab, "120")
  expect tab.texts(css(".source, .figures dd")) == [
    "80 stems from Ann’s planting, holding 280 of 280 free plants",
    "40 stems from this wedding’s own planting",
    "Jun 4",
    "140",
    "27 feet",
  ]
}

test "she's told if her saved answers can't be read" {
  tab = open_tab("/")
  expect tab.count(css(".caution")) == 0
  tab.store(:local, "wedding", "torn")
  tab.reload()
  expect tab.has_text(css(".caution"), "couldn’t be read")
}

// A panic on any page fails the test.
fn read_from_cover_to_letter(wedding: Notebook, catalog: List<Flower>) {
  tab = open_wedding(wedding, "The wedding", catalog: catalog)
  while tab.count(css("#next-page")) == 1 { tab.click(css("#next-page")) }
  expect tab.count(css(".letter")) == 1
  tab.close()
}

// Reading takes seconds, so a wedding is read only if it has a kind of crop that none before it
// had.
test "every page opens, for any kind of crop in a likely wedding or an odd one" {
  set_time_limit(10m)
  is_odd = each(false, true)
  var seen = Set<(Habit, Bool, Bool, Trouble?)>()
  for seed in 0..200 {
    wedding = (if is_odd { Setting.odd } else { :likely }).unpulled_wedding(seed)
    catalog = if is_odd { any_catalog(seed) } else { original }
    plan = Plan.of(wedding, catalog) else panic("there's no farm")
    known = seen.size
    for crop in plan.crops() {
      seen.add(
        (crop.flower.habit, crop.promised() > 0, crop.sowings().is_empty(), trouble_with(crop))
      )
    }

    if seen.size > known { read_from_cover_to_letter(wedding, catalog) }
  }
}

test "every page opens and fits a phone, for a late wedding that shares several plantings" {
  set_time_limit(3m)
  diary = Setting.roomy.season_with_pulls(14)
  last = plans_for(diary, original)[4] else panic("there's no farm")
  expect last.crops().any(crop => crop.shares.size > 1)

  tab = open_season(diary, "Couple 4", "The season")
  tab.resize(360, 740)
  expect not tab.overflows_horizontally(css("html"))
  tab.click("Open Couple 4")
  while tab.count(css("#next-page")) == 1 {
    tab.click(css("#next-page"))
    expect not tab.overflows_horizontally(css("html"))
  }

  expect tab.count(css(".letter")) == 1
}

test "random clicks and keys don't break the page" {
  set_time_limit(3m)
  open_sample(each("The season", "Free beds", "Ivory sunflower", "The catalog"))
    .run_random_steps(60)
}
