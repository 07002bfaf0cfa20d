import test_tabs { BrowserTab, css, open_tab }
import ../rules/helpers {
  ann, bed_of, couple, replacing, sample_with, season_of, sown_once, staggered, wanting, wedding_of,
}
import ./steps { answers, fill_in, go_to, open_sample, open_season, open_wedding, reopen }

with test_tabs

test "a gap prompts another sowing, which gives what it said it would" {
  tab = open_sample("Ivory sunflower")
  expect tab.texts(css(".track-note")) == ["a gap", "in time", "a gap"]
  expect tab.texts(css("nav .short")) == ["40 short"]
  expect tab.has_text(css(".reason"), "If the season is early or late,")
  expect tab.texts(css(".remedy small")) == ["Promise 40 stems from 42 feet of bed"]

  tab.click(css(".remedy strong", text: "Make 2 sowings, 10 days apart"))
  expect tab.texts(css(".track-note")) == ["40 stems", "40 stems", "40 stems"]
  expect tab.texts(css(".figures dd")) == ["Jul 11", "500", "42 feet"]
  expect tab.count(css(".shortfall, nav .short")) == 0
}

test "a substitute opens a chapter, which keeps its answers if it's withdrawn and offered again" {
  tab = open_sample("Ivory sunflower")
  tab.click(css(".offer strong", text: "Calendula"))
  tab.click("Next: Calendula")
  for answer in ["Yes", "Once a week", "No", "Yes"] { tab.click(answer) }
  expect tab.has_text(css(".portrait"), "It stands in for Ivory sunflower.")

  go_to(tab, "Ivory sunflower")
  expect tab.texts(css(".chosen-substitute p")) == ["Calendula stands in for 40 stems."]
  tab.click("Withdraw it")
  expect tab.is_visible("Next: Zinnia")
  tab.click(css(".offer strong", text: "Calendula"))
  tab.click("Next: Calendula")
  expect answers(tab) == ["Yes", "Once a week", "No", "Yes"]
}

test "a substitute that she withdrew with a gap of its own is still offered" {
  tab = open_sample("Ivory sunflower")
  offers = tab.texts(css(".offer strong"))
  tab.click(css(".offer strong", text: "Sunflower"))
  tab.click("Next: Sunflower")
  for _ in 0..3 { tab.click("No") }
  go_to(tab, "Ivory sunflower")
  tab.click("Withdraw it")
  expect tab.texts(css(".offer strong")) == offers

  tab.click(css(".offer strong", text: "Sunflower"))
  tab.click("Next: Sunflower")
  expect answers(tab) == ["No", "No", "No"]
}

// The bed's 112 zinnias give 32 of the 60 stems.
test "when the beds are full, a substitute is offered for the tunnel if she has one" {
  wedding = wedding_of(
    bed_of(21) + ann + wanting("scarlet_zinnia", 60) + [("scarlet_zinnia", :in_tunnel, :no)]
  )
  tab = open_wedding(wedding, "Scarlet zinnia")
  expect tab.is_visible("No flower of a like color could be promised in its place.")

  go_to(tab, "Cooler and tunnel")
  reopen(tab, "A tunnel")
  tab.click("Yes")
  go_to(tab, "Scarlet zinnia")
  expect tab.texts(css(".offer small")).has("About 28 stems if you grow them in the tunnel")
}

test "the offers go quietly when another tab starts over" {
  (first, second) = (open_wedding(sample_with([]), "Ivory sunflower"), open_tab("/"))
  expect first.count(css(".offer")) > 0
  second.click("Start over")
  second.click("Yes, start over")
  expect first.is_visible("Begin the interview")
}

test "too few perennials are a shortfall and not a gap" {
  tab = open_sample("Mountain mint")
  reopen(tab, "Plants")
  fill_in(tab, "10")
  expect tab.texts(css(".shortfall h2")) == ["33 stems short"]
  expect tab.has_text(css(".reason"), "there aren’t enough plants")
}

// The sowings open on August 15 and every 14 days after, and each blooms for 10.
test "she's told of a lull between sowings" {
  tab = open_sample("Frosts and losses")
  reopen(tab, "Seasons swing by")
  fill_in(tab, "14")
  go_to(tab, "Ivory sunflower")
  reopen(tab, "Staggered sowings")
  tab.click("Yes")
  fill_in(tab, "5")
  fill_in(tab, "14")
  expect tab.texts(css(".caution")) == [
    "There’s a lull between your sowings. A season that ran 8 days early would give nothing, so it’s safer to sow closer together.",
  ]
}

// They open on August 23 and every 10 days after, so the first and the last are too far off.
test "she's told of sowings that are no use" {
  wedding = wedding_of(ann + wanting("sunflower", 40) + staggered("sunflower", 5, 10))
  expect open_wedding(wedding, "Sunflower").texts(css(".caution"))
    == ["2 sowings would miss the wedding in any season."]
}

test "a question that's open follows a remedy that answers it" {
  tab = open_sample("Ivory sunflower")
  reopen(tab, "Staggered sowings")
  tab.click("Yes")
  fill_in(tab, "2")
  tab.type("Slide to choose", "3")
  tab.click(css(".remedy strong", text: "Make 2 sowings, 10 days apart"))
  expect tab.value(css("#answer")) == "10"
}

// Calendula would take 21 of the last 32 feet, which leaves room for 13 of the 30 dahlias.
test "an offer says what it would take from other flowers" {
  expect open_sample("Ivory sunflower").texts(css(".offer small"))[2]
    == "About 40 stems, but lose 17 stems of other flowers"
}

// The sunflowers would leave one foot, for 2 of the 21 calendulas that would still be needed.
test "a remedy says what it would take from the flower's own substitute" {
  sunflowers = wanting("sunflower", 40) + sown_once("sunflower")
  wedding = wedding_of(bed_of(21) + ann + sunflowers + replacing("sunflower", "calendula"))
  tab = open_wedding(wedding, "Calendula")
  for answer in ["Yes", "Twice a week"] { tab.click(answer) }
  go_to(tab, "Sunflower")
  expect tab.texts(css(".chosen-substitute p")) == ["Calendula stands in for 40 stems."]
  expect tab.texts(css(".remedy small"))
    == ["Promise 19 stems from 20 feet of bed, but lose 19 stems of other flowers"]
}

test "a gap is explained with its dates" {
  (wedding, flower, reason) = each(
    ("2027-10-09", "Zinnia", "In an early season, frost takes them on Oct 3."),
    ("2027-06-12", "Zinnia", "In a late season, they open on Jul 21."),
    ("2027-09-18", "Peony", "They ordinarily bloom from May 30 to Jun 12,"),
  )
  tab = open_sample("The wedding")
  reopen(tab, "Wedding day")
  fill_in(tab, wedding)
  go_to(tab, flower)
  expect tab.has_text(css(".reason"), reason)
}

// In a late year, the first sowing blooms from July 18 to 27, and the second from August 1.
fn four_sowings_for_july(day: Int) -> BrowserTab {
  sunflowers = wanting("sunflower", 60) + staggered("sunflower", 4, 14)
  open_wedding(wedding_of(bed_of(100) + couple("Ann", 7, day) + sunflowers), "Sunflower")
}

test "a wedding that falls between sowings isn't blamed on a late start" {
  tab = four_sowings_for_july(31)
  expect tab.texts(css(".verdict")) == ["You can promise 0 of 60 stems"]
  expect tab.texts(css(".reason"))
    == ["If the season is early or late, no sowing is in bloom when you need to cut."]
  expect tab.texts(css(".remedy strong, .remedy small"))
    == ["Make 2 sowings, 10 days apart", "Promise 60 stems from 64 feet of bed"]
}

test "a first sowing that opens after the last cutting day can't be started soon enough" {
  expect four_sowings_for_july(each(17, 18)).texts(css(".reason"))
    == ["They can’t be started soon enough. In a late season, they open on Jul 18."]
}

fn asters_three_weeks_apart(sowings: Int) -> BrowserTab {
  wedding = ann + wanting("china_aster", 20) + staggered("china_aster", sowings, 21)
  open_season(season_of([], [wedding]), "Ann", "China aster")
}

test "an even number of sowings can miss the wedding, and the remedy is to sow once" {
  tab = asters_three_weeks_apart(each(2, 4))
  expect tab.texts(css(".verdict strong, .reason, .remedy strong, .remedy small")) == [
    "0",
    "If the season is ordinary, no sowing is in bloom when you need to cut.",
    "Sow them all at once",
    "Promise 20 stems from 32 feet of bed",
  ]
}

test "an odd number fills the order from its middle sowing alone" {
  tab = asters_three_weeks_apart(3)
  expect tab.texts(css(".verdict strong, .figures dd, .caution"))
    == ["20", "May 2", "1,125", "96 feet", "2 sowings would miss the wedding in any season."]
}

test "closing the sample's gap adds its sunflowers to the letter, and changes no other line" {
  tab = open_sample("The letter")
  expect tab.has_text(css(".opening"), "I can promise you 265 stems:")
  go_to(tab, "Ivory sunflower")
  tab.click(css(".remedy strong", text: "Make 2 sowings, 10 days apart"))
  go_to(tab, "The letter")
  expect tab.has_text(css(".opening"), "I can promise you 305 stems:")
  expect tab.texts(css(".letter li")) == [
    "Lisianthus, blush 60 stems",
    "Ivory sunflower, cream 40 stems",
    "Zinnia, apricot 80 stems",
    "China aster, lavender 50 stems",
    "Café dahlia, blush 30 stems",
    "Mountain mint, green 45 stems",
  ]
}
