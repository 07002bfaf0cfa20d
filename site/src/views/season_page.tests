import json
import test_tabs { BrowserTab, css, open_tab }
import ../rules/helpers { ann, ann_and_bea, anns_zinnias, couple, season_of, wanting }
import ./steps { answers, fill_in, open_saved_text, open_season, reopen, go_to }

with test_tabs

fn rows(tab: BrowserTab) -> List<Text> {
  go_to(tab, "The season")
  tab.texts(css("tbody td")).chunks(4).map(cells => cells[..3].join(" | "))
}

test "a wedding is added to a saved one, with no question about the farm, and changes nothing of it" {
  set_time_limit(2m)

  // Before there were seasons, the page saved just a notebook.
  tab = open_saved_text(json.encode(ann_and_bea.notebook(0)))
  go_to(tab, "Zinnia")
  expect tab.texts(css(".figures dd")) == ["Jun 11", "280", "53 feet"]
  go_to(tab, "The letter")
  letter = tab.texts(css(".letter"))

  go_to(tab, "The season")
  expect tab.is_disabled("Remove Ann")
  tab.click("Add a wedding")
  for answer in ["Bea", "2027-09-11", "2027-02-01"] { fill_in(tab, answer) }
  expect tab.texts(css(".open-wedding")) == ["Bea"] and tab.count(css("nav .mark")) == 4
  go_to(tab, "The couple’s wishes")
  tab.click(css(".gallery button", text: "Zinnia"))
  tab.click("Next: Zinnia")
  fill_in(tab, "120")
  for answer in ["No", "Twice a week"] { tab.click(answer) }
  go_to(tab, "The letter")
  tab.reload()
  expect tab.texts(css(".greeting, .letter li")) == ["Dear Bea,", "Zinnia, apricot 120 stems"]
  expect not tab.has_text(css(".letter"), "Ann")

  expect rows(tab) == [
    "Ann | Saturday, September 18, 2027 | 80 of 80 stems",
    "Bea open | Saturday, September 11, 2027 | 120 of 120 stems",
  ]
  tab.click("Open Ann")
  go_to(tab, "The letter")
  expect tab.texts(css(".letter")) == letter
}

test "removing a wedding asks first, keeps the farm, and plans the later ones again" {
  tab = open_season(ann_and_bea, each("Ann", "Bea"), "The season")
  tab.click("Remove Ann")
  expect tab.has_text(css("dialog"), "booked later will be planned again")
  tab.click("Cancel")
  expect rows(tab).size == 2

  tab.click("Remove Ann")
  tab.click("Remove")
  expect tab.is_focused("Add a wedding")
  expect rows(tab) == ["Bea open | Saturday, September 11, 2027 | 120 of 120 stems"]
  expect tab.is_disabled("Remove Bea")
  go_to(tab, "Sowing calendar")
  expect tab.texts(css(".day"))[0] == "Fri 4"
  expect tab.texts(css(".detail"))[..2] == ["495 seeds", "420 plants in Bed, 0–79 ft"]
}

test "a wedding is listed before it has a name or a date, and two of one name are told apart" {
  diary = season_of([], [anns_zinnias, wanting("zinnia", 30), ann + wanting("cosmos", 1200)])
  expect rows(open_season(diary, "Ann (1)", "The season")) == [
    "Ann (1) open | Saturday, September 18, 2027 | 80 of 80 stems",
    "Couple 2 | No date yet | 0 of 30 stems so far",
    "Ann (3) | Saturday, September 18, 2027 | 201 of 1,200 stems so far",
  ]
}

test "each question says whose it is, and the farm's answers are every wedding's" {
  tab = open_season(ann_and_bea, "Bea", "The wedding")
  expect tab.texts(css(".closed-question:has(.whose) .topic")) == ["Signed"]
  reopen(tab, "The couple")
  expect tab.texts(css(".open-question .rubric")) == ["For this wedding only"]
  fill_in(tab, "Beatrice")
  reopen(tab, "Signed")
  expect tab.texts(css(".open-question .rubric")) == ["For the farm, and all your weddings"]
  fill_in(tab, "Iris")

  go_to(tab, "The season")
  tab.click("Open Ann")
  expect answers(tab) == ["Ann", "Saturday, September 18, 2027", "Monday, February 1, 2027", "Iris"]
}

test "two tabs each answer for their own wedding, and neither outlives its removal" {
  (first, second) = (open_season(ann_and_bea, "Bea", "Zinnia"), open_tab("/?page=flower-zinnia"))
  for tab in [first, second] { reopen(tab, "They would like") }
  first.type(css("#answer"), "30")
  fill_in(second, "70")
  first.click("Next")
  expect (answers(first)[0], answers(second)[0]) == ("30 stems", "70 stems")

  reopen(first, "They would like")
  first.type(css("#answer"), "5")
  go_to(second, "The season")
  second.click("Remove Bea")
  second.click("Remove")
  expect first.texts(css(".open-wedding")) == ["Ann"] and answers(first)[0] == "70 stems"
}

test "the sample is a season apart, and Start over erases every wedding of her own" {
  tab = open_season(ann_and_bea, "Bea", "The season")
  tab.click("Flowers for a Fixed Date")
  tab.click("See a sample wedding")
  expect rows(tab) == ["Nora and Theo open | Saturday, September 18, 2027 | 265 of 305 stems"]
  tab.click("Add a wedding")
  expect rows(tab).size == 2
  tab.click("Reset the sample")
  tab.click("Yes, start over")
  expect rows(tab).size == 1

  tab.click("Go to my own wedding")
  expect rows(tab).size == 2
  tab.click("Start over")
  expect tab.has_text(css("dialog"), "all 2 weddings")
  tab.click("Yes, start over")
  expect tab.is_visible("Begin the interview")
  expect rows(tab) == ["Couple 1 open | No date yet | 0 of 0 stems so far"]
}

test "she's warned if a flower that she removes is in any of her weddings" {
  diary = season_of([], [anns_zinnias, couple("Bea", 9, 11) + wanting("amaranth", 9)])
  tab = open_season(diary, "Ann", "The catalog")
  tab.click("Remove Amaranth")
  expect tab.has_text(css("dialog"), "It will drop out of your own wedding too.")
}
