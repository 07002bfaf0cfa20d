// What the chapters and Three seasons say of plants that several weddings cut from.
import test_tabs { css }
import ../rules/helpers { ann, bed_of, couple, dated, growing, season_of, wanting }
import ./steps { fill_in, open_season, reopen, turn_to, turn_to_wedding }

with test_tabs

const for_ann = ann + wanting("zinnia", 80)
const for_bea = couple("Bea", 9, 11) + wanting("zinnia", 120)

test "the shared bloom is drawn beside a wedding's own, with the stems from each" {
  tab = open_season(season_of([], [for_ann, for_bea]), "Bea", each("Zinnia", "Three seasons"))
  expect tab.texts(css(".verdict")) == ["You can promise 120 of 120 stems"]
  expect tab.texts(css(".source")) == [
    "80 stems from Ann’s planting, holding 280 of 280 free plants",
    "40 stems from this wedding’s own planting",
  ]
  expect tab.texts(css(".track-note"))
    == List<Text>.filled(3, "80 stems") + List<Text>.filled(3, "40 stems")
  for (source, days) in [(1, "Aug 20 to Oct 9"), (2, "Aug 13 to Oct 7")] {
    ordinary = ".source:nth-of-type({source}) + .track + .track"
    expect tab.attribute(css("{ordinary} .bloom"), "aria-label") == days
  }

  turn_to(tab, "Zinnia")
  expect tab.texts(css(".figures dd")) == ["Jun 4", "140", "27 feet"]
  expect tab.count(css(".caution, .shortfall")) == 0
}

test "a wedding that needs no sowing is drawn only the planting that it cuts from" {
  for_later = couple("Bea", 9, 20) + wanting("zinnia", 80)
  tab = open_season(season_of([bed_of(80)], [for_ann, for_later]), "Bea", "Zinnia")
  expect tab.texts(css(".source"))
    == ["80 stems from Ann’s planting, holding 280 of 280 free plants"]
  expect tab.count(css(".track")) == 3 and tab.count(css(".figures")) == 0
  expect tab.has_text(css(".facing"), "Nothing is sown for this wedding")
}

test "shared stems leave a shortfall and not a gap, though nothing can be sown in time" {
  diary = season_of([], [for_ann, for_bea + [dated(:start_date, 8, 1)]])
  tab = open_season(diary, "Bea", "Zinnia")
  expect tab.texts(css(".verdict, .shortfall h2, nav .short"))
    == ["40 short", "You can promise 80 of 120 stems", "40 stems short"]
  expect tab.texts(css(".reason")) == [
    "Earlier plantings give 80 stems, and the rest would need their own. They can’t be started soon enough. In a late season, they open on Oct 17.",
  ]
  expect tab.count(css(".held")) == 0
}

test "a chapter names the weddings that hold plants, only if those would have helped" {
  (month, day, stems, held) = each(
    (9, 19, "41", "Ann’s wedding holds plants that would have given more."),
    (7, 31, "41", ""),
    (10, 9, "0", ""),
  )
  diary = season_of([bed_of(80)], [for_ann, couple("Bea", month, day) + wanting("zinnia", 80)])
  tab = open_season(diary, "Bea", "Zinnia")
  expect tab.texts(css(".verdict strong")) == [stems] and tab.texts(css(".held")).join("") == held
  expect tab.has_text(css(".reason"), "frost") == (month == 10)
}

test "perennials that she has are counted once, for every wedding" {
  set_time_limit(2m)
  weddings = [("Ann", 18, 10), ("Bea", 20, 20), ("Cy", 19, 30)].map(
    ((name, day, stems)) => couple(name, 9, day) + wanting("mint", stems)
  )
  tab = open_season(season_of(growing("mint", 100), weddings), "Cy", "Mountain mint")
  expect tab.texts(css(".source, .held")) == [
    "18 stems from the plants that you have, holding 37 of 38 free plants",
    "Ann’s and Bea’s weddings hold plants that would have given more.",
  ]

  reopen(tab, "Plants")
  fill_in(tab, "200")
  for (name, stems) in [("Ann", "10"), ("Bea", "20"), ("Cy", "30")] {
    turn_to_wedding(tab, name, "Mountain mint")
    expect tab.texts(css(".answer, .verdict strong, .held"))[3..] == ["200 plants", stems]
  }
}

test "a chapter says when its figures rest on an unfinished wedding" {
  (earlier, is_told) = each((ann, true), (for_ann, false))
  tab = open_season(season_of([], [earlier, for_bea]), "Bea", "Zinnia")
  expect tab.is_visible("An earlier wedding is unfinished, so this may still change.") == is_told
}
