// What the chapters and Three seasons say of plants that several weddings cut from.
import test_tabs { BrowserTab, css }
import ../rules/helpers {
  Given, ann, ann_and_bea, anns_zinnias, beas_zinnias, bed_of, couple, dated, five_day_cooler,
  growing, ordering, replacing, season_of, wanting,
}
import ./steps { fill_in, go_to, go_to_wedding, open_season, reopen }

with test_tabs

test "the shared bloom is drawn beside a wedding's own, with the stems from each" {
  tab = open_season(ann_and_bea, "Bea", each("Zinnia", "Three seasons"))
  expect tab.texts(css(".verdict")) == ["You can promise 120 of 120 stems"]
  expect tab.texts(css(".source")) == [
    "80 stems from Ann’s planting, holding 280 of 280 free plants",
    "40 stems from this wedding’s own planting",
  ]
  expect tab.texts(css(".track-note"))
    == List<Text>.filled(3, "80 stems") + List<Text>.filled(3, "40 stems")
  for (source, days) in [(1, "Aug 20 to Oct 9"), (2, "Aug 13 to Oct 7")] {
    ordinary = ".source:nth-of-type({source}) + .track + .track"
    expect tab.attribute(css("{ordinary} .bloom"), "aria-label") == days
  }

  go_to(tab, "Zinnia")
  expect tab.texts(css(".figures dd")) == ["Jun 4", "140", "27 feet"]
  expect tab.count(css(".caution, .shortfall")) == 0
}

test "a wedding that needs no sowing is drawn only the planting that it cuts from" {
  for_later = couple("Bea", 9, 20) + wanting("zinnia", 80)
  tab = open_season(season_of(bed_of(80), [anns_zinnias, for_later]), "Bea", "Zinnia")
  expect tab.texts(css(".source"))
    == ["80 stems from Ann’s planting, holding 280 of 280 free plants"]
  expect tab.count(css(".track")) == 3 and tab.count(css(".figures")) == 0
  expect tab.has_text(css(".facing"), "Nothing is sown for this wedding")
}

test "shared stems leave a shortfall and not a gap, though nothing can be sown in time" {
  diary = season_of([], [anns_zinnias, beas_zinnias + dated(:start_date, 8, 1)])
  tab = open_season(diary, "Bea", "Zinnia")
  expect tab.texts(css(".verdict, .shortfall h2, nav .short"))
    == ["40 short", "You can promise 80 of 120 stems", "40 stems short"]
  expect tab.texts(css(".reason")) == [
    "Earlier plantings give 80 stems, and the rest would need their own. They can’t be started soon enough. In a late season, they open on Oct 17.",
  ]
  expect tab.count(css(".held")) == 0
}

test "a chapter names the weddings that hold plants, only if those would have helped" {
  (month, day, stems, held) = each(
    (9, 19, "41", "Ann’s wedding holds plants that would have given more."),
    (7, 31, "41", ""),
    (10, 9, "0", ""),
  )
  diary = season_of(bed_of(80), [anns_zinnias, couple("Bea", month, day) + wanting("zinnia", 80)])
  tab = open_season(diary, "Bea", "Zinnia")
  expect tab.texts(css(".verdict strong")) == [stems] and tab.texts(css(".held")).join("") == held
  expect tab.has_text(css(".reason"), "frost") == (month == 10)
}

fn mint_for(name: Str, day: Int, stems: Int) -> List<Given> {
  couple(name, 9, day) + wanting("mint", stems)
}

test "perennials that she has are counted once, for every wedding" {
  set_time_limit(2m)
  weddings = [mint_for("Ann", 18, 10), mint_for("Bea", 20, 20), mint_for("Cy", 19, 30)]
  tab = open_season(season_of(growing("mint", 100), weddings), "Cy", "Mountain mint")
  expect tab.texts(css(".source, .held")) == [
    "18 stems from the plants that you have, holding 37 of 38 free plants",
    "Ann’s and Bea’s weddings hold plants that would have given more.",
  ]

  reopen(tab, "Plants")
  fill_in(tab, "200")
  for (name, stems) in [("Ann", "10"), ("Bea", "20"), ("Cy", "30")] {
    go_to_wedding(tab, name, "Mountain mint")
    expect tab.texts(css(".answer, .verdict strong, .held"))[3..] == ["200 plants", stems]
  }
}

test "a chapter says when its figures rest on an unfinished wedding" {
  (earlier, is_told) = each((ann, true), (anns_zinnias, false))
  tab = open_season(season_of([], [earlier, beas_zinnias]), "Bea", "Zinnia")
  expect tab.is_visible("An earlier wedding is unfinished, so this may still change.") == is_told
}

test "a remedy counts shared stems, and may be to leave them out of the cooler" {
  farm = bed_of(35) + five_day_cooler
  dahlias = wanting("dahlia", 30) + [("dahlia", :in_cooler, :yes)]
  diary = season_of(farm, [ann + dahlias, couple("Bea", 9, 21) + dahlias])
  tab = open_season(diary, "Bea", "Café dahlia")
  expect tab.texts(css(".verdict strong, .remedy strong, .remedy small"))
    == ["0", "Don’t hold them in the cooler", "Promise 15 stems"]

  tab.click(css(".remedy"))
  expect tab.texts(css(".source"))[0]
    == "15 stems from Ann’s planting, holding 43 of 43 free plants"
  go_to(tab, "Sowing calendar")
  expect tab.texts(css(".detail"))[0] == "46 tubers in Bed, 0–35 ft"
}

fn offer_of(tab: BrowserTab, name: Str) -> Text? {
  tab.texts(css(".offer small")).get(try tab.texts(css(".offer strong")).find(name))
}

test "an earlier wedding's substitute is offered, though no bed is free" {
  set_time_limit(2m)
  peonies = wanting("dahlia", 1) + wanting("peony", 30)
  weddings = [
    ann + peonies + replacing("peony", "dahlia"),
    couple("Bea", 9, 11)
      + wanting("zinnia", 80)
      + wanting("peony", 30)
      + ordering(["zinnia", "peony"]),
  ]
  tab = open_season(season_of(bed_of(80) + growing("peony", 20), weddings), "Bea", "Peony")
  expect offer_of(tab, "Café dahlia") == "About 30 stems"

  tab.click(css(".offer strong", text: "Café dahlia"))
  tab.click("Next: Café dahlia")
  for answer in ["No", "Twice a week"] { tab.click(answer) }
  go_to(tab, "The letter")
  expect tab.has_text(css(".opening"), "I can promise you 48 stems:")
  expect tab.texts(css(".letter li")) == ["Zinnia, apricot 18 stems", "Café dahlia, blush 30 stems"]
  go_to(tab, "Seed order")
  expect tab.texts(css("tbody strong"))[0] == "90 tubers"
  go_to(tab, "Sowing calendar")
  expect tab.texts(css(".detail")).filter(it => it.ends_with(" ft"))
    == ["90 tubers in Bed, 0–68 ft", "64 plants in Bed, 68–80 ft"]
}

// Fifty sedum give 22 stems, and Ann's 15 hold 33 of them.
test "a perennial that's in another wedding is offered for what its free plants give" {
  (flower, day, offer) = each(
    ("sedum", 19, "About 7 stems"),
    ("sedum", 25, "About 22 stems"),
    ("mint", 19, "If you grow them"),
  )
  weddings = [ann + wanting(flower, 15), couple("Bea", 9, day) + wanting("peony", 30)]
  farm = growing("sedum", 50) + growing("peony", 20)
  expect offer_of(open_season(season_of(farm, weddings), "Bea", "Peony"), "Autumn sedum") == offer
}

test "three weddings that hold her perennials are named in one list" {
  weddings = [("Ann", 18, 10), ("Bea", 18, 10), ("Cat", 19, 10), ("Dee", 18, 30)].map(
    ((name, day, stems)) => mint_for(name, day, stems)
  )
  tab = open_season(season_of(growing("mint", 100), weddings), "Dee", "Mountain mint")
  expect tab.texts(css(".source, .held")) == [
    "18 stems from the plants that you have, holding 37 of 37 free plants",
    "Ann’s, Bea’s and Cat’s weddings hold plants that would have given more.",
  ]
}

test "one stem and one free plant are written in the singular" {
  diary = season_of(growing("mint", 22), [mint_for("Ann", 18, 10), mint_for("Bea", 18, 1)])
  expect open_season(diary, "Bea", "Mountain mint").texts(css(".verdict, .source, .shortfall h2"))
    == [
      "You can promise 0 of 1 stem",
      "0 stems from the plants that you have, holding 0 of 1 free plant",
      "1 stem short",
    ]
}
