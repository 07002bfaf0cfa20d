import test_tabs { css, open_tab }
import ../rules/helpers {
  ann, anns_zinnias, bed_of, beds_of, dated, pinched, season_of, southern_frosts, sown_once,
  staggered, wanting, wedding_of,
}
import ../rules/notebook { Notebook }
import ./steps { go_to, open_sample, open_season, open_wedding }

with test_tabs

test "the letter promises what the seasons show, and leaves out the gaps" {
  tab = open_sample("Three seasons")
  expect tab.texts(css(".verdict")) == ["You can promise 265 of 305 stems"]
  expect tab.texts(css(".year small"))
    == ["60 of 60", "0 of 40", "80 of 80", "50 of 50", "0 of 30", "30 of 30, for Peony", "45 of 45"]
  expect tab.texts(css(".track-note"))[12..18]
    == ["a gap", "a gap", "a gap", "30 stems", "30 stems", "30 stems"]

  go_to(tab, "The letter")
  expect tab.texts(css(".greeting")) == ["Dear Nora and Theo,"]
  expect tab.texts(css(".letter li")) == [
    "Lisianthus, blush 60 stems", "Zinnia, apricot 80 stems", "China aster, lavender 50 stems",
    "Café dahlia, blush 30 stems", "Mountain mint, green 45 stems",
  ]
  expect tab.texts(css(".caution a")) == ["Ivory sunflower"]

  tab.click("Copy the letter")
  copied = tab.copied() else ""
  expect copied.contains("I can promise you 265 stems:\n\n  Lisianthus (blush): 60 stems")
  expect copied.ends_with("Hazel, at Larkfield Farm")
}

test "there's no letter while any question is unanswered" {
  tab = open_sample("The couple’s wishes")
  tab.click(css(".gallery button", text: "Cosmos"))
  go_to(tab, "The letter")
  expect tab.count(css(".letter")) == 0
    and tab.has_text(css(".not-yet"), "You have 5 questions to go.")
  tab.click("Go to “Cosmos”")
  expect tab.texts(css("#prompt")) == ["How many stems would they like?"]
}

test "before the interview, each page of the almanac leads to its start" {
  for section in Section.all {
    expect open_tab("/?page={section.id}").is_visible("Go to “The wedding”")
  }
}

test "the calendar has every crop's chores in order, month by month" {
  tab = open_sample("Sowing calendar")
  expect tab.texts(css(".month h2"))
    == ["April 2027", "May 2027", "June 2027", "July 2027", "August 2027", "September 2027"]
  expect tab.texts(css(".month:nth-child(2) .day")) == ["Wed 12", "Tue 18", "Tue 25", "Fri 28"]
  expect tab.texts(css(".month:nth-child(2) .chore p")) == [
    "Plant out Café dahlia 31 tubers in Orchard bed, 8–32 ft",
    "Start indoors China aster 251 seeds (sowing 1 of 2)",
    "Start indoors China aster 251 seeds (sowing 2 of 2)",
    "Start indoors Zinnia 220 seeds",
  ]
}

test "the seed order covers every sowing, and leaves out what isn't sown" {
  tab = open_sample("Seed order")
  expect tab.texts(css("tbody .named")) == ["Lisianthus", "Zinnia", "China aster", "Café dahlia"]
  expect tab.texts(css("tbody strong")) == ["429 seeds", "220 seeds", "502 seeds", "31 tubers"]
  expect tab.texts(css("tbody td"))[12..18] == ["China aster", "2", "32", "376", "75%", "502 seeds"]
}

test "the bed lengths are listed, and the beds can be seen on any day" {
  tab = open_sample("Bed lengths")
  expect tab.texts(css("tbody td"))[6..12]
    == ["China aster", "Long bed", "36–52 ft", "16", "Jun 22", "Sep 27"]
  expect tab.count(css(".planting")) == 6 and tab.count(css(".absent, .taken")) == 0

  tab.type("Day to show", "-100")
  expect tab.texts(css(".walk strong")) == ["Jun 10"] and tab.count(css(".taken")) == 1
  expect tab.texts(css(".planting:not(.absent)")) == ["Café dahlia"]
  tab.type("Day to show", "-25")
  expect tab.texts(css(".planting:not(.in-leaf)")) == ["Zinnia"]
}

// What the calendar says to plant for a wedding with one flower, then its seed order and its
// promise.
fn almanac_for(wedding: Notebook) -> List<Text> {
  tab = open_wedding(wedding, "Sowing calendar")
  var lines = List<Text>()
  for at, month in tab.texts(css(".month h2")) {
    days = tab.texts(css(".month:nth-child({at + 1}) .day"))
    for number, chore in tab.texts(css(".month:nth-child({at + 1}) .detail")) {
      if chore.contains(" ft") { lines.push("{days[number]} {month}: {chore}") }
    }
  }

  go_to(tab, "Seed order")
  lines.push(tab.texts(css("tbody td")).join(" | "))
  go_to(tab, "The letter")
  lines + tab.texts(css(".letter li"))
}

fn hundred_dahlias(bed_feet: [Int]) -> Notebook {
  wedding_of(beds_of(bed_feet) + ann + wanting("dahlia", 100) + pinched("dahlia"))
}

fn sixty_in_two_sowings(id: Str, days_apart: Int) -> Notebook {
  wedding_of(bed_of(100) + ann + wanting(id, 60) + staggered(id, 2, days_apart))
}

test "a short bed gets the tubers that it holds, and the letter counts on those that come up" {
  expect almanac_for(hundred_dahlias([60])) == [
    "Wed 12 May 2027: 80 tubers in Bed, 0–60 ft",
    "Café dahlia | 1 | 60 | 76 | 95% | 80 tubers",
    "Café dahlia, blush 40 stems",
  ]
}

// Ten feet hold six pairs of tubers, with a foot to spare. Twenty in one piece would hold thirteen.
test "no tuber is planted half in one bed and half in the next" {
  expect almanac_for(hundred_dahlias([10, 10])) == [
    "Wed 12 May 2027: 24 tubers in Bed (1), 0–9 ft and Bed (2), 0–9 ft",
    "Café dahlia | 1 | 18 | 22 | 95% | 24 tubers",
    "Café dahlia, blush 11 stems",
  ]
}

// Eleven feet hold 14 rows of four zinnias, with half a foot to spare. Each gives 3/7 of a stem.
test "no seedling is planted half in one bed and half in the next" {
  wedding = wedding_of(beds_of([11, 11, 11]) + anns_zinnias + pinched("zinnia"))
  expect almanac_for(wedding) == [
    "Fri 18 June 2027: 168 plants in Bed (1), 0–11 ft and Bed (2), 0–11 ft and Bed (3), 0–11 ft",
    "Zinnia | 1 | 33 | 168 | 85% | 198 seeds",
    "Zinnia, apricot 72 stems",
  ]
}

test "each sowing has ground for all of its corms" {
  expect almanac_for(sixty_in_two_sowings("gladiolus", 12)) == [
    "Sat 12 June 2027: 474 corms in Bed, 0–40 ft (sowing 1 of 2)",
    "Thu 24 June 2027: 474 corms in Bed, 40–80 ft (sowing 2 of 2)",
    "Gladiolus | 2 | 80 | 900 | 95% | 948 corms",
    "Gladiolus, pink 60 stems",
  ]
}

test "tubers that start indoors take ground only for the plants that go out" {
  wedding = wedding_of(bed_of(100) + ann + wanting("tuberose", 40) + sown_once("tuberose"))
  expect almanac_for(wedding) == [
    "Tue 8 June 2027: 450 plants in Bed, 0–38 ft",
    "Tuberose | 1 | 38 | 450 | 85% | 530 tubers",
    "Tuberose, white 40 stems",
  ]
}

test "seed that's sown in place takes ground only for the plants left after thinning" {
  expect almanac_for(sixty_in_two_sowings("sunflower", 10)) == [
    "Fri 9 July 2027: 417 seeds in Bed, 0–32 ft (sowing 1 of 2)",
    "Mon 19 July 2027: 417 seeds in Bed, 32–64 ft (sowing 2 of 2)",
    "Sunflower | 2 | 64 | 750 | 90% | 834 seeds",
    "Sunflower, yellow 60 stems",
  ]
}

test "one stem from one foot of bed is written in the singular" {
  tab = open_season(season_of([], [ann + wanting("zinnia", 1)]), "Ann", "Zinnia")
  expect tab.texts(css(".figures dd")) == ["Jun 11", "4", "1 foot"]
  go_to(tab, "The letter")
  expect tab.has_text(css(".opening"), "I can promise you 1 stem:")
}

test "a southern calendar runs over the new year, with the sayings for its own summer" {
  wedding = ann + dated(:wedding_date, 3, 2, year: 2028) + wanting("cosmos", 60)
  tab = open_season(season_of(southern_frosts, [wedding]), "Ann", "Sowing calendar")
  expect tab.texts(css(".month h2, .saying")) == [
    "November 2027",
    "Sow one for the slug and one for the vase.",
    "December 2027",
    "A stem pinched is two stems earned.",
    "February 2028",
    "The more you cut, the more will come.",
  ]
}
