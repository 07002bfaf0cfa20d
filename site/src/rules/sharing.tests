import ./catalog { original }
import ./chores { chores_in }
import ./days { day_of, short }
import ./diary { Diary }
import ./helpers {
  Given, ann, ann_and_bea, anns_zinnias, beas_zinnias, bed_of, couple, dated, five_day_cooler,
  growing, plans_of, pulling, season_of, wanting,
}
import ./overdue { overdue_starts }
import ./plans { crops_in }
import ./questions { Answer }
import ./season { plans_for }

fn in_words(hold: Hold) -> Text { "{hold.stems} from {hold.held} of {hold.free.plants}" }

// For each wedding: its stems, its shares, its own plants, and who holds what it lacks.
fn outline(diary: Diary, id: Str) -> List<Text> {
  crops = crops_in(plans_for(diary, original), id)
  List.filled_by(crops.size, turn => {
    crop = crops[turn] else panic("it isn't grown")
    var parts: List<Text> = ["{crop.promised()} stems"]
    for share in crop.shares {
      :sown_for(planter) = share.hold.source else panic("a share is of a planting")
      parts.push("{in_words(share.hold)} at {planter}")
    }

    if crop.own.free.plants > 0 { parts.push(in_words(crop.own)) }
    for holder in holders(crop, crops[..turn]) { parts.push("held at {holder}") }
    parts.join(", ")
  })
}

test "a wedding cuts from an earlier planting, and sows only the rest" {
  expect outline(ann_and_bea, "zinnia")
    == ["80 stems, 80 from 280 of 280", "120 stems, 80 from 280 of 280 at 0, 40 from 140 of 140"]
}

test "plants are held from a wedding whose cutting days overlap by even a day" {
  (month, day, expected) = each(
    (9, 16, "80 stems, 80 from 280 of 280 at 0"),
    (9, 17, "41 stems, 41 from 144 of 144, held at 0"),
    (9, 19, "41 stems, 41 from 144 of 144, held at 0"),
    (9, 20, "80 stems, 80 from 280 of 280 at 0"),
    (7, 31, "41 stems, 41 from 144 of 144"),
    (10, 9, "0 stems"),
  )
  bea = couple("Bea", month, day) + wanting("zinnia", 80)
  expect outline(season_of(bed_of(80), [anns_zinnias, bea]), "zinnia")
    == ["80 stems, 80 from 280 of 280", expected]
}

test "a planting yields as it was grown, and is sown and tended only for its own wedding" {
  tending: List<Given> = [
    ("zinnia", :pinches, each(:yes, :no)),
    ("zinnia", :picking, :picking(each(:often, :weekly, :seldom))),
  ]
  diary = season_of([], [anns_zinnias, couple("Bea", 9, 20) + wanting("zinnia", 80) + tending])
  expect outline(diary, "zinnia")[1] == "80 stems, 80 from 280 of 280 at 0"
  expect chores_in(plans_of(diary)[1]).map(it => "{short(it.day)} {it.job.verb} {it.detail}")
    == ["Sep 18 Cut daily through Sep 19, into water, for 80 stems"]
}

test "a promise holds only the plants that it needs, and plantings are cut in booking order" {
  weddings = [("Bea", 11, 50), ("Cy", 12, 50), ("Di", 25, 90)].map(
    ((name, day, stems)) => couple(name, 9, day) + wanting("zinnia", stems)
  )
  expect outline(season_of([], [anns_zinnias] + weddings), "zinnia")[1..] == [
    "50 stems, 50 from 175 of 280 at 0",
    "50 stems, 30 from 105 of 105 at 0, 20 from 70 of 70",
    "90 stems, 80 from 280 of 280 at 0, 10 from 35 of 70 at 2",
  ]
}

test "perennials that she has are one planting, less every hold that overlaps" {
  weddings = [("Ann", 18, 10), ("Bea", 20, 20), ("Cy", 19, 30)].map(
    ((name, day, stems)) => couple(name, 9, day) + wanting("mint", stems)
  )
  expect outline(season_of(growing("mint", 100), weddings), "mint") == [
    "10 stems, 10 from 21 of 100",
    "20 stems, 20 from 41 of 100",
    "18 stems, 18 from 37 of 38, held at 0, held at 1",
  ]

  // Ann and Bea then hold the same 20 plants on different days, which leaves Cy none.
  expect outline(season_of(growing("mint", 20), weddings), "mint")[2]
    == "0 stems, held at 0, held at 1"
}

test "each wedding's cooler answer sets its own cutting days" {
  (answer, expected) =
    each((Answer.yes, "0 stems, held at 0"), (:no, "15 stems, 15 from 43 of 43 at 0"))
  farm = bed_of(35) + five_day_cooler
  weddings = [
    ann + wanting("dahlia", 30) + [("dahlia", :in_cooler, :yes)],
    couple("Bea", 9, 21) + wanting("dahlia", 30) + [("dahlia", :in_cooler, answer)],
  ]
  expect outline(season_of(farm, weddings), "dahlia") == ["30 stems, 30 from 43 of 43", expected]
}

test "a new perennial is cut in later summers at its first year's yield, but never in earlier ones" {
  (year, expected) = each(
    (2026, "3 stems, 3 from 20 of 20"),
    (2027, "3 stems, 3 from 20 of 20 at 0"),
    (2028, "3 stems, 3 from 20 of 20 at 0"),
  )
  dates = dated(:wedding_date, 9, 25, year: year) + dated(:start_date, 2, 1, year: year)
  diary = season_of([], [ann + wanting("sedum", 3), dates + wanting("sedum", 3)])
  expect outline(diary, "sedum")[1] == expected
}

test "a planting that a wedding cuts from is overdue when its own wedding's is" {
  (start, first_day) = each((dated(:start_date, 8, 1), 11), (dated(:start_date, 2, 1), 4))
  crops = plans_of(season_of([], [anns_zinnias, beas_zinnias + start]))[1].crops()
  expect overdue_starts(crops, day_of(2027, 6, first_day)) == []
  expect overdue_starts(crops, day_of(2027, 6, 12)).map(it => short(it.day)) == ["Jun {first_day}"]
}

// Ann's zinnias are pulled on September 19. Stems are cut on the two days before a wedding.
test "a planting gives a later wedding only the days before it's pulled" {
  (day, expected) = each(
    (11, "80 stems, 80 from 280 of 280 at 0"),
    (19, "80 stems, 80 from 280 of 280"),
    (20, "80 stems, 40 from 280 of 280 at 0, 40 from 140 of 140"),
    (21, "80 stems, 80 from 280 of 280"),
  )
  weddings = [anns_zinnias + pulling("zinnia"), couple("Bea", 9, day) + wanting("zinnia", 80)]
  expect outline(season_of([], weddings), "zinnia") == ["80 stems, 80 from 280 of 280", expected]
}

test "with no ground to sow, a later wedding is promised nothing from plants that are pulled" {
  (switch, expected) =
    each((List<Given>(), "80 stems, 80 from 280 of 280 at 0"), (pulling("zinnia"), "0 stems"))
  weddings = [anns_zinnias + switch, couple("Bea", 9, 25) + wanting("zinnia", 80)]
  expect outline(season_of(bed_of(53), weddings), "zinnia")[1] == expected
}

test "a wedding's switch pulls its own sowing, and not the planting that it shares" {
  weddings = [
    anns_zinnias,
    beas_zinnias + pulling("zinnia"),
    couple("Cy", 9, 25) + wanting("zinnia", 100),
  ]
  expect outline(season_of([], weddings), "zinnia")[2]
    == "100 stems, 80 from 280 of 280 at 0, 20 from 70 of 70"
}
