import ./catalog { original }
import ./helpers { ann, bed_of, couple, dated, replacing, season_of, wanting }

// Each wedding's stems, and the ground that it takes.
fn outline(diary: Diary) -> List<Text> {
  plans_for(diary, original).map(found => {
    plan = found else return "no plan"
    ground = plan.layout.stretches.map(it => " {it.start}-{it.end}")
    "{plan.promised()}{ground.join("")}"
  })
}

test "single-cut annuals are never shared, and a later wedding gets the ground that's left" {
  sunflowers = wanting("sunflower", 40) + [("sunflower", :staggers, :yes)]
  diary = season_of(bed_of(80), [ann + sunflowers, couple("Bea", 9, 21) + sunflowers])
  expect outline(diary) == ["40 0-21 21-42 42-63", "9 63-68 68-73 73-78"]
}

test "the first booked has the ground, though the other wedding comes first" {
  zinnias = wanting("zinnia", 80)
  diary = season_of(bed_of(80), [ann + zinnias, couple("Bea", 7, 31) + zinnias])
  expect outline(diary) == ["80 0-53", "41 53-80"]
}

test "ground that an earlier wedding has cleared, or hasn't yet planted, is used again" {
  next_year = dated(:wedding_date, 9, 16, year: 2028)
  weddings = each([ann, ann + next_year], [ann + next_year, ann])
  diary = season_of(bed_of(80), weddings.map(it => it + wanting("zinnia", 80)))
  expect outline(diary) == ["80 0-53", "80 0-53"]
}

test "a wedding's substitutes have their ground before the next wedding's requests" {
  peonies = wanting("peony", 30) + replacing("peony", "dahlia")
  diary = season_of(bed_of(80), [ann + peonies, couple("Bea", 9, 11) + wanting("zinnia", 80)])
  expect outline(diary) == ["30 0-68", "18 68-80"]
}

test "a wedding with no date takes nothing" {
  zinnias = wanting("zinnia", 80)
  expect outline(season_of(bed_of(80), [zinnias, ann + zinnias])) == ["no plan", "80 0-53"]
}
