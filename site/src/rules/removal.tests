import ./catalog { original }
import ./days { day_of }
import ./helpers { ann, ann_and_bea, bed_of, couple, pulling, replacing, season_of, wanting }

fn upset_on(diary: Diary, month: Int, day: Int) -> List<Text> {
  upsets_without(diary, original, 0, day_of(2027, month, day))
    .map(it => "{it.turn} {it.flower.name}")
}

// Bea's own zinnias are started on June 4, for the 40 stems that Ann's don't give.
test "a tray that would be larger is named from the day after it's sown" {
  expect upset_on(ann_and_bea, 6, 4) == [] and upset_on(ann_and_bea, 6, 5) == ["1 Zinnia"]
}

// Ann's ground is clear on July 12, which is in time for calendulas and a day late for cosmos.
test "a substitute that would be dropped is named, and so is the flower that would have its place" {
  for_ann = couple("Ann", 7, 11) + wanting("cornflower", 60) + pulling("cornflower")
  for_bea = couple("Bea", 10, 2) + wanting("cosmos", 10) + replacing("cosmos", "calendula")
  expect upset_on(season_of(bed_of(21), [for_ann, for_bea]), 9, 1) == ["1 Calendula", "1 Cosmos"]
}

test "a wedding with no date upsets nothing, and can't be upset" {
  zinnias = wanting("zinnia", 80)
  weddings = each([zinnias, ann + zinnias], [ann + zinnias, zinnias])
  expect upset_on(season_of([], weddings), 9, 1) == []
}
