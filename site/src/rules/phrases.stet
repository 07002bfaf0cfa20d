// How the page writes counts and lists.

pub table Unit | one: Str  | many: Str {
  days         | "day"     | "days"
  feet         | "foot"    | "feet"
  inches       | "inch"    | "inches"
  percent      | "percent" | "percent"
  stems        | "stem"    | "stems"
  sowings      | "sowing"  | "sowings"
  years        | "year"    | "years"
  plants       | "plant"   | "plants"
}

pub fn Unit.counting(self, count: Int) -> Text { count.with_noun(@one, @many) }

pub fn in_stems(count: Int) -> Text { Unit.stems.counting(count) }

// As in "Ann, Bea and Cat".
pub fn in_a_list(items: [Text]) -> Text {
  if items.size < 2 { return items.join("") }
  last = items.size - 1
  "{items[..last].join(", ")} and {items[last]}"
}
