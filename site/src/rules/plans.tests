import ./helpers { Given, bed_of, ordering, plan_of, replacing, sample_with }

fn promises(changes: [Given]) -> List<Text> {
  plan_of(sample_with(changes)).crops().map(crop => "{crop.promised()} {crop.flower.id}")
}

expect promises([]) == [
  "60 lisianthus", "0 white_sunflower", "80 zinnia", "50 china_aster", "0 peony", "30 dahlia",
  "45 mint",
]

test "the first flower in the order has first pick of the beds" {
  expect promises(bed_of(6) + ordering(["zinnia", "cosmos"])) == ["13 zinnia", "0 cosmos"]
  expect promises(bed_of(6) + ordering(["cosmos", "zinnia"])) == ["8 cosmos", "0 zinnia"]
  expect promises(bed_of(6) + ordering(["peony", "zinnia"])) == ["0 peony", "0 dahlia", "13 zinnia"]
}

test "a substitute drops out once its gap is closed" {
  var changes = ordering(["white_sunflower"]) + replacing("white_sunflower", "cosmos")
  expect promises(changes) == ["0 white_sunflower", "40 cosmos"]
  changes.push(("white_sunflower", :staggers, :yes))
  expect promises(changes) == ["40 white_sunflower"]
}

test "a flower that's requested can't also stand in for another" {
  expect promises(ordering(["peony", "dahlia", "peony"])) == ["0 peony", "60 dahlia"]
}

test "the sample's stretches" {
  layout = plan_of(sample_with([])).layout
  expect layout.stretches.map(
    it => "{it.tenant.flower} {layout.beds[it.bed].name} {it.start}-{it.end}"
  )
    == [
      "lisianthus Tunnel 0-12", "zinnia Long bed 0-36", "china_aster Long bed 36-52",
      "china_aster Long bed 52-60", "china_aster Orchard bed 0-8", "dahlia Orchard bed 8-32",
    ]
}
