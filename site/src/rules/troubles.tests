import ./helpers { Given, dated, plan_of, sample_with }

fn trouble_in(id: Str, changes: [Given]) -> Trouble? {
  trouble_with(plan_of(sample_with(changes)).crop_of(id) else panic("it isn't grown"))
}

test "each trouble is told from the others" {
  expect trouble_in("zinnia", []) is none
  expect trouble_in("white_sunflower", []) == :short_run
  expect trouble_in("peony", []) == :out_of_bloom
  expect trouble_in("peony", dated(:wedding_date, 11, 20)) == :out_of_bloom
  expect trouble_in("zinnia", dated(:wedding_date, 6, 12)) == :too_soon
  expect trouble_in("zinnia", dated(:wedding_date, 10, 5)) == :frost
  expect trouble_in("zinnia", [("zinnia", :stems, :number(5000))]) == :no_room
  expect trouble_in("mint", [("mint", :plant_count, :number(3))]) == :too_few_plants
  expect trouble_in("peony", dated(:wedding_date, 6, 8) + [("peony", :plant_age, :number(2))])
    == :too_young
}
