import ./catalog { original_flower }

expect Color.blush.is_like(:pink) and Color.pink.is_like(:blush) and Color.red.is_like(:red)
expect not Color.blush.is_like(:blue) and not Color.white.is_like(:red)

test "zinnias go four across a three-foot bed, nine inches apart" {
  zinnia = original_flower("zinnia")
  expect zinnia.plants_in(4, 36) == 16
  expect zinnia.steps_for(16, 36) == 4
  expect zinnia.steps_for(17, 36) == 5
}

test "a length holds its plants, and a step less wouldn't" (
  flower: Flower,
  plants: u16,
  width: u8,
) {
  steps = flower.steps_for(plants, width)
  expect flower.plants_in(steps, width) >= plants
  expect steps == 0 or flower.plants_in(steps - 1, width) < plants
}
