// Lemmas that relate a flower's plants to lengths of bed.
part of flowers

pub proof fn more_ground_holds_them(
  flower: Flower,
  plants: Int,
  steps: Int,
  more: Int,
  inches: Int,
  bed_width: Int,
) {
  require 0 <= steps <= more and flower.has_places(plants, steps, inches, bed_width)
  claim flower.has_places(plants, more, inches, bed_width)
}

// A length holds its plants if and only if it's at least the one that's worked out for them.
pub proof fn lengths_agree(flower: Flower, plants: Plants, steps: Int, bed_width: Size) {
  require steps >= 0
  claim flower.has_places(plants, steps, flower.spacing, bed_width)
    == (flower.steps_for(plants, bed_width) <= steps)
}

// The plants that a length is reckoned to give are just those that it has places for.
pub proof fn plants_agree(flower: Flower, plants: Plants, steps: Size, bed_width: Size) {
  claim if flower.plants_in(steps, bed_width) returns given {
    flower.has_places(plants, steps, flower.spacing, bed_width) == (plants <= given)
  }
}
