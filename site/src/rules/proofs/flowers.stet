// What the claims in flowers.stet mean, and what else is proved of it.
part of flowers

// Whether `steps` of bed, each of `inches`, have a whole place for each of a sowing's living
// plants. A tuber, corm or plant that goes straight in needs one whether or not it comes up.
pub spec fn Flower.has_places(self, plants: Int, steps: Int, inches: Int, bed_width: Int) -> Bool {
  rows = max(1, bed_width / @spacing)
  goes_straight_in = @stock != :seeds and (@habit == :perennial or @days_indoors == 0)
  places = if goes_straight_in { (plants * 100).ceil_div(@germination) } else { plants }
  inches == @spacing and places <= steps * rows
}

// The length that's asked for holds all that she plants. However short a length is, the order for
// its plants fits in it, and she counts on no more than come up.
pub proof fn what_is_planted_direct_fits(
  flower: Flower,
  plants: Size,
  steps: Size,
  bed_width: Size,
) {
  require flower.stock != :seeds and (flower.habit == :perennial or flower.days_indoors == 0)

  spec rows = max(1, bed_width / flower.spacing)

  claim flower.stock_for(plants) <= flower.steps_for(plants, bed_width) * rows
  claim if plants <= flower.plants_in(steps, bed_width) { flower.stock_for(plants) <= steps * rows }
  claim plants == flower.stock_for(plants) * flower.germination / 100
}

// The rest are lemmas, which only help the proofs.

pub proof fn more_ground_holds_them(
  flower: Flower,
  plants: Int,
  steps: Int,
  more: Int,
  inches: Int,
  bed_width: Int,
) {
  require 0 <= steps <= more and flower.has_places(plants, steps, inches, bed_width)
  claim flower.has_places(plants, more, inches, bed_width)
}

// A length holds its plants if and only if it's at least the one that's worked out for them.
pub proof fn lengths_agree(flower: Flower, plants: Plants, steps: Int, bed_width: Size) {
  require steps >= 0
  claim flower.has_places(plants, steps, flower.spacing, bed_width)
    == (flower.steps_for(plants, bed_width) <= steps)
}

// The plants that a length is reckoned to give are just those that it has places for.
pub proof fn plants_agree(flower: Flower, plants: Plants, steps: Size, bed_width: Size) {
  claim if flower.plants_in(steps, bed_width) returns given {
    flower.has_places(plants, steps, flower.spacing, bed_width) == (plants <= given)
  }
}
