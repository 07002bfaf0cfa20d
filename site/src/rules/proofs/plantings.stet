// Lemmas about a planting's ground and its size.
part of plantings

pub proof fn a_planting_keeps_its_ground(farm: Farm, earlier: Layout, later: Layout) {
  require earlier.stretches.is_prefix_of(later.stretches)
  claim every planting: Planting {
    if planting.is_grown_on(farm, earlier) { planting.is_grown_on(farm, later) }
  } by {
    prove every tenant in planting.tenants() {
      planting.flower.has_places(
        planting.harvest.plants,
        later.steps_of(tenant),
        tenant.step,
        farm.bed_width,
      )
    } by {
      no_ground_is_lost(earlier, later, tenant)
    }
  }
}

proof fn is_held_to_more(stems: Int, more: Int, layout: Layout, bed_width: Amount) {
  require stems <= more
  claim every planting: Planting {
    if planting.is_held_to(stems, layout, bed_width) {
      planting.is_held_to(more, layout, bed_width)
    }
  }
}

proof fn its_room_is_used(
  planting: Planting,
  wanted: Amount,
  layout: Layout,
  bed_width: Amount,
  needed: Plants,
  usable: Size,
  given: Plants,
  promised: Count,
) {
  spec (flower, harvest) = (planting.flower, planting.harvest)

  require harvest.could_give(needed, wanted)
    or every plants: Plants { not harvest.could_give(plants, 1) }
  require usable <= flower.steps_for(needed, bed_width)
  require usable == flower.steps_for(needed, bed_width)
    or layout.lacks_room(planting.tenants(), usable + 1)
  require given == min(needed, flower.plants_in(usable, bed_width))
  require promised <= wanted and (promised == wanted or not harvest.could_give(given, promised + 1))

  claim promised == wanted or planting.is_held_to(promised, layout, bed_width)

  if promised == wanted { return }

  // Plants fit in a length just when it's at least the one that they need.
  prove every plants: Plants {
    (plants <= flower.plants_in(usable, bed_width))
      == (flower.steps_for(plants, bed_width) <= usable)
  }

  prove every plants: Plants {
    if harvest.could_give(plants, promised + 1) {
      given < min(plants, needed)
        and usable + 1 <= flower.steps_for(plants, bed_width)
        and layout.lacks_room(planting.tenants(), usable + 1)
    }
  } by {
    more_plants_give_no_less(harvest, plants, max(plants, given), promised + 1, promised + 1)
  }
}
