// Lemmas about a crop's ground and its size.
part of crops

pub proof fn keeps_its_ground(farm: Farm, earlier: Layout, later: Layout) {
  require earlier.stretches.is_prefix_of(later.stretches)
  claim every crop: Crop {
    if crop.is_grown_on(farm, earlier) { crop.is_grown_on(farm, later) }
  } by {
    prove every tenant in crop.tenants() {
      crop.flower.has_places(
        crop.harvest.plants,
        later.steps_of(tenant),
        tenant.step,
        farm.bed_width,
      )
    } by {
      no_ground_is_lost(earlier, later, tenant)
    }
  }
}

proof fn is_held_to_more(stems: Int, more: Int, layout: Layout, bed_width: Amount) {
  require stems <= more
  claim every crop: Crop {
    if crop.is_held_to(stems, layout, bed_width) { crop.is_held_to(more, layout, bed_width) }
  }
}

proof fn its_room_is_used(
  crop: Crop,
  layout: Layout,
  bed_width: Amount,
  needed: Plants,
  usable: Size,
  given: Plants,
  promised: Count,
) {
  spec (flower, harvest) = (crop.flower, crop.harvest)

  require harvest.could_give(needed, crop.wanted)
    or every plants: Plants { not harvest.could_give(plants, 1) }
  require usable <= flower.steps_for(needed, bed_width)
  require usable == flower.steps_for(needed, bed_width)
    or layout.lacks_room(crop.tenants(), usable + 1)
  require given == min(needed, flower.plants_in(usable, bed_width))
  require promised <= crop.wanted
    and (promised == crop.wanted or not harvest.could_give(given, promised + 1))

  claim promised == crop.wanted or crop.is_held_to(promised, layout, bed_width)

  if promised == crop.wanted { return }

  // Plants fit in a length just when it's at least the one that they need.
  prove every plants: Plants {
    (plants <= flower.plants_in(usable, bed_width))
      == (flower.steps_for(plants, bed_width) <= usable)
  }

  prove every plants: Plants {
    if harvest.could_give(plants, promised + 1) {
      given < min(plants, needed)
        and usable + 1 <= flower.steps_for(plants, bed_width)
        and layout.lacks_room(crop.tenants(), usable + 1)
    }
  } by {
    more_plants_give_no_less(harvest, plants, max(plants, given), promised + 1, promised + 1)
  }
}
