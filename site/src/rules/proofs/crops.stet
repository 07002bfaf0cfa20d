// What the claims in crops.stet mean, and what else is proved of it.
part of crops

pub spec fn Crop.is_booked_as(self, tenant: Tenant) -> Bool {
  @planting is some(planting) and planting.is_booked_as(tenant)
}

// Its own plants are either sowings that have their ground, or perennials that she has.
pub spec fn Crop.is_grown_on(self, farm: Farm, layout: Layout) -> Bool {
  opaque

  is_harvest_of(@own.free, farm, @flower, @method) and match @planting {
    some(planting) => planting.is_grown_on(farm, layout)
    none => @flower.habit == :perennial
      and @method.patch is some(patch)
      and @own.free.plants <= patch.plants
  }
}

// The rest are lemmas, which only help the proofs.

pub proof fn keeps_its_ground(farm: Farm, earlier: Layout, later: Layout) {
  require earlier.stretches.is_prefix_of(later.stretches)
  claim every crop: Crop {
    if crop.is_grown_on(farm, earlier) { crop.is_grown_on(farm, later) }
  }

  a_planting_keeps_its_ground(farm, earlier, later)
}
