// What the claims in plantings.stet mean, and what else is proved of it.
part of plantings

// Every band of bloom that's counted comes from one of its sowings.
spec fn Planting.follows_from_sowings(self, farm: Farm) -> Bool {
  bloom = @harvest.bloom
  (@sowings.size == bloom.openings.size or @harvest.plants == 0)
    and is_harvest_of(@harvest, farm, @flower, @method)
    and every number, sowing in @sowings {
      is_safe(sowing, farm, @flower, @method)
        and leads_to(sowing, bloom, number, farm, @flower, @method)
        and if @flower.habit == :perennial and @harvest.stems_per_hundred_plants > 0 {
          has_settled(sowing, farm, @flower)
        }
    }
}

// Whatever the catalog says, no stem is counted from a plant that's still in its tray, or dead.
pub proof fn only_living_plants_are_cut(
  planting: Planting,
  farm: Farm,
  number: Size,
  shift: Shift,
  day: Day,
) {
  require planting.follows_from_sowings(farm) and planting.harvest.stems_per_hundred_plants > 0
  require number < planting.sowings.size and -farm.swing <= shift <= farm.swing

  spec bloom = planting.harvest.bloom

  require bloom.band(bloom.openings[number], shift).has(day)

  claim farm.start <= planting.sowings[number].planted_out < day
  claim if planting.flower.hardiness == :tender and not planting.method.is_in_tunnel {
    farm.frost_free.moved(shift).has(planting.sowings[number].planted_out)
      and farm.frost_free.moved(shift).has(day)
  }
}

// Whether she has pulled a sowing by this day. One that goes out after the wedding is left alone.
pub spec fn Planting.is_pulled_by(self, sowing: Sowing, day: Int) -> Bool {
  @method.is_pulled and sowing.planted_out <= @wedding < day
}

// Whether a booking is for one of its sowings, and runs from its planting out through the
// last day that it could be cut in a late year, or until it's pulled. A perennial's never ends.
pub spec fn Planting.is_booked_as(self, tenant: Tenant) -> Bool {
  bloom = @harvest.bloom
  tenant.flower == @flower.id
    and 0 <= tenant.sowing < @sowings.size
    and tenant.is_in_tunnel == @method.is_in_tunnel
    and tenant.days.from == @sowings[tenant.sowing].planted_out
    and if tenant.days.until is some(cleared) {
      @flower.habit != :perennial
        and cleared > tenant.days.from
        and (cleared >= min(bloom.openings[tenant.sowing] + bloom.days, bloom.frost) + bloom.swing
          or @is_pulled_by(@sowings[tenant.sowing], cleared))
        and not @is_pulled_by(@sowings[tenant.sowing], cleared - 1)
    }
}

// What would hurt most about pulling: a stem that's counted on from ground that has been cleared.
pub proof fn nothing_is_cut_from_cleared_ground(
  planting: Planting,
  farm: Farm,
  tenant: Tenant,
  shift: Shift,
  day: Day,
) {
  spec bloom = planting.harvest.bloom

  require planting.follows_from_sowings(farm)
    and planting.is_booked_as(tenant)
    and shift <= farm.swing
  require bloom.cutting.has(day) and bloom.band(bloom.openings[tenant.sowing], shift).has(day)

  claim if tenant.days.until is some(cleared) { day < cleared }
}

// Each sowing has a booking, whose stretches hold all that's planted for it.
spec fn Planting.has_ground(self, layout: Layout, bed_width: Int) -> Bool {
  @tenants().size == @sowings.size and every number, tenant in @tenants() {
    tenant.sowing == number
      and @is_booked_as(tenant)
      and @flower.has_places(@harvest.plants, layout.steps_of(tenant), tenant.step, bed_width)
  }
}

pub spec fn Planting.is_grown_on(self, farm: Farm, layout: Layout) -> Bool {
  opaque

  @follows_from_sowings(farm) and @has_ground(layout, farm.bed_width)
}

// Whether any plants that would give more than `stems` need a length that doesn't fit, or a longer
// one still.
spec fn Planting.is_held_to(self, stems: Int, layout: Layout, bed_width: Amount) -> Bool {
  opaque

  every plants: Plants {
    if @harvest.could_give(plants, stems + 1) {
      any steps: Int {
        steps <= @flower.steps_for(plants, bed_width) and layout.lacks_room(@tenants(), steps)
      }
    }
  }
}

// The rest are lemmas, which only help the proofs.

pub proof fn a_planting_keeps_its_ground(farm: Farm, earlier: Layout, later: Layout) {
  require earlier.stretches.is_prefix_of(later.stretches)
  claim every planting: Planting {
    if planting.is_grown_on(farm, earlier) { planting.is_grown_on(farm, later) }
  } by {
    prove every tenant in planting.tenants() {
      planting.flower.has_places(
        planting.harvest.plants,
        later.steps_of(tenant),
        tenant.step,
        farm.bed_width,
      )
    } by {
      no_ground_is_lost(earlier, later, tenant)
    }
  }
}

proof fn is_held_to_more(stems: Int, more: Int, layout: Layout, bed_width: Amount) {
  require stems <= more
  claim every planting: Planting {
    if planting.is_held_to(stems, layout, bed_width) {
      planting.is_held_to(more, layout, bed_width)
    }
  }
}

proof fn its_room_is_used(
  planting: Planting,
  wanted: Amount,
  layout: Layout,
  bed_width: Amount,
  needed: Plants,
  usable: Size,
  given: Plants,
  promised: Count,
) {
  spec (flower, harvest) = (planting.flower, planting.harvest)

  require harvest.could_give(needed, wanted)
    or every plants: Plants { not harvest.could_give(plants, 1) }
  require usable <= flower.steps_for(needed, bed_width)
  require usable == flower.steps_for(needed, bed_width)
    or layout.lacks_room(planting.tenants(), usable + 1)
  require given == min(needed, flower.plants_in(usable, bed_width))
  require promised <= wanted and (promised == wanted or not harvest.could_give(given, promised + 1))

  claim promised == wanted or planting.is_held_to(promised, layout, bed_width)

  if promised == wanted { return }

  // Plants fit in a length just when it's at least the one that they need.
  prove every plants: Plants {
    (plants <= flower.plants_in(usable, bed_width))
      == (flower.steps_for(plants, bed_width) <= usable)
  }

  prove every plants: Plants {
    if harvest.could_give(plants, promised + 1) {
      given < min(plants, needed)
        and usable + 1 <= flower.steps_for(plants, bed_width)
        and layout.lacks_room(planting.tenants(), usable + 1)
    }
  } by {
    more_plants_give_no_less(harvest, plants, max(plants, given), promised + 1, promised + 1)
  }
}
