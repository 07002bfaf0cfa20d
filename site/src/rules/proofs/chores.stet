// What the claims in chores.stet mean, and what else is proved of it.
part of chores

spec fn lists(chores: [Chore], flower: Flower, sowing: Sowing) -> Bool {
  is_started = any it in chores {
    it.flower == flower and it.day == sowing.sown and it.job == :start_indoors
  }

  goes_out = any it in chores {
    it.flower == flower and it.day == sowing.planted_out and it.job is :sow | :plant_out
  }

  goes_out and (is_started or sowing.sown == sowing.planted_out)
}

// Whether a crop's switch is on, and it has a stretch that's clear by the day after the wedding.
spec fn is_due_out(crop: Crop, plan: Plan) -> Bool {
  crop.method.is_pulled and any stretch in plan.layout.stretches {
    stretch.tenant.flower == crop.flower.id
      and stretch.tenant.days.until is some(cleared)
      and cleared == plan.farm.wedding + 1
  }
}

spec fn is_its_pull(chore: Chore, crop: Crop, plan: Plan) -> Bool {
  chore.job == :pull and chore.flower == crop.flower and chore.day == plan.farm.wedding + 1
}

spec fn pulls_what_is_due(chores: [Chore], plan: Plan) -> Bool {
  every crop in plan.crops() {
    if is_due_out(crop, plan) {
      any it in chores { is_its_pull(it, crop, plan) }
    }
  }
}

spec fn pulls_nothing_else(chores: [Chore], plan: Plan) -> Bool {
  every it in chores {
    if it.job == :pull {
      any crop in plan.crops() { is_due_out(crop, plan) and is_its_pull(it, crop, plan) }
    }
  }
}
