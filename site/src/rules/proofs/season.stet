// What the claims in season.stet mean, and what else is proved of it.
part of season

spec fn are_planned_from(plans: [Plan?], diary: Diary, catalog: [Flower]) -> Bool {
  plans.size <= diary.size() and every turn in 0..plans.size {
    diary.notebook(turn) returns _
      and Plan.of(diary.notebook(turn), catalog, earlier: plans[..turn]) returns _
      and plans[turn] == Plan.of(diary.notebook(turn), catalog, earlier: plans[..turn])
  }
}

spec fn are_in_turn(plans: [Plan?]) -> Bool {
  every turn in 0..plans.size {
    if plans[turn] is some(plan) { plan.comes_after(plans[..turn]) }
  }
}

// Adding a wedding, removing it or changing its own answers leaves a diary agreeing with what it
// was, up to that wedding.
pub proof fn later_weddings_change_nothing(
  diary: Diary,
  changed: Diary,
  catalog: [Flower],
  plans: [Plan?],
  after: [Plan?],
  count: Size,
) {
  require are_planned_from(plans, diary, catalog) and are_planned_from(after, changed, catalog)
  require count <= plans.size and count <= after.size and changed.agrees_with(diary, count)
  claim after[..count] == plans[..count]

  if count > 0 {
    later_weddings_change_nothing(diary, changed, catalog, plans, after, count - 1)
  }
}

// What would hurt two couples most: being promised the same plant's stems of the same day.
pub proof fn no_sown_plant_is_promised_twice(
  plans: [Plan?],
  id: Str,
  planter: Turn,
  planting: Planting,
  day: Day,
) {
  require are_in_turn(plans)
    and planter < plans.size
    and plans[planter]?.crop_of(id)?.planting == planting
  claim all_cut(crops_in(plans, id), :sown_for(planter), day) <= planting.harvest.plants

  its_crops_are_fair(plans, id)
  a_planting_is_never_overdrawn(crops_in(plans, id), planter, planting, day)
}

pub proof fn no_perennial_of_hers_is_promised_twice(
  plans: [Plan?],
  id: Str,
  plants: Size,
  day: Day,
) {
  require are_in_turn(plans)
  require every crop in crops_in(plans, id) {
    if crop?.method.patch is some(patch) { patch.plants == plants }
  }

  claim all_cut(crops_in(plans, id), :her_perennials, day) <= plants

  its_crops_are_fair(plans, id)
  her_perennials_are_never_overdrawn(crops_in(plans, id), plants, day)
}

// The rest are lemmas, which only help the proofs.

proof fn its_crops_are_fair(plans: [Plan?], id: Str) {
  require are_in_turn(plans)
  claim are_shared_fairly(crops_in(plans, id))

  prove every turn in 0..plans.size {
    if crops_in(plans, id)[turn] is some(crop) { is_fair_to(crop, crops_in(plans, id)[..turn]) }
  } by {
    prove crops_in(plans, id)[..turn] == crops_in(plans[..turn], id)
  }
}
