// Lemmas about one flower's crops through a season.
part of season

proof fn its_crops_are_fair(plans: [Plan?], id: Str) {
  require are_in_turn(plans)
  claim are_shared_fairly(crops_in(plans, id))

  prove every place in 0..plans.size {
    if crops_in(plans, id)[place] is some(crop) { is_fair_to(crop, crops_in(plans, id)[..place]) }
  } by {
    prove crops_in(plans, id)[..place] == crops_in(plans[..place], id)
  }
}
