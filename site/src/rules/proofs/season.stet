// Lemmas about one flower's crops through a season.
part of season

proof fn its_crops_are_fair(plans: [Plan?], id: Str) {
  require are_in_turn(plans)
  claim are_shared_fairly(crops_in(plans, id))

  prove every turn in 0..plans.size {
    if crops_in(plans, id)[turn] is some(crop) { is_fair_to(crop, crops_in(plans, id)[..turn]) }
  } by {
    prove crops_in(plans, id)[..turn] == crops_in(plans[..turn], id)
  }
}
