// Lemmas about the plants that are cut on one day.
part of sharing

proof fn nothing_is_cut_before_it_is_planned(crops: [Crop?], planter: Turn, day: Day) {
  require are_shared_fairly(crops) and crops.size <= planter
  claim all_cut(crops, :sown_for(planter), day) == 0

  if crops.size > 0 {
    nothing_is_cut_before_it_is_planned(crops[..crops.size - 1], planter, day)
  }
}

proof fn its_hold_is_just_enough(harvest: Harvest, stems: Amount) {
  require stems <= harvest.sure_stems()
  claim are_just_enough(harvest.plants_for(stems), harvest, stems)

  prove has_in_every_year(harvest, stems)

  prove every plants: Plants {
    if harvest.could_give(plants, stems) { harvest.plants_for(stems) <= plants }
  } by {
    no_fewer_plants_would_do(harvest, stems, plants)
  }
}
