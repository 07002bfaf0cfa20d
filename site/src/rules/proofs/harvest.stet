// Lemmas about a harvest's arithmetic.
part of harvest

proof fn rounds_down(kept: Int, days: Int) {
  require kept >= 0 and days >= 1
  claim every stems: Int {
    (stems * 100 * 100 * days <= kept) == (stems <= kept / (100 * 100 * days))
  }
}

pub proof fn more_plants_give_no_less(
  harvest: Harvest,
  plants: Plants,
  more: Plants,
  stems: Int,
  fewer: Int,
) {
  require plants <= more and fewer <= stems
  claim if harvest.could_give(plants, stems) { harvest.could_give(more, fewer) }
}

proof fn more_days_give_no_less(harvest: Harvest, shift: Shift, days_cut: Int, stems: Int) {
  spec kept = harvest.plants * harvest.stems_per_hundred_plants * (100 - harvest.loss_percent)

  require days_cut <= harvest.bloom.days_cut(shift)
  require stems * 100 * 100 * harvest.bloom.days <= kept * days_cut

  claim stems <= harvest.stems_at(shift)

  prove kept * days_cut <= kept * harvest.bloom.days_cut(shift)
  rounds_down(kept * harvest.bloom.days_cut(shift), harvest.bloom.days)
}

proof fn a_gap_gives_nothing(harvest: Harvest) {
  require not harvest.bloom.gaps().is_empty() or harvest.stems_per_hundred_plants == 0
  claim not has_in_every_year(harvest, 1)

  prove every season in harvest.bloom.gaps() { harvest.stems_in(season) == 0 }
  prove harvest.sure_stems() == 0
}
