// Lemmas about a harvest's arithmetic.
part of harvest

proof fn rounds_down(kept: Int, days: Int) {
  require kept >= 0 and days >= 1
  claim every stems: Int {
    (stems * 100 * 100 * days <= kept) == (stems <= kept / (100 * 100 * days))
  }
}

pub proof fn more_plants_give_no_less(
  harvest: Harvest,
  plants: Plants,
  more: Plants,
  stems: Int,
  fewer: Int,
) {
  require plants <= more and fewer <= stems
  claim if harvest.could_give(plants, stems) { harvest.could_give(more, fewer) }
}

// `has_stems` counts the same days as `days_cut` does.
proof fn the_days_agree(harvest: Harvest, shift: Shift, stems: Int) {
  spec bloom = harvest.bloom

  claim has_stems(harvest, shift, stems)
    == (stems * 100 * 100 * bloom.days
      <= harvest.plants * harvest.stems_per_hundred_plants * bloom.days_cut(shift)
        * (100 - harvest.loss_percent))
}

proof fn more_days_give_no_less(harvest: Harvest, lean: Shift, shift: Shift, stems: Int) {
  spec bloom = harvest.bloom

  require bloom.days_cut(lean) <= bloom.days_cut(shift)

  claim if has_stems(harvest, lean, stems) { has_stems(harvest, shift, stems) }

  // In both years, the stems go by the days that are cut.
  the_days_agree(harvest, lean, stems)
  the_days_agree(harvest, shift, stems)
}

proof fn the_leanest_year_decides(harvest: Harvest, leanest: Shift) {
  spec (bloom, swing) = (harvest.bloom, harvest.bloom.swing)

  require -swing <= leanest <= swing
  require every shift in -swing..=swing { bloom.days_cut(leanest) <= bloom.days_cut(shift) }

  claim every stems: Int {
    has_in_every_year(harvest, stems) == has_stems(harvest, leanest, stems)
  } by {
    prove every shift in -swing..=swing {
      if has_stems(harvest, leanest, stems) { has_stems(harvest, shift, stems) }
    } by {
      more_days_give_no_less(harvest, leanest, shift, stems)
    }
  }
}

proof fn a_gap_gives_nothing(harvest: Harvest, shift: Shift) {
  require -harvest.bloom.swing <= shift <= harvest.bloom.swing
  require harvest.bloom.days_cut(shift) == 0
    or harvest.stems_per_hundred_plants == 0
    or harvest.plants == 0
  claim not has_in_every_year(harvest, 1)

  prove harvest.stems_at(shift) == 0
}
