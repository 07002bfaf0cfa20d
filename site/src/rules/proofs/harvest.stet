// What the claims in harvest.stet mean, and what else is proved of it.
part of harvest

// Whether this many stems are left after losses, with no rounding. It's written apart from
// `stems_at` on purpose, so that a slip there can't change it too.
spec fn has_stems(harvest: Harvest, shift: Int, stems: Int) -> Bool {
  bloom = harvest.bloom
  last_chance = min(bloom.cutting.until, bloom.pulled else bloom.cutting.until)
  days_cut = bloom.openings.sum(opening => {
    first = max(max(opening + shift, opening - bloom.days_rooted), bloom.cutting.from)
    end = min(min(opening + bloom.days + shift, bloom.frost + shift), last_chance)
    max(0, end - first)
  })

  stems * 100 * 100 * bloom.days
    <= harvest.plants * harvest.stems_per_hundred_plants * days_cut * (100 - harvest.loss_percent)
}

// The years run from the full swing early to the full swing late, by whole days.
pub spec fn has_in_every_year(harvest: Harvest, stems: Int) -> Bool {
  swing = harvest.bloom.swing
  every shift in -swing..=swing { has_stems(harvest, shift, stems) }
}

pub spec fn Harvest.could_give(self, plants: Plants, stems: Int) -> Bool {
  has_in_every_year(Harvest { ..self, plants }, stems)
}

// What would hurt the couple most: being promised flowers that are dead, pulled, unopened or never
// planted.
pub proof fn nothing_comes_of_nothing(harvest: Harvest, shift: Shift) {
  spec bloom = harvest.bloom
  spec is_frozen = bloom.frost + shift <= bloom.cutting.from
  spec is_pulled = bloom.pulled is some(day) and day <= bloom.cutting.from
  spec is_in_bud_or_over = every opening in bloom.openings {
    opening + shift >= bloom.cutting.until or opening + shift + bloom.days <= bloom.cutting.from
  }

  require -bloom.swing <= shift <= bloom.swing
  require is_frozen or is_pulled or is_in_bud_or_over or harvest.plants == 0

  claim not has_in_every_year(harvest, 1)

  a_gap_gives_nothing(harvest, shift)
}

// The rest are lemmas, which only help the proofs.

pub proof fn no_fewer_plants_would_do(harvest: Harvest, wanted: Amount, plants: Plants) {
  require harvest.could_give(plants, wanted)
  claim harvest.plants_for(wanted) <= plants
  claim harvest.could_give(harvest.plants_for(wanted), wanted)

  leanest = harvest.bloom.leanest_shift()
  prove has_stems(Harvest { ..harvest, plants }, leanest, wanted)
  each_gives = harvest.stems_per_hundred_plants * harvest.bloom.days_cut(leanest)
    * (100 - harvest.loss_percent)
  prove wanted * 100 * 100 * harvest.bloom.days <= plants * each_gives
}

proof fn rounds_down(kept: Int, days: Int) {
  require kept >= 0 and days >= 1
  claim every stems: Int {
    (stems * 100 * 100 * days <= kept) == (stems <= kept / (100 * 100 * days))
  }
}

pub proof fn more_plants_give_no_less(
  harvest: Harvest,
  plants: Plants,
  more: Plants,
  stems: Int,
  fewer: Int,
) {
  require plants <= more and fewer <= stems
  claim if harvest.could_give(plants, stems) { harvest.could_give(more, fewer) }
}

// `has_stems` counts the same days as `days_cut` does.
proof fn the_days_agree(harvest: Harvest, shift: Shift, stems: Int) {
  spec bloom = harvest.bloom

  claim has_stems(harvest, shift, stems)
    == (stems * 100 * 100 * bloom.days
      <= harvest.plants * harvest.stems_per_hundred_plants * bloom.days_cut(shift)
        * (100 - harvest.loss_percent))
}

proof fn more_days_give_no_less(harvest: Harvest, lean: Shift, shift: Shift, stems: Int) {
  spec bloom = harvest.bloom

  require bloom.days_cut(lean) <= bloom.days_cut(shift)

  claim if has_stems(harvest, lean, stems) { has_stems(harvest, shift, stems) }

  // In both years, the stems go by the days that are cut.
  the_days_agree(harvest, lean, stems)
  the_days_agree(harvest, shift, stems)
}

proof fn the_leanest_year_decides(harvest: Harvest, leanest: Shift) {
  spec (bloom, swing) = (harvest.bloom, harvest.bloom.swing)

  require -swing <= leanest <= swing
  require every shift in -swing..=swing { bloom.days_cut(leanest) <= bloom.days_cut(shift) }

  claim every stems: Int {
    has_in_every_year(harvest, stems) == has_stems(harvest, leanest, stems)
  } by {
    prove every shift in -swing..=swing {
      if has_stems(harvest, leanest, stems) { has_stems(harvest, shift, stems) }
    } by {
      more_days_give_no_less(harvest, leanest, shift, stems)
    }
  }
}

proof fn a_gap_gives_nothing(harvest: Harvest, shift: Shift) {
  require -harvest.bloom.swing <= shift <= harvest.bloom.swing
  require harvest.bloom.days_cut(shift) == 0
    or harvest.stems_per_hundred_plants == 0
    or harvest.plants == 0
  claim not has_in_every_year(harvest, 1)

  prove harvest.stems_at(shift) == 0
}
