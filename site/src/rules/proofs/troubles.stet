// What the claims in troubles.stet mean, and what else is proved of it.
part of troubles

// What the bands have to show for each trouble to be true.
spec fn bands_agree(trouble: Trouble, bloom: Bloom) -> Bool {
  has_gap = any shift in -bloom.swing..=bloom.swing { bloom.days_cut(shift) == 0 }
  match trouble {
    :too_soon => has_gap and every opening in bloom.openings {
      bloom.band(opening, bloom.swing).from >= bloom.cutting.until
    }
    :frost => has_gap and every opening in bloom.openings {
      bloom.band(opening, Pace.early.shift(bloom.swing)).until <= bloom.cutting.from
    }
    :short_run | :out_of_bloom => not bloom.gaps().is_empty()
    :lull => has_gap and bloom.gaps().is_empty()
    :too_young | :too_few_plants | :no_room => not has_gap
  }
}
