// Why a crop falls short.
import ./crops { Crop }
import ./harvest { Bloom, Harvest, Pace, Shift }

part proofs/troubles

pub type Trouble =
  | short_run
  | lull
  | too_soon
  | frost
  | out_of_bloom
  | too_young
  | too_few_plants
  | no_room

// This is the trouble with its own plants, which have to make up what it can't share.
pub fn trouble_with(crop: Crop) -> Trouble? {
  claim (result is none) == (crop.shortfall() == 0)
  claim if result is some(trouble) { bands_agree(trouble, crop.bloom()) }

  if crop.shortfall() == 0 { return none }

  bloom = crop.bloom()
  if bloom.gaps().is_empty() {
    if bloom.has_gap() { return :lull }
    if crop.own.free.stems_per_hundred_plants == 0 { return :too_young }
    return if crop.method.patch is none { :no_room } else { :too_few_plants }
  }

  meets_frost = bloom.openings.any(opening => opening + bloom.days > bloom.frost)
  if (meets_frost or crop.flower.habit != :perennial)
      and bloom.frost - bloom.swing <= bloom.cutting.from {
    return :frost
  }

  if crop.flower.habit == :perennial { return :out_of_bloom }
  may_be_in_bud = bloom.openings.all(opening => opening + bloom.swing >= bloom.cutting.until)
  is_behind = crop.planting is some(planting) and planting.is_behind
  if is_behind and may_be_in_bud { :too_soon } else { :short_run }
}

// If a crop falls short, and a year between is leaner than all three paces, this is its shift.
pub fn lull_in(crop: Crop) -> Shift? {
  claim if result is some(shift) {
    0 < shift.abs() < crop.bloom().swing
      and crop.shared_stems() + crop.own.free.stems_at(shift) == crop.promised() < crop.wanted
  }

  claim if trouble_with(crop) == :lull { result is not none }

  if crop.shortfall() == 0 { return none }

  harvest = Harvest {
    ..crop.own.free,
    plants: crop.planting?.plants_tried else crop.own.free.plants,
  }

  shift = harvest.bloom.leanest_shift()

  // A crop with a gap has no plants, so it goes by its bloom.
  is_leaner = if harvest.bloom.has_gap() {
    harvest.bloom.gaps().is_empty()
  } else {
    Pace.all.all(pace => harvest.stems_at(shift) < harvest.stems_in(pace))
  }

  if is_leaner { shift } else { none }
}
