// What the claims in sharing.stet mean, and what else is proved of it. Its spec functions call none
// of that file's code, so that a slip there can't change them too.
part of sharing

spec fn held_in(shares: [Share], source: Source) -> Int {
  claim result >= 0

  shares.sum(share => if share.hold.source == source { Int(share.hold.held) } else { 0 })
}

// The plants of a source whose stems of this day are promised to this crop's wedding.
spec fn plants_cut(found: Crop?, source: Source, day: Day) -> Int {
  claim result >= 0

  crop = found else return 0
  if not crop.own.free.bloom.cutting.has(day) { return 0 }
  held_in(crop.shares, source) + (if crop.own.source == source { crop.own.held } else { 0 })
}

// The same, for all of these weddings.
pub spec fn all_cut(crops: [Crop?], source: Source, day: Day) -> Int {
  claim result >= 0

  if crops.is_empty() { return 0 }
  last = crops.size - 1
  all_cut(crops[..last], source, day) + plants_cut(crops[last], source, day)
}

// Whether these plants of an earlier wedding's planting can be cut on this day too.
spec fn leaves_enough(plants: Int, earlier: [Crop?], planter: Turn, day: Day) -> Bool {
  plants == 0
    or (planter < earlier.size
      and earlier[planter]?.planting is some(planting)
      and plants + all_cut(earlier, :sown_for(planter), day) <= planting.harvest.plants)
}

// Whether these are the fewest plants that give the stems in every year from early to late.
spec fn are_just_enough(plants: Plants, harvest: Harvest, stems: Int) -> Bool {
  opaque

  plants <= harvest.plants
    and harvest.could_give(plants, stems)
    and every fewer: Plants { fewer >= plants or not harvest.could_give(fewer, stems) }
}

// Whether a share is of a planting that can be shared, which blooms and yields as it was grown
// until it's pulled, and is cut on this wedding's days. A perennial's bloom may be that of a later
// summer.
spec fn Share.is_cut_from(self, earlier: [Crop?], habit: Habit, own: Bloom) -> Bool {
  :sown_for(planter) = @hold.source else return false
  some(some(crop)) = earlier.get(planter) else return false
  planting = crop.planting else return false
  (grown, free) = (planting.harvest, @hold.free)
  ends_when_pulled = match free.bloom.pulled {
    some(day) => planting.method.is_pulled and day == planting.wedding + 1
    none => not planting.method.is_pulled
  }

  blooms_as_grown = ends_when_pulled
    and free.bloom == Bloom { ..grown.bloom, cutting: own.cutting, pulled: free.bloom.pulled }
  blooms_again = habit == :perennial and free.bloom == own and own.frost > grown.bloom.frost
  habit != :single_cut
    and planting.sowings.first()?.sown == @sown
    and (blooms_as_grown or blooms_again)
    and free.stems_per_hundred_plants == grown.stems_per_hundred_plants
    and free.loss_percent == grown.loss_percent
    and are_just_enough(@hold.held, free, @hold.stems)
}

// Whether each of a crop's promises holds plants that are sure to give it, and those are left over
// from the earlier weddings on each of its cutting days. The first to want her perennials has them
// all.
pub spec fn is_fair_to(crop: Crop, earlier: [Crop?]) -> Bool {
  opaque

  (own, bloom) = (crop.own, crop.own.free.bloom)
  is_first = every other in earlier { other is none }
  has_its_own = match crop.method.patch {
    none => own.source == Source.sown_for(earlier.size)
    some(patch) => own.source == :her_perennials
      and own.plants == patch.plants
      and (if is_first { own.free.plants == patch.plants })
      and every day: Day {
        if bloom.cutting.has(day) and own.held > 0 {
          own.held + all_cut(earlier, :her_perennials, day) <= patch.plants
        }
      }
  }

  has_its_own
    and are_just_enough(own.held, own.free, own.stems)
    and (every share in crop.shares { share.is_cut_from(earlier, crop.flower.habit, bloom) })
    and held_in(crop.shares, :her_perennials) == 0
    and every planter: Turn {
      every day: Day {
        if bloom.cutting.has(day) {
          leaves_enough(held_in(crop.shares, :sown_for(planter)), earlier, planter, day)
        }
      }
    }
}

// What would hurt a later couple most: being promised stems from ground that has been cleared.
pub proof fn nothing_is_shared_from_cleared_ground(
  crop: Crop,
  earlier: [Crop?],
  share: Share,
  planter: Turn,
  planting: Planting,
  tenant: Tenant,
  shift: Shift,
  day: Day,
) {
  spec bloom = share.hold.free.bloom

  require is_fair_to(crop, earlier) and crop.shares.has(share)
  require share.hold.source == Source.sown_for(planter)
  require planter < earlier.size and earlier[planter]?.planting == planting
  require planting.flower == crop.flower and planting.is_booked_as(tenant)
  require shift <= bloom.swing and tenant.sowing < bloom.openings.size
  require bloom.band(bloom.openings[tenant.sowing], shift).has(day)

  claim if tenant.days.until is some(cleared) { day < cleared }
}

pub spec fn are_shared_fairly(crops: [Crop?]) -> Bool {
  every turn in 0..crops.size {
    if crops[turn] is some(crop) { is_fair_to(crop, crops[..turn]) }
  }
}

pub proof fn a_planting_is_never_overdrawn(
  crops: [Crop?],
  planter: Turn,
  planting: Planting,
  day: Day,
) {
  require are_shared_fairly(crops) and planter < crops.size and crops[planter]?.planting == planting
  claim all_cut(crops, :sown_for(planter), day) <= planting.harvest.plants

  before = crops[..crops.size - 1]
  if planter == before.size {
    nothing_is_cut_before_it_is_planned(before, planter, day)
  } else {
    a_planting_is_never_overdrawn(before, planter, planting, day)
  }
}

pub proof fn her_perennials_are_never_overdrawn(crops: [Crop?], plants: Size, day: Day) {
  require are_shared_fairly(crops)
  require every crop in crops {
    if crop?.method.patch is some(patch) { patch.plants == plants }
  }

  claim all_cut(crops, :her_perennials, day) <= plants

  if crops.size > 0 {
    her_perennials_are_never_overdrawn(crops[..crops.size - 1], plants, day)
  }
}

// The rest are lemmas, which only help the proofs.

proof fn nothing_is_cut_before_it_is_planned(crops: [Crop?], planter: Turn, day: Day) {
  require are_shared_fairly(crops) and crops.size <= planter
  claim all_cut(crops, :sown_for(planter), day) == 0

  if crops.size > 0 {
    nothing_is_cut_before_it_is_planned(crops[..crops.size - 1], planter, day)
  }
}

proof fn its_hold_is_just_enough(harvest: Harvest, stems: Amount) {
  require stems <= harvest.sure_stems()
  claim are_just_enough(harvest.plants_for(stems), harvest, stems)

  prove has_in_every_year(harvest, stems)

  prove every plants: Plants {
    if harvest.could_give(plants, stems) { harvest.plants_for(stems) <= plants }
  } by {
    no_fewer_plants_would_do(harvest, stems, plants)
  }
}
