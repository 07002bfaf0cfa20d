// Cutting from plants that several weddings may want. All of this is about one flower, and
// `earlier` has its crop in each of the weddings that were booked before, by the wedding's turn.
import ./beds { Tenant }
import ./crops { Crop }
import ./days { Day, Span }
import ./diary { Turn }
import ./flowers { Habit }
import ./harvest { Bloom, Harvest, Plants, Shift, has_in_every_year, no_fewer_plants_would_do }
import ./plantings { Planting }
import ./questions { Amount }

part proofs/sharing

// The plants that stems are cut from: a planting, which is known by the turn of the wedding that
// it was sown for, or the perennials that she has.
pub type Source = sown_for(Turn) | her_perennials

// What one wedding is promised from one source.
pub type Hold {
  pub readonly source: Source,
  // All the plants that the source has, in each sowing.
  pub readonly plants: Plants,
  // The harvest of those that no earlier wedding holds on this one's cutting days.
  pub readonly free: Harvest,
  // The fewest of the free plants that are sure to give the `stems`.
  pub readonly held: Plants,
  pub readonly stems: Amount,
}

// A hold on an earlier wedding's planting, whose first sowing is made on the day `sown`.
pub data Share { hold: Hold, sown: Day }

// Promises as many of the `wanted` stems as the `free` plants of a `whole` harvest are sure of.
pub fn Hold.new(source: Source, whole: Harvest, free: Plants, wanted: Amount) -> Hold {
  claim never panics
  claim result.source == source and result.plants == whole.plants
  claim result.free == Harvest { ..whole, plants: free }
  claim result.stems == min(wanted, result.free.sure_stems())
  claim are_just_enough(result.held, result.free, result.stems)

  harvest = Harvest { ..whole, plants: free }
  stems = min(wanted, harvest.sure_stems())
  proof its_hold_is_just_enough(harvest, stems)
  Hold { source, plants: whole.plants, free: harvest, held: harvest.plants_for(stems), stems }
}

// `own` is the bloom that this wedding would have from a sowing of its own.
pub fn shares_in(earlier: [Crop?], habit: Habit, own: Bloom, wanted: Amount) -> List<Share> {
  claim never panics
  claim result.size <= result.sum(share => share.hold.stems) <= wanted
  claim every share in result { share.is_cut_from(earlier, habit, own) }
  claim held_in(result, :her_perennials) == 0
  claim every planter: Turn {
    every day: Day {
      if own.cutting.has(day) {
        leaves_enough(held_in(result, :sown_for(planter)), earlier, planter, day)
      }
    }
  }

  var shares = List<Share>(), missing = wanted
  for planter, found in earlier {
    invariant shares.size <= shares.sum(share => share.hold.stems)
      and shares.sum(share => share.hold.stems) == wanted - missing
    invariant every later: Size { later < planter or held_in(shares, :sown_for(later)) == 0 }

    if missing == 0 { break }
    some(crop) = found else continue
    some(planting) = crop.planting else continue
    (source, whole) = (Source.sown_for(planter), open_to(planting, habit, own) else continue)
    hold = Hold(source, whole, free_plants(source, whole, earlier), missing)
    if hold.stems == 0 { continue }

    missing -= hold.stems
    shares.push(Share { hold, sown: planting.sowings[0].sown })
  }

  shares
}

// What all of a planting would give a later wedding, if it's sown and can be shared.
fn open_to(planting: Planting, habit: Habit, own: Bloom) -> Harvest? {
  if habit == :single_cut or planting.sowings.is_empty() { return none }

  // A perennial comes up again in a later summer, at the time that any of its kind would.
  grown = planting.harvest.bloom
  comes_again = habit == :perennial and own.frost > grown.frost
  bloom = if comes_again {
    own
  } else {
    Bloom { ..grown, cutting: own.cutting, pulled: planting.method.pull_day(planting.wedding) }
  }

  Harvest { ..planting.harvest, bloom }
}

// The plants of a source's `whole` harvest, less those that are held on any of its cutting days.
pub fn free_plants(source: Source, whole: Harvest, earlier: [Crop?]) -> Plants {
  claim never panics
  claim result <= whole.plants
  claim if earlier.all(crop => crop is none) { result == whole.plants }
  claim every day: Day {
    if whole.bloom.cutting.has(day) and result > 0 {
      result + all_cut(earlier, source, day) <= whole.plants
    }
  }

  var plants = whole.plants
  for crop in earlier {
    plants -= min(plants, held_during(whole.bloom.cutting, crop, source))
  }

  plants
}

// The plants of a source that a crop holds, if it's cut on any of these days.
fn held_during(days: Span, found: Crop?, source: Source) -> Int {
  claim never panics
  claim result >= 0 and (found is not none or result == 0)
  claim every day: Day {
    if days.has(day) { plants_cut(found, source, day) <= result }
  }

  crop = found else return 0
  overlap = crop.bloom().cutting.shared_with(days)
  if overlap.until <= overlap.from { return 0 }
  crop.own.plants_of(source) + crop.shares.sum(share => share.hold.plants_of(source))
}

fn Hold.plants_of(self, source: Source) -> Int {
  if @source == source { @held } else { 0 }
}

// If a crop is short, these are the turns of the weddings whose held plants would have helped.
pub fn holders(crop: Crop, earlier: [Crop?]) -> List<Turn> {
  if crop.shortfall() == 0 { return [] }

  var sources = List<(Source, Harvest)>()
  sources.push((crop.own.source, Harvest { ..crop.own.free, plants: crop.own.plants }))
  for planter, found in earlier {
    some(other) = found else continue
    some(planting) = other.planting else continue
    whole = open_to(planting, crop.flower.habit, crop.bloom()) else continue
    sources.push((:sown_for(planter), whole))
  }

  sources.retain(((source, whole)) => {
    free = Harvest { ..whole, plants: free_plants(source, whole, earlier) }
    whole.sure_stems() > free.sure_stems()
  })

  cutting = crop.bloom().cutting
  List
    .filled_by(earlier.size, turn => Turn(turn))
    .filter(turn => sources.any(((source, _)) => held_during(cutting, earlier[turn], source) > 0))
}

// The rest is what the claims mean. It calls none of the code above, so that a slip there can't
// change it too.

spec fn held_in(shares: [Share], source: Source) -> Int {
  claim result >= 0

  shares.sum(share => if share.hold.source == source { Int(share.hold.held) } else { 0 })
}

// The plants of a source whose stems of this day are promised to this crop's wedding.
spec fn plants_cut(found: Crop?, source: Source, day: Day) -> Int {
  claim result >= 0

  crop = found else return 0
  if not crop.own.free.bloom.cutting.has(day) { return 0 }
  held_in(crop.shares, source) + (if crop.own.source == source { crop.own.held } else { 0 })
}

// The same, for all of these weddings.
pub spec fn all_cut(crops: [Crop?], source: Source, day: Day) -> Int {
  claim result >= 0

  if crops.is_empty() { return 0 }
  last = crops.size - 1
  all_cut(crops[..last], source, day) + plants_cut(crops[last], source, day)
}

// Whether these plants of an earlier wedding's planting can be cut on this day too.
spec fn leaves_enough(plants: Int, earlier: [Crop?], planter: Turn, day: Day) -> Bool {
  plants == 0
    or (planter < earlier.size
      and earlier[planter]?.planting is some(planting)
      and plants + all_cut(earlier, :sown_for(planter), day) <= planting.harvest.plants)
}

// Whether these are the fewest plants that give the stems in every year from early to late.
spec fn are_just_enough(plants: Plants, harvest: Harvest, stems: Int) -> Bool {
  opaque

  plants <= harvest.plants
    and harvest.could_give(plants, stems)
    and every fewer: Plants { fewer >= plants or not harvest.could_give(fewer, stems) }
}

// Whether a share is of a planting that can be shared, which blooms and yields as it was grown
// until it's pulled, and is cut on this wedding's days. A perennial's bloom may be that of a later
// summer.
spec fn Share.is_cut_from(self, earlier: [Crop?], habit: Habit, own: Bloom) -> Bool {
  :sown_for(planter) = @hold.source else return false
  some(some(crop)) = earlier.get(planter) else return false
  planting = crop.planting else return false
  (grown, free) = (planting.harvest, @hold.free)
  ends_when_pulled = match free.bloom.pulled {
    some(day) => planting.method.is_pulled and day == planting.wedding + 1
    none => not planting.method.is_pulled
  }

  blooms_as_grown = ends_when_pulled
    and free.bloom == Bloom { ..grown.bloom, cutting: own.cutting, pulled: free.bloom.pulled }
  blooms_again = habit == :perennial and free.bloom == own and own.frost > grown.bloom.frost
  habit != :single_cut
    and planting.sowings.first()?.sown == @sown
    and (blooms_as_grown or blooms_again)
    and free.stems_per_hundred_plants == grown.stems_per_hundred_plants
    and free.loss_percent == grown.loss_percent
    and are_just_enough(@hold.held, free, @hold.stems)
}

// Whether each of a crop's promises holds plants that are sure to give it, and those are left over
// from the earlier weddings on each of its cutting days. The first to want her perennials has them
// all.
pub spec fn is_fair_to(crop: Crop, earlier: [Crop?]) -> Bool {
  opaque

  (own, bloom) = (crop.own, crop.own.free.bloom)
  is_first = every other in earlier { other is none }
  has_its_own = match crop.method.patch {
    none => own.source == Source.sown_for(earlier.size)
    some(patch) => own.source == :her_perennials
      and own.plants == patch.plants
      and (if is_first { own.free.plants == patch.plants })
      and every day: Day {
        if bloom.cutting.has(day) and own.held > 0 {
          own.held + all_cut(earlier, :her_perennials, day) <= patch.plants
        }
      }
  }

  has_its_own
    and are_just_enough(own.held, own.free, own.stems)
    and (every share in crop.shares { share.is_cut_from(earlier, crop.flower.habit, bloom) })
    and held_in(crop.shares, :her_perennials) == 0
    and every planter: Turn {
      every day: Day {
        if bloom.cutting.has(day) {
          leaves_enough(held_in(crop.shares, :sown_for(planter)), earlier, planter, day)
        }
      }
    }
}

// What would hurt a later couple most: being promised stems from ground that has been cleared.
pub proof fn nothing_is_shared_from_cleared_ground(
  crop: Crop,
  earlier: [Crop?],
  share: Share,
  planter: Turn,
  planting: Planting,
  tenant: Tenant,
  shift: Shift,
  day: Day,
) {
  spec bloom = share.hold.free.bloom

  require is_fair_to(crop, earlier) and crop.shares.has(share)
  require share.hold.source == Source.sown_for(planter)
  require planter < earlier.size and earlier[planter]?.planting == planting
  require planting.flower == crop.flower and planting.is_booked_as(tenant)
  require shift <= bloom.swing and tenant.sowing < bloom.openings.size
  require bloom.band(bloom.openings[tenant.sowing], shift).has(day)

  claim if tenant.days.until is some(cleared) { day < cleared }
}

pub spec fn are_shared_fairly(crops: [Crop?]) -> Bool {
  every turn in 0..crops.size {
    if crops[turn] is some(crop) { is_fair_to(crop, crops[..turn]) }
  }
}

pub proof fn a_planting_is_never_overdrawn(
  crops: [Crop?],
  planter: Turn,
  planting: Planting,
  day: Day,
) {
  require are_shared_fairly(crops) and planter < crops.size and crops[planter]?.planting == planting
  claim all_cut(crops, :sown_for(planter), day) <= planting.harvest.plants

  before = crops[..crops.size - 1]
  if planter == before.size {
    nothing_is_cut_before_it_is_planned(before, planter, day)
  } else {
    a_planting_is_never_overdrawn(before, planter, planting, day)
  }
}

pub proof fn her_perennials_are_never_overdrawn(crops: [Crop?], plants: Size, day: Day) {
  require are_shared_fairly(crops)
  require every crop in crops {
    if crop?.method.patch is some(patch) { patch.plants == plants }
  }

  claim all_cut(crops, :her_perennials, day) <= plants

  if crops.size > 0 {
    her_perennials_are_never_overdrawn(crops[..crops.size - 1], plants, day)
  }
}
