// Cutting from the plants of the weddings that were booked earlier. All of this is about one
// flower, and `earlier` has its crop in each of those weddings, by the wedding's place. A planting
// is known by its `planter`, who is at the place of the wedding that it was sown for. Perennials
// that she has are a planting with no planter.
import ./beds { Layout, Tenant }
import ./crops { Crop, grow }
import ./days { Day, Span }
import ./farm { Farm, Method, always }
import ./flowers { Flower, Habit }
import ./growing { schedule }
import ./harvest { Bloom, Harvest, Plants, Shift, has_in_every_year, no_fewer_plants_would_do }
import ./questions { Amount }

part proofs/sharing

// What a wedding cuts from an earlier one's planting. `harvest` has the plants that are free on
// this wedding's cutting days, and the promise of `stems` holds `held` of them.
pub data Share { planter: Size, sown: Day, harvest: Harvest, stems: Amount, held: Plants }

// A crop that takes what it can from earlier plantings, and sows only the rest.
pub fn supply(
  edit layout: Layout,
  farm: Farm,
  flower: Flower,
  method: Method,
  wanted: Amount,
  earlier: [Crop?],
) -> Crop {
  proved require method.patch is none or flower.habit == :perennial
  claim never panics
  claim result.flower == flower and result.method == method and result.wanted == wanted
  claim result.is_grown_on(farm, layout)
  claim layout.adds_to(old layout, result.tenants())
  claim is_fair_to(result, earlier)

  own = schedule(farm, flower, method, always).bloom
  shares = shares_in(earlier, flower.habit, own, wanted)
  var crop = grow(edit layout, farm, flower, method, wanted - shares.sum(share => share.stems))

  // Whichever bed it waited for, it has the cutting days that the shares were worked out for.
  prove crop.harvest.bloom.cutting == own.cutting

  if method.patch is not none {
    crop.harvest = left_of(crop.harvest, none, earlier)
    crop.plants_tried = crop.harvest.plants
  }

  crop.add_shares(shares, wanted)
  stems = crop.own_stems()
  proof its_hold_is_just_enough(crop.harvest, stems)
  crop.plants_held = crop.harvest.plants_for(stems)
  crop
}

// `own` is the bloom that this wedding would have from a sowing of its own.
fn shares_in(earlier: [Crop?], habit: Habit, own: Bloom, wanted: Amount) -> List<Share> {
  claim never panics
  claim result.size <= result.sum(share => share.stems) <= wanted
  claim every share in result { share.is_cut_from(earlier, habit, own) }
  claim every planter: Size {
    every day: Day {
      if own.cutting.has(day) {
        leaves_enough(held_in(result, planter), earlier, planter, day)
      }
    }
  }

  var shares = List<Share>(), missing = wanted
  for planter, crop in earlier {
    invariant shares.size <= shares.sum(share => share.stems)
      and shares.sum(share => share.stems) == wanted - missing
    invariant every later: Size { later < planter or held_in(shares, later) == 0 }

    if missing == 0 { break }
    some(planting) = crop else continue
    harvest = left_of(open_to(planting, habit, own) else continue, planter, earlier)
    stems = min(missing, harvest.sure_stems())
    if stems == 0 { continue }

    proof its_hold_is_just_enough(harvest, stems)
    sown = planting.sowings[0].sown
    shares.push(Share { planter, sown, harvest, stems, held: harvest.plants_for(stems) })
    missing -= stems
  }

  shares
}

// What all of a crop's own plants would give a later wedding, if they're sown and can be shared.
fn open_to(planting: Crop, habit: Habit, own: Bloom) -> Harvest? {
  if habit == :single_cut or planting.sowings.is_empty() { return none }

  // A perennial comes up again in a later summer, at the time that any of its kind would.
  grown = planting.harvest.bloom
  comes_again = habit == :perennial and own.frost > grown.frost
  bloom = if comes_again {
    own
  } else {
    Bloom { ..grown, cutting: own.cutting, pulled: planting.pull_day() }
  }

  Harvest { ..planting.harvest, bloom }
}

// A whole planting's harvest, less the plants that are held on any of its cutting days.
fn left_of(take whole: Harvest, planter: Size?, earlier: [Crop?]) -> Harvest {
  claim never panics
  claim result == Harvest { ..whole, plants: result.plants } and result.plants <= whole.plants
  claim if earlier.all(crop => crop is none) { result.plants == whole.plants }
  claim every day: Day {
    if whole.bloom.cutting.has(day) and result.plants > 0 {
      result.plants + all_cut(earlier, planter, day) <= whole.plants
    }
  }

  var plants = whole.plants
  for place, crop in earlier {
    plants -= min(plants, held_during(whole.bloom.cutting, crop, place, planter))
  }

  Harvest { ..whole, plants }
}

// The plants of a planting that the crop at this place holds, if it's cut on any of these days.
fn held_during(days: Span, found: Crop?, place: Size, planter: Size?) -> Int {
  claim never panics
  claim result >= 0 and (found is not none or result == 0)
  claim every day: Day {
    if days.has(day) { plants_cut(found, place, planter, day) <= result }
  }

  crop = found else return 0
  overlap = crop.harvest.bloom.cutting.shared_with(days)
  if overlap.until <= overlap.from { return 0 }

  own_planter: Size? = if crop.method.patch is none { place } else { none }
  shared = crop.shares.sum(share => if share.planter == planter { Int(share.held) } else { 0 })
  if planter == own_planter { crop.plants_held + shared } else { shared }
}

// If a crop is short, these are the places of the weddings whose held plants would have helped.
pub fn holders(crop: Crop, earlier: [Crop?]) -> List<Size> {
  if crop.shortfall() == 0 { return [] }

  var plantings = List<(Size?, Harvest)>()
  if crop.method.patch is some(patch) {
    plantings.push((none, Harvest { ..crop.harvest, plants: patch.plants }))
  }

  for planter, other in earlier {
    some(planting) = other else continue
    plantings.push(
      (planter, open_to(planting, crop.flower.habit, crop.harvest.bloom) else continue)
    )
  }

  plantings.retain(
    ((planter, whole)) => whole.sure_stems() > left_of(whole, planter, earlier).sure_stems()
  )

  cutting = crop.harvest.bloom.cutting
  List
    .filled_by(earlier.size, place => Size(place))
    .filter(
      place => plantings.any(
        ((planter, _)) => held_during(cutting, earlier[place], place, planter) > 0
      )
    )
}

// The rest is what the claims mean. It calls none of the code above, so that a slip there can't
// change it too.

spec fn held_in(shares: [Share], planter: Size?) -> Int {
  claim result >= 0

  shares.sum(share => if share.planter == planter { Int(share.held) } else { 0 })
}

// The plants of a planting whose stems of this day are promised to the wedding at this place.
spec fn plants_cut(found: Crop?, place: Int, planter: Size?, day: Day) -> Int {
  claim result >= 0

  crop = found else return 0
  if not crop.harvest.bloom.cutting.has(day) { return 0 }

  is_own = if planter is some(at) {
    at == place and crop.method.patch is none
  } else {
    crop.method.patch is not none
  }

  held_in(crop.shares, planter) + (if is_own { crop.plants_held } else { 0 })
}

// The same, for all of these weddings.
pub spec fn all_cut(crops: [Crop?], planter: Size?, day: Day) -> Int {
  claim result >= 0

  if crops.is_empty() { return 0 }
  last = crops.size - 1
  all_cut(crops[..last], planter, day) + plants_cut(crops[last], last, planter, day)
}

// Whether these plants of an earlier wedding's planting can be cut on this day too.
spec fn leaves_enough(plants: Int, earlier: [Crop?], planter: Size, day: Day) -> Bool {
  plants == 0
    or (planter < earlier.size
      and earlier[planter] is some(planting)
      and plants + all_cut(earlier, planter, day) <= planting.harvest.plants)
}

// Whether these are the fewest plants that give the stems in every year from early to late.
spec fn are_just_enough(plants: Plants, harvest: Harvest, stems: Int) -> Bool {
  opaque

  plants <= harvest.plants
    and harvest.could_give(plants, stems)
    and every fewer: Plants { fewer >= plants or not harvest.could_give(fewer, stems) }
}

// Whether a share is of a sown planting that can be shared, which blooms and yields as it was
// grown until it's pulled, and is cut on this wedding's days. A perennial's bloom may be that of a
// later summer.
spec fn Share.is_cut_from(self, earlier: [Crop?], habit: Habit, own: Bloom) -> Bool {
  some(some(planting)) = earlier.get(@planter) else return false
  grown = planting.harvest
  ends_when_pulled = match @harvest.bloom.pulled {
    some(day) => planting.method.is_pulled and day == grown.bloom.cutting.until + 1
    none => not planting.method.is_pulled
  }

  blooms_as_grown = ends_when_pulled
    and @harvest.bloom
      == Bloom { ..grown.bloom, cutting: own.cutting, pulled: @harvest.bloom.pulled }
  blooms_again = habit == :perennial and @harvest.bloom == own and own.frost > grown.bloom.frost
  habit != :single_cut
    and planting.sowings.first()?.sown == @sown
    and (blooms_as_grown or blooms_again)
    and @harvest.stems_per_hundred_plants == grown.stems_per_hundred_plants
    and @harvest.loss_percent == grown.loss_percent
    and are_just_enough(@held, @harvest, @stems)
}

// Whether each of a crop's promises holds plants that are sure to give it, and those are left over
// from the earlier weddings on each of its cutting days. The first to want her perennials has them
// all.
pub spec fn is_fair_to(crop: Crop, earlier: [Crop?]) -> Bool {
  opaque

  cutting = crop.harvest.bloom.cutting
  is_first = every other in earlier { other is none }
  are_just_enough(crop.plants_held, crop.harvest, crop.own_stems())
    and (if is_first and crop.method.patch is some(patch) { crop.harvest.plants == patch.plants })
    and (every share in crop.shares {
      share.is_cut_from(earlier, crop.flower.habit, crop.harvest.bloom)
    })
    and (every planter: Size {
      every day: Day {
        if cutting.has(day) {
          leaves_enough(held_in(crop.shares, planter), earlier, planter, day)
        }
      }
    })
    and every day: Day {
      if cutting.has(day) and crop.plants_held > 0 and crop.method.patch is some(patch) {
        crop.plants_held + all_cut(earlier, none, day) <= patch.plants
      }
    }
}

// What would hurt a later couple most: being promised stems from ground that has been cleared.
pub proof fn nothing_is_shared_from_cleared_ground(
  crop: Crop,
  earlier: [Crop?],
  share: Share,
  planting: Crop,
  tenant: Tenant,
  shift: Shift,
  day: Day,
) {
  spec bloom = share.harvest.bloom

  require is_fair_to(crop, earlier) and crop.shares.has(share)
  require share.planter < earlier.size and earlier[share.planter] == planting
  require planting.flower == crop.flower and planting.is_booked_as(tenant)
  require shift <= bloom.swing and tenant.sowing < bloom.openings.size
  require bloom.band(bloom.openings[tenant.sowing], shift).has(day)

  claim if tenant.days.until is some(cleared) { day < cleared }
}

pub spec fn are_shared_fairly(crops: [Crop?]) -> Bool {
  every place in 0..crops.size {
    if crops[place] is some(crop) { is_fair_to(crop, crops[..place]) }
  }
}

pub proof fn a_planting_is_never_overdrawn(
  crops: [Crop?],
  planter: Size,
  planting: Crop,
  day: Day,
) {
  require are_shared_fairly(crops) and planter < crops.size and crops[planter] == planting
  claim all_cut(crops, planter, day) <= planting.harvest.plants

  before = crops[..crops.size - 1]
  if planter == before.size {
    nothing_is_cut_before_it_is_planned(before, planter, day)
  } else {
    a_planting_is_never_overdrawn(before, planter, planting, day)
  }
}

pub proof fn her_perennials_are_never_overdrawn(crops: [Crop?], plants: Size, day: Day) {
  require are_shared_fairly(crops)
  require every crop in crops {
    if crop?.method.patch is some(patch) { patch.plants == plants }
  }

  claim all_cut(crops, none, day) <= plants

  if crops.size > 0 {
    her_perennials_are_never_overdrawn(crops[..crops.size - 1], plants, day)
  }
}
