// Cutting from plants that several weddings may want. All of this is about one flower, and
// `earlier` has its crop in each of the weddings that were booked before, by the wedding's turn.
import ./beds { Tenant }
import ./crops { Crop }
import ./days { Day, Span }
import ./diary { Turn }
import ./flowers { Habit }
import ./harvest { Bloom, Harvest, Plants, Shift, has_in_every_year, no_fewer_plants_would_do }
import ./plantings { Planting }
import ./questions { Amount }

part proofs/sharing

// The plants that stems are cut from: a planting, which is known by the turn of the wedding that
// it was sown for, or the perennials that she has.
pub type Source = sown_for(Turn) | her_perennials

// What one wedding is promised from one source.
pub type Hold {
  pub readonly source: Source,
  // All the plants that the source has, in each sowing.
  pub readonly plants: Plants,
  // The harvest of those that no earlier wedding holds on this one's cutting days.
  pub readonly free: Harvest,
  // The fewest of the free plants that are sure to give the `stems`.
  pub readonly held: Plants,
  pub readonly stems: Amount,
}

// A hold on an earlier wedding's planting, whose first sowing is made on the day `sown`.
pub data Share { hold: Hold, sown: Day }

// Promises as many of the `wanted` stems as the `free` plants of a `whole` harvest are sure of.
pub fn Hold.new(source: Source, whole: Harvest, free: Plants, wanted: Amount) -> Hold {
  claim never panics
  claim result.source == source and result.plants == whole.plants
  claim result.free == Harvest { ..whole, plants: free }
  claim result.stems == min(wanted, result.free.sure_stems())
  claim are_just_enough(result.held, result.free, result.stems)

  harvest = Harvest { ..whole, plants: free }
  stems = min(wanted, harvest.sure_stems())
  proof its_hold_is_just_enough(harvest, stems)
  Hold { source, plants: whole.plants, free: harvest, held: harvest.plants_for(stems), stems }
}

// `own` is the bloom that this wedding would have from a sowing of its own.
pub fn shares_in(earlier: [Crop?], habit: Habit, own: Bloom, wanted: Amount) -> List<Share> {
  claim never panics
  claim result.size <= result.sum(share => share.hold.stems) <= wanted
  claim every share in result { share.is_cut_from(earlier, habit, own) }
  claim held_in(result, :her_perennials) == 0
  claim every planter: Turn {
    every day: Day {
      if own.cutting.has(day) {
        leaves_enough(held_in(result, :sown_for(planter)), earlier, planter, day)
      }
    }
  }

  var shares = List<Share>(), missing = wanted
  for planter, found in earlier {
    invariant shares.size <= shares.sum(share => share.hold.stems)
      and shares.sum(share => share.hold.stems) == wanted - missing
    invariant every later: Size { later < planter or held_in(shares, :sown_for(later)) == 0 }

    if missing == 0 { break }
    some(crop) = found else continue
    some(planting) = crop.planting else continue
    (source, whole) = (Source.sown_for(planter), open_to(planting, habit, own) else continue)
    free = free_plants(source, whole, earlier)
    if free == 0 { continue }

    hold = Hold(source, whole, free, missing)
    if hold.stems == 0 { continue }

    missing -= hold.stems
    shares.push(Share { hold, sown: planting.sowings[0].sown })
  }

  shares
}

// What all of a planting would give a later wedding, if it's sown and can be shared.
fn open_to(planting: Planting, habit: Habit, own: Bloom) -> Harvest? {
  if habit == :single_cut or planting.sowings.is_empty() { return none }

  // A perennial comes up again in a later summer, at the time that any of its kind would.
  grown = planting.harvest.bloom
  comes_again = habit == :perennial and own.frost > grown.frost
  bloom = if comes_again {
    own
  } else {
    Bloom { ..grown, cutting: own.cutting, pulled: planting.method.pull_day(planting.wedding) }
  }

  Harvest { ..planting.harvest, bloom }
}

// The plants of a source's `whole` harvest, less those that are held on any of its cutting days.
pub fn free_plants(source: Source, whole: Harvest, earlier: [Crop?]) -> Plants {
  claim never panics
  claim result <= whole.plants
  claim if earlier.all(crop => crop is none) { result == whole.plants }
  claim every day: Day {
    if whole.bloom.cutting.has(day) and result > 0 {
      result + all_cut(earlier, source, day) <= whole.plants
    }
  }

  var plants = whole.plants
  for crop in earlier {
    plants -= min(plants, held_during(whole.bloom.cutting, crop, source))
  }

  plants
}

// The plants of a source that a crop holds, if it's cut on any of these days.
fn held_during(days: Span, found: Crop?, source: Source) -> Int {
  claim never panics
  claim result >= 0 and (found is not none or result == 0)
  claim every day: Day {
    if days.has(day) { plants_cut(found, source, day) <= result }
  }

  crop = found else return 0
  overlap = crop.bloom().cutting.shared_with(days)
  if overlap.until <= overlap.from { return 0 }
  crop.own.plants_of(source) + crop.shares.sum(share => share.hold.plants_of(source))
}

fn Hold.plants_of(self, source: Source) -> Int {
  if @source == source { @held } else { 0 }
}

// If a crop is short, these are the turns of the weddings whose held plants would have helped.
pub fn holders(crop: Crop, earlier: [Crop?]) -> List<Turn> {
  if crop.shortfall() == 0 { return [] }

  var sources = List<(Source, Harvest)>()
  sources.push((crop.own.source, Harvest { ..crop.own.free, plants: crop.own.plants }))
  for planter, found in earlier {
    some(other) = found else continue
    some(planting) = other.planting else continue
    whole = open_to(planting, crop.flower.habit, crop.bloom()) else continue
    sources.push((:sown_for(planter), whole))
  }

  sources.retain(((source, whole)) => {
    free = Harvest { ..whole, plants: free_plants(source, whole, earlier) }
    whole.sure_stems() > free.sure_stems()
  })

  cutting = crop.bloom().cutting
  List
    .filled_by(earlier.size, turn => Turn(turn))
    .filter(turn => sources.any(((source, _)) => held_during(cutting, earlier[turn], source) > 0))
}
