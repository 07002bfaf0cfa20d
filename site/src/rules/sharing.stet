// Cutting from the plants of the weddings that were booked earlier. All of this is about one
// flower, and `earlier` has its crop in each of those weddings, by the wedding's place. A planting
// is known by its `planter`, who is at the place of the wedding that it was sown for. Perennials
// that she has are a planting with no planter.
import ./beds { Layout }
import ./crops { Crop, grow }
import ./days { Day, Span }
import ./farm { Farm, Method, always }
import ./flowers { Flower }
import ./growing { schedule }
import ./harvest { Bloom, Harvest, Plants }
import ./questions { Amount }

// What a wedding cuts from an earlier one's planting. `harvest` has the plants that are free on
// this wedding's cutting days, and the promise of `stems` holds `held` of them.
pub data Share { planter: Size, sown: Day, harvest: Harvest, stems: Amount, held: Plants }

// A crop that takes what it can from earlier plantings, and sows only the rest.
pub fn supply(
  edit layout: Layout,
  farm: Farm,
  flower: Flower,
  method: Method,
  wanted: Amount,
  earlier: [Crop?],
) -> Crop {
  proved require method.patch is none or flower.habit == :perennial
  claim never panics
  claim result.flower == flower and result.method == method and result.wanted == wanted
  claim result.is_grown_on(farm, layout)
  claim layout.adds_to(old layout, result.tenants())

  shares = shares_in(earlier, schedule(farm, flower, method, always).bloom, wanted)
  var crop = grow(edit layout, farm, flower, method, wanted - shares.sum(share => share.stems))
  if method.patch is not none {
    crop.harvest = left_of(crop.harvest, none, earlier)
    crop.plants_tried = crop.harvest.plants
  }

  Crop { ..crop, wanted, shares }
}

// `own` is the bloom that this wedding would have from a sowing of its own.
fn shares_in(earlier: [Crop?], own: Bloom, wanted: Amount) -> List<Share> {
  claim never panics

  var shares = List<Share>(), missing = wanted
  for planter, crop in earlier {
    if missing == 0 { break }
    some(planting) = crop else continue
    harvest = left_of(open_to(planting, own) else continue, planter, earlier)
    stems = min(missing, harvest.sure_stems())
    if stems == 0 { continue }

    sown = planting.sowings[0].sown
    shares.push(Share { planter, sown, harvest, stems, held: harvest.plants_for(stems) })
    missing -= stems
  }

  shares
}

// What all of a crop's own plants would give a later wedding, if they're sown and can be shared.
fn open_to(planting: Crop, own: Bloom) -> Harvest? {
  if planting.flower.habit == :single_cut or planting.sowings.is_empty() { return none }

  // A perennial comes up again in a later summer, at the time that any of its kind would.
  grown = planting.harvest.bloom
  comes_again = planting.flower.habit == :perennial and own.frost > grown.frost
  bloom = if comes_again { own } else { Bloom { ..grown, cutting: own.cutting } }
  Harvest { ..planting.harvest, bloom }
}

// A whole planting's harvest, less the plants that are held on any of its cutting days.
fn left_of(take whole: Harvest, planter: Size?, earlier: [Crop?]) -> Harvest {
  var plants = whole.plants
  for place, crop in earlier {
    plants -= min(plants, held_during(whole.bloom.cutting, crop, place, planter))
  }

  Harvest { ..whole, plants }
}

// The plants of a planting that the crop at this place holds, if it's cut on any of these days.
fn held_during(days: Span, found: Crop?, place: Size, planter: Size?) -> Plants {
  crop = found else return 0
  if crop.harvest.bloom.cutting.shared_with(days).length() == 0 { return 0 }

  own_planter: Size? = if crop.method.patch is none { place } else { none }
  if planter == own_planter { return crop.own_plants_held() }
  crop.shares.first_where(share => share.planter == planter)?.held else 0
}

// If a crop is short, these are the places of the weddings whose held plants would have helped.
pub fn holders(crop: Crop, earlier: [Crop?]) -> List<Size> {
  if crop.shortfall() == 0 { return [] }

  var plantings = List<(Size?, Harvest)>()
  if crop.method.patch is some(patch) {
    plantings.push((none, Harvest { ..crop.harvest, plants: patch.plants }))
  }

  for planter, other in earlier {
    some(planting) = other else continue
    plantings.push((planter, open_to(planting, crop.harvest.bloom) else continue))
  }

  plantings.retain(
    ((planter, whole)) => whole.sure_stems() > left_of(whole, planter, earlier).sure_stems()
  )

  cutting = crop.harvest.bloom.cutting
  List
    .filled_by(earlier.size, place => Size(place))
    .filter(
      place => plantings.any(
        ((planter, _)) => held_during(cutting, earlier[place], place, planter) > 0
      )
    )
}
