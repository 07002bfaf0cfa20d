// A crop is all that one wedding is promised of one flower, and the plants that it comes from.
import ./beds { Layout, Tenant }
import ./days { FarmDay }
import ./farm { Farm, Method, always }
import ./flowers { Flower }
import ./growing { Sowing, is_harvest_of, schedule }
import ./harvest { Bloom, Harvest, has_in_every_year }
import ./plantings { Planting, a_planting_keeps_its_ground, grow }
import ./questions { Amount }
import ./sharing { Hold, Share, free_plants, is_fair_to, shares_in }

part proofs/crops

// Only `supply` makes one, and nothing changes it afterward.
pub type Crop {
  pub readonly flower: Flower,
  pub readonly method: Method,
  pub readonly wedding: FarmDay,
  // The stems that are asked of it, wherever they come from.
  pub readonly wanted: Amount,
  // What it cuts from earlier weddings' plantings.
  pub readonly shares: List<Share>,
  // What's sown for the rest. This is none if she has the flower growing already.
  pub readonly planting: Planting?,
  // What it cuts from that planting, or else from her perennials.
  pub readonly own: Hold,
}
  claim @shares.size <= @shares.sum(share => share.hold.stems) <= @wanted
  claim @own.stems == min(@wanted - @shares.sum(share => share.hold.stems), @own.free.sure_stems())
  claim @own.free.bloom.pulled is none and @own.free.bloom.cutting.until == @wedding
  claim (@planting is none) == (@method.patch is not none)
  claim if @planting is some(it) {
    it.flower == @flower
      and it.method == @method
      and it.harvest == @own.free
      and it.harvest.plants == @own.plants
  }

// A crop takes what it can from earlier plantings. The rest comes from her perennials if she has
// them, and is otherwise sown. `earlier` has the flower's crop in each wedding before this one.
pub fn supply(
  edit layout: Layout,
  farm: Farm,
  flower: Flower,
  method: Method,
  wanted: Amount,
  earlier: [Crop?],
) -> Crop {
  proved require method.patch is none or flower.habit == :perennial
  claim never panics
  claim result.flower == flower and result.method == method and result.wanted == wanted
  claim result.is_grown_on(farm, layout)
  claim layout.adds_to(old layout, result.planting?.tenants() else [])
  claim is_fair_to(result, earlier)

  timing = schedule(farm, flower, method, always)
  shares = shares_in(earlier, flower.habit, timing.bloom, wanted)
  missing = wanted - shares.sum(share => share.hold.stems)

  if method.patch is some(patch) {
    whole = timing.harvest(farm, flower, method, patch.plants)
    own = Hold(:her_perennials, whole, free_plants(:her_perennials, whole, earlier), missing)
    return Crop { flower, method, wedding: farm.wedding, wanted, shares, planting: none, own }
  }

  planting = grow(edit layout, farm, flower, method, missing)

  // Whichever bed it waited for, it has the cutting days that the shares were worked out for.
  prove planting.harvest.bloom.cutting == timing.bloom.cutting

  own = Hold(:sown_for(earlier.size), planting.harvest, planting.harvest.plants, missing)
  Crop { flower, method, wedding: farm.wedding, wanted, shares, planting, own }
}

// The bloom of its own plants.
pub fn Crop.bloom(self) -> read Bloom { @own.free.bloom }

pub fn Crop.sowings(self) -> [Sowing] {
  if @planting is some(it) { it.sowings } else { [] }
}

pub fn Crop.shared_stems(self) -> Int { @shares.sum(share => share.hold.stems) }

pub fn Crop.needs_its_own(self) -> Bool { @shared_stems() < @wanted }

pub fn Crop.promised(self) -> Int {
  claim has_in_every_year(@own.free, result - @shared_stems())
  claim @shared_stems() <= result <= @wanted
  claim result == @wanted or not has_in_every_year(@own.free, result - @shared_stems() + 1)

  @shared_stems() + @own.stems
}

pub fn Crop.shortfall(self) -> Int { @wanted - @promised() }
