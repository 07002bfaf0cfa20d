// A crop is one flower, sized for the stems that are wanted and the ground that's left.
import ./beds { Layout, Stay, Tenant, no_ground_is_lost }
import ./days { Day, FarmDay }
import ./farm { Farm, Method, always }
import ./flowers { Flower, lengths_agree, more_ground_holds_them, plants_agree }
import ./growing {
  Sowing, can_yield, has_settled, is_bloom_of, is_safe, leads_to, schedule,
  stems_per_hundred_plants,
}
import ./harvest {
  Count, Harvest, Plants, PullDay, Shift, has_in_every_year, more_plants_give_no_less,
}
import ./questions { Amount }
import ./sharing { Share }

part proofs/crops

// Each sowing has `steps` of bed, by its flower's spacing, and together they take `total_feet`.
// Those and the `harvest` are its own plants, which make up what its `shares` of others' don't.
pub type Crop {
  pub flower: Flower,
  pub method: Method,
  pub readonly wanted: Amount,
  pub readonly shares: List<Share>,
  pub harvest: Harvest,
  pub sowings: List<Sowing>,
  pub steps: Count,
  pub total_feet: Int,
  pub is_behind: Bool,
  // The plants that each sowing was sized for, even if it was then given up for want of a stem.
  pub plants_tried: Plants,
  // The fewest of its own plants that are sure to give its own stems.
  pub plants_held: Plants = 0,
} where sowings.size <= harvest.bloom.openings.size and harvest.bloom.pulled is none
  claim @shares.size <= @shares.sum(share => share.stems) <= @wanted

// Makes this crop part of a larger order, of which these shares give the rest.
pub fn Crop.add_shares(edit self, take shares: List<Share>, wanted: Amount) {
  proved require shares.size <= shares.sum(share => share.stems) <= wanted

  (@shares, @wanted) = (shares, wanted)
}

pub fn Crop.shared_stems(self) -> Int { @shares.sum(share => share.stems) }

pub fn Crop.needs_its_own(self) -> Bool { @shared_stems() < @wanted }

pub fn Crop.own_stems(self) -> Int { min(@wanted - @shared_stems(), @harvest.sure_stems()) }

pub fn Crop.promised(self) -> Int {
  claim has_in_every_year(@harvest, result - @shared_stems())
  claim @shared_stems() <= result <= @wanted
  claim result == @wanted or not has_in_every_year(@harvest, result - @shared_stems() + 1)

  @shared_stems() + @own_stems()
}

pub fn Crop.shortfall(self) -> Int { @wanted - @promised() }

// The day after the wedding, if she pulls this crop then.
pub fn Crop.pull_day(self) -> PullDay? {
  if @method.is_pulled { @harvest.bloom.cutting.until + 1 } else { none }
}

pub fn Crop.stock_per_sowing(self) -> Int {
  claim result == (@harvest.plants * 100).ceil_div(@flower.germination)

  @flower.stock_for(@harvest.plants)
}

// Every band of bloom that's counted comes from one of the crop's sowings, or from the perennials
// that she already has.
spec fn Crop.follows_from_sowings(self, farm: Farm) -> Bool {
  bloom = @harvest.bloom
  has_its_plants = if @method.patch is some(patch) {
    @flower.habit == :perennial and @sowings.is_empty() and @harvest.plants <= patch.plants
  } else {
    @sowings.size == bloom.openings.size or @harvest.plants == 0
  }

  has_its_plants
    and is_bloom_of(bloom, farm, @flower, @method)
    and can_yield(@flower, @method, @harvest.stems_per_hundred_plants)
    and @harvest.loss_percent == farm.loss_percent
    and every number, sowing in @sowings {
      is_safe(sowing, farm, @flower, @method)
        and leads_to(sowing, bloom, number, farm, @flower, @method)
        and if @flower.habit == :perennial and @harvest.stems_per_hundred_plants > 0 {
          has_settled(sowing, farm, @flower)
        }
    }
}

// Whatever the catalog says, no stem is counted from a plant that's still in its tray, or dead.
pub proof fn only_living_plants_are_cut(
  crop: Crop,
  farm: Farm,
  number: Size,
  shift: Shift,
  day: Day,
) {
  require crop.follows_from_sowings(farm) and crop.harvest.stems_per_hundred_plants > 0
  require number < crop.sowings.size and -farm.swing <= shift <= farm.swing

  spec bloom = crop.harvest.bloom

  require bloom.band(bloom.openings[number], shift).has(day)

  claim farm.start <= crop.sowings[number].planted_out < day
  claim if crop.flower.hardiness == :tender and not crop.method.is_in_tunnel {
    farm.frost_free.moved(shift).has(crop.sowings[number].planted_out)
      and farm.frost_free.moved(shift).has(day)
  }
}

// Whether she has pulled a sowing by this day. One that goes out after the wedding is left alone.
pub spec fn Crop.is_pulled_by(self, sowing: Sowing, day: Int) -> Bool {
  @method.is_pulled and sowing.planted_out <= @harvest.bloom.cutting.until < day
}

// Whether a booking is for one of this crop's sowings, and runs from its planting out through the
// last day that it could be cut in a late season, or until it's pulled. A perennial's never ends.
pub spec fn Crop.is_booked_as(self, tenant: Tenant) -> Bool {
  bloom = @harvest.bloom
  tenant.flower == @flower.id
    and 0 <= tenant.sowing < @sowings.size
    and tenant.is_in_tunnel == @method.is_in_tunnel
    and tenant.days.from == @sowings[tenant.sowing].planted_out
    and if tenant.days.until is some(cleared) {
      @flower.habit != :perennial
        and cleared > tenant.days.from
        and (cleared >= min(bloom.openings[tenant.sowing] + bloom.days, bloom.frost) + bloom.swing
          or @is_pulled_by(@sowings[tenant.sowing], cleared))
        and not @is_pulled_by(@sowings[tenant.sowing], cleared - 1)
    }
}

// What would hurt most about pulling: a stem that's counted on from ground that has been cleared.
pub proof fn nothing_is_cut_from_cleared_ground(
  crop: Crop,
  farm: Farm,
  tenant: Tenant,
  shift: Shift,
  day: Day,
) {
  spec bloom = crop.harvest.bloom

  require crop.follows_from_sowings(farm) and crop.is_booked_as(tenant) and shift <= farm.swing
  require bloom.cutting.has(day) and bloom.band(bloom.openings[tenant.sowing], shift).has(day)

  claim if tenant.days.until is some(cleared) { day < cleared }
}

// Each sowing has a booking, whose stretches hold all that's planted for it.
spec fn Crop.has_ground(self, layout: Layout, bed_width: Int) -> Bool {
  @tenants().size == @sowings.size and every number, tenant in @tenants() {
    tenant.sowing == number
      and @is_booked_as(tenant)
      and @flower.has_places(@harvest.plants, layout.steps_of(tenant), tenant.step, bed_width)
  }
}

pub spec fn Crop.is_grown_on(self, farm: Farm, layout: Layout) -> Bool {
  opaque

  @follows_from_sowings(farm) and @has_ground(layout, farm.bed_width)
}

// Works out a crop, and gives it its ground.
pub fn grow(
  edit layout: Layout,
  farm: Farm,
  flower: Flower,
  method: Method,
  wanted: Amount,
) -> Crop {
  proved require method.patch is none or flower.habit == :perennial
  claim never panics
  claim result.flower == flower and result.method == method and result.wanted == wanted
  claim if method.patch is some(patch) { result.harvest.plants == patch.plants }
  claim result.is_grown_on(farm, layout)
  claim layout.adds_to(old layout, result.tenants())

  // It falls short only for want of room or of bloom, whichever bed it might have waited for.
  claim every day: FarmDay {
    if result.promised() < wanted
        and method.patch is none
        and (day == always or any bed in layout.beds { bed.free_from == day }) {
      unsized_crop(farm, flower, method, wanted, day)
        .is_held_to(result.promised(), old layout, farm.bed_width)
    }
  }

  // Waiting for a bed to come free gives more room but a later bloom, so each such day is tried.
  var best = size_crop(layout, farm, flower, method, wanted, always)
  var most = best.promised()
  waits = layout.beds.map(bed => bed.free_from).filter(day => day != always).sorted()
  for at, day in waits {
    invariant most == best.promised()
    invariant every tried: FarmDay {
      if best.promised() < wanted
          and method.patch is none
          and (tried == always or waits[..at].has(tried)) {
        unsized_crop(farm, flower, method, wanted, tried)
          .is_held_to(best.promised(), layout, farm.bed_width)
      }
    }

    if most == wanted { break }
    later = size_crop(layout, farm, flower, method, wanted, day)
    spec earlier_stems = most
    later_stems = later.promised()
    if later_stems > most { (best, most) = (later, later_stems) }
    proof is_held_to_more(earlier_stems, most, layout, farm.bed_width)
    proof is_held_to_more(later_stems, most, layout, farm.bed_width)
  }

  // The claims of `size_crop` prove that there's room.
  layout = layout.planted(best.tenants(), best.steps) else never
  best.total_feet = layout.feet_given_to(flower.id)
  prove every tenant in best.tenants() {
    flower.has_places(best.harvest.plants, layout.steps_of(tenant), tenant.step, farm.bed_width)
  } by {
    more_ground_holds_them(
      flower,
      best.harvest.plants,
      best.steps,
      layout.steps_of(tenant),
      tenant.step,
      farm.bed_width,
    )
  }

  best
}

fn size_crop(
  layout: Layout,
  farm: Farm,
  flower: Flower,
  method: Method,
  wanted: Amount,
  bed_free_from: FarmDay,
) -> Crop {
  proved require method.patch is none or flower.habit == :perennial
  claim never panics
  claim result.flower == flower and result.method == method and result.wanted == wanted
  claim result.follows_from_sowings(farm)
  claim result.sowings.is_empty()
    or flower.has_places(result.harvest.plants, result.steps, flower.spacing, farm.bed_width)
  claim layout.has_room(result.tenants(), result.steps)
  claim if result.promised() < wanted and method.patch is none {
    unsized_crop(farm, flower, method, wanted, bed_free_from)
      .is_held_to(result.promised(), layout, farm.bed_width)
  }

  var crop = unsized_crop(farm, flower, method, wanted, bed_free_from)
  if method.patch is none { crop.fit_into(layout, farm.bed_width) }
  crop
}

// It has its sowings and its bloom, but no plants yet, unless they're already growing.
fn unsized_crop(
  farm: Farm,
  flower: Flower,
  method: Method,
  wanted: Amount,
  bed_free_from: FarmDay,
) -> Crop {
  claim never panics

  timing = schedule(farm, flower, method, bed_free_from)
  harvest = Harvest {
    bloom: timing.bloom,
    plants: method.patch?.plants else 0,
    stems_per_hundred_plants: stems_per_hundred_plants(flower, method, timing),
    loss_percent: farm.loss_percent,
  }

  Crop {
    flower,
    method,
    wanted,
    shares: [],
    harvest,
    sowings: timing.sowings,
    steps: 0,
    total_feet: 0,
    is_behind: timing.is_behind,
    plants_tried: harvest.plants,
  }
}

// Whether any plants that would give more than `stems` need a length that doesn't fit, or a longer
// one still.
spec fn Crop.is_held_to(self, stems: Int, layout: Layout, bed_width: Amount) -> Bool {
  opaque

  every plants: Plants {
    if @harvest.could_give(plants, stems + 1) {
      any steps: Int {
        steps <= @flower.steps_for(plants, bed_width) and layout.lacks_room(@tenants(), steps)
      }
    }
  }
}

fn Crop.fit_into(edit self, layout: Layout, bed_width: Amount) {
  claim never panics
  claim @flower.has_places(@harvest.plants, @steps, @flower.spacing, bed_width)
  claim layout.has_room(@tenants(), @steps)
  claim @promised() == @wanted or (old self).is_held_to(@promised(), layout, bed_width)

  needed = @harvest.plants_for(@wanted)
  full_length = @flower.steps_for(needed, bed_width)
  room = layout.room_for(@tenants(), full_length)
  usable = min(room, full_length)
  @harvest.plants = min(needed, @flower.plants_in(usable, bed_width))
  @plants_tried = @harvest.plants
  promised = @promised()
  proof its_room_is_used(old self, layout, bed_width, needed, usable, @harvest.plants, promised)

  // A crop that can't be promised isn't worth any seed or ground.
  if promised == 0 {
    @harvest.plants = 0
    @sowings.clear()
    @steps = 0
    return
  }

  // A shorter length may not fit where `room` does, if it leaves a sowing in a later one's way.
  enough = @flower.steps_for(@harvest.plants, bed_width)
  @steps = if enough < room and layout.has_room(@tenants(), enough) { enough } else { room }

  // The plants have places in the usable length.
  proof plants_agree(@flower, @harvest.plants, usable, bed_width)

  // So they do in whichever length was chosen.
  proof lengths_agree(@flower, @harvest.plants, @steps, bed_width)
}

// Each sowing keeps its ground until it would finish in a late season, unless it's pulled first. A
// perennial stays.
pub fn Crop.tenants(self) -> List<Tenant> {
  claim never panics
  claim result.size == @sowings.size
  claim every number, tenant in result {
    tenant.sowing == number and tenant.step == @flower.spacing and @is_booked_as(tenant)
  }

  bloom = @harvest.bloom
  List.filled_by(@sowings.size, sowing => {
    from = @sowings[sowing].planted_out
    var finished = max(from + 1, bloom.band(bloom.openings[sowing], bloom.swing).until)
    if @pull_day() is some(pulled) and from < pulled { finished = min(finished, pulled) }
    until: Day? = if @flower.habit == :perennial { none } else { finished }
    Tenant {
      flower: @flower.id,
      sowing,
      days: Stay { from, until },
      is_in_tunnel: @method.is_in_tunnel,
      step: @flower.spacing,
    }
  })
}
