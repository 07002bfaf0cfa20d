// A planting is what's sown of one flower for one wedding. It's sized for the stems that are wanted
// and the ground that's left.
import ./beds { Layout, Stay, Tenant, no_ground_is_lost }
import ./days { Day, FarmDay }
import ./farm { Farm, Method, always }
import ./flowers { Flower, lengths_agree, more_ground_holds_them, plants_agree }
import ./growing { Sowing, has_settled, is_harvest_of, is_safe, leads_to, schedule }
import ./harvest { Count, Harvest, Plants, Shift, more_plants_give_no_less }
import ./questions { Amount }

part proofs/plantings

// Only `grow` makes one, and nothing changes it afterward.
pub type Planting {
  pub readonly flower: Flower,
  pub readonly method: Method,
  pub readonly wedding: FarmDay,
  // There are none if nothing was needed, or if not one stem could be promised from them.
  pub readonly sowings: List<Sowing>,
  // Its `plants` are all those of one sowing.
  pub readonly harvest: Harvest,
  // The plants that each sowing was sized for, even if it was then given up for want of a stem.
  pub readonly plants_tried: Plants,
  // The length of bed that each sowing has, in its flower's spacings.
  steps: Count,
  // Whether the sowings can't be made as early as the wedding calls for.
  pub readonly is_behind: Bool,
}
  where sowings.size <= harvest.bloom.openings.size,
    harvest.bloom.pulled is none and harvest.bloom.cutting.until == wedding

// How many of the `wanted` stems it's sure to give.
pub fn Planting.stems_toward(self, wanted: Amount) -> Amount { min(wanted, @harvest.sure_stems()) }

pub fn Planting.total_plants(self) -> Int { @harvest.plants * @sowings.size }

pub fn Planting.stock_per_sowing(self) -> Int {
  claim result == (@harvest.plants * 100).ceil_div(@flower.germination)

  @flower.stock_for(@harvest.plants)
}

// Works out a planting, and gives it its ground.
pub fn grow(
  edit layout: Layout,
  farm: Farm,
  flower: Flower,
  method: Method,
  wanted: Amount,
) -> Planting {
  proved require method.patch is none
  claim never panics
  claim result.flower == flower and result.method == method
  claim result.is_grown_on(farm, layout)
  claim layout.adds_to(old layout, result.tenants())

  // It falls short only for want of room or of bloom, whichever bed it might have waited for.
  claim every day: FarmDay {
    if result.stems_toward(wanted) < wanted
        and (day == always or any bed in layout.beds { bed.free_from == day }) {
      unsized(farm, flower, method, day)
        .is_held_to(result.stems_toward(wanted), old layout, farm.bed_width)
    }
  }

  // Waiting for a bed to come free gives more room but a later bloom, so each such day is tried.
  var best = sized(layout, farm, flower, method, wanted, always)
  var most = best.stems_toward(wanted)
  waits = layout.beds.map(bed => bed.free_from).filter(day => day != always).sorted()
  for at, day in waits {
    invariant most == best.stems_toward(wanted)
    invariant every tried: FarmDay {
      if best.stems_toward(wanted) < wanted and (tried == always or waits[..at].has(tried)) {
        unsized(farm, flower, method, tried)
          .is_held_to(best.stems_toward(wanted), layout, farm.bed_width)
      }
    }

    if most == wanted { break }
    later = sized(layout, farm, flower, method, wanted, day)
    spec earlier_stems = most
    later_stems = later.stems_toward(wanted)
    if later_stems > most { (best, most) = (later, later_stems) }
    proof is_held_to_more(earlier_stems, most, layout, farm.bed_width)
    proof is_held_to_more(later_stems, most, layout, farm.bed_width)
  }

  // The claims of `sized` prove that there's room.
  layout = layout.planted(best.tenants(), best.steps) else never
  prove every tenant in best.tenants() {
    flower.has_places(best.harvest.plants, layout.steps_of(tenant), tenant.step, farm.bed_width)
  } by {
    more_ground_holds_them(
      flower,
      best.harvest.plants,
      best.steps,
      layout.steps_of(tenant),
      tenant.step,
      farm.bed_width,
    )
  }

  best
}

fn sized(
  layout: Layout,
  farm: Farm,
  flower: Flower,
  method: Method,
  wanted: Amount,
  bed_free_from: FarmDay,
) -> Planting {
  proved require method.patch is none
  claim never panics
  claim result.flower == flower and result.method == method
  claim result.follows_from_sowings(farm)
  claim result.sowings.is_empty()
    or flower.has_places(result.harvest.plants, result.steps, flower.spacing, farm.bed_width)
  claim layout.has_room(result.tenants(), result.steps)
  claim if result.stems_toward(wanted) < wanted {
    unsized(farm, flower, method, bed_free_from)
      .is_held_to(result.stems_toward(wanted), layout, farm.bed_width)
  }

  var planting = unsized(farm, flower, method, bed_free_from)
  planting.fit_into(layout, farm.bed_width, wanted)
  planting
}

// It has its sowings and its bloom, but no plants yet.
fn unsized(farm: Farm, flower: Flower, method: Method, bed_free_from: FarmDay) -> Planting {
  claim never panics

  timing = schedule(farm, flower, method, bed_free_from)
  Planting {
    flower,
    method,
    wedding: farm.wedding,
    sowings: timing.sowings,
    harvest: timing.harvest(farm, flower, method, 0),
    plants_tried: 0,
    steps: 0,
    is_behind: timing.is_behind,
  }
}

fn Planting.fit_into(edit self, layout: Layout, bed_width: Amount, wanted: Amount) {
  claim never panics
  claim @flower.has_places(@harvest.plants, @steps, @flower.spacing, bed_width)
  claim layout.has_room(@tenants(), @steps)
  claim @stems_toward(wanted) == wanted
    or (old self).is_held_to(@stems_toward(wanted), layout, bed_width)

  needed = @harvest.plants_for(wanted)
  full_length = @flower.steps_for(needed, bed_width)
  room = layout.room_for(@tenants(), full_length)
  usable = min(room, full_length)
  @harvest.plants = min(needed, @flower.plants_in(usable, bed_width))
  @plants_tried = @harvest.plants
  promised = @stems_toward(wanted)
  proof its_room_is_used(
    old self,
    wanted,
    layout,
    bed_width,
    needed,
    usable,
    @harvest.plants,
    promised,
  )

  // A planting that can't be promised isn't worth any seed or ground.
  if promised == 0 {
    @harvest.plants = 0
    @sowings.clear()
    @steps = 0
    return
  }

  // A shorter length may not fit where `room` does, if it leaves a sowing in a later one's way.
  enough = @flower.steps_for(@harvest.plants, bed_width)
  @steps = if enough < room and layout.has_room(@tenants(), enough) { enough } else { room }

  // The plants have places in the usable length.
  proof plants_agree(@flower, @harvest.plants, usable, bed_width)

  // So they do in whichever length was chosen.
  proof lengths_agree(@flower, @harvest.plants, @steps, bed_width)
}

// Each sowing keeps its ground until it would finish in a late year, unless it's pulled first. A
// perennial stays.
pub fn Planting.tenants(self) -> List<Tenant> {
  claim never panics
  claim result.size == @sowings.size
  claim every number, tenant in result {
    tenant.sowing == number and tenant.step == @flower.spacing and @is_booked_as(tenant)
  }

  bloom = @harvest.bloom
  List.filled_by(@sowings.size, sowing => {
    from = @sowings[sowing].planted_out
    var finished = max(from + 1, bloom.band(bloom.openings[sowing], bloom.swing).until)
    if @method.pull_day(@wedding) is some(pulled) and from < pulled {
      finished = min(finished, pulled)
    }

    until: Day? = if @flower.habit == :perennial { none } else { finished }
    Tenant {
      flower: @flower.id,
      sowing,
      days: Stay { from, until },
      is_in_tunnel: @method.is_in_tunnel,
      step: @flower.spacing,
    }
  })
}
