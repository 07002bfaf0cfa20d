// How a flower grows: when to sow it for the wedding, when it then blooms, and what a plant yields.
import time { DayNumber }
import ./days { Day, FarmDay, Span }
import ./farm { Farm, Method }
import ./flowers { Flower, days_in_a_bucket }
import ./harvest { Bloom, Harvest, Plants, Yield }

part proofs/growing

pub const pinching_delay = 14
const pinched_percent = 150
const years_to_full_yield = 3

// A perennial that's planted this spring needs this long before it can flower.
const days_to_settle = 60

pub data Sowing { sown: DayNumber, planted_out: DayNumber }

// `is_behind` says that the sowings can't be made as early as the wedding calls for.
pub data Schedule { sowings: List<Sowing>, bloom: Bloom, is_behind: Bool }

// `bed_free_from` is the first day that there's ground to plant in.
pub fn schedule(farm: Farm, flower: Flower, method: Method, bed_free_from: FarmDay) -> Schedule {
  claim never panics
  claim result.sowings.size
    == if method.patch is not none and flower.habit == :perennial {
      0
    } else {
      result.bloom.openings.size
    }

  claim is_bloom_of(result.bloom, farm, flower, method)
  claim every number, sowing in result.sowings {
    is_safe(sowing, farm, flower, method)
      and leads_to(sowing, result.bloom, number, farm, flower, method)
  }

  claim if flower.habit == :perennial {
    result.is_behind == any sowing in result.sowings { not has_settled(sowing, farm, flower) }
  }

  // Nothing goes out until it's safe from the last frost of a late year.
  safe_from = farm.frost_free.from + farm.swing - frost_grace(farm, flower, method)
  first_day_out = max(safe_from, bed_free_from)
  if flower.habit == :perennial {
    perennial_schedule(farm, flower, method, first_day_out)
  } else {
    annual_schedule(farm, flower, method, first_day_out)
  }
}

// The cutting days go in the middle of the run of bloom, which leaves the most room for a year to
// be early or late.
fn annual_schedule(farm: Farm, flower: Flower, method: Method, first_day_out: Day) -> Schedule {
  var bloom = bloom_of(farm, flower, method)
  growing_days = days_to_bloom(farm, flower, method)
  run = (method.sowings - 1) * method.sowing_gap + bloom.days
  ideal = bloom.cutting.from - (run - bloom.cutting.length()).floor_div(2) - growing_days
  earliest = max(farm.start, first_day_out - flower.days_indoors)

  sowings = List.filled_by(method.sowings, number => {
    sown = max(ideal, earliest) + number * method.sowing_gap
    Sowing { sown, planted_out: sown + flower.days_indoors }
  })

  bloom.openings = sowings.map(sowing => sowing.sown + growing_days)
  bloom.days_rooted = growing_days - flower.days_indoors - 1
  Schedule { sowings, bloom, is_behind: ideal < earliest }
}

// A perennial blooms in its own time, whenever the wedding is.
fn perennial_schedule(farm: Farm, flower: Flower, method: Method, first_day_out: Day) -> Schedule {
  opening = farm.frost_free.from + flower.days_to_bloom
  bloom = Bloom { ..bloom_of(farm, flower, method), openings: [opening] }
  if method.patch is not none { return Schedule { sowings: [], bloom, is_behind: false } }

  planted_out = max(farm.start, first_day_out)
  is_behind = opening - farm.swing < planted_out + days_to_settle
  Schedule { sowings: [Sowing { sown: planted_out, planted_out }], bloom, is_behind }
}

fn bloom_of(farm: Farm, flower: Flower, method: Method) -> Bloom {
  days_kept = if method.is_in_cooler {
    min(farm.cooler_days, flower.days_in_cooler)
  } else {
    days_in_a_bucket
  }

  Bloom {
    openings: [],
    days: (flower.days_in_bloom * method.picking.percent_of_days).ceil_div(100),
    frost: farm.frost_free.until + frost_grace(farm, flower, method),
    swing: farm.swing,
    cutting: Span { from: farm.wedding - days_kept, until: farm.wedding },
    days_rooted: farm.swing,
  }
}

fn frost_grace(farm: Farm, flower: Flower, method: Method) -> Int {
  flower.hardiness.grace_days + (if method.is_in_tunnel { farm.tunnel_shelter } else { 0 })
}

fn days_to_bloom(farm: Farm, flower: Flower, method: Method) -> Int {
  var total: Int = flower.days_to_bloom
  if method.is_pinched { total += pinching_delay }
  if method.is_in_tunnel { total -= farm.tunnel_lead }

  // A tunnel can't bring a flower into bloom before it's planted there.
  max(total, flower.days_indoors + 1)
}

// What this many plants in each sowing would give.
pub fn Schedule.harvest(
  self,
  farm: Farm,
  flower: Flower,
  method: Method,
  plants: Plants,
) -> Harvest {
  Harvest {
    bloom: @bloom,
    plants,
    stems_per_hundred_plants: stems_per_hundred_plants(flower, method, self),
    loss_percent: farm.loss_percent,
  }
}

fn stems_per_hundred_plants(flower: Flower, method: Method, timing: Schedule) -> Yield {
  claim never panics
  claim can_yield(flower, method, result)
  claim if flower.habit == :perennial and timing.is_behind {
    result == 0
  } else {
    not can_yield(flower, method, result + 1)
  }

  full = flower.stems_per_plant * 100
  match flower.habit {
    :single_cut => full
    :repeat => {
      picked = full * method.picking.percent_of_stems / 100
      if method.is_pinched { picked * pinched_percent / 100 } else { picked }
    }
    :perennial => {
      years_cut = (method.patch?.age else 1) - flower.first_cutting_year + 1
      if timing.is_behind {
        0
      } else {
        full * years_cut.clamp(0, years_to_full_yield) / years_to_full_yield
      }
    }
  }
}
