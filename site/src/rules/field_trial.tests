// Plans generated weddings, and then walks through each one a day at a time, to see that the
// letter's stems are really there. It shares none of the planner's arithmetic.
import ./catalog { original }
import ./chores { chores_in }
import ./crops { Crop }
import ./days { Day, day_of }
import ./generated { any_catalog, any_wedding }
import ./helpers { plan_of }
import ./letter { promises }
import ./plans { Plan }

fn grace_days(plan: Plan, crop: Crop) -> Int {
  crop.flower.hardiness.grace_days
    + (if crop.method.is_in_tunnel { plan.farm.tunnel_shelter } else { 0 })
}

fn first_flowers(plan: Plan, crop: Crop) -> List<Day> {
  if crop.flower.habit == :perennial { return [day_of(2027, 5, 5) + crop.flower.days_to_bloom] }
  delay = if crop.method.is_pinched { 14 } else { 0 }
  lead = if crop.method.is_in_tunnel { plan.farm.tunnel_lead } else { 0 }
  crop.sowings.map(sowing => sowing.sown + crop.flower.days_to_bloom + delay - lead)
}

fn stems_of_one_plant(crop: Crop) -> F64 {
  var stems = F64(crop.flower.stems_per_plant) * F64(crop.method.picking.percent_of_stems) / 100.0
  if crop.method.is_pinched { stems *= 1.5 }
  if crop.flower.habit == :perennial {
    age = crop.method.patch?.age else 1
    stems *= F64([0, 1, 2].count(years => age >= crop.flower.first_cutting_year + years)) / 3.0
  }

  stems
}

fn stems_in_the_buckets(plan: Plan, crop: Crop, shift: Int) -> F64 {
  farm = plan.farm
  keeps = if crop.method.is_in_cooler {
    min(farm.cooler_days, crop.flower.days_in_cooler)
  } else {
    2
  }

  lasts = (F64(crop.flower.days_in_bloom * crop.method.picking.percent_of_days) / 100.0).ceil()

  var stems = 0.0
  for day in farm.wedding - keeps..farm.wedding {
    if day >= day_of(2027, 10, 10) + grace_days(plan, crop) + shift { break }
    for opening in first_flowers(plan, crop) {
      if 0.0 <= F64(day - opening - shift) < lasts {
        stems += F64(crop.harvest.plants) * stems_of_one_plant(crop) / lasts
      }
    }
  }

  stems * (1.0 - F64(farm.loss_percent) / 100.0)
}

fn check_the_ground(plan: Plan, crop: Crop) {
  rows = max(1, plan.farm.bed_width / crop.flower.spacing)
  for number, sowing in crop.sowings {
    expect sowing.sown >= plan.farm.start
    expect sowing.planted_out >= day_of(2027, 5, 5) + plan.farm.swing - grace_days(plan, crop)

    ground = plan.layout.stretches.filter(
      it => it.tenant.flower == crop.flower.id and it.tenant.sowing == number
    )
    expect ground.sum(it => it.feet()) * 12 * rows >= crop.harvest.plants * crop.flower.spacing
    expect ground.all(it => it.tenant.days.from == sowing.planted_out)
  }
}

test "every promised stem is in the buckets, from plants that have ground" (seed: u32) {
  plan = plan_of(any_wedding(seed))
  promised = promises(plan.crops())
  expect Set.of(promised.map(it => it.flower.id)).size == promised.size

  for promise in promised {
    crop = plan.crop_of(promise.flower.id) else panic("a promise has no crop")
    expect crop.method.patch is not none or not crop.sowings.is_empty()
    check_the_ground(plan, crop)
    for shift in [-plan.farm.swing, 0, plan.farm.swing] {
      expect stems_in_the_buckets(plan, crop, shift) + 1e-9 >= F64(promise.stems)
    }
  }
}

fn number_in(words: Str) -> Int {
  words.replace(",", "").to_int() else panic("it isn't a number")
}

// Reads a chore such as "24 tubers in Bed, 0–9 ft and Bed, 3–12 ft" as (24, [9, 9]).
fn count_and_lengths(detail: Str) -> (Int, List<Int>) {
  words = detail.split(' ').list()
  lengths = words.filter_map(word => {
    (start, end) = word.cut_text("–")
    number_in(try end) - number_in(start)
  })

  (number_in(words[0]), lengths)
}

test "whatever the calendar puts straight into a bed fits there, and no others are counted on" (
  seed: u32,
) {
  flowers = if each(false, true) { any_catalog(seed) } else { original }
  plan = Plan.of(any_wedding(seed), flowers) else panic("there's no farm")
  chores = chores_in(plan)
  for chore in chores {
    flower = chore.flower
    was_indoors = chores.any(other => other.flower == flower and other.job == :start_indoors)
    if chore.job != :plant_out or was_indoors { continue }

    (planted, lengths) = count_and_lengths(chore.detail)
    rows = max(1, plan.farm.bed_width / flower.spacing)
    places = lengths.sum(feet => feet * 12 / flower.spacing * rows)
    expect planted <= places
    expect plan.crop_of(flower.id)?.harvest.plants == planted * flower.germination / 100

    // Only sowings that take turns in the beds may have as much as a foot left over.
    stays =
      plan.layout.stretches.filter(it => it.tenant.flower == flower.id).map(it => it.tenant.days)
    takes_turns = not stays[0].has(stays[stays.size - 1].from)
    expect takes_turns or (places - planted) / rows * flower.spacing < 12
  }
}
