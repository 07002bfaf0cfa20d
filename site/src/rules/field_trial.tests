// Plans generated weddings, and then follows each one's calendar in a model of the field, to see
// that the letter's stems are really there.
import ./catalog { original }
import ./chores { Chore, chores_in }
import ./crops { Crop }
import ./days { short }
import ./diary { Diary }
import ./field { Field }
import ./fieldwork { check_no_foot_has_two_crops, planting_days, sowing_days }
import ./flowers { Flower }
import ./generated { Setting, any_catalog }
import ./helpers {
  ann, bed_of, dated, plan_of, plans_of, sample_with, southern_frosts, wanting, wedding_of,
  with_beds,
}
import ./letter { Letter }
import ./notebook { Notebook }
import ./plans { Plan }
import ./questions { FreeBed, about }

fn check_the_ground(field: Field, plan: Plan, chores: [Chore], crop: Crop) {
  flower = crop.flower
  for number, sown in sowing_days(chores, flower) {
    planted_out = planting_days(chores, flower)[number]
    expect sown >= field.day(:start_date) and planted_out >= field.first_safe_day(flower)
    expect planted_out - sown == if flower.habit == :perennial { 0 } else { flower.days_indoors }

    ground = plan.layout.stretches.filter(
      it => it.tenant.flower == flower.id and it.tenant.sowing == number
    )
    places = ground.sum(it => it.feet() * 12 / flower.spacing) * field.rows(flower)
    expect places >= crop.own.plants
    expect ground.all(it => it.tenant.days.from == planted_out)
    expect ground.all(it => it.tenant.days.until == field.day_cleared(flower, sown))
  }
}

fn check_the_letter(wedding: Notebook, catalog: [Flower]) {
  plan = Plan.of(wedding, catalog) else panic("there's no farm")
  (field, chores) = (Field.of(wedding), chores_in(plan))
  promised = Letter.of(plan, "", "").promises
  expect Set.of(promised.map(it => it.flower.id)).size == promised.size

  for promise in promised {
    flower = promise.flower
    crop = plan.crop_of(flower.id) else panic("a promise has no crop")
    check_the_ground(field, plan, chores, crop)

    var plants: Int = crop.own.plants, sown = sowing_days(chores, flower)
    expect sown.is_empty() == field.says(flower, :is_established)
    if sown.is_empty() {
      plants = wedding.number(about(flower, :plant_count))
      sown = [field.last_frost]  // Any day would do.
    }

    for shift in field.years() {
      expect F64(plants) * field.stems_cut(flower, sown, shift) + 1e-9 >= F64(promise.stems)
    }
  }
}

test "every promised stem is in the buckets, from plants that have ground" (seed: u32) {
  catalog = if each(false, true) { any_catalog(seed) } else { original }
  check_the_letter(each(Setting.likely, :faraway, :odd, :crowded).wedding_with_pulls(seed), catalog)
}

// Cosmos bloom for 56 days, so they open 27 days before the cutting. They're sown 75 days before
// that, and spend 21 indoors.
test "a southern farm sows in November for a wedding that's cut on a leap day" {
  wedding = wedding_of(
    southern_frosts
      + bed_of(100)
      + ann
      + dated(:wedding_date, 3, 2, year: 2028)
      + wanting("cosmos", 60)
  )
  expect chores_in(plan_of(wedding)).map(it => "{short(it.day)} {it.job.verb}")
    == ["Nov 19 Start indoors", "Dec 10 Plant out", "Feb 2 Start picking", "Feb 29 Cut"]
  check_the_letter(wedding, original)
}

test "the calendar plants nothing where another crop may still be standing" (seed: u32) {
  diary = Diary.of(each(Setting.likely, :faraway, :odd, :crowded).wedding_with_pulls(seed))
  catalog = if each(false, true) { any_catalog(seed) } else { original }
  check_no_foot_has_two_crops(diary, plans_of(diary, catalog: catalog))
}

const bed_names: List<Text> = ["", "Bed 2", "Top", "top", "Top (2)", "Tunnel"]

test "whatever she calls her beds, the almanac has a different name for each" {
  var names = List<Text>()
  for _ in 0..3 { names.push(bed_names[each(0..bed_names.size)]) }
  beds = names.map(name => FreeBed { name, feet: 30 })
  shown = plan_of(sample_with(with_beds(beds))).layout.beds.map(bed => bed.name)

  expect Set.of(shown.map(name => name.lower_ascii())).size == 4
  for at, name in names {
    expect shown[at].starts_with(name) and not shown[at].is_blank()
  }
}

fn number_in(words: Str) -> Int {
  words.replace(",", "").to_int() else panic("it isn't a number")
}

// Reads a chore such as "24 tubers in Bed, 0–9 ft and Bed, 3–12 ft" as (24, [9, 9]).
fn count_and_lengths(detail: Str) -> (Int, List<Int>) {
  words = detail.split(' ').list()
  lengths = words.filter_map(word => {
    (start, end) = word.cut_text("–")
    number_in(try end) - number_in(start)
  })

  (number_in(words[0]), lengths)
}

test "whatever the calendar puts straight into a bed fits there, and no others are counted on" (
  seed: u32,
) {
  catalog = if each(false, true) { any_catalog(seed) } else { original }
  plan = Plan.of(each(Setting.likely, :faraway, :odd, :crowded).wedding_with_pulls(seed), catalog)
    else panic("there's no farm")
  chores = chores_in(plan)
  for chore in chores {
    flower = chore.flower
    was_indoors = chores.any(other => other.flower == flower and other.job == :start_indoors)
    if chore.job != :plant_out or was_indoors { continue }

    (planted, lengths) = count_and_lengths(chore.detail)
    rows = max(1, plan.farm.bed_width / flower.spacing)
    places = lengths.sum(feet => feet * 12 / flower.spacing * rows)
    expect planted <= places
    expect plan.crop_of(flower.id)?.own.plants == planted * flower.germination / 100

    // Only sowings that take turns in the beds may have as much as a foot left over.
    stays =
      plan.layout.stretches.filter(it => it.tenant.flower == flower.id).map(it => it.tenant.days)
    takes_turns = not stays[0].has(stays[stays.size - 1].from)
    expect takes_turns or (places - planted) / rows * flower.spacing < 12
  }
}
