// The sowing calendar: everything that has to be done for a plan, by the day.
import ./beds { Stretch }
import ./crops { Crop }
import ./days { Day, short }
import ./flowers { Flower }
import ./growing { Sowing }
import ./letter { in_stems }
import ./plans { Plan }
import ./questions { Unit }

pub table Job   | verb: Str {
  start_indoors | "Start indoors"
  sow           | "Sow in place"
  plant_out     | "Plant out"
  pinch         | "Pinch"
  pick          | "Start picking"
  cut           | "Cut"
  pull          | "Pull"
}

pub data Chore { day: Day, job: Job, flower: Flower, detail: Text }

spec fn lists(chores: [Chore], flower: Flower, sowing: Sowing) -> Bool {
  is_started = any it in chores {
    it.flower == flower and it.day == sowing.sown and it.job == :start_indoors
  }

  goes_out = any it in chores {
    it.flower == flower and it.day == sowing.planted_out and it.job is :sow | :plant_out
  }

  goes_out and (is_started or sowing.sown == sowing.planted_out)
}

// Whether a crop's switch is on, and it has a stretch that's clear by the day after the wedding.
spec fn is_due_out(crop: Crop, plan: Plan) -> Bool {
  crop.method.is_pulled and any stretch in plan.layout.stretches {
    stretch.tenant.flower == crop.flower.id
      and stretch.tenant.days.until is some(cleared)
      and cleared == plan.farm.wedding + 1
  }
}

spec fn is_its_pull(chore: Chore, crop: Crop, plan: Plan) -> Bool {
  chore.job == :pull and chore.flower == crop.flower and chore.day == plan.farm.wedding + 1
}

spec fn pulls_what_is_due(chores: [Chore], plan: Plan) -> Bool {
  every crop in plan.crops() {
    if is_due_out(crop, plan) {
      any it in chores { is_its_pull(it, crop, plan) }
    }
  }
}

spec fn pulls_nothing_else(chores: [Chore], plan: Plan) -> Bool {
  every it in chores {
    if it.job == :pull {
      any crop in plan.crops() { is_due_out(crop, plan) and is_its_pull(it, crop, plan) }
    }
  }
}

pub fn chores_in(plan: Plan) -> List<Chore> {
  // The calendar has every sowing that the letter counts on, on the days that its bloom follows
  // from.
  claim every crop in plan.crops() {
    if crop.promised() > 0 {
      every sowing in crop.sowings { lists(result, crop.flower, sowing) }
    }
  }

  // The calendar and the bed lengths agree on what's pulled, and when.
  claim pulls_what_is_due(result, plan)
  claim pulls_nothing_else(result, plan)

  var chores = List<Chore>()
  for crop in plan.crops() {
    invariant every it in chores { it.job != :pull }

    if crop.promised() > 0 { chores.append(crop_chores(plan, crop)) }
  }

  chores.append(pulling_chores(plan))
  chores.sorted_by(chore => chore.day)
}

// Every wedding's chores, each with that wedding's place. A planting is sown and tended only for
// the wedding that it belongs to. Pulling comes first in its day, since a sowing may need the
// ground.
pub fn season_chores(plans: [Plan]) -> List<(Size, Chore)> {
  var chores = List<(Size, Chore)>()
  for place, plan in plans {
    for found in chores_in(plan) { chores.push((place, found)) }
  }

  chores.sorted_by(it => (it.1.day, it.1.job != :pull))
}

fn crop_chores(plan: Plan, crop: Crop) -> List<Chore> {
  claim every sowing in crop.sowings { lists(result, crop.flower, sowing) }
  claim every it in result { it.job != :pull }

  var chores = List<Chore>()
  for number in 0..crop.sowings.size { chores.append(sowing_chores(plan, crop, number)) }
  if crop.flower.habit == :repeat and not crop.sowings.is_empty() {
    chores.append(tending_chores(crop))
  }

  chores.push(cutting_chore(crop))
  chores
}

fn chore(crop: Crop, day: Day, job: Job, detail: Str) -> Chore {
  Chore { day, job, flower: crop.flower, detail }
}

fn sowing_chores(plan: Plan, crop: Crop, number: Size) -> List<Chore> {
  require number < crop.sowings.size
  claim lists(result, crop.flower, crop.sowings[number])

  sowing = crop.sowings[number]
  stock = crop.flower.stock.counting(crop.stock_per_sowing())
  ground =
    ground_in_words(plan, stretches_of(plan, crop.flower).filter(it => it.tenant.sowing == number))
  which = if crop.sowings.size > 1 { " (sowing {number + 1} of {crop.sowings.size})" } else { "" }

  if sowing.sown == sowing.planted_out {
    job = if crop.flower.stock == :seeds { Job.sow } else { :plant_out }
    return [chore(crop, sowing.sown, job, "{stock} in {ground}{which}")]
  }

  plants = Unit.plants.counting(crop.harvest.plants)
  [
    chore(crop, sowing.sown, :start_indoors, "{stock}{which}"),
    chore(crop, sowing.planted_out, :plant_out, "{plants} in {ground}{which}"),
  ]
}

fn stretches_of(plan: Plan, flower: Flower) -> List<Stretch> {
  plan.layout.stretches.filter(it => it.tenant.flower == flower.id)
}

fn ground_in_words(plan: Plan, stretches: [Stretch]) -> Text {
  stretches.map(it => "{plan.layout.beds[it.bed].name}, {it.start}–{it.end} ft").join(" and ")
}

// A repeat bloomer has just one sowing. It's pinched a third of the way from planting to flowering.
fn tending_chores(crop: Crop) -> List<Chore> {
  (out, opening) = (crop.sowings[0].planted_out, crop.harvest.bloom.openings[0])
  var chores = List<Chore>()
  if crop.method.is_pinched {
    chores.push(chore(crop, out + (opening - out) / 3, :pinch, "about now, before any buds form"))
  }

  if crop.method.picking != :seldom {
    how_often = crop.method.picking.label.lower_ascii()
    chores.push(chore(crop, opening, :pick, "{how_often}, from when the first ones open"))
  }

  chores
}

fn cutting_chore(crop: Crop) -> Chore {
  cutting = crop.harvest.bloom.cutting
  store = if crop.method.is_in_cooler { "the cooler" } else { "water" }
  detail =
    "daily through {short(last_cutting_day(crop))}, into {store}, for {in_stems(crop.promised())}"
  chore(crop, cutting.from, :cut, detail)
}

// The cutting stops early if every planting that it's from has been pulled.
fn last_cutting_day(crop: Crop) -> Day {
  wedding = crop.harvest.bloom.cutting.until
  if crop.own_stems() > 0 { return wedding - 1 }

  all_gone = crop.shares.map(share => share.harvest.bloom.pulled else wedding).max()
    else panic("its stems come from nowhere")
  min(all_gone, wedding) - 1
}

fn pulling_chores(plan: Plan) -> List<Chore> {
  claim pulls_what_is_due(result, plan) and pulls_nothing_else(result, plan)

  plan.crops().filter_map(crop => pulling_chore(plan, crop))
}

fn pulling_chore(plan: Plan, crop: Crop) -> Chore? {
  proved require crop.harvest.bloom.cutting.until == plan.farm.wedding
  claim (result is not none) == is_due_out(crop, plan)
  claim if result is some(it) { is_its_pull(it, crop, plan) }

  day = try crop.pull_day()
  cleared = stretches_of(plan, crop.flower).filter(it => it.tenant.days.until == day)
  if cleared.is_empty() { none } else { chore(crop, day, :pull, ground_in_words(plan, cleared)) }
}
