// The sowing calendar: everything that has to be done for a plan, by the day.
import ./beds { Stretch }
import ./crops { Crop }
import ./days { Day, short }
import ./diary { Turn }
import ./flowers { Flower }
import ./growing { Sowing }
import ./phrases { Unit, in_stems }
import ./plans { Plan }
import ./plantings { Planting }

part proofs/chores

pub table Job   | verb: Str {
  start_indoors | "Start indoors"
  sow           | "Sow in place"
  plant_out     | "Plant out"
  pinch         | "Pinch"
  pick          | "Start picking"
  cut           | "Cut"
  pull          | "Pull"
}

pub data Chore { day: Day, job: Job, flower: Flower, detail: Text }

pub fn chores_in(plan: Plan) -> List<Chore> {
  // The calendar has every sowing that the letter counts on, on the days that its bloom follows
  // from.
  claim every crop in plan.crops() {
    if crop.promised() > 0 {
      every sowing in crop.sowings() { lists(result, crop.flower, sowing) }
    }
  }

  // The calendar and the bed lengths agree on what's pulled, and when.
  claim pulls_what_is_due(result, plan)
  claim pulls_nothing_else(result, plan)

  var chores = List<Chore>()
  for crop in plan.crops() {
    invariant every it in chores { it.job != :pull }

    if crop.promised() > 0 { chores.append(crop_chores(plan, crop)) }
  }

  chores.append(pulling_chores(plan))
  chores.sorted_by(chore => chore.day)
}

// Every wedding's chores, each with that wedding's turn. A planting is sown and tended only for
// the wedding that it belongs to. Pulling comes first in its day, since a sowing may need the
// ground.
pub fn season_chores(plans: [Plan]) -> List<(Turn, Chore)> {
  var chores = List<(Turn, Chore)>()
  for turn, plan in plans {
    for found in chores_in(plan) { chores.push((turn, found)) }
  }

  chores.sorted_by(it => (it.1.day, it.1.job != :pull))
}

fn crop_chores(plan: Plan, crop: Crop) -> List<Chore> {
  claim every sowing in crop.sowings() { lists(result, crop.flower, sowing) }
  claim every it in result { it.job != :pull }

  var chores = List<Chore>()
  if crop.planting is some(planting) {
    for number in 0..planting.sowings.size { chores.append(sowing_chores(plan, planting, number)) }
    if crop.flower.habit == :repeat and not planting.sowings.is_empty() {
      chores.append(tending_chores(planting))
    }
  }

  chores.push(cutting_chore(crop))
  chores
}

fn chore(flower: Flower, day: Day, job: Job, detail: Str) -> Chore {
  Chore { day, job, flower, detail }
}

fn sowing_chores(plan: Plan, planting: Planting, number: Size) -> List<Chore> {
  require number < planting.sowings.size
  claim lists(result, planting.flower, planting.sowings[number])

  sowing = planting.sowings[number]
  stock = planting.flower.stock.counting(planting.stock_per_sowing())
  ground = ground_in_words(
    plan,
    stretches_of(plan, planting.flower).filter(it => it.tenant.sowing == number),
  )
  which = if planting.sowings.size > 1 {
    " (sowing {number + 1} of {planting.sowings.size})"
  } else {
    ""
  }

  if sowing.sown == sowing.planted_out {
    job = if planting.flower.stock == :seeds { Job.sow } else { :plant_out }
    return [chore(planting.flower, sowing.sown, job, "{stock} in {ground}{which}")]
  }

  plants = Unit.plants.counting(planting.harvest.plants)
  [
    chore(planting.flower, sowing.sown, :start_indoors, "{stock}{which}"),
    chore(planting.flower, sowing.planted_out, :plant_out, "{plants} in {ground}{which}"),
  ]
}

fn stretches_of(plan: Plan, flower: Flower) -> List<Stretch> {
  plan.layout.stretches.filter(it => it.tenant.flower == flower.id)
}

fn ground_in_words(plan: Plan, stretches: [Stretch]) -> Text {
  stretches.map(it => "{plan.layout.beds[it.bed].name}, {it.start}–{it.end} ft").join(" and ")
}

// A repeat bloomer has just one sowing. It's pinched a third of the way from planting to flowering.
fn tending_chores(planting: Planting) -> List<Chore> {
  (out, opening) = (planting.sowings[0].planted_out, planting.harvest.bloom.openings[0])
  var chores = List<Chore>()
  if planting.method.is_pinched {
    chores.push(
      chore(planting.flower, out + (opening - out) / 3, :pinch, "about now, before any buds form")
    )
  }

  if planting.method.picking != :seldom {
    how_often = planting.method.picking.label.lower_ascii()
    chores.push(
      chore(planting.flower, opening, :pick, "{how_often}, from when the first ones open")
    )
  }

  chores
}

fn cutting_chore(crop: Crop) -> Chore {
  cutting = crop.bloom().cutting
  store = if crop.method.is_in_cooler { "the cooler" } else { "water" }
  detail =
    "daily through {short(last_cutting_day(crop))}, into {store}, for {in_stems(crop.promised())}"
  chore(crop.flower, cutting.from, :cut, detail)
}

// The cutting stops early if every planting that it's from has been pulled.
fn last_cutting_day(crop: Crop) -> Day {
  if crop.own.stems > 0 { return crop.wedding - 1 }

  all_gone = crop.shares.map(share => share.hold.free.bloom.pulled else crop.wedding).max()
    else panic("its stems come from nowhere")
  min(all_gone, crop.wedding) - 1
}

fn pulling_chores(plan: Plan) -> List<Chore> {
  claim pulls_what_is_due(result, plan) and pulls_nothing_else(result, plan)

  plan.crops().filter_map(crop => pulling_chore(plan, crop))
}

fn pulling_chore(plan: Plan, crop: Crop) -> Chore? {
  proved require crop.wedding == plan.farm.wedding
  claim (result is not none) == is_due_out(crop, plan)
  claim if result is some(it) { is_its_pull(it, crop, plan) }

  day = try crop.method.pull_day(crop.wedding)
  cleared = stretches_of(plan, crop.flower).filter(it => it.tenant.days.until == day)
  if cleared.is_empty() {
    none
  } else {
    chore(crop.flower, day, :pull, ground_in_words(plan, cleared))
  }
}
