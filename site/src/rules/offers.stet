// The substitutes to offer for a crop that falls short. Each is tried by planning the whole wedding
// again, after the `earlier` ones, but its figures still depend on how she answers its chapter.
import ./beds { Layout }
import ./changes { Change, allowed_gap, sowing_changes, stems_lost }
import ./crops { Crop, supply }
import ./diary { Diary }
import ./farm { Farm, Method }
import ./flowers { Flower, FlowerId, days_in_a_bucket }
import ./notebook { Notebook }
import ./plans { Plan, crops_in }
import ./questions { Amount, Answer, Topic, about, most_sowings }

// `changes` are what it would take, if the plain way of growing it gives nothing. A perennial
// `is_supposed` to be growing in plenty, unless she has said for another wedding what she has.
pub data Offer {
  flower: Flower,
  changes: List<Change>,
  promised: Int,
  cost: Int,
  is_supposed: Bool,
}

// The flowers of a like color that could be promised in this one's place, the best first. Her
// answers about the `known` perennials count for other weddings, so they stand.
pub fn substitutes(
  notebook: Notebook,
  catalog: [Flower],
  plan: Plan,
  wanted: Flower,
  earlier: [Plan?] = [],
  known: [FlowerId] = [],
) -> List<Offer> {
  missing = plan.crop_of(wanted.id)?.shortfall() else panic("it isn't in the plan")
  ground = ground_left(notebook, catalog, earlier, plan, wanted)
  var offers = List<Offer>()
  for flower in catalog {
    if not plan.can_stand_in(flower, wanted) { continue }
    var trial = notebook.given(about(wanted, :substitute), :flower(flower.id))
    is_supposed = flower.habit == :perennial and not known.has(flower.id)
    if is_supposed {
      for (topic, answer) in plenty_growing { trial.write(about(flower, topic), answer) }
    }

    grown = crops_in(earlier, flower.id)
    changes = first_way(edit trial, flower, plan.farm, ground, grown, missing) else continue
    after =
      Plan.of(trial, catalog, earlier: earlier) else panic("a substitute doesn't change the farm")
    promised = after.crop_of(flower.id)?.promised() else panic("it can stand in")
    offers.push(Offer {
      flower,
      changes,
      promised,
      cost: stems_lost(plan, after, wanted, promised),
      is_supposed,
    })
  }

  offers.sorted_by(it => (it.is_supposed, it.cost - it.promised, it.flower.color != wanted.color))
}

// The perennials that are in some wedding, and that she has said she has or hasn't got.
pub fn known_perennials(diary: Diary, plans: [Plan?]) -> List<FlowerId> {
  var known = List<FlowerId>()
  for turn, found in plans {
    plan = found else continue
    notebook = diary.notebook(turn)
    for crop in plan.crops() {
      if notebook.counted(about(crop.flower, :is_established)) is not none {
        known.push(crop.flower.id)
      }
    }
  }

  known
}

// The ground that's left at this flower's turn for a substitute, before those further down the
// list.
fn ground_left(
  notebook: Notebook,
  catalog: [Flower],
  earlier: [Plan?],
  plan: Plan,
  wanted: Flower,
) -> Layout {
  var trial = copy notebook
  for request in reverse plan.requests {
    trial.write(about(request.crop.flower, :substitute), :no)
    if request.crop.flower.id == wanted.id { break }
  }

  Plan.of(trial, catalog, earlier: earlier)?.layout
    else panic("a substitute doesn't change the farm")
}

// An offer starts from these, since any answers that she has given about its flower are abandoned.
const plain_answers: List<(Topic, Answer)> = [
  (:staggers, :yes), (:sowings, :number(3)), (:sowing_gap, :number(7)), (:pinches, :no),
  (:picking, :picking(:often)), (:in_tunnel, :no), (:in_cooler, :no), (:pulls, :no),
]

// A perennial is offered if any number of them would help.
const plenty_growing: List<(Topic, Answer)> = [
  (:is_established, :yes), (:plant_age, :number(30)), (:plant_count, :number(5000)),
]

// The first way of growing a substitute that gives any stems. It's left written in the notebook.
fn first_way(
  edit trial: Notebook,
  flower: Flower,
  farm: Farm,
  ground: Layout,
  earlier: [Crop?],
  stems: Amount,
) -> List<Change>? {
  for changes in ways_to_grow(flower, farm) {
    for (topic, answer) in plain_answers { trial.write(about(flower, topic), answer) }
    if not changes.all(change => change.make(edit trial, flower)) { continue }
    var layout = copy ground
    if supply(edit layout, farm, flower, Method.of(trial, flower), stems, earlier).promised() > 0 {
      return changes
    }
  }

  none
}

// Those that ask least of her come first.
fn ways_to_grow(flower: Flower, farm: Farm) -> List<List<Change>> {
  var tendings: List<List<Change>> = [[], [:pinch]]
  for change in sowing_changes(flower) { tendings.push([change]) }

  // Sowings that are a swing apart can be all that there's room for.
  for sowings in [2, 3] { tendings.push([:stagger(sowings, allowed_gap(farm.swing))]) }
  for days_kept in [days_in_a_bucket, min(farm.cooler_days, flower.days_in_cooler)] {
    tendings.push([sparsest_sowings(flower, days_kept, farm.swing)])
  }

  shelters: List<List<Change>> = [[], [:use_cooler], [:use_tunnel], [:use_tunnel, :use_cooler]]
  shelters.flat_map(shelter => tendings.map(tending => tending + shelter))
}

// The fewest sowings that leave every year a day to cut on. They give little, but may be the only
// way for a brief bloom to span the swing.
fn sparsest_sowings(flower: Flower, days_kept: Int, swing: Int) -> Change {
  gap = allowed_gap(flower.days_in_bloom + days_kept - 1)
  :stagger((2 * swing + 1).ceil_div(gap).clamp(2, most_sowings), gap)
}
