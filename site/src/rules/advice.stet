// Why a crop falls short, and what she might do about it. Each suggestion is tried by planning the
// whole wedding again, after the `earlier` ones. So a remedy's figures are those that she gets by
// taking it, while a substitute's still depend on how she answers its chapter.
import ./beds { Layout }
import ./crops { Crop, supply }
import ./farm { Farm, Method }
import ./flowers { Flower, FlowerId, days_in_a_bucket }
import ./harvest { Bloom, Harvest, Pace, Shift }
import ./notebook { Notebook }
import ./plans { Plan, crops_in }
import ./questions { Amount, Answer, Topic, about, most_sowings }
import ./sharing { holders }

pub type Trouble =
  | short_run
  | lull
  | too_soon
  | frost
  | out_of_bloom
  | too_young
  | too_few_plants
  | no_room

// What the bands have to show for each trouble to be true.
spec fn bands_agree(trouble: Trouble, bloom: Bloom) -> Bool {
  has_gap = any shift in -bloom.swing..=bloom.swing { bloom.days_cut(shift) == 0 }
  match trouble {
    :too_soon => has_gap and every opening in bloom.openings {
      bloom.band(opening, bloom.swing).from >= bloom.cutting.until
    }
    :frost => has_gap and every opening in bloom.openings {
      bloom.band(opening, Pace.early.shift(bloom.swing)).until <= bloom.cutting.from
    }
    :short_run | :out_of_bloom => not bloom.gaps().is_empty()
    :lull => has_gap and bloom.gaps().is_empty()
    :too_young | :too_few_plants | :no_room => not has_gap
  }
}

// This is the trouble with its own plants, which have to make up what it can't share.
pub fn trouble_with(crop: Crop) -> Trouble? {
  claim (result is none) == (crop.shortfall() == 0)
  claim if result is some(trouble) { bands_agree(trouble, crop.bloom()) }

  if crop.shortfall() == 0 { return none }

  bloom = crop.bloom()
  if bloom.gaps().is_empty() {
    if bloom.has_gap() { return :lull }
    if crop.own.free.stems_per_hundred_plants == 0 { return :too_young }
    return if crop.method.patch is none { :no_room } else { :too_few_plants }
  }

  meets_frost = bloom.openings.any(opening => opening + bloom.days > bloom.frost)
  if (meets_frost or crop.flower.habit != :perennial)
      and bloom.frost - bloom.swing <= bloom.cutting.from {
    return :frost
  }

  if crop.flower.habit == :perennial { return :out_of_bloom }
  may_be_in_bud = bloom.openings.all(opening => opening + bloom.swing >= bloom.cutting.until)
  is_behind = crop.planting is some(planting) and planting.is_behind
  if is_behind and may_be_in_bud { :too_soon } else { :short_run }
}

// If a crop falls short, and a year between is leaner than all three paces, this is its shift.
pub fn lull_in(crop: Crop) -> Shift? {
  claim if result is some(shift) {
    0 < shift.abs() < crop.bloom().swing
      and crop.shared_stems() + crop.own.free.stems_at(shift) == crop.promised() < crop.wanted
  }

  claim if trouble_with(crop) == :lull { result is not none }

  if crop.shortfall() == 0 { return none }

  harvest = Harvest {
    ..crop.own.free,
    plants: crop.planting?.plants_tried else crop.own.free.plants,
  }

  shift = harvest.bloom.leanest_shift()

  // A crop with a gap has no plants, so it goes by its bloom.
  is_leaner = if harvest.bloom.has_gap() {
    harvest.bloom.gaps().is_empty()
  } else {
    Pace.all.all(pace => harvest.stems_at(shift) < harvest.stems_in(pace))
  }

  if is_leaner { shift } else { none }
}

pub type Change =
  | sow_once
  | stagger(sowings: Int, gap: Int)
  | use_cooler
  | skip_cooler
  | use_tunnel
  | leave_tunnel
  | pinch
  | skip_pinching
  | pick_often

pub fn Change.answers(self) -> List<(Topic, Answer)> {
  match self {
    :sow_once => [(:staggers, :no)]
    :stagger(sowings, gap) => [
      (:staggers, :yes),
      (:sowings, :number(sowings)),
      (:sowing_gap, :number(gap)),
    ]
    :use_cooler => [(:in_cooler, :yes)]
    :skip_cooler => [(:in_cooler, :no)]
    :use_tunnel => [(:in_tunnel, :yes)]
    :leave_tunnel => [(:in_tunnel, :no)]
    :pinch => [(:pinches, :yes)]
    :skip_pinching => [(:pinches, :no)]
    :pick_often => [(:picking, :picking(:often))]
  }
}

// Writes its answers, and returns false if the change isn't open to her.
fn Change.make(self, edit notebook: Notebook, flower: Flower) -> Bool {
  for (topic, answer) in @answers() {
    if not notebook.asks(about(flower, topic)) { return false }
    notebook.write(about(flower, topic), answer)
  }

  true
}

// `cost` is how many stems the other flowers would lose by giving up their ground.
pub data Remedy { change: Change, promised: Int, feet: Int, cost: Int }

// The best way to sow a crop, and each other change that would let her promise more of it.
pub fn remedies(
  notebook: Notebook,
  catalog: [Flower],
  plan: Plan,
  crop: Crop,
  earlier: [Plan?] = [],
) -> List<Remedy> {
  ways_to_sow = sowing_changes(crop.flower)
    .filter_map(change => attempt(change, notebook, catalog, earlier, plan, crop))
  var others: List<Change> = [
    :use_cooler, :use_tunnel, :leave_tunnel, :pinch, :skip_pinching, :pick_often,
  ]

  // Fewer cutting days may no longer overlap another wedding's.
  if not holders(crop, crops_in(earlier, crop.flower.id)).is_empty() { others.push(:skip_cooler) }

  var found = others.filter_map(change => attempt(change, notebook, catalog, earlier, plan, crop))
  if ways_to_sow.min_by(way => (-way.promised, way.cost)) is some(best) { found.insert(0, best) }
  found
}

// Fewer sowings come first. Each follows on as the last one ends, or else overlaps it by half.
fn sowing_changes(flower: Flower) -> List<Change> {
  var changes: List<Change> = [:sow_once]
  for sowings in 2..=most_sowings {
    for gap in [Int(flower.days_in_bloom), flower.days_in_bloom / 2] {
      changes.push(:stagger(sowings, allowed_gap(gap)))
    }
  }

  changes
}

fn allowed_gap(gap: Int) -> Int {
  :number(closest, furthest, _, _) = Topic.sowing_gap.kind else panic("a gap is a number")
  gap.clamp(closest, furthest)
}

// This is none if the change isn't open to her, or wouldn't help.
fn attempt(
  change: Change,
  notebook: Notebook,
  catalog: [Flower],
  earlier: [Plan?],
  plan: Plan,
  crop: Crop,
) -> Remedy? {
  var trial = copy notebook
  if not change.make(edit trial, crop.flower) { return none }

  after = try Plan.of(trial, catalog, earlier: earlier)
  improved = try after.crop_of(crop.flower.id)
  if improved.promised() <= crop.promised() { return none }

  cost = stems_lost(plan, after, crop.flower, improved.promised() - crop.promised())
  feet = after.layout.feet_given_to(crop.flower.id)
  Remedy { change, promised: improved.promised(), feet, cost }
}

// What the other flowers lose when this one gains. Its substitute counts, for the stems that would
// still be needed of it.
fn stems_lost(before: Plan, after: Plan, flower: Flower, gained: Int) -> Int {
  var lost = 0
  for at, request in before.requests {
    var due = request.promised()
    if request.crops().any(crop => crop.flower.id == flower.id) {
      due += min(gained, request.shortfall())
    }

    lost += max(0, due - after.requests[at].promised())
  }

  lost
}

// `changes` are what it would take, if the plain way of growing it gives nothing. A perennial
// `is_supposed` to be growing in plenty, unless she has said for another wedding what she has.
pub data Offer {
  flower: Flower,
  changes: List<Change>,
  promised: Int,
  cost: Int,
  is_supposed: Bool,
}

// The flowers of a like color that could be promised in this one's place, the best first. Her
// answers about the `known` perennials count for other weddings, so they stand.
pub fn substitutes(
  notebook: Notebook,
  catalog: [Flower],
  plan: Plan,
  wanted: Flower,
  earlier: [Plan?] = [],
  known: [FlowerId] = [],
) -> List<Offer> {
  missing = plan.crop_of(wanted.id)?.shortfall() else panic("it isn't in the plan")
  ground = ground_left(notebook, catalog, earlier, plan, wanted)
  var offers = List<Offer>()
  for flower in catalog {
    if not plan.can_stand_in(flower, wanted) { continue }
    var trial = notebook.given(about(wanted, :substitute), :flower(flower.id))
    is_supposed = flower.habit == :perennial and not known.has(flower.id)
    if is_supposed {
      for (topic, answer) in plenty_growing { trial.write(about(flower, topic), answer) }
    }

    grown = crops_in(earlier, flower.id)
    changes = first_way(edit trial, flower, plan.farm, ground, grown, missing) else continue
    after =
      Plan.of(trial, catalog, earlier: earlier) else panic("a substitute doesn't change the farm")
    promised = after.crop_of(flower.id)?.promised() else panic("it can stand in")
    offers.push(Offer {
      flower,
      changes,
      promised,
      cost: stems_lost(plan, after, wanted, promised),
      is_supposed,
    })
  }

  offers.sorted_by(it => (it.is_supposed, it.cost - it.promised, it.flower.color != wanted.color))
}

// The ground that's left at this flower's turn for a substitute, before those further down the
// list.
fn ground_left(
  notebook: Notebook,
  catalog: [Flower],
  earlier: [Plan?],
  plan: Plan,
  wanted: Flower,
) -> Layout {
  var trial = copy notebook
  for request in reverse plan.requests {
    trial.write(about(request.crop.flower, :substitute), :no)
    if request.crop.flower.id == wanted.id { break }
  }

  Plan.of(trial, catalog, earlier: earlier)?.layout
    else panic("a substitute doesn't change the farm")
}

// An offer starts from these, since any answers that she has given about its flower are abandoned.
const plain_answers: List<(Topic, Answer)> = [
  (:staggers, :yes), (:sowings, :number(3)), (:sowing_gap, :number(7)), (:pinches, :no),
  (:picking, :picking(:often)), (:in_tunnel, :no), (:in_cooler, :no), (:pulls, :no),
]

// A perennial is offered if any number of them would help.
const plenty_growing: List<(Topic, Answer)> = [
  (:is_established, :yes), (:plant_age, :number(30)), (:plant_count, :number(5000)),
]

// The first way of growing a substitute that gives any stems. It's left written in the notebook.
fn first_way(
  edit trial: Notebook,
  flower: Flower,
  farm: Farm,
  ground: Layout,
  earlier: [Crop?],
  stems: Amount,
) -> List<Change>? {
  for changes in ways_to_grow(flower, farm) {
    for (topic, answer) in plain_answers { trial.write(about(flower, topic), answer) }
    if not changes.all(change => change.make(edit trial, flower)) { continue }
    var layout = copy ground
    if supply(edit layout, farm, flower, Method.of(trial, flower), stems, earlier).promised() > 0 {
      return changes
    }
  }

  none
}

// Those that ask least of her come first.
fn ways_to_grow(flower: Flower, farm: Farm) -> List<List<Change>> {
  var tendings: List<List<Change>> = [[], [:pinch]]
  for change in sowing_changes(flower) { tendings.push([change]) }

  // Sowings that are a swing apart can be all that there's room for.
  for sowings in [2, 3] { tendings.push([:stagger(sowings, allowed_gap(farm.swing))]) }
  for days_kept in [days_in_a_bucket, min(farm.cooler_days, flower.days_in_cooler)] {
    tendings.push([sparsest_sowings(flower, days_kept, farm.swing)])
  }

  shelters: List<List<Change>> = [[], [:use_cooler], [:use_tunnel], [:use_tunnel, :use_cooler]]
  shelters.flat_map(shelter => tendings.map(tending => tending + shelter))
}

// The fewest sowings that leave every year a day to cut on. They give little, but may be the only
// way for a brief bloom to span the swing.
fn sparsest_sowings(flower: Flower, days_kept: Int, swing: Int) -> Change {
  gap = allowed_gap(flower.days_in_bloom + days_kept - 1)
  :stagger((2 * swing + 1).ceil_div(gap).clamp(2, most_sowings), gap)
}
