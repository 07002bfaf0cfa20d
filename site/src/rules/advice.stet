// Why a crop falls short, and what she might do about it. Each suggestion is tried by planning the
// whole wedding again, so its figures are those that she gets by taking it.
import ./crops { Crop }
import ./flowers { Flower }
import ./harvest { Bloom, Season }
import ./notebook { Notebook }
import ./plans { Plan }
import ./questions { Answer, Topic, about, most_sowings }

pub type Trouble =
  | short_run
  | too_soon
  | frost
  | out_of_season
  | too_young
  | too_few_plants
  | no_room

// What the bands have to show for each trouble to be true.
spec fn bands_agree(trouble: Trouble, bloom: Bloom) -> Bool {
  has_gap = not bloom.gaps().is_empty()
  match trouble {
    :too_soon => has_gap and every opening in bloom.openings {
      bloom.band(opening, bloom.swing).from >= bloom.cutting.until
    }
    :frost => has_gap and every opening in bloom.openings {
      bloom.band(opening, Season.early.shift(bloom.swing)).until <= bloom.cutting.from
    }
    :short_run | :out_of_season => has_gap
    :too_young | :too_few_plants | :no_room => not has_gap
  }
}

pub fn trouble_with(crop: Crop) -> Trouble? {
  claim (result is none) == (crop.shortfall() == 0)
  claim if result is some(trouble) { bands_agree(trouble, crop.harvest.bloom) }

  if crop.shortfall() == 0 { return none }

  bloom = crop.harvest.bloom
  if bloom.gaps().is_empty() {
    if crop.harvest.stems_per_hundred_plants == 0 { return :too_young }
    return if crop.method.patch is none { :no_room } else { :too_few_plants }
  }

  meets_frost = bloom.openings.any(opening => opening + bloom.days > bloom.frost)
  if (meets_frost or crop.flower.habit != :perennial)
      and bloom.frost - bloom.swing <= bloom.cutting.from {
    return :frost
  }

  if crop.flower.habit == :perennial { return :out_of_season }
  may_be_in_bud = bloom.openings.all(opening => opening + bloom.swing >= bloom.cutting.until)
  if crop.is_behind and may_be_in_bud { :too_soon } else { :short_run }
}

pub type Change =
  | sow_once
  | stagger(sowings: Int, gap: Int)
  | use_cooler
  | use_tunnel
  | leave_tunnel
  | pinch
  | skip_pinching
  | pick_often

pub fn Change.answers(self) -> List<(Topic, Answer)> {
  match self {
    :sow_once => [(:staggers, :no)]
    :stagger(sowings, gap) => [
      (:staggers, :yes),
      (:sowings, :number(sowings)),
      (:sowing_gap, :number(gap)),
    ]
    :use_cooler => [(:in_cooler, :yes)]
    :use_tunnel => [(:in_tunnel, :yes)]
    :leave_tunnel => [(:in_tunnel, :no)]
    :pinch => [(:pinches, :yes)]
    :skip_pinching => [(:pinches, :no)]
    :pick_often => [(:picking, :picking(:often))]
  }
}

// `cost` is how many stems the other flowers would lose by giving up their ground.
pub data Remedy { change: Change, promised: Int, feet: Int, cost: Int }

// The best way to sow a crop, and each other change that would let her promise more of it.
pub fn remedies(notebook: Notebook, catalog: [Flower], plan: Plan, crop: Crop) -> List<Remedy> {
  ways_to_sow =
    sowing_changes(crop.flower).filter_map(change => attempt(change, notebook, catalog, plan, crop))
  others = [Change.use_cooler, :use_tunnel, :leave_tunnel, :pinch, :skip_pinching, :pick_often]
  var found = others.filter_map(change => attempt(change, notebook, catalog, plan, crop))
  if ways_to_sow.min_by(way => (-way.promised, way.cost)) is some(best) { found.insert(0, best) }
  found
}

// Fewer sowings come first. Each follows on as the last one ends, or else overlaps it by half.
fn sowing_changes(flower: Flower) -> List<Change> {
  var changes: List<Change> = [:sow_once]
  :number(closest, furthest, _, _) = Topic.sowing_gap.kind else panic("a gap is a number")
  for sowings in 2..=most_sowings {
    for gap in [Int(flower.days_in_bloom), flower.days_in_bloom / 2] {
      changes.push(:stagger(sowings, gap.clamp(closest, furthest)))
    }
  }

  changes
}

// This is none if the change isn't open to her, or wouldn't help.
fn attempt(
  change: Change,
  notebook: Notebook,
  catalog: [Flower],
  plan: Plan,
  crop: Crop,
) -> Remedy? {
  var trial = copy notebook
  for (topic, answer) in change.answers() {
    if not trial.asks(about(crop.flower, topic)) { return none }
    trial.write(about(crop.flower, topic), answer)
  }

  after = try Plan.of(trial, catalog)
  improved = try after.crop_of(crop.flower.id)
  if improved.promised() <= crop.promised() { return none }

  cost = stems_lost(plan, after, crop.flower)
  Remedy { change, promised: improved.promised(), feet: improved.total_feet, cost }
}

// What's lost by every request but the one that this flower is grown for.
fn stems_lost(before: Plan, after: Plan, flower: Flower) -> Int {
  var lost = 0
  for at, request in before.requests {
    if request.crops().any(crop => crop.flower.id == flower.id) { continue }
    lost += max(0, request.promised() - after.requests[at].promised())
  }

  lost
}

pub data Offer { flower: Flower, promised: Int, cost: Int }

// The flowers of a like color that could be promised in this one's place, the best first.
pub fn substitutes(
  notebook: Notebook,
  catalog: [Flower],
  plan: Plan,
  wanted: Flower,
) -> List<Offer> {
  var offers = List<Offer>()
  for flower in catalog {
    if not plan.can_stand_in(flower, wanted) { continue }
    after = Plan.of(substituting(notebook, wanted, flower), catalog) else continue
    promised = after.crop_of(flower.id)?.promised() else 0
    if promised > 0 {
      offers.push(Offer { flower, promised, cost: stems_lost(plan, after, wanted) })
    }
  }

  offers.sorted_by(
    it => (it.flower.habit == :perennial, it.cost - it.promised, it.flower.color != wanted.color)
  )
}

// Until she says otherwise, a substitute is taken to be staggered, or already growing.
fn substituting(notebook: Notebook, wanted: Flower, flower: Flower) -> Notebook {
  var trial = notebook.given(about(wanted, :substitute), :flower(flower.id))
  for topic in [Topic.staggers, :is_established] {
    if trial.counted(about(flower, topic)) is none { trial.write(about(flower, topic), :yes) }
  }

  trial
}
