// Other ways to grow a crop that falls short. Each is tried by planning the whole wedding again,
// after the `earlier` ones, so its figures are those that she gets by taking it.
import ./changes { Change, sowing_changes, stems_lost }
import ./crops { Crop }
import ./flowers { Flower }
import ./notebook { Notebook }
import ./plans { Plan, crops_in }
import ./sharing { holders }

// `cost` is how many stems the other flowers would lose by giving up their ground.
pub data Remedy { change: Change, promised: Int, feet: Int, cost: Int }

// The best way to sow a crop, and each other change that would let her promise more of it.
pub fn remedies(
  notebook: Notebook,
  catalog: [Flower],
  plan: Plan,
  crop: Crop,
  earlier: [Plan?] = [],
) -> List<Remedy> {
  ways_to_sow = sowing_changes(crop.flower)
    .filter_map(change => attempt(change, notebook, catalog, earlier, plan, crop))
  var others: List<Change> = [
    :use_cooler, :use_tunnel, :leave_tunnel, :pinch, :skip_pinching, :pick_often,
  ]

  // Fewer cutting days may no longer overlap another wedding's.
  if not holders(crop, crops_in(earlier, crop.flower.id)).is_empty() { others.push(:skip_cooler) }

  var found = others.filter_map(change => attempt(change, notebook, catalog, earlier, plan, crop))
  if ways_to_sow.min_by(way => (-way.promised, way.cost)) is some(best) { found.insert(0, best) }
  found
}

// This is none if the change isn't open to her, or wouldn't help.
fn attempt(
  change: Change,
  notebook: Notebook,
  catalog: [Flower],
  earlier: [Plan?],
  plan: Plan,
  crop: Crop,
) -> Remedy? {
  var trial = copy notebook
  if not change.make(edit trial, crop.flower) { return none }

  after = try Plan.of(trial, catalog, earlier: earlier)
  improved = try after.crop_of(crop.flower.id)
  if improved.promised() <= crop.promised() { return none }

  cost = stems_lost(plan, after, crop.flower, improved.promised() - crop.promised())
  feet = after.layout.feet_given_to(crop.flower.id)
  Remedy { change, promised: improved.promised(), feet, cost }
}
