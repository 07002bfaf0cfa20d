// The plans for a season's weddings. The first booked is the first served.
import unicode
import ./beds { Stretch }
import ./chapters { Chapter, chapters_of }
import ./days { Day }
import ./diary { Diary, Turn, WeddingId }
import ./farm { day_for, words_for }
import ./flowers { Flower }
import ./plans { Plan, crops_in, requested_flowers }
import ./plantings { Planting }
import ./questions { about }
import ./sharing {
  a_planting_is_never_overdrawn, all_cut, are_shared_fairly, her_perennials_are_never_overdrawn,
  is_fair_to,
}

part proofs/season

// There's one for each wedding, in booking order. A wedding that has no plan yet takes nothing.
pub fn plans_for(diary: Diary, catalog: [Flower]) -> List<Plan?> {
  claim never panics
  claim terminates
  claim result.size == diary.size() and are_planned_from(result, diary, catalog)
  claim are_in_turn(result)

  var plans = List<Plan?>()
  for turn in 0..diary.size() {
    invariant plans.size == turn and are_planned_from(plans, diary, catalog) and are_in_turn(plans)

    plans.push(Plan.of(diary.notebook(turn), catalog, earlier: plans))
  }

  plans
}

spec fn are_planned_from(plans: [Plan?], diary: Diary, catalog: [Flower]) -> Bool {
  plans.size <= diary.size() and every turn in 0..plans.size {
    diary.notebook(turn) returns _
      and Plan.of(diary.notebook(turn), catalog, earlier: plans[..turn]) returns _
      and plans[turn] == Plan.of(diary.notebook(turn), catalog, earlier: plans[..turn])
  }
}

spec fn are_in_turn(plans: [Plan?]) -> Bool {
  every turn in 0..plans.size {
    if plans[turn] is some(plan) { plan.comes_after(plans[..turn]) }
  }
}

// Adding a wedding, removing it or changing its own answers leaves a diary agreeing with what it
// was, up to that wedding.
pub proof fn later_weddings_change_nothing(
  diary: Diary,
  changed: Diary,
  catalog: [Flower],
  plans: [Plan?],
  after: [Plan?],
  count: Size,
) {
  require are_planned_from(plans, diary, catalog) and are_planned_from(after, changed, catalog)
  require count <= plans.size and count <= after.size and changed.agrees_with(diary, count)
  claim after[..count] == plans[..count]

  if count > 0 {
    later_weddings_change_nothing(diary, changed, catalog, plans, after, count - 1)
  }
}

// What would hurt two couples most: being promised the same plant's stems of the same day.
pub proof fn no_sown_plant_is_promised_twice(
  plans: [Plan?],
  id: Str,
  planter: Turn,
  planting: Planting,
  day: Day,
) {
  require are_in_turn(plans)
    and planter < plans.size
    and plans[planter]?.crop_of(id)?.planting == planting
  claim all_cut(crops_in(plans, id), :sown_for(planter), day) <= planting.harvest.plants

  its_crops_are_fair(plans, id)
  a_planting_is_never_overdrawn(crops_in(plans, id), planter, planting, day)
}

pub proof fn no_perennial_of_hers_is_promised_twice(
  plans: [Plan?],
  id: Str,
  plants: Size,
  day: Day,
) {
  require are_in_turn(plans)
  require every crop in crops_in(plans, id) {
    if crop?.method.patch is some(patch) { patch.plants == plants }
  }

  claim all_cut(crops_in(plans, id), :her_perennials, day) <= plants

  its_crops_are_fair(plans, id)
  her_perennials_are_never_overdrawn(crops_in(plans, id), plants, day)
}

// `couple` is what her own pages call the wedding, and `unfinished` has the chapters that it has
// still to answer.
pub data Wedding {
  key id: WeddingId,
  couple: Text,
  day: Day?,
  wanted: Int,
  unfinished: List<Chapter>,
}

pub fn weddings_in(diary: Diary, catalog: [Flower], plans: [Plan?]) -> List<Wedding> {
  weddings = List.filled_by(diary.size(), turn => {
    notebook = diary.notebook(turn)
    Wedding {
      id: diary.id_at(turn),
      couple: words_for(notebook, :couple) else "Couple {turn + 1}",
      day: day_for(notebook, :wedding_date),
      wanted: requested_flowers(notebook, catalog).sum(it => notebook.number(about(it, :stems))),
      unfinished: chapters_of(notebook, catalog, plans[turn])
        .filter(it => not it.unanswered.is_empty()),
    }
  })

  // The almanac knows a wedding only by its couple, so those who share a name are numbered.
  names = weddings.map(wedding => unicode.name_key(wedding.couple))
  List.filled_by(weddings.size, turn => {
    wedding = weddings[turn]
    is_shared = names.count(name => name == names[turn]) > 1
    if is_shared {
      Wedding { ..wedding, couple: "{wedding.couple} ({turn + 1})" }
    } else {
      wedding
    }
  })
}

// The plans that no unanswered question can change, which stop before the first unfinished wedding.
pub fn settled_plans(weddings: [Wedding], plans: [Plan?]) -> List<Plan> {
  count = weddings.find_where(wedding => not wedding.unfinished.is_empty()) else weddings.size
  plans[..count].map(plan => plan else panic("a finished wedding has its dates, frosts and beds"))
}

// A stretch, with the turn of the wedding that has it, and the day that its sowing first flowers.
pub data Plot { turn: Turn, stretch: Stretch, flower: Flower, opening: Day }

pub fn plots_in(plans: [Plan?]) -> List<Plot> {
  var plots = List<Plot>()
  for turn, found in plans {
    plan = found else continue
    for stretch in plan.layout.stretches {
      crop = plan.crop_of(stretch.tenant.flower) else panic("a stretch has no crop")
      opening = crop.bloom().openings[stretch.tenant.sowing]
      plots.push(Plot { turn, stretch, flower: crop.flower, opening })
    }
  }

  plots
}
