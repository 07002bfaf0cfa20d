// What removing a wedding would change of the work that's behind her. The plan doesn't know what
// she really planted, so this takes it that she kept to the calendar.
import ./chores { Chore, chores_in }
import ./days { Day }
import ./diary { Diary, Turn }
import ./flowers { Flower }
import ./plans { Plan }
import ./season { plans_for }

// A flower, and the turn that its wedding has before the removal.
pub data Upset { turn: Turn, flower: Flower }

// These are in booking order. The weddings that were booked before the removed one never change.
pub fn upsets_without(diary: Diary, catalog: [Flower], removed: Turn, today: Day) -> List<Upset> {
  var without = copy diary
  without.remove(diary.id_at(removed))
  (before, after) = (plans_for(diary, catalog), plans_for(without, catalog))

  var upsets = List<Upset>()
  for turn in removed + 1..before.size {
    for flower in upset_flowers(calendar_of(before[turn]), calendar_of(after[turn - 1]), today) {
      upsets.push(Upset { turn, flower })
    }
  }

  upsets
}

fn calendar_of(plan: Plan?) -> List<Chore> { plan.map(it => chores_in(it)) else [] }

// A chore's words have its quantity and its stretches.
fn upset_flowers(before: [Chore], after: [Chore], today: Day) -> List<Flower> {
  // What would hurt most: a sowing or a planting that's behind her changes, with no word of it.
  claim every it in before + after {
    if it.day < today
        and it.job is :start_indoors | :sow | :plant_out
        and not result.has(it.flower) {
      before.has(it) and after.has(it)
    }
  }

  claim every flower in result {
    any it in before + after {
      it.flower == flower
        and it.day < today
        and it.job is :start_indoors | :sow | :plant_out
        and before.has(it) != after.has(it)
    }
  }

  var upset = List<Flower>()
  for chore in before + after {
    is_done = chore.day < today and chore.job is :start_indoors | :sow | :plant_out
    if is_done and before.has(chore) != after.has(chore) and not upset.has(chore.flower) {
      upset.push(chore.flower)
    }
  }

  upset
}
