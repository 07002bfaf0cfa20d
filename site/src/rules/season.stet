// The plans for a season's weddings. The first booked is the first served.
import ./days { Day }
import ./diary { Diary, Turn }
import ./flowers { Flower }
import ./plans { Plan, crops_in }
import ./plantings { Planting }
import ./sharing {
  a_planting_is_never_overdrawn, all_cut, are_shared_fairly, her_perennials_are_never_overdrawn,
  is_fair_to,
}

part proofs/season

// There's one for each wedding, in booking order. A wedding that has no plan yet takes nothing.
pub fn plans_for(diary: Diary, catalog: [Flower]) -> List<Plan?> {
  claim never panics
  claim terminates
  claim result.size == diary.size() and are_planned_from(result, diary, catalog)
  claim are_in_turn(result)

  var plans = List<Plan?>()
  for turn in 0..diary.size() {
    invariant plans.size == turn and are_planned_from(plans, diary, catalog) and are_in_turn(plans)

    plans.push(Plan.of(diary.notebook(turn), catalog, earlier: plans))
  }

  plans
}
