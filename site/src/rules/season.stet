// The plans for a season's weddings. The first booked is the first served.
import ./diary { Diary }
import ./flowers { Flower }
import ./plans { Plan }

// There's one for each wedding, in booking order. A wedding that has no plan yet takes nothing.
pub fn plans_for(diary: Diary, flowers: [Flower]) -> List<Plan?> {
  claim never panics
  claim terminates
  claim result.size == diary.size()

  var plans = List<Plan?>()
  for place in 0..diary.size() {
    plans.push(Plan.of(diary.notebook(place), flowers, earlier: plans))
  }

  plans
}
