import ./catalog { original }
import ./chores { chores_in }
import ./days { day_of, short }
import ./generated { Setting, any_catalog }
import ./helpers { ordering, pinched, plan_of, sample_with }
import ./letter { Letter }
import ./plans { Plan }

fn sample_on(month: Int, day: Int) -> List<Text> {
  overdue_starts(plan_of(sample_with([])).crops(), day_of(2027, month, day))
    .map(start => "{short(start.day)} {start.flower.id}")
}

// The dahlias are a substitute, the mint is already growing, and the sunflowers have a gap.
test "flowers are listed by their first day, once that has passed" {
  expect sample_on(5, 18) == ["Apr 6 lisianthus", "May 12 dahlia"]
  expect sample_on(5, 19) == ["Apr 6 lisianthus", "May 12 dahlia", "May 18 china_aster"]
  expect sample_on(9, 18) == sample_on(5, 19) + ["May 28 zinnia"]
}

test "flowers that start on one day are in the letter's order" {
  order: List<Text> = each(["dahlia", "burgundy_dahlia"], ["burgundy_dahlia", "dahlia"])
  plan = plan_of(sample_with(ordering(order) + pinched("burgundy_dahlia")))
  starts = overdue_starts(plan.crops(), plan.farm.wedding)
  expect starts[0].day == starts[1].day and starts.map(start => start.flower.id) == order
}

test "the list is what she'd find by leafing through the calendar up to yesterday" (
  seed: u32,
  days_to_go: u8,
) {
  catalog = if each(false, true) { any_catalog(seed) } else { original }
  plan = Plan.of(each(Setting.likely, :faraway, :odd).wedding_with_pulls(seed), catalog)
    else panic("there's no farm")
  today = plan.farm.wedding - days_to_go
  sowings = chores_in(plan).filter(chore => chore.job is :start_indoors | :sow | :plant_out)
  promises = Letter.of(plan, "", "").promises

  var found = List<Start>()
  for day in sowings.map(chore => chore.day) {
    for promise in promises {
      is_due = sowings.any(chore => chore.day == day and chore.flower == promise.flower)
      if day < today and is_due and found.all(start => start.flower != promise.flower) {
        found.push(Start { flower: promise.flower, day })
      }
    }
  }

  expect overdue_starts(plan.crops(), today) == found
}
