// The cautions that a day has passed. They're for her alone, so they're never printed. On a page
// that has several weddings, they name their `couple`.
import ../book
import ../rules/crops { Crop }
import ../rules/days { Day, long, month_and_day }
import ../rules/overdue { Start, overdue_starts }
import ../rules/phrases { in_a_list }
import ../rules/plans { Plan }

pub fn has_passed(day: Day) -> Bool { day < book.today.day_number() }

// A wedding that has passed is told of whatever is promised.
pub view PlanGoneBy(plan: Plan, couple: Text? = none) {
  if has_passed(plan.farm.wedding) {
    <WeddingGoneBy wedding={plan.farm.wedding} couple={couple}/>
  } else {
    <StartsGoneBy starts={overdue_starts(plan.crops(), book.today.day_number())} couple={couple}/>
  }
}

// A flower that had nothing to start before today gets neither caution.
pub view CropGoneBy(crop: Crop) {
  starts = overdue_starts([crop], book.today.day_number())

  if starts.is_empty() { return }
  if has_passed(crop.wedding) {
    <WeddingGoneBy wedding={crop.wedding}/>
  } else {
    <StartsGoneBy starts={starts}/>
  }
}

pub view WeddingGoneBy(wedding: Day, couple: Text? = none) {
  <Caution couple={couple} words="The wedding day, {long(wedding)}, has passed. Check its date."/>
}

view StartsGoneBy(starts: [Start], couple: Text? = none) {
  if starts.is_empty() { return }

  due = List.filled_by(starts.size, at => {
    verb = if at == 0 { "was due to be started " } else { "" }
    Text("{starts[at].flower.name} {verb}on {month_and_day(starts[at].day)}")
  })

  <Caution
    couple={couple}
    words="{in_a_list(due)}. The promise holds only if you kept to the calendar."
  />
}

view Caution(couple: Text?, words: Str) {
  <p class="caution gone-by screen-only">
    if couple is some(name) { "For {name}: " }
    {words}
  </p>
}
