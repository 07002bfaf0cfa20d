// The caution that a day has passed. It's for her alone, so it's never printed.
import ../book
import ../rules/crops { Crop }
import ../rules/days { Day, long, month_and_day }
import ../rules/overdue { overdue_starts }
import ../rules/phrases { in_a_list }

// On a page that has several weddings, it names its `couple`.
pub view DaysGoneBy(wedding: Day, crops: [Crop], couple: Text? = none) {
  lead = couple.map(name => "For {name}: ") else ""
  today = book.today.day_number()
  starts = overdue_starts(crops, today)

  if wedding < today {
    <p class="caution gone-by screen-only">
      "{lead}The wedding day, {long(wedding)}, has passed. Check its date."
    </p>
  } else if not starts.is_empty() {
    due = List.filled_by(starts.size, at => {
      verb = if at == 0 { "was due to be started " } else { "" }
      Text("{starts[at].flower.name} {verb}on {month_and_day(starts[at].day)}")
    })

    <p class="caution gone-by screen-only">
      "{lead}{in_a_list(due)}. The promise holds only if you kept to the calendar."
    </p>
  }
}
