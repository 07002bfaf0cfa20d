// The caution that a day has passed. It's for her alone, so it's never printed.
import ../book
import ../rules/crops { Crop }
import ../rules/days { Day, long, month_and_day }
import ../rules/overdue { overdue_starts }

// On a page that has several weddings, it names its `couple`.
pub view DaysGoneBy(wedding: Day, crops: [Crop], couple: Text? = none) {
  lead = couple.map(name => "For {name}: ") else ""
  today = book.today.day_number()
  starts = overdue_starts(crops, today)

  if wedding < today {
    <p class="caution gone-by screen-only">
      "{lead}The wedding day, {long(wedding)}, has passed. Check its date."
    </p>
  } else if not starts.is_empty() {
    <p class="caution gone-by screen-only">
      {lead}
      for at, start in starts key at {
        if at > 0 {
          if at + 1 < starts.size { ", " } else { " and " }
        }
        "{start.flower.name} "
        if at == 0 { "was due to be started " }
        "on {month_and_day(start.day)}"
      }
      ". The promise holds only if you kept to the calendar."
    </p>
  }
}
