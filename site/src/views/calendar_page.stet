import ../book
import ../rules/chores { Chore, season_chores }
import ../rules/days { Day, date_of, long, month_name, weekday_name }
import ../rules/diary { Turn }
import ../rules/plans { Plan }
import ./days_gone_by { PlanGoneBy }
import ./drawings { Sprig }

// These are for a northern year, from January on.
const sayings: List<Text> = [
  "The best beds are dug on paper.",
  "Count your seeds while the ground is hard.",
  "A warm sill is worth a week of sun.",
  "One fine day does not end the frost.",
  "Sow one for the slug and one for the vase.",
  "A stem pinched is two stems earned.",
  "Water the root and not the leaf.",
  "The more you cut, the more will come.",
  "Cut in the cool of the morning.",
  "A clear, still night is no friend to a dahlia.",
  "Lift your tubers and oil your shears.",
  "A resting bed is not an idle one.",
]

pub view CalendarPage(plans: List<Plan>) {
  live months = by_month(season_chores(plans))
  live wedding_days = List.filled_by(plans.size, turn => (plans[turn].farm.wedding, turn)).sorted()

  if plans.get(book.turn) is some(open) {
    <PlanGoneBy plan={open} couple={book.couple_at(book.turn)}/>
  }
  if @months.is_empty() {
    <p class="aside">"There’s nothing to sow until some stems can be promised."</p>
  }
  <div class="months">
    for first_day, chores in @months key first_day {
      <section class="month">
        <h2>{month_name(first_day)} <small>" {date_of(first_day).year}"</small></h2>
        <p class="saying">{saying_for(first_day, plans[0])}</p>
        for at, (turn, chore) in chores key at {
          <ChoreLine chore={chore} couple={book.couple_at(turn)}/>
        }
      </section>
    }
  </div>
  <div>
    for (day, turn) in @wedding_days key turn {
      <p class="red-letter">
        if book.couple_at(turn) is some(couple) { "{couple}’s" } else { "The" }
        " wedding is on {long(day)}"
      </p>
    }
  </div>
}

fn saying_for(day: Day, plan: Plan) -> Text {
  is_southern = date_of(plan.farm.frost_free.from).month > 6
  sayings[(date_of(day).month - 1 + (if is_southern { 6 } else { 0 })) % 12]
}

// Each month is known by its first day.
fn by_month(chores: [(Turn, Chore)]) -> Map<Day, List<(Turn, Chore)>> {
  var months = Map<Day, List<(Turn, Chore)>>()
  for (turn, chore) in chores {
    months.get_or_insert(chore.day - date_of(chore.day).day + 1, []).push((turn, chore))
  }

  months
}

view ChoreLine(chore: Chore, couple: Text?) {
  <div class="chore">
    <span class="day">
      <small>"{weekday_name(chore.day).first_bytes(3)} "</small>"{date_of(chore.day).day}"
    </span>
    <Sprig flower={chore.flower}/>
    <p>
      <span class="rubric">"{chore.job.verb} "</span>
      <strong>"{chore.flower.name} "</strong>
      if couple is some(name) { <i class="couple">"for {name} "</i> }
      <span class="detail">{chore.detail}</span>
    </p>
  </div>
}
