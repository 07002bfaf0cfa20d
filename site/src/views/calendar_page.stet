import ../rules/chores { Chore, chores_in }
import ../rules/days { Day, date_of, long, month_name, weekday_name }
import ../rules/plans { Plan }
import ./days_gone_by { DaysGoneBy }
import ./drawings { Sprig }

// These are for a northern year, from January on.
const sayings: List<Text> = [
  "The best beds are dug on paper.",
  "Count your seeds while the ground is hard.",
  "A warm sill is worth a week of sun.",
  "One fine day does not end the frost.",
  "Sow one for the slug and one for the vase.",
  "A stem pinched is two stems earned.",
  "Water the root and not the leaf.",
  "The more you cut, the more will come.",
  "Cut in the cool of the morning.",
  "A clear, still night is no friend to a dahlia.",
  "Lift your tubers and oil your shears.",
  "A resting bed is not an idle one.",
]

pub view CalendarPage(plan: Plan) {
  live months = by_month(chores_in(plan))

  <DaysGoneBy wedding={plan.farm.wedding} crops={plan.crops()}/>
  if @months.is_empty() {
    <p class="aside">"There’s nothing to sow until some stems can be promised."</p>
  }
  <div class="months">
    for first_day, chores in @months key first_day {
      <section class="month">
        <h2>{month_name(first_day)} <small>" {date_of(first_day).year}"</small></h2>
        <p class="saying">{saying_for(first_day, plan)}</p>
        for at, chore in chores key at { <ChoreLine chore={chore}/> }
      </section>
    }
  </div>
  <p class="red-letter">"The wedding is on {long(plan.farm.wedding)}"</p>
}

fn saying_for(day: Day, plan: Plan) -> Text {
  is_southern = date_of(plan.farm.frost_free.from).month > 6
  sayings[(date_of(day).month - 1 + (if is_southern { 6 } else { 0 })) % 12]
}

// Each month is known by its first day.
fn by_month(chores: [Chore]) -> Map<Day, List<Chore>> {
  var months = Map<Day, List<Chore>>()
  for chore in chores {
    months.get_or_insert(chore.day - date_of(chore.day).day + 1, []).push(chore)
  }

  months
}

view ChoreLine(chore: Chore) {
  <div class="chore">
    <span class="day">
      <small>"{weekday_name(chore.day).first_bytes(3)} "</small>"{date_of(chore.day).day}"
    </span>
    <Sprig flower={chore.flower}/>
    <p>
      <span class="rubric">"{chore.job.verb} "</span>
      <strong>"{chore.flower.name} "</strong>
      <span class="detail">{chore.detail}</span>
    </p>
  </div>
}
