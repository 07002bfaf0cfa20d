// The fields that take an answer. Each sends `on.keep` when it holds a whole answer, so that the
// figures follow it and turning the page loses nothing, and `on.finish` when she moves on.
import ../rules/days { Yearly, days_in_month, month_names }
import ../rules/phrases { Unit }
import ../rules/questions { Answer, FarmDate, Question }
import ./date_input { DateInput }
import ./wording { in_words }

// Pressing it keeps what she typed, which can move the page. With these two handlers it holds on to
// the pointer, so the click still lands.
pub view NextButton() {
  <button class="primary" on.pointerdown={} on.pointermove={}>"Next"</button>
}

pub view Choices(question: Question, choices: [Answer], given: Answer?, on.finish: Answer) {
  <div class="row" role="group" aria-labelledby="prompt">
    for at, choice in choices key at {
      <button class="choice" aria-pressed={given == choice} on.click={on.finish(choice)}>
        {in_words(question, choice)}
      </button>
    }
  </div>
}

pub view WordsField(first: Str, on.keep: Answer, on.finish: Answer) {
  var words: Text = first

  <form on.submit={if not @words.is_blank() { on.finish(:words(@words.trim())) }}>
    <input
      id="answer"
      aria-labelledby="prompt"
      required
      pattern=".*\\S.*"
      value={edit @words}
      on.change={if not @words.is_blank() { on.keep(:words(@words.trim())) }}
    />
    <NextButton/>
  </form>
}

// If a slip takes back the only date that she has given, it keeps none.
pub view DateField(given: FarmDate?, suggested: FarmDate?, on.keep: Answer?, on.finish: Answer) {
  live shown: FarmDate? = if given is none { suggested } else { given }

  <form on.submit={if @shown is some(date) { on.finish(:date(date)) }}>
    <DateInput
      id="answer"
      aria-labelledby="prompt"
      required
      first={given}
      suggested={suggested}
      on.keep={on.keep(value.map(date => Answer.date(date)))}
    />
    <NextButton/>
  </form>
}

pub view YearlyField(first: Yearly, on.keep: Answer, on.finish: Answer) {
  var date = first

  fn choose(month: Int, day: Int) {
    @date = Yearly { month, day: min(day, days_in_month(month)) }
    on.keep(:yearly(@date))
  }

  <form on.submit={on.finish(:yearly(@date))}>
    <select id="answer" aria-label="Month" value={@date.month} on.change={choose(value, @date.day)}>
      for at, name in month_names key at { <option value={at + 1}>{name}</option> }
    </select>
    <select aria-label="Day" value={@date.day} on.change={choose(@date.month, value)}>
      for day in 1..=days_in_month(@date.month) { <option value={day}>"{day}"</option> }
    </select>
    <NextButton/>
  </form>
}

pub view NumberField(
  first: Int,
  low: Int,
  high: Int,
  usual: Int,
  unit: Unit,
  on.keep: Answer,
  on.finish: Answer,
) {
  var typed: Int? = first
  live number = in_range(@typed, low, high)
  live slid_to = @number else first

  <form on.submit={if @number is some(number) { on.finish(:number(number)) }}>
    // The slider covers the likely answers, and a larger one can be typed.
    <input
      type="range"
      aria-label="Slide to choose"
      min={low}
      max={min(high, usual * 5)}
      value={@slid_to}
      on.input={
        @typed = value
        on.keep(:number(value))
      }
    />
    <input
      id="answer"
      class="amount"
      inputmode="numeric"
      aria-labelledby="prompt"
      aria-invalid={@number is none}
      value={edit @typed}
      on.change={if @number is some(number) { on.keep(:number(number)) }}
    />
    <span class="unit">{unit.many}</span>
    <NextButton/>
    if @number is none {
      <small class="field-error" role="alert">
        "Give a whole number from {low} to {high.with_commas()}."
      </small>
    }
  </form>
}

fn in_range(typed: Int?, low: Int, high: Int) -> Int? {
  number = try typed
  if low <= number <= high { number } else { none }
}
