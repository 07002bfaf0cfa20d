// A chapter's questions. One is open at a time, and the rest are lines that open at a click.
import router
import ../book
import ../rules/chapters { Chapter }
import ../rules/days { Yearly }
import ../rules/questions { Answer, FarmDate, FreeBed, Picking, Question, Topic }
import ./answer_fields { Choices, DateField, NumberField, WordsField, YearlyField }
import ./beds_field { BedsField }
import ./order_field { OrderField }
import ./wording { in_words, wording_of }

// The question that's open is the `chosen` one, or else the first that has no answer.
pub view Interview(chapter: Chapter, edit chosen: Topic?) {
  live open = chapter.questions.first_where(it => it.topic == @chosen)?.topic
    else chapter.unanswered.first()?.topic

  fn keep(question: Question, answer: Answer?) {
    @chosen = question.topic
    book.answer(question, answer)
  }

  fn finish(question: Question, answer: Answer) {
    @chosen = none
    book.answer(question, answer)
    move_focus()
  }

  <ol class="questions">
    for question in chapter.questions key question.topic {
      <li>
        if question.topic == @open {
          <OpenQuestion
            question={question}
            on.keep={keep(question, value)}
            on.finish={finish(question, value)}
          />
        } else {
          <ClosedQuestion
            question={question}
            on.open={
              @chosen = question.topic
              move_focus()
            }
          />
        }
      </li>
    }
  </ol>
  if @open is none { <p class="aside">"Choose any line to change it."</p> }
}

// The focus goes to the open question, or else to a shortfall, or else to the next page's link.
action move_focus() {
  restart if running

  await next_draw()
  Window.focus_match("#answer, .bed-name, .open-question .choice, .shortfall, #next-page", 0)
}

view ClosedQuestion(question: Question, on.open) {
  live label = wording_of(question).label
  live given = book.answers.counted(question)

  <button class="plain closed-question" class.unanswered={@given is none} on.click={on.open()}>
    <span class="topic">{@label}</span>
    if question.topic.is_the_farms() { <small class="whose">"farm"</small> }
    <span class="leader">" "</span>
    <span class="answer">
      if @given is some(given) { {in_words(question, given)} } else { "to come" }
    </span>
  </button>
}

view OpenQuestion(question: Question, on.keep: Answer?, on.finish: Answer) {
  live words = wording_of(question)
  live given = book.answers.counted(question)
  var in_field = @given
  var fresh_starts = 0
  var is_typing = false

  // A remedy, or another tab, may answer the question while it's open. Its field then starts
  // afresh, or it would write the old answer back.
  task follow_the_notebook {
    restart on @given

    if @given != @in_field {
      @in_field = @given
      @fresh_starts += 1
    }
  }

  // What she types is kept when she leaves its field, which Back and a reload don't do.
  task guard_her_typing {
    run while @is_typing

    await router.ask_before_leaving("Leave without the answer that you’re typing?")
  }

  <section
    class="open-question"
    on.input={@is_typing = true}
    on.change={@is_typing = false}
    on.focusout={@is_typing = false}
  >
    <small class="rubric">
      if question.topic.is_the_farms() {
        "For the farm, and all your weddings"
      } else {
        "For this wedding only"
      }
    </small>
    <h2 id="prompt">{@words.prompt}</h2>
    <p>{@words.hint}</p>
    <Field
      question={question}
      given={@given}
      key={@fresh_starts}
      on.keep={
        @in_field = value
        @is_typing = false
        on.keep(value)
      }
      on.finish={on.finish(value)}
    />
  </section>
}

view Field(question: Question, given: Answer?, on.keep: Answer?, on.finish: Answer) {
  match question.topic.kind {
    :yes_or_no => <Choices
      question={question}
      choices={[:yes, :no]}
      given={given}
      on.finish={on.finish(value)}
    />
    :picking => {
      choices = Picking.all.map(picking => Answer.picking(picking))
      <Choices question={question} choices={choices} given={given} on.finish={on.finish(value)}/>
    }
    :number(low, high, usual, unit) => <NumberField
      first={book.answers.number(question)}
      low={low}
      high={high}
      usual={usual}
      unit={unit}
      on.keep={on.keep(value)}
      on.finish={on.finish(value)}
    />
    :words => {
      first = if given is some(:words(words)) { words } else { "" }
      <WordsField first={first} on.keep={on.keep(value)} on.finish={on.finish(value)}/>
    }
    :date => <DateField
      given={if given is some(:date(date)) { date } else { none }}
      suggested={if question.topic == :start_date { FarmDate.of(book.today) } else { none }}
      on.keep={on.keep(value)}
      on.finish={on.finish(value)}
    />
    :yearly => <YearlyField
      first={first_frost_date(question.topic, given)}
      on.keep={on.keep(value)}
      on.finish={on.finish(value)}
    />
    :beds => {
      first: List<FreeBed> = if given is some(:beds(beds)) { beds } else { [] }
      <BedsField first={first} on.keep={on.keep(value)} on.finish={on.finish(value)}/>
    }
    :flowers => <OrderField on.keep={on.keep(value)} on.finish={on.finish(value)}/>
    // A substitute is chosen beside the gap that it fills, and not in the list of questions.
    :flower => {}
  }
}

fn first_frost_date(topic: Topic, given: Answer?) -> Yearly {
  if given is some(:yearly(date)) { return date }
  if topic == :last_frost { Yearly { month: 5, day: 1 } } else { Yearly { month: 10, day: 15 } }
}
