// The pages that she finishes with. They're held back until nothing in them is a guess.
import icons { Icon }
import ../book
import ../pages { Section }
import ../rules/chapters { Chapter }
import ../rules/days { date_of }
import ./beds_page { BedsPage }
import ./calendar_page { CalendarPage }
import ./leaf { Leaf }
import ./letter_page { CopyButton, LetterPage }
import ./seasons_page { SeasonsPage }
import ./seeds_page { SeedsPage }

pub view AlmanacPage(section: Section) {
  live rubric = if book.plan is some(plan) {
    "The almanac for {date_of(plan.farm.wedding).year}"
  } else {
    "The almanac"
  }

  <Leaf id={section.name} rubric={@rubric} title={section.title}>
    if book.unfinished.first() is some(chapter) {
      <NotYet first={chapter}/>
    } else if book.plan is some(plan) and not plan.requests.is_empty() {
      match section {
        :seasons => <SeasonsPage plan={plan}/>
        :calendar => <CalendarPage plan={plan}/>
        :seeds => <SeedsPage plan={plan}/>
        :lengths => <BedsPage plan={plan}/>
        :letter => <LetterPage plan={plan}/>
      }
      <div class="row centered screen-only">
        if section == :letter { <CopyButton plan={plan}/> }
        <button on.click={Window.print()}><Icon name={icons.printer}/>"Print this page"</button>
      </div>
    } else {
      <div class="plate not-yet">
        <p>"There are no flowers on the couple’s list."</p>
        <a class="button" href={pages.address("order")}>"Choose their flowers"</a>
      </div>
    }
  </Leaf>
}

view NotYet(first: Chapter) {
  left = book.unfinished.sum(chapter => chapter.unanswered.size)

  <div class="plate not-yet">
    <p>
      "This page is written once the interview is over. You have {left.with_noun("question", "questions")} to go."
    </p>
    <a class="button" href={pages.address(first.id)}>"Go to “{first.title}”"</a>
  </div>
}
