// The pages that she finishes with. They're held back until nothing in them is a guess.
import icons { Icon }
import ../book
import ../pages { PageId, Section }
import ../rules/days { date_of }
import ../rules/plans { Plan }
import ../rules/weddings { Wedding }
import ./beds_page { BedsPage }
import ./blooms_page { BloomsPage }
import ./calendar_page { CalendarPage }
import ./leaf { Leaf }
import ./letter_page { CopyButton, LetterPage }
import ./seeds_page { SeedsPage }

pub view AlmanacPage(section: Section) {
  live plans = plans_on(section)
  live unfinished = book.weddings.get(book.settled.size)

  <Leaf page={:section(section)} rubric={rubric_for(@plans)} title={section.title}>
    if @plans.is_empty() {
      if @unfinished is some(wedding) { <NotYet wedding={wedding}/> }
    } else {
      if section.covers_the_season and @unfinished is some(wedding) {
        <p class="caution stops-short">
          "{wedding.couple}’s wedding is unfinished, so this page leaves it out, and any booked later. "
          <GoTo class="screen-only" wedding={wedding}/>
        </p>
      }
      <Written section={section} plans={@plans}/>
    }
  </Leaf>
}

// The plans that a page is written from. It has none while it waits.
fn plans_on(section: Section) -> List<Plan> {
  if section.covers_the_season { return book.settled }
  if book.settled.get(book.turn) is some(plan) { [plan] } else { [] }
}

fn rubric_for(plans: [Plan]) -> Text {
  days = if plans.is_empty() {
    [book.plan?.farm.wedding else return "The almanac"]
  } else {
    plans.map(plan => plan.farm.wedding).sorted()
  }

  (first, last) = (date_of(days[0]).year, date_of(days[days.size - 1]).year)
  if first == last { "The almanac for {first}" } else { "The almanac for {first}–{last}" }
}

view Written(section: Section, plans: List<Plan>) {
  if plans.any(plan => not plan.requests.is_empty()) {
    match section {
      :blooms => <BloomsPage plan={plans[0]}/>
      :calendar => <CalendarPage plans={plans}/>
      :seeds => <SeedsPage plans={plans}/>
      :lengths => <BedsPage plans={plans}/>
      :letter => <LetterPage plan={plans[0]}/>
    }
    <div class="row centered screen-only">
      if section == :letter { <CopyButton plan={plans[0]}/> }
      <button on.click={Window.print()}><Icon name={icons.printer}/>"Print this page"</button>
    </div>
  } else {
    <div class="plate not-yet">
      <p>"There are no flowers on the couple’s list."</p>
      <a class="button" href={pages.address(PageId.of_part(:order))}>"Choose their flowers"</a>
    </div>
  }
}

view NotYet(wedding: Wedding) {
  left = wedding.unfinished.sum(chapter => chapter.unanswered.size)

  <div class="plate not-yet">
    <p>
      if book.weddings.size > 1 { "{wedding.couple}’s wedding is unfinished. " }
      "This page is written once the interview is over. You have {left.with_noun("question", "questions")} to go."
    </p>
    <GoTo class="button" wedding={wedding}/>
  </div>
}

// A link to a wedding's first unanswered question.
view GoTo(wedding: Wedding, ...a) {
  chapter = wedding.unfinished.first() else return
  address = pages.full_address(book.shows_sample, wedding.id, :chapter(chapter.id))

  <a href={address} ...>"Go to “{chapter.title}”"</a>
}
