import icons { Icon }
import widgets/toasts
import ../book
import ../pages { PageId }
import ../rules/letter { signed_letter }
import ../rules/phrases { in_stems }
import ../rules/plans { Plan }
import ./days_gone_by { PlanGoneBy }
import ./drawings { Bouquet, Sprig }

pub view LetterPage(plan: Plan) {
  live written = signed_letter(plan, book.answers)
  live lacking =
    plan.requests.filter(request => request.shortfall() > 0).map(request => request.crop.flower)

  <PlanGoneBy plan={plan}/>
  if not @lacking.is_empty() {
    <p class="caution screen-only">
      "Before you send it, you might find more stems for "
      for at, flower in @lacking {
        if at > 0 { ", " }
        <a href={pages.address(PageId.of_flower(flower))}>{flower.name}</a>
      }
      "."
    </p>
  }
  <div class="plate letter">
    <Bouquet flowers={@written.promises.map(promise => promise.flower)}/>
    <p class="greeting">{@written.greeting}</p>
    <p class="opening">{@written.opening}</p>
    <ul>
      for promise in @written.promises key promise.flower.id {
        <li>
          <Sprig flower={promise.flower}/>
          <span>"{promise.flower.name}, " <i>{promise.flower.color.name}</i></span>
          <span class="leader">" "</span>
          <strong>{in_stems(promise.stems)}</strong>
        </li>
      }
    </ul>
    for at, paragraph in @written.paragraphs key at { <p>{paragraph}</p> }
    <p class="farewell">{@written.farewell} <i>{@written.signature}</i></p>
  </div>
}

pub view CopyButton(plan: Plan) {
  <button on.click={copy_text(signed_letter(plan, book.answers).plain())}>
    <Icon name={icons.clipboard}/>"Copy the letter"
  </button>
}

action copy_text(text: Text) {
  skip if running

  if await Clipboard.write(text) {
    toasts.show("The letter is ready to paste.", kind: :success)
  } else {
    toasts.show("This browser wouldn’t copy it.", kind: :error)
  }
}
