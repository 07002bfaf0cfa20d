// The prompt under a crop that falls short: what's wrong, and what she might do about it.
import ../book
import ../pages { PageId }
import ../rules/changes { Change }
import ../rules/chapters { chapter_id }
import ../rules/crops { Crop }
import ../rules/days { short }
import ../rules/flowers { Flower }
import ../rules/offers { substitutes }
import ../rules/phrases { Unit, in_stems }
import ../rules/plans { Plan }
import ../rules/questions { Answer, about }
import ../rules/remedies { remedies }
import ../rules/troubles { Trouble, trouble_with }
import ./drawings { Sprig }
import ./wording { wording_of }

pub view Shortfall(flower: Flower) {
  plan = book.plan else return
  crop = plan.crop_of(flower.id) else return

  if trouble_with(crop) is some(trouble) { <Prompt plan={plan} crop={crop} trouble={trouble}/> }
}

view Prompt(plan: Plan, crop: Crop, trouble: Trouble) {
  live ways = remedies(book.answers, book.catalog, plan, crop, earlier: book.earlier)

  <section class="shortfall" tabindex="-1">
    <h2>
      if crop.shares.is_empty() and crop.bloom().has_gap() {
        "A gap over the wedding day"
      } else {
        "{in_stems(crop.shortfall())} short"
      }
    </h2>
    <p class="reason">
      if not crop.shares.is_empty() {
        "Earlier plantings give {in_stems(crop.shared_stems())}, and the rest would need their own. "
      }
      {explain(trouble, crop)}
    </p>
    for way in @ways key describe(way.change) {
      <button class="remedy" on.click={make_change(crop.flower, way.change)}>
        <strong>{describe(way.change)}</strong>
        <small>
          "Promise {in_stems(way.promised)}"
          if way.feet > 0 { " from {Unit.feet.counting(way.feet)} of bed" }
          {cost_in_words(way.cost)}
        </small>
      </button>
    }
    if book.answers.asks(about(crop.flower, :substitute)) {
      if plan.request_with(crop.flower.id)?.substitute is some(chosen) {
        <ChosenSubstitute wanted={crop.flower} chosen={chosen}/>
      } else {
        <Substitutes plan={plan} wanted={crop.flower}/>
      }
    }
  </section>
}

fn make_change(flower: Flower, change: Change) {
  for (topic, answer) in change.answers() { book.answer(about(flower, topic), answer) }
  Window.focus("next-page")
}

fn choose_substitute(wanted: Flower, answer: Answer) {
  book.answer(about(wanted, :substitute), answer)
  Window.focus("next-page")
}

view Substitutes(plan: Plan, wanted: Flower) {
  live offers = substitutes(
    book.answers,
    book.catalog,
    plan,
    wanted,
    earlier: book.earlier,
    known: book.perennials,
  )
  live words = wording_of(about(wanted, :substitute))

  if @offers.is_empty() {
    <p class="muted">"No flower of a like color could be promised in its place."</p>
  } else {
    <h3>{@words.prompt} <small>{@words.hint}</small></h3>
    <div class="offers">
      for offer in @offers key offer.flower.id {
        <button class="offer" on.click={choose_substitute(wanted, :flower(offer.flower.id))}>
          <Sprig flower={offer.flower}/>
          <span>
            <strong>{offer.flower.name}</strong>
            <small>
              if offer.is_supposed {
                "If you grow them{conditions(" and", offer.changes)}"
              } else {
                "About {in_stems(offer.promised)}{conditions(" if you", offer.changes)}"
              }
              {cost_in_words(offer.cost)}
            </small>
          </span>
        </button>
      }
    </div>
  }
}

view ChosenSubstitute(wanted: Flower, chosen: Crop) {
  <div class="chosen-substitute">
    <Sprig flower={chosen.flower}/>
    <p>
      <a href={pages.address(PageId.of_flower(chosen.flower))}>{chosen.flower.name}</a>
      if book.unfinished.any(chapter => chapter.id == chapter_id(chosen.flower)) {
        " will stand in. Its chapter is next."
      } else {
        " stands in for {in_stems(chosen.promised())}."
      }
    </p>
    <button class="small" on.click={choose_substitute(wanted, :no)}>"Withdraw it"</button>
  </div>
}

fn conditions(lead: Str, changes: [Change]) -> Text {
  if changes.is_empty() { return "" }
  "{lead} {changes.map(change => describe(change).lower_ascii()).join(" and ")}"
}

fn cost_in_words(cost: Int) -> Text {
  if cost == 0 { "" } else { ", but lose {in_stems(cost)} of other flowers" }
}

fn explain(trouble: Trouble, crop: Crop) -> Text {
  bloom = crop.bloom()
  paces = bloom.gaps().map(pace => pace.name).join(" or ")
  match trouble {
    :short_run => "If the season is {paces}, no sowing is in bloom when you need to cut."
    :lull => "If the season is only somewhat early or late, the days when you need to cut can fall between two sowings."
    :too_soon => "They can’t be started soon enough. In a late season, they open on {short(bloom.openings[0] + bloom.swing)}."
    :frost => "In an early season, frost takes them on {short(bloom.frost - bloom.swing)}."
    :out_of_bloom => "They ordinarily bloom from {bloom.full_band(bloom.openings[0], 0).in_words()}, and no sowing can move a perennial."
    :too_young => "They bloom at the right time, but the plants will be too young to cut."
    :too_few_plants => "They bloom at the right time, but there aren’t enough plants."
    :no_room => "They would bloom in time, but too little bed is free when they have to go out. You could give them more, or move them up the couple’s list."
  }
}

fn describe(change: Change) -> Text {
  match change {
    :sow_once => "Sow them all at once"
    :stagger(sowings, gap) => "Make {sowings} sowings, {gap} days apart"
    :use_cooler => "Hold them in the cooler"
    :skip_cooler => "Don’t hold them in the cooler"
    :use_tunnel => "Grow them in the tunnel"
    :leave_tunnel => "Grow them outdoors"
    :pinch => "Pinch them"
    :skip_pinching => "Don’t pinch them"
    :pick_often => "Pick them twice a week"
  }
}
