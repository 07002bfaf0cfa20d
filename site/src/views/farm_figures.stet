// The figures that face the questions about the wedding and the farm.
import ../book
import ../rules/beds { Layout }
import ../rules/catalog { original_flower }
import ../rules/days { long }
import ../rules/farm { beds_in, day_for, frost_free_days, words_for }
import ../rules/flowers { Flower }
import ../rules/harvest { Pace }
import ../rules/phrases { Unit }
import ../rules/plans { requested_flowers }
import ../rules/plots { plots_in }
import ../rules/questions { Question }
import ./bed_map { BedMap }
import ./days_gone_by { WeddingGoneBy, has_passed }
import ./drawings { Bouquet }
import ./timeline { Band, Timeline, Track, range_around }

// The bouquet is only greenery until the couple's flowers are chosen.
const greenery: List<Flower> =
  ["eucalyptus", "lace_flower", "bupleurum"].map(id => original_flower(id))

pub view Invitation() {
  wishes = requested_flowers(book.answers, book.catalog)

  <figure class="plate invitation">
    <Bouquet flowers={if wishes.is_empty() { greenery } else { wishes }}/>
    <p class="rubric">"Flowers for the wedding of"</p>
    <p class="couple">{words_for(book.answers, :couple) else "two people in love"}</p>
    if day_for(book.answers, :wedding_date) is some(wedding) {
      <p>{long(wedding)}</p>
      if has_passed(wedding) { <WeddingGoneBy wedding={wedding}/> }
      if day_for(book.answers, :start_date) is some(start) {
        if start >= wedding {
          <p class="caution">
            "Your sowing would start too late for this wedding. Check both dates."
          </p>
        } else if not has_passed(wedding) {
          <figcaption>"You have {Unit.days.counting(wedding - start)} to grow them."</figcaption>
        }
      }
    }
  </figure>
}

pub view FrostFigure() {
  <figure class="plate">
    if frost_free_days(book.answers) is some(summer)
        and day_for(book.answers, :wedding_date) is some(wedding) {
      swing = book.answers.number(Question { topic: :swing })
      range = range_around(wedding, [summer.moved(-swing), summer.moved(swing)])
      <p class="verdict"><strong>"{summer.length()}"</strong> " days between the frosts"</p>
      <Timeline range={range} wedding={wedding}>
        for pace in Pace.all {
          span = summer.moved(pace.shift(swing))
          <Track
            label={pace.label}
            note={if span.has(wedding) { "no frost" } else { "frost" }}
            is_gap={not span.has(wedding)}
          >
            <Band class="summer" range={range} span={span} role="img" aria-label={span.in_words()}/>
          </Track>
        }
      </Timeline>
      <figcaption>"Every flower will be played through these three seasons."</figcaption>
    } else {
      <p class="aside">
        "Your three seasons will be drawn here, from the wedding day and your frosts."
      </p>
    }
  </figure>
}

pub view BedsFigure() {
  layout = book.plans.filter_map(plan => plan?.layout).last() else Layout(beds_in(book.answers))

  <figure class="plate">
    <BedMap layout={layout} plots={plots_in(book.plans)}/>
    <figcaption>
      "Your beds are drawn here to scale, and fill up as flowers are planned."
    </figcaption>
  </figure>
}
