// What stands around a flower's questions, and how its crop comes out, given the answers so far.
import ../book
import ../pages { PageId }
import ../rules/crops { Crop }
import ../rules/days { short }
import ../rules/flowers { Flower }
import ../rules/phrases { Unit, in_a_list }
import ../rules/plans { crops_in }
import ../rules/plantings { Planting }
import ../rules/questions { about }
import ../rules/sharing { holders }
import ./blooms { BloomFigure, Lull }
import ./days_gone_by { CropGoneBy }
import ./drawings { Sprig }
import ./wording { wording_of }

pub view CropReport(flower: Flower, is_answered: Bool) {
  if book.plan is some(plan) and plan.crop_of(flower.id) is some(crop) {
    <BloomFigure crop={crop}/>
    if crop.planting is some(planting) {
      <Needs planting={planting} feet={plan.layout.feet_given_to(flower.id)}/>
    }
    if not crop.needs_its_own() {
      <p class="aside">"Nothing is sown for this wedding. The plants stay as they’re grown."</p>
    }
    <Cautions crop={crop}/>
    if not is_answered {
      <p class="aside">"This is a first guess. It follows each answer that you give."</p>
    } else if book.settled.size < book.turn {
      <p class="aside">"An earlier wedding is unfinished, so this may still change."</p>
    }
  } else {
    <p class="plate aside">
      "The seasons can be drawn once you’ve given your dates, frosts and beds. "
      if book.unfinished.first() is some(chapter) {
        <a href={pages.address(:chapter(chapter.id))}>"Go to those questions"</a>
      }
    </p>
  }
}

view Needs(planting: Planting, feet: Int) {
  first = planting.sowings.first() else return

  <dl class="figures">
    <div><dt>"Start on"</dt><dd>{short(first.sown)}</dd></div>
    <div><dt>"Plants"</dt><dd>{planting.total_plants().with_commas()}</dd></div>
    <div><dt>"Bed"</dt><dd>{Unit.feet.counting(feet)}</dd></div>
  </dl>
}

// What the three paces' figures don't show.
view Cautions(crop: Crop) {
  <CropGoneBy crop={crop}/>
  <Lull crop={crop}/>
  <Held crop={crop}/>

  idle = crop.bloom().idle_sowings()

  if idle > 0 and crop.own.stems > 0 {
    <p class="caution">"{Unit.sowings.counting(idle)} would miss the wedding in any season."</p>
  }
}

// Names the earlier weddings that hold plants which this one is short of.
view Held(crop: Crop) {
  couples =
    holders(crop, crops_in(book.earlier, crop.flower.id)).filter_map(turn => book.couple_at(turn))

  if couples.is_empty() { return }

  <p class="caution held">
    {in_a_list(couples.map(couple => Text("{couple}’s")))}
    if couples.size == 1 { " wedding holds" } else { " weddings hold" }
    " plants that would have given more."
  </p>
}

pub view Portrait(flower: Flower) {
  <div class="portrait">
    <Sprig flower={flower}/>
    <p>
      "{flower.habit.label}, {flower.color.name} and {flower.hardiness.label.lower_ascii()}."
      if book.plan?.request_with(flower.id)?.crop.flower is some(wanted)
          and wanted.id != flower.id {
        " It stands in for " <a href={pages.address(PageId.of_flower(wanted))}>{wanted.name}</a> "."
      }
    </p>
  </div>
}

pub view PullSwitch(flower: Flower) {
  live question = about(flower, :pulls)
  live words = wording_of(@question)

  if book.answers.asks(@question) {
    <div class="pull">
      <label>
        <input
          type="checkbox"
          role="switch"
          aria-describedby="pull-hint"
          checked={book.answers.says_yes(@question)}
          on.change={book.answer(@question, if checked { :yes } else { :no })}
        />
        {@words.prompt}
      </label>
      <p id="pull-hint">{@words.hint}</p>
    </div>
  }
}
