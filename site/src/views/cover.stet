import ../book
import ../pages { Section }
import ../rules/catalog { original_flower }
import ../rules/flowers { Flower }
import ./drawings { Bouquet }

const pictured: List<Flower> = [
  "larkspur", "eucalyptus", "eucalyptus", "snapdragon", "lace_flower", "lavender", "mint",
  "white_sunflower", "burgundy_dahlia", "zinnia", "cosmos", "dahlia", "basil", "ageratum",
  "garden_rose", "lisianthus",
].map(id => original_flower(id))

pub view Cover() {
  <title>"Flowers for a Fixed Date"</title>
  <article class="cover">
    <p class="rubric">"The grower’s wedding almanac"</p>
    <h1>"Flowers " <i>"for a"</i> " Fixed Date"</h1>
    <Bouquet flowers={pictured}/>
    <p class="lead">
      "The wedding won’t move, but the season will. Answer some questions about your farm, and learn "
      "how many stems you can promise, and when to sow them."
    </p>
    <div class="row">
      <button class="primary" on.click={open_own_wedding()}>
        if book.has_begun { "Go on with my wedding" } else { "Begin the interview" }
      </button>
      <button on.click={open_sample()}>"See a sample wedding"</button>
    </div>
    <small class="muted">
      "Your answers stay in this browser. The catalog’s growing times are made up."
    </small>
  </article>
}

// Opens the book at her first unanswered question, or else at its last page.
pub fn open_own_wedding() {
  if book.own_unfinished_wedding() is some(found) {
    pages.turn_to_season(is_sample: false, found.unfinished[0].id, wedding: found.id)
  } else {
    pages.turn_to_season(is_sample: false, Section.letter.id)
  }
}

fn open_sample() { pages.turn_to_season(is_sample: true, Section.blooms.id) }
