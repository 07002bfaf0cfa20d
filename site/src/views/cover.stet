import router
import ../book
import ../pages { PageId }
import ../rules/catalog { original_flower }
import ../rules/diary { WeddingId }
import ../rules/flowers { Flower }
import ./drawings { Bouquet }

const pictured: List<Flower> = [
  "larkspur", "eucalyptus", "eucalyptus", "snapdragon", "lace_flower", "lavender", "mint",
  "white_sunflower", "burgundy_dahlia", "zinnia", "cosmos", "dahlia", "basil", "ageratum",
  "garden_rose", "lisianthus",
].map(id => original_flower(id))

pub view Cover() {
  <title>"Flowers for a Fixed Date"</title>
  <article class="cover">
    <p class="rubric">"The grower’s wedding almanac"</p>
    <h1>"Flowers " <i>"for a"</i> " Fixed Date"</h1>
    <Bouquet flowers={pictured}/>
    <p class="lead">
      "The wedding won’t move, but the season will. Answer some questions about your farm, and learn "
      "how many stems you can promise, and when to sow them."
    </p>
    <div class="row">
      <button class="primary" on.click={open_own_wedding()}>
        if book.has_begun { "Go on with my wedding" } else { "Begin the interview" }
      </button>
      <button on.click={open_sample()}>"See a sample wedding"</button>
    </div>
    <small class="muted">
      "Your answers stay in this browser. The catalog’s growing times are made up."
    </small>
  </article>
}

// Opens the book at her first unanswered question, or else at its last page.
pub fn open_own_wedding() {
  if book.own_unfinished_wedding() is some(found) {
    router.push(pages.full_address(is_sample: false, found.id, :chapter(found.unfinished[0].id)))
  } else {
    go_to_season(is_sample: false, :section(:letter))
  }
}

fn open_sample() { go_to_season(is_sample: true, :section(:blooms)) }

// Her wedding stays open if she's already in that season.
fn go_to_season(is_sample: Bool, page: PageId) {
  wedding: WeddingId? = if is_sample == book.shows_sample { book.wedding.id } else { none }
  router.push(pages.full_address(is_sample, wedding, page))
}
