import ../rules/catalog { original_flower }
import ../rules/flowers { Flower }
import ./drawings { Bouquet }

const pictured: List<Flower> = [
  "larkspur", "eucalyptus", "eucalyptus", "snapdragon", "lace_flower", "lavender", "mint",
  "white_sunflower", "burgundy_dahlia", "zinnia", "cosmos", "dahlia", "basil", "ageratum",
  "garden_rose", "lisianthus",
].map(id => original_flower(id))

pub view Cover() {
  <article class="cover">
    <p class="rubric">"The grower’s wedding almanac"</p>
    <h1>"Flowers " <i>"for a"</i> " Fixed Date"</h1>
    <Bouquet flowers={pictured}/>
    <p class="lead">
      "The wedding won’t move, but the season will. Answer some questions about your farm, and learn "
      "how many stems you can promise, and when to sow them."
    </p>
  </article>
}
