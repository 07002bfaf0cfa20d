// Every crop's three paces, on one timeline.
import ../pages { PageId }
import ../rules/phrases { in_stems }
import ../rules/plans { Plan }
import ./blooms { Lull, Sources, all_bands }
import ./drawings { Sprig }
import ./timeline { Timeline, range_around }

pub view BloomsPage(plan: Plan) {
  range = range_around(plan.farm.wedding, plan.crops().flat_map(crop => all_bands(crop)))

  <figure class="plate year">
    <p class="verdict">
      "You can promise "
      <strong>{plan.promised().with_commas()}</strong>
      " of {in_stems(plan.wanted())}"
    </p>
    <Timeline range={range} wedding={plan.farm.wedding}>
      for request in plan.requests key request.crop.flower.id {
        for at, crop in request.crops() key at {
          <h2>
            <Sprig flower={crop.flower}/>
            <a href={pages.address(PageId.of_flower(crop.flower))}>{crop.flower.name}</a>
            <small>
              "{crop.promised().with_commas()} of {crop.wanted.with_commas()}"
              if at > 0 { ", for {request.crop.flower.name}" }
            </small>
          </h2>
          <Sources crop={crop} range={range}/>
          <Lull crop={crop}/>
        }
      }
    </Timeline>
    <figcaption>
      "Each promise goes by that flower’s leanest year from early to late, after losses. "
      "Hatching is lost to frost."
    </figcaption>
  </figure>
}
