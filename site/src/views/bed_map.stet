// The beds from above, to scale, with each crop's stretch in its color.
import ../book
import ../rules/beds { Layout }
import ../rules/days { Day, short }
import ../rules/farm { always }
import ../rules/phrases { Unit }
import ../rules/plots { Plot }

// With a `day`, only what's in the ground then is filled in, and it's green until it flowers.
pub view BedMap(layout: Layout, plots: [Plot], day: Day? = none) {
  longest = layout.beds.map(bed => bed.feet).max() else return

  for at, bed in layout.beds key at {
    <div class="bed">
      <p>
        <strong>{bed.name}</strong>
        <small>
          "{layout.feet_used(at)} of {Unit.feet.counting(bed.feet)} used"
          if bed.free_from != always { ", free from {short(bed.free_from)}" }
        </small>
      </p>
      <div
        class="soil"
        class.tunnel={bed.is_tunnel}
        class.taken={day is some(shown) and shown < bed.free_from}
        style.width="{percent(bed.feet, longest)}%"
      >
        for position, plot in plots key position {
          if plot.stretch.bed == at {
            <PlotOnMap plot={plot} bed_feet={bed.feet} day={day}/>
          }
        }
      </div>
    </div>
  }
}

view PlotOnMap(plot: Plot, bed_feet: Int, day: Day?) {
  (stretch, flower) = (plot.stretch, plot.flower)
  name = book.couple_at(plot.turn).map(couple => "{flower.name} for {couple}") else flower.name
  words = "{name}: {Unit.feet.counting(stretch.feet())}, {stretch.tenant.days.in_words()}"

  <div
    class="planting"
    class.in-leaf={day is some(shown) and shown < plot.opening}
    class.absent={day is some(shown) and not stretch.tenant.days.has(shown)}
    style.left="{percent(stretch.start, bed_feet)}%"
    style.width="{percent(stretch.feet(), bed_feet)}%"
    style.color={flower.color.paint}
    role="img"
    aria-label={words}
    tabindex="0"
    data-tip={words}
  >
    <span>{name}</span>
  </div>
}

fn percent(part: Int, whole: Int) -> F64 { F64(part * 100) / F64(whole) }
