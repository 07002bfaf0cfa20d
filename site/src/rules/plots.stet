// What the maps of the beds are drawn from.
import ./beds { Stretch }
import ./days { Day }
import ./diary { Turn }
import ./flowers { Flower }
import ./plans { Plan }

// A stretch, with the turn of the wedding that has it, and the day that its sowing first flowers.
pub data Plot { turn: Turn, stretch: Stretch, flower: Flower, opening: Day }

pub fn plots_in(plans: [Plan?]) -> List<Plot> {
  var plots = List<Plot>()
  for turn, found in plans {
    plan = found else continue
    for stretch in plan.layout.stretches {
      crop = plan.crop_of(stretch.tenant.flower) else panic("a stretch has no crop")
      opening = crop.bloom().openings[stretch.tenant.sowing]
      plots.push(Plot { turn, stretch, flower: crop.flower, opening })
    }
  }

  plots
}
