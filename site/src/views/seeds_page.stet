import fields
import extra/data_table { column }
import ../rules/flowers { Flower }
import ../rules/plans { Plan }
import ../rules/plantings { Planting }
import ./drawings { NamedSprig }

data SeedLine { flower: Flower, sowings: Int, plants: Int, stock: Int, feet: Int }
SeedLine is fields.Fields

// Each flower has one line, for all the weddings that sow it.
fn lines_for(plans: [Plan]) -> List<SeedLine> {
  var sown = Map<Text, List<Planting>>()
  for planting in plans.flat_map(plan => plan.plantings()) {
    if not planting.sowings.is_empty() { sown.get_or_insert(planting.flower.id, []).push(planting) }
  }

  sown.map((id, plantings) => SeedLine {
    flower: plantings[0].flower,
    sowings: plantings.sum(it => it.sowings.size),
    plants: plantings.sum(it => it.total_plants()),
    stock: plantings.sum(it => it.stock_per_sowing() * it.sowings.size),
    feet: plans.sum(plan => plan.layout.feet_given_to(id)),
  })
}

pub view SeedsPage(plans: List<Plan>) {
  live lines = lines_for(plans)
  live columns = [
    column("flower.name", "Flower", cell_class: "wrap"),
    column("sowings", "Sowings"),
    column("feet", "Feet of bed"),
    column("plants", "Plants"),
    column("flower.germination", "Come up"),
    column("stock", "To order"),
  ]
  live table = data_table.table(@lines, line => line.flower.id, @columns, is_paged: false)

  <p class="aside">
    "Each order covers all of a flower’s sowings, and allows for what won’t come up."
  </p>
  <data_table.Table
    table={@table}
    class="in-pane"
    label="Seed order"
    empty="There’s nothing to order."
  >
    view cell(line, field) {
      match field {
        "flower.name" => <NamedSprig flower={line.flower}/>
        "sowings" => "{line.sowings.with_commas()}"
        "feet" => "{line.feet.with_commas()}"
        "plants" => "{line.plants.with_commas()}"
        "flower.germination" => "{line.flower.germination}%"
        "stock" => <strong>{line.flower.stock.counting(line.stock)}</strong>
        else => "{@table.cell_text(line, field)}"
      }
    }
  </data_table.Table>
}
