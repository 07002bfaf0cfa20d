import fields
import extra/data_table { column }
import ../rules/crops { Crop }
import ../rules/flowers { Flower }
import ../rules/plans { Plan }
import ./drawings { NamedSprig }

data SeedLine { flower: Flower, sowings: Int, plants: Int, stock: Int, feet: Int }
SeedLine is fields.Fields

fn line_for(crop: Crop) -> SeedLine {
  sowings = crop.sowings.size
  SeedLine {
    flower: crop.flower,
    sowings,
    plants: crop.harvest.plants * sowings,
    stock: crop.stock_per_sowing() * sowings,
    feet: crop.total_feet,
  }
}

pub view SeedsPage(plan: Plan) {
  live lines = plan.crops().filter(crop => not crop.sowings.is_empty()).map(crop => line_for(crop))
  live columns = [
    column("flower.name", "Flower"),
    column("sowings", "Sowings"),
    column("feet", "Feet of bed"),
    column("plants", "Plants"),
    column("flower.germination", "Come up"),
    column("stock", "To order"),
  ]
  live table = data_table.table(@lines, line => line.flower.id, @columns, is_paged: false)

  <p class="aside">
    "Each order covers all of a flower’s sowings, and allows for what won’t come up."
  </p>
  <data_table.Table table={@table} label="Seed order" empty="There’s nothing to order.">
    view cell(line, field) {
      match field {
        "flower.name" => <NamedSprig flower={line.flower}/>
        "flower.germination" => "{line.flower.germination}%"
        "stock" => <strong>{line.flower.stock.counting(line.stock)}</strong>
        else => "{@table.cell_text(line, field)}"
      }
    }
  </data_table.Table>
}
