import fields
import extra/data_table { column }
import ../rules/beds { Stretch }
import ../rules/days { Day, short }
import ../rules/flowers { Flower }
import ../rules/plans { Plan }
import ./bed_map { BedMap }
import ./drawings { NamedSprig }

data BedLine {
  id: Text,
  bed: Text,
  start: Int,
  feet: Int,
  flower: Flower,
  planted: Day,
  cleared: Day?,
}

BedLine is fields.Fields

fn line_for(stretch: Stretch, plan: Plan) -> BedLine {
  tenant = stretch.tenant
  BedLine {
    id: "{stretch.bed} {tenant.flower} {tenant.sowing}",
    bed: plan.layout.beds[stretch.bed].name,
    start: stretch.start,
    feet: stretch.feet(),
    flower: plan.crop_of(tenant.flower)?.flower else panic("a stretch has no crop"),
    planted: tenant.days.from,
    cleared: tenant.days.until,
  }
}

pub view BedsPage(plan: Plan) {
  live lines =
    plan.layout.stretches.sorted_by(it => (it.bed, it.start)).map(it => line_for(it, plan))
  live columns = [
    column("flower.name", "Flower"),
    column("bed", "Bed"),
    column("start", "Stretch"),
    column("feet", "Feet"),
    column("planted", "Goes in"),
    column("cleared", "Clear by"),
  ]
  live table = data_table.table(@lines, line => line.id, @columns, is_paged: false)

  <Walk plan={plan}/>
  <data_table.Table table={@table} label="Bed lengths" empty="Nothing goes in your free beds.">
    view cell(line, field) {
      match field {
        "flower.name" => <NamedSprig flower={line.flower}/>
        "start" => "{line.start}–{line.start + line.feet} ft"
        "planted" => "{short(line.planted)}"
        "cleared" => if line.cleared is some(day) { "{short(day)}" } else { "It stays" }
        else => "{@table.cell_text(line, field)}"
      }
    }
  </data_table.Table>
}

// The beds as they'll be on any day up to the wedding.
view Walk(plan: Plan) {
  var days_from_wedding = 0
  live first_planting =
    plan.layout.stretches.map(it => it.tenant.days.from).min() else plan.farm.wedding
  live day = plan.farm.wedding + @days_from_wedding

  <figure class="plate">
    <BedMap layout={plan.layout} day={@day}/>
    <label class="walk">
      <span>"The beds on " <strong>{short(@day)}</strong></span>
      <input
        class="screen-only"
        type="range"
        aria-label="Day to show"
        aria-valuetext={short(@day)}
        min={@first_planting - plan.farm.wedding - 7}
        max="0"
        value={edit @days_from_wedding}
      />
    </label>
  </figure>
}
