import fields
import extra/data_table { column }
import ../book
import ../rules/days { Day, short }
import ../rules/flowers { Flower }
import ../rules/plans { Plan }
import ../rules/plots { Plot, plots_in }
import ./bed_map { BedMap }
import ./drawings { NamedSprig }

data BedLine {
  id: Text,
  bed: Text,
  start: Int,
  feet: Int,
  flower: Flower,
  couple: Text,
  planted: Day,
  cleared: Day?,
}

BedLine is fields.Fields

fn line_for(plot: Plot, plan: Plan) -> BedLine {
  (stretch, tenant) = (plot.stretch, plot.stretch.tenant)
  BedLine {
    id: "{plot.turn} {stretch.bed} {stretch.start} {tenant.flower} {tenant.sowing}",
    bed: plan.layout.beds[stretch.bed].name,
    start: stretch.start,
    feet: stretch.feet(),
    flower: plot.flower,
    couple: book.couple_at(plot.turn) else "",
    planted: tenant.days.from,
    cleared: tenant.days.until,
  }
}

pub view BedsPage(plans: List<Plan>) {
  live plots = plots_in(plans.map(plan => some(plan)))
  live lines = @plots
    .sorted_by(it => (it.stretch.bed, it.stretch.start))
    .map(it => line_for(it, plans[it.turn]))
  live columns = [
    column("flower.name", "Flower", cell_class: "wrap"),
    column("couple", "Couple", cell_class: "wrap"),
    column("bed", "Bed", cell_class: "wrap"),
    column("start", "Stretch"),
    column("feet", "Feet"),
    column("planted", "Goes in"),
    column("cleared", "Clear by"),
  ].filter(it => it.field != "couple" or book.weddings.size > 1)
  live table = data_table.table(@lines, line => line.id, @columns, is_paged: false)

  <Walk plans={plans} plots={@plots}/>
  <data_table.Table
    table={@table}
    class="in-pane"
    label="Bed lengths"
    empty="Nothing goes in your free beds."
  >
    view cell(line, field) {
      match field {
        "flower.name" => <NamedSprig flower={line.flower}/>
        "start" => "{line.start}–{line.start + line.feet} ft"
        "planted" => "{short(line.planted)}"
        "cleared" => if line.cleared is some(day) { "{short(day)}" } else { "It stays" }
        else => "{@table.cell_text(line, field)}"
      }
    }
  </data_table.Table>
}

// The beds as they'll be on any day up to the last wedding.
view Walk(plans: List<Plan>, plots: List<Plot>) {
  var days_from_wedding = 0
  live last_wedding = plans.map(plan => plan.farm.wedding).max() else panic("there's no wedding")
  live first_planting = plots.map(it => it.stretch.tenant.days.from).min() else @last_wedding
  live day = @last_wedding + @days_from_wedding

  <figure class="plate">
    <BedMap layout={plans[plans.size - 1].layout} plots={plots} day={@day}/>
    <label class="walk">
      <span>"The beds on " <strong>{short(@day)}</strong></span>
      <input
        class="screen-only"
        type="range"
        aria-label="Day to show"
        aria-valuetext={short(@day)}
        min={@first_planting - @last_wedding - 7}
        max="0"
        value={edit @days_from_wedding}
      />
    </label>
  </figure>
}
