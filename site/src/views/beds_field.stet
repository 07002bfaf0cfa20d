import icons { Icon }
import ../rules/questions { Answer, FarmDate, Feet, FreeBed }
import ./answer_fields { NextButton }
import ./date_input { DateInput }

// `feet` is the last length that made sense, since a slip mustn't drop a bed.
data Row {
  key id: Int,
  name: Text = "",
  typed_feet: Feet? = none,
  feet: Feet? = none,
  free_from: FarmDate? = none,
}

pub view BedsField(first: [FreeBed], on.keep: Answer, on.finish: Answer) {
  var rows = rows_for(first)
  var next_id = first.size + 1

  fn add_row() {
    @rows.push(Row { id: @next_id })
    Window.focus("bed-{@next_id}")
    @next_id += 1
  }

  fn remove_row(id: Int) {
    @rows.retain(row => row.id != id)
    on.keep(answer_from(@rows))
  }

  fn set_free_from(at: Size, date: FarmDate?) {
    @rows[at].free_from = date
    on.keep(answer_from(@rows))
  }

  <form on.change={on.keep(answer_from(@rows))} on.submit={on.finish(answer_from(@rows))}>
    for at, row in @rows {
      number = at + 1
      <fieldset aria-label="Bed {number}">
        <input
          id="bed-{row.id}"
          class="bed-name"
          aria-label="Name of bed {number}"
          placeholder="Bed {number}"
          value={edit @rows[at].name}
        />
        <button
          type="button"
          class="ghost icon"
          aria-label="Remove bed {number}"
          on.click={remove_row(row.id)}
        >
          <Icon name={icons.x}/>
        </button>
        <label>
          "Feet long"
          <input
            inputmode="numeric"
            aria-label="Feet long, bed {number}"
            required
            value={edit @rows[at].typed_feet}
            on.change={if @rows[at].typed_feet is some(feet) { @rows[at].feet = feet }}
          />
        </label>
        <label class="free-from">
          "Free from (optional)"
          <DateInput
            aria-label="Free from, bed {number}"
            first={row.free_from}
            on.keep={set_free_from(at, value)}
          />
        </label>
      </fieldset>
    }
    <div class="row">
      <button type="button" on.click={add_row()}><Icon name={icons.plus}/>"Add a bed"</button>
      <NextButton/>
    </div>
  </form>
}

fn rows_for(beds: [FreeBed]) -> List<Row> {
  if beds.is_empty() { return [Row { id: 0 }] }
  List.filled_by(beds.size, id => Row {
    id,
    name: beds[id].name,
    typed_feet: beds[id].feet,
    feet: beds[id].feet,
    free_from: beds[id].free_from,
  })
}

// A row isn't a bed until it has a length.
fn answer_from(rows: [Row]) -> Answer {
  var beds = List<FreeBed>()
  for row in rows {
    feet = row.feet else continue
    beds.push(FreeBed { name: row.name.trim(), feet, free_from: row.free_from })
  }

  :beds(beds)
}
