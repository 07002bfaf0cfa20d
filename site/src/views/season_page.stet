// Her weddings in booking order, to add, open or remove.
import fields
import icons { Icon }
import page
import router
import extra/data_table { column }
import widgets/dialog
import ../book
import ../pages { PageId }
import ../rules/days { long }
import ../rules/diary { Turn, WeddingId }
import ../rules/phrases { in_a_list, in_stems }
import ../rules/weddings { Wedding }
import ./leaf { Leaf }

data WeddingLine { id: WeddingId, couple: Text, date: Text, stems: Text, is_guess: Bool }
WeddingLine is fields.Fields

fn line_for(wedding: Wedding, turn: Turn) -> WeddingLine {
  promised = book.plans[turn]?.promised() else 0
  WeddingLine {
    id: wedding.id,
    couple: wedding.couple,
    date: wedding.day.map(day => long(day)) else "No date yet",
    stems: "{promised.with_commas()} of {in_stems(wedding.wanted)}",
    is_guess: turn >= book.settled.size,
  }
}

pub view SeasonPage() {
  live lines = List.filled_by(book.weddings.size, turn => line_for(book.weddings[turn], turn))
  live columns = [
    column("couple", "Couple", sortable: false, cell_class: "wrap"),
    column("date", "Wedding day", sortable: false, cell_class: "wrap"),
    column("stems", "Promised", sortable: false, cell_class: "wrap"),
    data_table.actions_column("Actions"),
  ]
  live table = data_table.table(@lines, line => line.id, @columns, is_paged: false)

  <Leaf page={:season} rubric="In booking order" title="The season">
    <p class="aside">
      "The first booked is the first served. A later wedding cuts what it can from earlier plantings, "
      "and gets the ground that’s left."
    </p>
    <data_table.Table table={@table} class="in-pane" label="Weddings">
      view cell(line, field) {
        match field {
          "couple" => {
            <a href={first_page_of(line.id)} aria-label="Open {line.couple}">{line.couple}</a>
            if line.id == book.wedding.id { <small>" open"</small> }
          }
          "stems" => {
            {line.stems}
            if line.is_guess { <small>" so far"</small> }
          }
          "actions" => <button
            class="ghost icon small"
            aria-label="Remove {line.couple}"
            disabled={book.weddings.size == 1}
            on.click={ask_to_remove(line.id, line.couple)}
          >
            <Icon name={icons.trash}/>
          </button>
          else => "{@table.cell_text(line, field)}"
        }
      }
    </data_table.Table>
    <div class="row centered screen-only">
      <button id="add-wedding" class="primary" on.click={add()}>
        <Icon name={icons.plus}/>"Add a wedding"
      </button>
    </div>
  </Leaf>
}

fn first_page_of(id: WeddingId) -> Href {
  pages.full_address(book.shows_sample, id, PageId.of_part(:wedding))
}

fn add() {
  id = page.uuid()
  book.add_wedding(id)
  router.push(first_page_of(id))
}

fn warning_for(id: WeddingId) -> Text {
  names = book.upsets_if_removed(id).map(it => "{book.weddings[it.turn].couple}’s {it.flower.name}")
  if names.is_empty() { return "" }
  "That would change what was to be sown or planted out before today, for {in_a_list(names)}. "
    + "These would no longer match what you’ve done. Keeping the wedding leaves them as they are. "
}

action ask_to_remove(id: WeddingId, couple: Text) {
  skip if running

  if await dialog.confirm(
    "Remove {couple}’s wedding?",
    detail: warning_for(id)
      + "Any weddings booked later will be planned again, so their promises and sowings may change. Your answers about the farm will stay.",
    accept: "Remove",
    is_destructive: true,
  ) {
    book.remove_wedding(id)
    Window.focus("add-wedding")
  }
}
