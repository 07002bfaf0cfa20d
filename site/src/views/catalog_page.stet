import icons { Icon }
import page
import extra/data_table { DataTable, FilterOption, column }
import widgets/dialog
import widgets/toasts
import ../book
import ../rules/catalog { original_flower }
import ../rules/flowers { Flower, Habit }
import ./drawings { NamedSprig }
import ./flower_editor { FlowerEditor }
import ./leaf { Leaf }

const habits: List<FilterOption> =
  Habit.all.map(habit => FilterOption { value: habit.name, label: habit.label })

pub view CatalogPage() {
  var edited: Flower? = none
  live columns = [
    column("name", "Flower", cell_class: "wrap"),
    column("habit", "Habit", options: habits, cell_class: "wrap"),
    column("color", "Color", filter: true),
    column("days_to_bloom", "Days to grow"),
    column("days_in_bloom", "In bloom"),
    column("stems_per_plant", "Stems"),
    data_table.actions_column("Actions", width: 72),
  ]
  live table = data_table.table(book.catalog, flower => flower.id, @columns, default_sort: "name")

  <Leaf page={:catalog} rubric="Appendix" title="The catalog">
    <p class="aside">
      "These growing times are made up. Put in your own before you send a letter."
    </p>
    <div>
      <DataTable table={@table} class="in-pane" label="Catalog" empty="The catalog is empty.">
        view cell(flower, field) {
          match field {
            "name" => <NamedSprig flower={flower}/>
            "habit" => "{flower.habit.label}"
            "actions" => {
              <button
                class="ghost icon small"
                aria-label="Edit {flower.name}"
                on.click={@edited = flower}
              >
                <Icon name={icons.pencil}/>
              </button>
              <button
                class="ghost icon small"
                aria-label="Remove {flower.name}"
                on.click={remove(flower)}
              >
                <Icon name={icons.trash}/>
              </button>
            }
            else => "{@table.cell_text(flower, field)}"
          }
        }
        view buttons() {
          <button class="ghost" on.click={restore()}>"Restore"</button>
          <button class="primary" on.click={@edited = new_flower()}>"Add a flower"</button>
        }
      </DataTable>
    </div>
  </Leaf>
  if @edited is some(flower) {
    <FlowerEditor flower={flower} on.close={@edited = none}/>
  }
}

fn new_flower() -> Flower {
  Flower { ..original_flower("pink_cosmos"), id: page.uuid(), name: "New flower" }
}

action remove(flower: Flower) {
  skip if running

  detail = if book.is_in_own_wedding(flower) {
    "It will drop out of your own wedding too."
  } else {
    ""
  }

  if not await dialog.confirm(
    "Remove {flower.name}?",
    detail: detail,
    accept: "Remove",
    is_destructive: true,
  ) {
    return
  }

  book.remove_flower(flower.id)
  offer_to_undo(flower)
}

action offer_to_undo(flower: Flower) {
  overlap if running

  if await toasts.show_with_button("{flower.name} was removed.", "Undo") {
    book.save_flower(flower)
  }
}

action restore() {
  skip if running

  detail = "Your changes to them will be lost. The flowers that you’ve added will stay."
  if await dialog.confirm(
    "Restore the original flowers?",
    detail: detail,
    accept: "Restore them",
    is_destructive: true,
  ) {
    book.restore_catalog()
  }
}
