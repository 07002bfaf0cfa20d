// Choosing the couple's flowers, by name or from their pictures, and putting them in order.
import icons { Icon }
import text_search
import extra/sortable { Sortable }
import widgets/combobox
import ../book
import ../rules/flowers { Flower, FlowerId, Habit }
import ../rules/plans { requested_flowers }
import ../rules/questions { Answer }
import ./drawings { Sprig }

live chosen = requested_flowers(book.answers, book.catalog)

// The order with this flower added, or else taken out.
fn toggling(id: Str) -> Answer {
  var ids = book.answers.requested()
  if ids.has(id) { ids.retain(other => other != id) } else { ids.push(id) }
  :flowers(ids)
}

fn moving(move: sortable.Move<FlowerId>) -> Answer {
  var ids = book.answers.requested()
  move.apply(edit ids, id => id)
  :flowers(ids)
}

pub view OrderField(on.keep: Answer, on.finish: Answer) {
  var search = ""
  live matches = book.catalog.filter(flower => {
    not @chosen.has(flower) and text_search.contains("{flower.name} {flower.color.name}", @search)
  })

  <div class="stack">
    <combobox.Combobox
      id="answer"
      aria-label="Add a flower"
      placeholder="Add by name or color"
      mode={:auto_highlight}
      text={@search}
      options={@matches}
      on.input={@search = value}
      on.pick={
        @search = ""
        on.keep(toggling(value.id))
      }
    >
      view row(flower) { <Sprig flower={flower}/> {flower.name} }
    </combobox.Combobox>
    if not @chosen.is_empty() {
      <Sortable
        items={@chosen}
        id={flower => flower.id}
        name={flower => flower.name}
        label="Their wishes"
        on.move={on.keep(moving(value))}
      >
        view row(flower) {
          <Sprig flower={flower}/>
          <span class="wish">{flower.name}</span>
          <button
            class="ghost icon small"
            aria-label="Remove {flower.name}"
            on.click={on.keep(toggling(flower.id))}
          >
            <Icon name={icons.x}/>
          </button>
        }
      </Sortable>
    }
    <button
      class="primary"
      disabled={@chosen.is_empty()}
      on.click={on.finish(:flowers(book.answers.requested()))}
    >
      "Next"
    </button>
  </div>
}

pub view Gallery(on.keep: Answer) {
  for habit in Habit.all {
    <section class="gallery">
      <h2 class="rubric">"{habit.label}s"</h2>
      for flower in book.catalog if flower.habit == habit {
        <button
          class="plain"
          aria-pressed={@chosen.has(flower)}
          on.click={on.keep(toggling(flower.id))}
        >
          <Sprig flower={flower}/>
          {flower.name}
        </button>
      }
    </section>
  }
}
