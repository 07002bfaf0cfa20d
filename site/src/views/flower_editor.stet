import calls
import editing { Draft }
import form_state
import widgets/dialog
import ../book
import ../rules/catalog { flower_in }
import ../rules/flowers { Color, Flower, Habit, Hardiness, Shape, Stock }
import ./drawings { Sprig }

pub view FlowerEditor(flower: Flower, on.close) {
  live saved = flower_in(book.catalog, flower.id) else flower
  var draft = Draft.of(@saved)
  live pictured = Flower {
    ..flower,
    color: @draft.color.value() else flower.color,
    shape: @draft.shape.value() else flower.shape,
  }

  fn save(change: calls.Edit<Flower>) {
    book.save_flower(form_state.typed(change))
    on.close()
  }

  <dialog.AlertDialog class="editor" aria-label="Edit {flower.name}" on.close={on.close()}>
    <form edits={edit @draft} key={flower.id} on.submit={save(form)}>
      <header>
        <Sprig flower={@pictured}/>
        <label>"Name" <input autofocus value={edit @draft.name}/></label>
      </header>
      <div class="traits">
        <Kinds draft={edit @draft}/>
        <Numbers draft={edit @draft}/>
      </div>
      <footer>
        <button type="button" on.click={on.close()}>"Cancel"</button>
        <button class="primary">"Save"</button>
      </footer>
    </form>
  </dialog.AlertDialog>
}

view Kinds(edit draft: Draft<Flower>) {
  <label>
    "Habit"
    <select value={edit @draft.habit}>
      for habit in Habit.all { <option value={habit.name}>{habit.label}</option> }
    </select>
  </label>
  <label>
    "Color"
    <select value={edit @draft.color}>
      for color in Color.all { <option value={color.name}>{color.name}</option> }
    </select>
  </label>
  <label>
    "Shape"
    <select value={edit @draft.shape}>
      for shape in Shape.all { <option value={shape.name}>{shape.name}</option> }
    </select>
  </label>
  <label>
    "Hardiness"
    <select value={edit @draft.hardiness}>
      for hardiness in Hardiness.all {
        <option value={hardiness.name}>{hardiness.label}</option>
      }
    </select>
  </label>
  <label>
    "Grown from"
    <select value={edit @draft.stock}>
      for stock in Stock.all { <option value={stock.name}>{stock.name}</option> }
    </select>
  </label>
}

view Numbers(edit draft: Draft<Flower>) {
  live is_perennial = @draft.habit.value() is some(:perennial)

  <label>"Percent that come up" <input inputmode="numeric" value={edit @draft.germination}/></label>
  <label>
    if @is_perennial { "Days, last frost to bloom" } else { "Days, sowing to bloom" }
    <input inputmode="numeric" value={edit @draft.days_to_bloom}/>
  </label>
  <label>"Days in bloom" <input inputmode="numeric" value={edit @draft.days_in_bloom}/></label>
  if @is_perennial {
    <label>
      "First cut in year" <input inputmode="numeric" value={edit @draft.first_cutting_year}/>
    </label>
  } else {
    <label>
      "Days indoors first" <input inputmode="numeric" value={edit @draft.days_indoors}/>
    </label>
  }
  <label>
    "Stems from a plant" <input inputmode="numeric" value={edit @draft.stems_per_plant}/>
  </label>
  <label>"Inches apart" <input inputmode="numeric" value={edit @draft.spacing}/></label>
  <label>
    "Days it keeps in a cooler" <input inputmode="numeric" value={edit @draft.days_in_cooler}/>
  </label>
}
