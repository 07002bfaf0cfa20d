// The page's one date field.
import browser
import time
import ../rules/questions { FarmDate }

// It keeps the date that it holds, or else the one from before she began typing. The last that made
// sense won't do, since the keys pass through others: June 31 comes by way of June 3. Until there's
// a date, it shows the `suggested` one.
pub view DateInput(first: FarmDate?, suggested: FarmDate? = none, on.keep: FarmDate?, ...input) {
  var kept = first
  var before_typing = first
  var is_typing = false
  live shown: FarmDate? = if @before_typing is none { suggested } else { @before_typing }

  fn keep(date: FarmDate?) {
    if date == @kept { return }
    @kept = date
    on.keep(date)
  }

  fn take_change(field: HTMLInputElement) {
    keep(if field.validity.valid { date_in(field) } else { @before_typing })

    // A date that she picks from the calendar is one to go back to.
    if not @is_typing { @before_typing = @kept }
  }

  // There's no change event when an empty field gets part of a date.
  fn undo_a_slip(field: HTMLInputElement) {
    if not field.validity.valid { keep(@before_typing) }
  }

  // A handler on the field itself would set it back to its value at each key.
  <span
    on.keydown={@is_typing = true}
    on.change={take_change(field_of(event.handle))}
    on.keyup={undo_a_slip(field_of(event.handle))}
    on.focusout={
      undo_a_slip(field_of(event.handle))
      (@before_typing, @is_typing) = (@kept, false)
    }
  >
    <input type="date" min="2000-01-01" max="2200-12-31" value={@shown} .../>
  </span>
}

fn field_of(event: EventHandle) -> HTMLInputElement {
  browser.event_of(event)?.target?.as<HTMLInputElement>() else panic("only the field has events")
}

// This is none if the field has been emptied.
fn date_in(field: HTMLInputElement) -> FarmDate? { FarmDate.of(try time.Date.parse(field.value)) }
