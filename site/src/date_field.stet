// The page's one date field, which never reports a day that she didn't finish typing.
import browser

// It takes a value and handlers as any input does. Tie it to a `time.Date?` to have Stet turn down
// an unreadable entry, or give it text to say why yourself.
//
// A field that she's typing in keeps its text, whatever value it's given. So if another tab can
// change the day, say when that has happened with `is_outdated`. The field is then replaced, and
// on.replace has to forget what she typed.
pub view DateField(is_outdated: Bool = false, on.replace, ...input) {
  var replacements = 0

  task follow_saved_day {
    run while is_outdated

    on.replace()
    @replacements += 1
  }

  <input key={@replacements} type="date" .../>
}

// When she leaves part of a date at 0, the browser rounds that up to 1, and reports a day that she
// never entered. The field is emptied instead. This listens on the document, since a tied var would
// have the day before a listener on the field heard of it.
task refuse_guesses {
  document.on_keydown(event => note_key(event), capture: true)
  document.on_input(event => empty_if_guessed(event), capture: true)
  document.on_focusout(_ => @typing_in = none, capture: true)
}

// A phone's picker may report its day while the field hasn't got the focus, and that's no guess.
var typing_in: HTMLInputElement? = none

fn field_of(event: Event) -> HTMLInputElement? {
  field = try event.target_element?.as<HTMLInputElement>()
  if field.type == "date" { field } else { none }
}

fn note_key(event: KeyboardEvent) {
  field = field_of(event) else return
  @typing_in = field
  if event.key is "Backspace" | "Delete" { field.required = false }
}

fn empty_if_guessed(event: Event) {
  field = field_of(event) else return
  if field.value == "" { return }

  // The guess comes as she leaves that part for the next, or for another control or tab.
  has_focus = document.has_focus() and document.active_element == field
  is_guess = @typing_in == field and not has_focus
  if is_guess { field.value = "" }

  // A blank coil is an empty one, so its form waits until she fills it in or deletes it herself.
  field.required = is_guess
}
