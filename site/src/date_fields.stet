// When she leaves part of a date at 0, the browser rounds that up to 1, and reports a day that she
// never entered. The field is emptied instead, before any screen hears of it.
import browser

// A phone's picker may report its day while the field hasn't got the focus, and that's no guess.
var typing_in: HTMLInputElement? = none

pub view DateGuard() {
  task listen {
    document.on_keydown(event => note_key(event), capture: true)
    document.on_input(event => refuse_guess(event), capture: true)
    document.on_focusout(_ => @typing_in = none, capture: true)
  }
}

fn date_field(event: Event) -> HTMLInputElement? {
  field = try event.target_element?.as<HTMLInputElement>()
  if field.type == "date" { field } else { none }
}

fn note_key(event: KeyboardEvent) {
  field = date_field(event) else return
  @typing_in = field
  if event.key is "Backspace" | "Delete" { field.required = false }
}

fn refuse_guess(event: Event) {
  field = date_field(event) else return
  if field.value == "" { return }

  // The guess comes as she leaves that part for the next, or for another control or tab.
  has_focus = document.has_focus() and document.active_element == field
  is_guess = @typing_in == field and not has_focus
  if is_guess { field.value = "" }

  // A blank coil is an empty one, so its form waits until she fills it in or deletes it herself.
  field.required = is_guess
}
