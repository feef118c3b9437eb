// The rest of a double tap would confirm or remove something that she hasn't seen, so it's dropped.
// That goes by when each tap was made, since a slow phone may deal with it seconds later.
//
// A new button has one choice to make. If a press leaves it, or another like it, standing for the
// next thing, as Done is left for the next step, make it a OnceButton. Any other is a plain button,
// which TapThroughGuard covers already.
import browser

const double_tap_ms = 350.0

// When the page had drawn what the last press did. A tap before that was for an old screen.
var drawn_at: F64? = none

// It takes no tap or key until she has had time to see what the last such press did.
pub view OnceButton(on.press, children: view(), ...button) {
  fn press(at: F64) {
    if @drawn_at is some(drawn) and at < drawn + double_tap_ms { return }
    on.press()
    note_drawing()
  }

  <button on.click={press(event.time_stamp)} ...>children()</button>
}

action note_drawing() {
  restart if running

  @drawn_at = window.performance.now()
  await next_draw()
  @drawn_at = window.performance.now()
}

// This goes around the whole page, once. It drops a second tap that falls through to another
// control, as when the first closed a dialog. Stet does that only if the page gets to the tap
// within half a second.
pub view TapThroughGuard(children: view()) {
  var last: Tap? = none
  var is_dropping = false

  fn judge(event: PointerEvent) {
    target = browser.event_of(event.handle)?.target_element else return
    tap = Tap { on: control_of(target), at: event.time_stamp, x: event.client_x, y: event.client_y }
    @is_dropping = @last is some(first) and is_rest_of(first, tap)
    if not @is_dropping { @last = tap }
  }

  // A key's click has no count, and no mouseup before it.
  fn drop(click: browser.PointerEvent) {
    if not @is_dropping or click.detail == 0 { return }
    click.prevent_default()
    click.stop_propagation()
  }

  <div on.mouseup={judge(event)} on.mount={element.on_click(click => drop(click), capture: true)}>
    children()
  </div>
}

const thumb_width = 40.0

data Tap { on: Element, at: F64, x: F64, y: F64 }

fn control_of(target: Element) -> Element { target.closest("button, label") else target }

fn is_rest_of(first: Tap, tap: Tap) -> Bool {
  0.0 < tap.at - first.at < double_tap_ms
    and max((tap.x - first.x).abs(), (tap.y - first.y).abs()) < thumb_width
    and document.element_from_point(first.x, first.y).map(found => control_of(found)) != first.on
}
