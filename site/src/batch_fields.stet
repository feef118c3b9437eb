// The fields of one of the van's batches.
import icons { Icon }
import time
import ./clock
import ./date_field { DateField }
import ./double_tap { OnceButton }
import ./labels
import ./parts { LongLifeWarning }
import ./refill { Day }
import ./shelves { Spiral }
import ./slips { Field, Slips, first_to_correct, read_count, without_batch }
import ./store
import ./van { Batch, Quantity }

fn id_of(field: Field) -> HtmlName { "van-{field.spiral.name}-{field.batch}-{field.part.name}" }

// Keeps a screen's unreadable entries, until she corrects them or leaves it.
pub helper slip_keeper() {
  pub var unread: Slips = Map()

  pub fn keep(field: Field, text: Str) {
    @unread[field] = text
    store.unconfirm_van()
  }

  pub fn forget(field: Field) { _ = @unread.swap_remove(field) }

  pub fn forget_batch(spiral: Spiral, index: Int) {
    @unread = without_batch(@unread, spiral, index)
  }

  // Takes her to the first entry that can't be read, and returns false if there's none.
  pub fn show_first() -> Bool {
    field = first_to_correct(@unread, store.book.prep) else return false
    Window.focus(id_of(field))
    Window.scroll_to(id_of(field))
    true
  }
}

fn set_batch(spiral: Spiral, index: Int, batch: Batch) {
  store.change_van(spiral, van => if index < van.size { van[index] = batch })
}

fn remove_batch(spiral: Spiral, index: Int) {
  store.change_van(spiral, van => if index < van.size { _ = van.remove(index) })
}

pub view BatchFields(spiral: Spiral, index: Int, batch: Batch, slips: slip_keeper) {
  live name = "{spiral.label} batch {index + 1}"

  fn remove() {
    slips.forget_batch(spiral, index)
    remove_batch(spiral, index)
  }

  // Outside a form, leaving a half-typed date brings up a notice that covers the main button.
  <form class="batch">
    <CountField
      label="Packs in {@name}"
      field={Field { spiral, batch: index, part: :count }}
      count={batch.count}
      slips={slips}
      on.save={set_batch(spiral, index, Batch { ..batch, count: value })}
    />
    "×"
    <UseByField
      label="Use-by date of {@name}"
      field={Field { spiral, batch: index, part: :use_by }}
      use_by={batch.use_by}
      slips={slips}
      on.save={set_batch(spiral, index, Batch { ..batch, use_by: value })}
    />
    <OnceButton type="button" class="icon ghost" aria-label="Remove {@name}" on.press={remove()}>
      <Icon name={icons.x}/>
    </OnceButton>
  </form>
  if batch.use_by < clock.today {
    <small class="danger expired">"Expired on {labels.full_day(batch.use_by)}"</small>
  }
  <LongLifeWarning days={batch.use_by - clock.today}/>
}

view CountField(label: Str, field: Field, count: Quantity, slips: slip_keeper, on.save: Quantity) {
  live slip = slips.unread.get(field)

  fn enter(text: Str) {
    if read_count(text) is some(entered) {
      slips.forget(field)
      on.save(entered)
    } else {
      slips.keep(field, text)
    }
  }

  <input
    id={id_of(field)}
    inputmode="numeric"
    aria-label={label}
    aria-invalid={@slip is not none}
    value={@slip else "{count}"}
    on.change={enter(value)}
  />
  if @slip is not none {
    <small class="slip" role="alert">"Enter from 0 to 99 packs."</small>
  }
}

// The date is saved at each key, so the one that she's typing over is kept until she leaves.
data Typing { earlier: Day, saved: Day }

view UseByField(label: Str, field: Field, use_by: Day, slips: slip_keeper, on.save: Day) {
  var typing: Typing? = none
  live slip = slips.unread.get(field)

  fn enter(text: Str) {
    earlier = @typing?.earlier else use_by
    if time.Date.parse(text)?.day_number() is some(entered) {
      @typing = Typing { earlier, saved: entered }
      slips.forget(field)
      on.save(entered)
    } else {
      @typing = Typing { earlier, saved: earlier }
      on.save(earlier)
      slips.keep(field, text)
    }
  }

  <DateField
    id={id_of(field)}
    aria-label={label}
    aria-invalid={@slip is not none}
    value={@slip else "{labels.date_of(use_by)}"}
    is_outdated={@typing is some(ours) and ours.saved != use_by}
    on.change={enter(value)}
    on.blur={@typing = none}
    on.keydown.enter={@typing = none}
    on.replace={@typing = none}
  />
  if @slip is not none {
    <small class="slip" role="alert">"Enter the date on the label."</small>
  }
}
