import icons { Icon }
import time
import ./clock
import ./date_field { DateField }
import ./double_tap { unless_double_tap }
import ./guide
import ./labels
import ./parts { Actions, Heading, LongLifeWarning, MainButton, SpiralName }
import ./prep { Stock }
import ./refill { Day, Refill }
import ./shelves { Spiral }
import ./slips { Field, Slips, first_to_correct, read_count, without_batch }
import ./steps { Plan }
import ./store
import ./van { Batch }

pub view VanScreen(plan: Plan) {
  var unread: Slips = Map()

  fn confirm() {
    if shows_a_slip(@unread) { return }
    store.confirm_van()
    guide.go_to(:lay_out)
  }

  <Heading title="Check the van against its labels"><Advice/></Heading>
  <Crates plan={copy plan} unread={edit @unread}/>
  <Actions>
    <button on.click={guide.go_to(:date)}>"Back"</button>
    <MainButton on.press={confirm()}>"The van matches"</MainButton>
  </Actions>
}

// The van by itself, with no machine counted and nothing to confirm.
pub view DepotVan(on.done) {
  var unread: Slips = Map()

  <hgroup>
    <h2 tabindex="-1" autofocus>"The van"</h2>
    <p><Advice/></p>
  </hgroup>
  <Crates plan={none} unread={edit @unread}/>
  <Actions>
    <MainButton on.press={if not shows_a_slip(@unread) { on.done() }}>
      "Back to the route"
    </MainButton>
  </Actions>
}

view Advice() {
  if store.book.prep.is_van_sample { "This is a sample delivery. " }
  "Change any count or use-by date that differs from yours."
}

view Crates(plan: Plan?, edit unread: Slips) {
  <div class="crates">
    for spiral in Spiral.all {
      <Crate
        spiral={spiral}
        refill={plan.map(refills => refills[Int(spiral)])}
        unread={edit @unread}
      />
    }
  </div>
}

fn id_of(field: Field) -> HtmlName { "van-{field.spiral.name}-{field.batch}-{field.part.name}" }

// Takes her to the first entry that can't be read, and returns false if there's none.
fn shows_a_slip(unread: Slips) -> Bool {
  field = first_to_correct(unread, store.book.prep) else return false
  Window.focus(id_of(field))
  Window.scroll_to(id_of(field))
  true
}

fn set_batch(spiral: Spiral, index: Int, batch: Batch) {
  store.change_van(spiral, van => if index < van.size { van[index] = batch })
}

view Crate(spiral: Spiral, refill: Refill?, edit unread: Slips) {
  live stock = store.book.prep.stock(spiral)

  fn add_batch() {
    batch = Batch { count: 0, use_by: refill?.return_day else clock.today }
    store.change_van(spiral, van => van.push(batch))
  }

  fn remove_batch(index: Int) {
    @unread = without_batch(@unread, spiral, index)
    store.change_van(spiral, van => if index < van.size { _ = van.remove(index) })
  }

  <article class="panel crate crate-{spiral.name}" tabindex="-1">
    <SpiralName spiral={spiral}/>
    if @stock.van.is_empty() { <small class="muted">"None in the van"</small> }
    for index, batch in @stock.van key index {
      <BatchFields
        spiral={spiral}
        index={index}
        batch={batch}
        unread={edit @unread}
        on.remove={remove_batch(index)}
      />
    }
    <div class="verdict">
      if refill is some(planned) { <Verdict stock={@stock} refill={planned}/> }
      <button
        class="small ghost end"
        aria-label="Add a batch for {spiral.label}"
        on.click={add_batch()}
      >
        <Icon name={icons.plus}/>"Add"
      </button>
    </div>
  </article>
}

view Verdict(stock: Stock, refill: Refill) {
  live taken = refill.loaded().size
  live too_short = stock.van_expiring_before(refill.return_day)
  live spare = stock.van.sum(batch => Int(batch.count)) - @taken - @too_short

  <span class="badge" class.success={@taken > 0}>"Take {@taken}"</span>
  if @too_short > 0 { <span class="badge danger">"{@too_short} won't last"</span> }
  if @spare > 0 { <span class="badge">"{@spare} spare"</span> }
}

data Typing { earlier: Day, saved: Day }

view BatchFields(spiral: Spiral, index: Int, batch: Batch, edit unread: Slips, on.remove) {
  live name = "{spiral.label} batch {index + 1}"
  live count_field = Field { spiral, batch: index, part: :count }
  live date_field = Field { spiral, batch: index, part: :use_by }

  fn enter(field: Field, text: Str, entered: Batch?) {
    if entered is some(changed) {
      _ = @unread.swap_remove(field)
      set_batch(spiral, index, changed)
    } else {
      @unread[field] = text
      store.unconfirm_van()
    }
  }

  // The date is saved at each key, so the one that she's typing over is kept until she leaves.
  var typing: Typing? = none

  fn enter_date(text: Str) {
    earlier = @typing?.earlier else batch.use_by
    day = time.Date.parse(text)?.day_number()
    @typing = Typing { earlier, saved: day else earlier }
    if day is none { set_batch(spiral, index, Batch { ..batch, use_by: earlier }) }
    enter(@date_field, text, day.map(use_by => Batch { ..batch, use_by }))
  }

  // Outside a form, leaving a half-typed date brings up a notice that covers the main button.
  <form class="batch">
    <input
      id={id_of(@count_field)}
      inputmode="numeric"
      aria-label="Packs in {@name}"
      aria-invalid={@unread.has(@count_field)}
      value={@unread.get(@count_field) else "{batch.count}"}
      on.change={enter(@count_field, value, read_count(value)
        .map(count => Batch { ..batch, count }))}
    />
    if @unread.has(@count_field) {
      <small class="slip" role="alert">"Enter from 0 to 99 packs."</small>
    }
    "×"
    <DateField
      id={id_of(@date_field)}
      is_outdated={@typing is some(ours) and ours.saved != batch.use_by}
      on.replace={@typing = none}
      aria-label="Use-by date of {@name}"
      aria-invalid={@unread.has(@date_field)}
      value={@unread.get(@date_field) else "{labels.date_of(batch.use_by)}"}
      on.change={enter_date(value)}
      on.blur={@typing = none}
      on.keydown.enter={@typing = none}
    />
    if @unread.has(@date_field) {
      <small class="slip" role="alert">"Enter the date on the label."</small>
    }
    <button
      type="button"
      class="icon ghost"
      aria-label="Remove {@name}"
      on.click={unless_double_tap(event, () => on.remove())}
    >
      <Icon name={icons.x}/>
    </button>
  </form>
  if batch.use_by < clock.today {
    <small class="danger expired">"Expired on {labels.full_day(batch.use_by)}"</small>
  }
  <LongLifeWarning days={batch.use_by - clock.today}/>
}
