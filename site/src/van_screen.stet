import icons { Icon }
import ./guide
import ./labels
import ./machine { Spiral }
import ./parts { Actions, Heading, LongLifeWarning, MainButton, SpiralName, unless_double_tap }
import ./refill { Refill }
import ./sample { Batch }
import ./steps { Plan }
import ./store

pub view VanScreen(plan: Plan) {
  fn confirm() {
    store.prepare(prep => prep.confirm_van())
    guide.go_to(:lay_out)
  }

  <Heading title="Check the van against its labels">
    "This is a sample delivery. Change any count or use-by date that differs from yours."
  </Heading>
  <div class="crates">
    for spiral in Spiral.all {
      <Crate spiral={spiral} refill={plan[Int(spiral)]}/>
    }
  </div>
  <Actions>
    <button on.click={guide.go_to(:date)}>"Back"</button>
    <MainButton on.press={confirm()}>"The van matches"</MainButton>
  </Actions>
}

fn change_van(spiral: Spiral, change: pure fn(edit List<Batch>)) {
  store.prepare(prep => {
    var van = prep.stock(spiral).van
    change(edit van)
    prep.set_van(spiral, van)
  })
}

fn set_batch(spiral: Spiral, index: Int, batch: Batch) {
  change_van(spiral, van => if index < van.size { van[index] = batch })
}

fn remove_batch(spiral: Spiral, index: Int) {
  change_van(spiral, van => if index < van.size { _ = van.remove(index) })
}

view Crate(spiral: Spiral, refill: Refill) {
  live stock = store.book.prep.stock(spiral)
  live taken = refill.loaded().size
  live too_short = @stock.van_expiring_before(refill.return_day)
  live spare = @stock.van.sum(batch => Int(batch.count)) - @taken - @too_short

  fn add_batch() {
    batch = Batch { count: 0, use_by: refill.return_day }
    change_van(spiral, van => van.push(batch))
  }

  <article class="panel crate crate-{spiral.name}" tabindex="-1">
    <SpiralName spiral={spiral}/>
    for index, batch in @stock.van key index {
      <BatchFields
        name="{spiral.label} batch {index + 1}"
        batch={batch}
        on.set={set_batch(spiral, index, value)}
        on.remove={remove_batch(spiral, index)}
      />
    }
    <div class="verdict">
      <span class="badge" class.success={@taken > 0}>"Take {@taken}"</span>
      if @too_short > 0 { <span class="badge danger">"{@too_short} won't last"</span> }
      if @spare > 0 { <span class="badge">"{@spare} spare"</span> }
      <button
        class="small ghost end"
        aria-label="Add a batch for {spiral.label}"
        on.click={add_batch()}
      >
        <Icon name={icons.plus}/>"Add"
      </button>
    </div>
  </article>
}

view BatchFields(name: Str, batch: Batch, on.set: Batch, on.remove) {
  <div class="batch">
    <input
      inputmode="numeric"
      aria-label="Packs in {name}"
      value={batch.count}
      on.change={on.set(Batch { ..batch, count: value })}
    />
    "×"
    <input
      type="date"
      aria-label="Use-by date of {name}"
      value={labels.date_of(batch.use_by)}
      on.change={on.set(Batch { ..batch, use_by: value.day_number() })}
    />
    <button
      class="icon ghost"
      aria-label="Remove {name}"
      on.click={unless_double_tap(() => on.remove())}
    >
      <Icon name={icons.x}/>
    </button>
  </div>
  <LongLifeWarning days={batch.use_by - store.today}/>
}
