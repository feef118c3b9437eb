import icons { Icon }
import ./batch_fields { BatchFields, slip_keeper }
import ./clock
import ./guide
import ./parts { Actions, Heading, MainButton, SpiralName }
import ./prep { Stock }
import ./refill { Refill }
import ./shelves { Spiral }
import ./steps { Plan }
import ./store
import ./van { Batch }

pub view VanScreen(plan: Plan) {
  live slips = slip_keeper()

  fn confirm() {
    if @slips.show_first() { return }
    store.confirm_van()
    guide.go_to(:lay_out)
  }

  <Heading title="Check the van against its labels"><Advice/></Heading>
  <Crates plan={copy plan} slips={@slips}/>
  <Actions>
    <button on.click={guide.go_to(:date)}>"Back"</button>
    <MainButton on.press={confirm()}>"The van matches"</MainButton>
  </Actions>
}

// The van by itself, with no machine counted and nothing to confirm.
pub view DepotVan(on.done) {
  live slips = slip_keeper()

  <hgroup>
    <h2 tabindex="-1" autofocus>"The van"</h2>
    <p><Advice/></p>
  </hgroup>
  <Crates plan={none} slips={@slips}/>
  <Actions>
    <MainButton on.press={if not @slips.show_first() { on.done() }}>
      "Back to the route"
    </MainButton>
  </Actions>
}

view Advice() {
  if store.book.prep.is_van_sample { "This is a sample delivery. " }
  "Change any count or use-by date that differs from yours."
}

view Crates(plan: Plan?, slips: slip_keeper) {
  <div class="crates">
    for spiral in Spiral.all {
      <Crate spiral={spiral} refill={plan.map(refills => refills[Int(spiral)])} slips={slips}/>
    }
  </div>
}

view Crate(spiral: Spiral, refill: Refill?, slips: slip_keeper) {
  live stock = store.book.prep.stock(spiral)

  fn add_batch() {
    batch = Batch { count: 0, use_by: refill?.return_day else clock.today }
    store.change_van(spiral, van => van.push(batch))
  }

  <article class="panel crate crate-{spiral.name}" tabindex="-1">
    <SpiralName spiral={spiral}/>
    if @stock.van.is_empty() { <small class="muted">"None in the van"</small> }
    for index, batch in @stock.van key index {
      <BatchFields spiral={spiral} index={index} batch={batch} slips={slips}/>
    }
    <div class="verdict">
      if refill is some(planned) { <Verdict stock={@stock} refill={planned}/> }
      <button
        class="small ghost end"
        aria-label="Add a batch for {spiral.label}"
        on.click={add_batch()}
      >
        <Icon name={icons.plus}/>"Add"
      </button>
    </div>
  </article>
}

view Verdict(stock: Stock, refill: Refill) {
  live taken = refill.loaded().size
  live too_short = stock.van_expiring_before(refill.return_day)
  live spare = stock.van.sum(batch => Int(batch.count)) - @taken - @too_short

  <span class="badge" class.success={@taken > 0}>"Take {@taken}"</span>
  if @too_short > 0 { <span class="badge danger">"{@too_short} won't last"</span> }
  if @spare > 0 { <span class="badge">"{@spare} spare"</span> }
}
