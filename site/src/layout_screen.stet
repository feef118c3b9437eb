import ./guide
import ./instructions
import ./parts { Actions, Heading, MainButton, ShelfTabs, SpiralName }
import ./steps { Plan }
import ./store
import ./tray_lane { TrayLane }

pub view LayoutScreen(plan: Plan) {
  fn confirm() {
    shelf = guide.shelf
    store.prepare(prep => prep.confirm_tray(shelf))
    store.start_visit()  // This waits for the last tray.
    guide.go_to(:lay_out)
  }

  <Heading title="Lay out a tray for each shelf">
    "Give each spiral a lane, and leave the gaps as shown. Old packs will take those places."
  </Heading>
  if store.book.has_lost_limits and store.book.prep.is_ready() {
    <p class="alert danger stopped" role="alert">
      "No visit can start, because the operator's limits were lost. Save them under Limits, and then "
      "confirm any tray again."
    </p>
  }
  <ShelfTabs
    shelf={guide.shelf}
    ticked={store.book.prep.laid_out}
    on.select={guide.show_shelf(value)}
  >
    for spiral in guide.shelf.spirals() {
      refill = plan[Int(spiral)]
      <article class="panel lane-{spiral.name}">
        <div>
          <SpiralName spiral={spiral}/>
          for line in instructions.tray_lines(refill) { <p>{line}</p> }
        </div>
        <TrayLane spiral={spiral} refill={refill}/>
      </article>
    }
  </ShelfTabs>
  <Actions>
    <button on.click={guide.go_to(:van)}>"Back"</button>
    <MainButton on.press={confirm()}>"Tray {guide.shelf.label} is laid out"</MainButton>
  </Actions>
}
