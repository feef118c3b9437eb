import widgets/dialog
import ./guide
import ./labels
import ./logbook { PastVisit, visits_kept }
import ./record { Record }
import ./route { MachineId }
import ./seen
import ./store

pub view HistoryDialog(on.close) {
  var opened: PastVisit? = none
  var narrowed_to: MachineId? = none

  action reset_sample() {
    skip if running

    asked_about = seen.machine(store.book)
    detail = "This replaces only the van's stock, and the load, counts and return day of "
      + "{store.book.route.here().name}. Fill levels, other machines, records and limits stay."
    if await dialog.confirm("Reset the sample?", detail, accept: "Reset", is_destructive: true) {
      if not asked_about.is_still_so(store.book) { return }
      store.reset_sample()
      guide.go_to(:count)
      await on.close()
    }
  }

  <dialog.Dialog class="history" aria-label="Past visits" on.close={on.close()}>
    <div class="stack">
      if @opened is some(past) {
        <div class="row buttons">
          <button autofocus on.click={@opened = none}>"All visits"</button>
          <button on.click={Window.print()}>"Print this record"</button>
          <button class="end" on.click={on.close()}>"Close"</button>
        </div>
        <Record machine={past.name} visit={past.visit}/>
      } else {
        <div class="row buttons">
          <h2>"Past visits"</h2>
          <button class="end" autofocus on.click={on.close()}>"Close"</button>
        </div>
        <VisitList machine={edit @narrowed_to} on.open={@opened = value}/>
        <div class="row buttons">
          <button disabled={store.book.is_under_way()} on.click={reset_sample()}>
            "Reset the sample"
          </button>
        </div>
      }
    </div>
  </dialog.Dialog>
}

view VisitList(edit machine: MachineId?, on.open: PastVisit) {
  live route = store.book.route
  live records = store.book.records_of(@machine)

  // Another tab may remove the machine.
  task widen {
    run while @machine is some(id) and not @route.machines.has(id)

    @machine = none
  }

  <label>
    "Machine"
    <select value={edit @machine}>
      <option value="">"All machines"</option>
      for id in @route.listed() { <option value={id}>{@route.machines[id].name}</option> }
    </select>
  </label>
  <p class="muted">
    if @records.is_empty() { "There are none yet. " }
    "This browser keeps the route's last {visits_kept}."
  </p>
  for index, past in @records key index {
    <button class="plain panel past" on.click={on.open(past)}>
      <b class="machine-name">{past.name}</b>
      <span>{labels.day_with_year(past.visit.day)}</span>
      <span class="muted">"Door time {labels.stopwatch(past.visit.door.total_open)}"</span>
      if past.visit.ending is some(:signed(_)) {
        <span class="badge success end">"Signed off"</span>
      } else {
        <span class="badge danger end">"Not signed off"</span>
      }
    </button>
  }
}
