import widgets/dialog
import ./guide
import ./labels
import ./logbook { PastVisit, visits_kept }
import ./record { Record }
import ./store

pub view HistoryDialog(on.close) {
  var opened: PastVisit? = none

  action reset_sample() {
    skip if running

    detail = "This replaces the machine's load and the van's stock. Your records and limits stay."
    if await dialog.confirm(
      "Reset the sample machine?",
      detail,
      accept: "Reset",
      is_destructive: true,
    ) {
      store.reset_sample()
      guide.go_to(:count)
      await on.close()
    }
  }

  <dialog.Dialog class="history" aria-label="Past visits" on.close={on.close()}>
    <div class="stack">
      if @opened is some(past) {
        <div class="row buttons">
          <button autofocus on.click={@opened = none}>"All visits"</button>
          <button on.click={Window.print()}>"Print this record"</button>
          <button class="end" on.click={on.close()}>"Close"</button>
        </div>
        <Record machine={past.name} visit={past.visit}/>
      } else {
        <h2>"Past visits"</h2>
        <VisitList on.open={@opened = value}/>
        <div class="row buttons">
          <button disabled={store.book.is_under_way()} on.click={reset_sample()}>
            "Reset the sample"
          </button>
          <button class="end" autofocus on.click={on.close()}>"Close"</button>
        </div>
      }
    </div>
  </dialog.Dialog>
}

view VisitList(on.open: PastVisit) {
  <p class="muted">
    if store.book.history.is_empty() { "There are none yet. " }
    "This browser keeps the last {visits_kept}."
  </p>
  for index, past in store.book.history key index {
    <button class="plain panel past" on.click={on.open(past)}>
      <b class="machine-name">{past.name}</b>
      <span>{labels.day_with_year(past.visit.day)}</span>
      <span class="muted">"Door time {labels.stopwatch(past.visit.door.total_open)}"</span>
      if past.visit.ending is some(:signed(_)) {
        <span class="badge success end">"Signed off"</span>
      } else {
        <span class="badge danger end">"Not signed off"</span>
      }
    </button>
  }
}
