import icons { Icon }
import widgets/dialog
import ./count_screen { CountScreen }
import ./date_screen { DateScreen }
import ./device_clock { DeviceClock, BrowserClock }
import ./double_tap { TapThroughGuard }
import ./guide
import ./history_dialog { HistoryDialog }
import ./labels
import ./layout_screen { LayoutScreen }
import ./limits_dialog { LimitsDialog }
import ./machine_front { MachineFront }
import ./route_dialog { RouteDialog }
import ./shelves { Spiral }
import ./stage_list { StageList }
import ./store
import ./van_screen { VanScreen }
import ./visit_screen { VisitScreen }

with DeviceClock = BrowserClock {}

view Page() {
  var shows_limits = false
  var shows_history = false
  live is_overdue = store.current_visit?.door.phase() == :overdue

  // Nothing may cover the order to shut the door.
  task close_dialogs {
    run while @is_overdue

    (@shows_limits, @shows_history) = (false, false)
    guide.show_route(false)
    Window.scroll_to("top")
  }

  <TapThroughGuard>
    <header id="top" class="top dark">
      <h1><Icon name={icons.snowflake}/>"Coldstep"</h1>
      <p class="wide-only">"Restock a chilled machine, and do the thinking with its door shut."</p>
      <button class="ghost end" on.click={@shows_limits = true}>
        <Icon name={icons.sliders_horizontal}/>"Limits"
      </button>
      <button class="ghost" on.click={@shows_history = true}>
        <Icon name={icons.clipboard_list}/>"Records"
      </button>
    </header>
    <div class="workspace">
      <main>
        <ChosenMachine/>
        <StageList/>
        if store.book.has_lost_limits {
          <p class="alert warning">
            "What was saved couldn't be read, so this is the sample machine again, with sample limits "
            "and no records. Enter the operator's limits again before you go on."
          </p>
        }
        // The keys drop anything half entered for one machine when another tab chooses the next.
        if store.current_visit is some(visit) {
          <VisitScreen key={store.book.route.chosen} visit={visit}/>
        } else {
          <PrepScreen key={store.book.route.chosen}/>
        }
      </main>
      <aside aria-label="The machine">
        <MachinePicture/>
        <LimitsSummary/>
      </aside>
    </div>
    if @shows_limits { <LimitsDialog on.close={@shows_limits = false}/> }
    if @shows_history { <HistoryDialog on.close={@shows_history = false}/> }
    if guide.shows_route { <RouteDialog on.close={guide.show_route(false)}/> }
    <dialog.ConfirmDialog/>
  </TapThroughGuard>
}

view ChosenMachine() {
  <div class="here">
    <b class="machine-name">{store.book.route.here().name}</b>
    <button on.click={guide.show_route(true)}><Icon name={icons.route}/>"Route"</button>
  </div>
}

view PrepScreen() {
  live plan = store.book.prep.return_day.map(day => store.book.prep.plan_for(day))

  match (guide.current, @plan) {
    (:count, _) => <CountScreen/>
    // Route has the van's fields too, and a slip that's left here would hide what she enters there.
    (:van, some(refills)) => if not guide.shows_route { <VanScreen plan={refills}/> }
    (:lay_out, some(refills)) => <LayoutScreen plan={refills}/>
    else => <DateScreen/>
  }
}

view MachinePicture() {
  if store.book.visit is some(visit) {
    lit: List<Spiral> = if visit.steps().get(visit.showing) is some(step) {
      [step.spiral]
    } else {
      []
    }
    <MachineFront
      rows={visit.outcomes().map(outcome => outcome.row)}
      lit={lit}
      is_open={visit.door.is_open}
    />
  } else {
    lit: List<Spiral> = if guide.current is :count | :lay_out { guide.shelf.spirals() } else { [] }
    <MachineFront rows={store.book.prep.stocks.map(stock => stock.entries().found())} lit={lit}/>
  }
}

view LimitsSummary() {
  live limits = store.book.limits

  <dl>
    <div><dt>"Allowance"</dt><dd>{labels.minutes(@limits.allowance)}</dd></div>
    <div><dt>"Wait"</dt><dd>{labels.minutes(@limits.wait)}</dd></div>
    <div><dt>"Limit"</dt><dd>{labels.celsius(@limits.warmest)}</dd></div>
  </dl>
}
