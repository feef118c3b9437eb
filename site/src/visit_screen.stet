// Chooses what she sees during a visit. The door comes first, whichever step she's on.
import ./alarm { Alarm }
import ./clock
import ./door_bar { DoorBar }
import ./door_screens { CheckScreen, ShutScreen, StepQuestion, WaitScreen }
import ./guide
import ./labels
import ./parts { Actions, MainButton }
import ./record { Record }
import ./sign_off_screen { AbandonButton, SignOffScreen }
import ./step_screen { BackButton, StepCard, StepScreen }
import ./steps { estimated_seconds }
import ./store
import ./visit { Visit }

pub view VisitScreen(visit: Visit) {
  if visit.ending is not none {
    <Ended/>
  } else if visit.has_lapsed(clock.today) {
    <Lapsed visit={visit}/>
  } else {
    <UnderWay visit={visit}/>
  }
}

view UnderWay(visit: Visit) {
  live phase = visit.door.phase()
  live is_on_a_step = visit.showing < visit.steps().size

  // Until she takes a reading, a wait or a check can only be the one that the last visit left her.
  live unsigned_door = if visit.has_begun() { none } else { store.book.unsigned_door() }

  <DoorBar door={visit.door} offers_pause={@phase == :open and @is_on_a_step}/>
  <Alarm door={visit.door}/>
  if clock.today >= visit.return_day { <StaleWarning visit={visit}/> }
  if @unsigned_door is not none {
    <p class="alert warning unsigned">
      "The last visit wasn't signed off, so the door stays shut until the temperature is checked."
    </p>
  }
  if visit.is_asking(clock.today) { <StepQuestion visit={visit}/> }
  match @phase {
    :ready | :open if @is_on_a_step => {
      if visit.door.openings() == 0 { <Briefing visit={visit}/> }
      <StepScreen visit={visit}/>
    }
    :open | :overdue => <ShutScreen is_all_done={visit.is_all_done()}/>
    :waiting => {
      <WaitScreen door={visit.door} length={@unsigned_door?.wait() else visit.door.wait()}/>
      if not visit.is_all_done() {
        <p class="muted">
          if visit.owes_answer {
            "Here's the step that you were on."
          } else {
            "While you wait, here's the step that you'll do next."
          }
        </p>
        <StepCard visit={visit} index={visit.done}/>
      }
    }
    :ready if visit.door.reading is some(reading) => {
      <SignOffScreen
        key={visit.door.log.size}
        reading={reading}
        limit={visit.door.limits.warmest}
        is_too_old={not visit.door.has_fresh_reading()}
      />
    }
    :check_due | :ready => <CheckScreen
      limit={visit.door.limits.warmest}
      is_closing={visit.is_all_done()}
    />
  }
  if @unsigned_door is not none or (not @is_on_a_step and @phase is :ready | :open) {
    <Actions><BackButton visit={visit}/></Actions>
  }
  if visit.has_begun() and not visit.door.is_open { <AbandonButton visit={visit}/> }
}

view Lapsed(visit: Visit) {
  <DoorBar door={visit.door} offers_pause={false}/>
  <StaleWarning visit={visit}/>
  if visit.door.is_open {
    <MainButton on.press={store.apply(:shut_door)}>"The door is shut"</MainButton>
  } else {
    <AbandonButton visit={visit}/>
  }
}

view StaleWarning(visit: Visit) {
  <p class="alert danger stale" role="alert">
    "This plan was made for a return on {labels.full_day(visit.return_day)}, so it's out of date. "
    "With the door shut, end this visit and start a new one."
  </p>
}

view Ended() {
  fn start_next() {
    store.next_visit()
    guide.go_to(:count)
    guide.show_route(store.book.route.machines.size > 1)
  }

  if store.book.history.first() is some(past) { <Record machine={past.name} visit={past.visit}/> }
  <Actions>
    <button on.click={Window.print()}>"Print"</button>
    <MainButton on.press={start_next()}>"Start the next visit"</MainButton>
  </Actions>
}

view Briefing(visit: Visit) {
  live seconds = estimated_seconds(visit.plan)
  live waits = ((@seconds - 1) / visit.door.limits.allowance).with_noun("wait", "waits")

  <p id="heading" tabindex="-1" class="alert primary briefing">
    "Expect about {labels.minutes(@seconds)} of door time, and {@waits} with the door shut. "
    "You can read every step before you open it."
  </p>
}
