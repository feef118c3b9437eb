// Chooses what she sees during a visit. The door comes first, whichever step she's on.
import ./door_bar { DoorBar }
import ./door_screens { CheckScreen, ShutScreen, WaitScreen }
import ./labels
import ./step_screen { StepCard, StepScreen }
import ./steps { estimated_seconds }
import ./visit { Visit }

pub view VisitScreen(visit: Visit) {
  live phase = visit.door.phase()
  live is_on_a_step = visit.showing < visit.steps().size

  <DoorBar door={visit.door} offers_pause={@phase == :open and @is_on_a_step}/>
  match @phase {
    :ready | :open if @is_on_a_step => {
      if not visit.has_begun() { <Briefing visit={visit}/> }
      <StepScreen visit={visit}/>
    }
    :open | :overdue => <ShutScreen is_all_done={visit.is_all_done()}/>
    :waiting => {
      <WaitScreen door={visit.door}/>
      if not visit.is_all_done() {
        <p class="muted">"While you wait, here's the step that you'll do next."</p>
        <StepCard visit={visit} index={visit.done}/>
      }
    }
    :check_due | :ready => <CheckScreen
      limit={visit.door.limits.warmest}
      is_closing={visit.is_all_done()}
    />
  }
}

view Briefing(visit: Visit) {
  live seconds = estimated_seconds(visit.plan)
  live waits = ((@seconds - 1) / visit.door.limits.allowance).with_noun("wait", "waits")

  <p id="heading" tabindex="-1" class="alert primary briefing">
    "Expect about {labels.minutes(@seconds)} of door time, and {@waits} with the door shut. "
    "You can read every step before you open it."
  </p>
}
