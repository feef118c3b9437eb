// Chooses what she sees during a visit. The door comes first, whichever step she's on.
import ./door_bar { DoorBar }
import ./labels
import ./step_screen { StepScreen }
import ./steps { estimated_seconds }
import ./visit { Visit }

pub view VisitScreen(visit: Visit) {
  <DoorBar door={visit.door} offers_pause={visit.door.is_open}/>
  if not visit.has_begun() { <Briefing visit={visit}/> }
  <StepScreen visit={visit}/>
}

view Briefing(visit: Visit) {
  live seconds = estimated_seconds(visit.plan)
  live waits = ((@seconds - 1) / visit.door.limits.allowance).with_noun("wait", "waits")

  <p id="heading" tabindex="-1" class="alert primary briefing">
    "Expect about {labels.minutes(@seconds)} of door time, and {@waits} with the door shut. "
    "You can read every step before you open it."
  </p>
}
