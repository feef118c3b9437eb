// The record of a visit that has ended.
import icons { Icon }
import ./labels
import ./parts { Figure, Figures }
import ./visit { Visit }

pub view Record(visit: Visit) {
  live outcomes = visit.outcomes()
  live door = visit.door

  <Verdict visit={visit}/>
  <Figures>
    <Figure label="Door time" value={labels.stopwatch(@door.total_open)}/>
    <Figure label="Openings" value="{@door.openings()}"/>
    <Figure
      label="Closed at"
      value={@door.reading.map(celsius => labels.celsius(celsius)) else "Not read"}
    />
    <Figure label="Pulled" value="{@outcomes.sum(outcome => outcome.pulled)}"/>
    <Figure label="Loaded" value="{@outcomes.sum(outcome => outcome.loaded)}"/>
  </Figures>
}

view Verdict(visit: Visit) {
  <div class="verdict" class.signed={visit.ending is some(:signed(_))} role="status">
    if visit.ending is some(:signed(driver)) {
      <h2><Icon name={icons.badge_check}/>"Signed off by {driver}"</h2>
    } else if visit.ending is some(:abandoned(reason)) {
      <h2><Icon name={icons.triangle_alert}/>"Not signed off"</h2>
      <p>"Ended after {visit.done} of {visit.steps().size} steps: {reason}"</p>
    }
    <p>
      "Visited {labels.day_with_year(visit.day)}. Due back {labels.day_with_year(visit.return_day)}."
    </p>
  </div>
}
