// The record of a visit that has ended.
import fields
import icons { Icon }
import extra/data_table
import ./door { Door }
import ./door_log { State }
import ./labels
import ./parts { Figure, Figures }
import ./shelves { Spiral }
import ./visit { Outcome, Visit }

pub view Record(machine: Str, visit: Visit) {
  live outcomes = visit.outcomes()
  live door = visit.door

  <Verdict machine={machine} visit={visit}/>
  <Figures>
    <Figure label="Door time" value={labels.stopwatch(@door.total_open)}/>
    <Figure label="Openings" value="{@door.openings()}"/>
    <Figure
      label="Closed at"
      value={@door.reading.map(celsius => labels.celsius(celsius)) else "Not read"}
    />
    <Figure label="Pulled" value="{@outcomes.sum(outcome => outcome.pulled)}"/>
    <Figure label="Loaded" value="{@outcomes.sum(outcome => outcome.loaded.size)}"/>
  </Figures>
  <DoorLog door={@door}/>
  <SpiralTable outcomes={@outcomes}/>
}

view Verdict(machine: Str, visit: Visit) {
  <div class="verdict" class.signed={visit.ending is some(:signed(_))} role="status">
    if visit.ending is some(:signed(driver)) {
      <h2><Icon name={icons.badge_check}/>"Signed off by {driver}"</h2>
    } else if visit.ending is some(:abandoned(reason)) {
      <h2><Icon name={icons.triangle_alert}/>"Not signed off"</h2>
      <p>"Ended after {visit.done} of {visit.steps().size} steps: {reason}"</p>
    }
    <p><b class="machine-name">{machine}</b></p>
    <p>
      "Visited {labels.day_with_year(visit.day)}. Due back {labels.day_with_year(visit.return_day)}."
    </p>
  </div>
}

view DoorLog(door: Door) {
  live limits = door.limits

  <article class="panel door-log">
    <h3>"The door"</h3>
    <div class="timeline" aria-hidden="true">
      for index, span in door_log.spans(door) key index {
        <span class="is-{span.state.name}" style.flex-grow={span.length}></span>
      }
    </div>
    <p class="legend" aria-hidden="true">
      for state in State.all { <span><i class="is-{state.name}"></i>{state.label}</span> }
    </p>
    <ol class="log">
      for index, line in door_log.lines(door) key index {
        <li><b>{line.time}</b>" {line.text}"</li>
      }
    </ol>
    <small class="muted limits">
      "Limits: {labels.minutes(@limits.allowance)} open, then {labels.minutes(@limits.wait)} shut, "
      "and {labels.celsius(@limits.warmest)} or colder."
    </small>
  </article>
}

data SpiralRow { spiral: Text, pulled: Int, loaded: Int, holds: Text }
SpiralRow is fields.Fields

fn spiral_row(spiral: Spiral, outcome: Outcome) -> SpiralRow {
  SpiralRow {
    spiral: "{spiral.label} {spiral.food}",
    pulled: outcome.pulled,
    loaded: outcome.loaded.size,
    holds: labels.contents(outcome.row),
  }
}

view SpiralTable(outcomes: List<Outcome>) {
  live rows = Spiral.all.map(spiral => spiral_row(spiral, outcomes[Int(spiral)]))
  live columns = [
    data_table.column("spiral", "Spiral"),
    data_table.column("pulled", "Pulled", numeric: true),
    data_table.column("loaded", "Loaded", numeric: true),
    data_table.column("holds", "Front to back", sortable: false),
  ]
  live table = data_table.table(@rows, row => row.spiral, @columns)

  <div class="panel"><data_table.Table table={@table} label="Spirals"/></div>
}
