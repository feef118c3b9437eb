// Takes the real contents of a spiral that doesn't match its record.
import time
import widgets/dialog
import ./cutaway { Cutaway }
import ./labels
import ./machine { Spiral }
import ./refill { Row, coils }
import ./scenes
import ./store

pub view CorrectionDialog(spiral: Spiral, found: Row, on.close) {
  var dates: List<time.Date?> =
    List.filled_by(coils, coil => found.get(coil).map(day => labels.date_of(day)))
  live row: Row = @dates.filter_map(date => date?.day_number())

  // The steps go by coil numbers, and take it that the packs start at the front.
  live has_gap = @dates[..@row.size].any(date => date is none)

  fn save() {
    (corrected, packs) = (spiral, @row)
    store.prepare(prep => prep.correct(corrected, packs))
    on.close()
  }

  <dialog.Dialog aria-label="Dates in {spiral.label}" on.close={on.close()}>
    <form on.submit={save()}>
      <h2>"What's really in {spiral.label}?"</h2>
      <p class="muted">
        "Enter the use-by dates from front to back, even if they're out of order."
      </p>
      <Cutaway spiral={spiral} packs={scenes.standing(@row)}/>
      <div class="coils">
        for coil in 0..coils {
          <label>"Coil {coil + 1}" <input type="date" value={edit @dates[coil]}/></label>
        }
      </div>
      if @has_gap {
        <p class="alert warning" role="alert">"Leave only the coils at the back blank."</p>
      }
      <footer>
        <button type="button" on.click={on.close()}>"Cancel"</button>
        <button class="primary" disabled={@has_gap}>"Save"</button>
      </footer>
    </form>
  </dialog.Dialog>
}
