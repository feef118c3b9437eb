// Takes the real contents of a spiral that doesn't match its record.
import time
import widgets/dialog
import ./clock
import ./cutaway { Cutaway }
import ./date_field { DateField }
import ./labels
import ./parts { LongLifeWarning }
import ./refill { Row, coils }
import ./scenes
import ./shelves { Spiral }
import ./store

pub view CorrectionDialog(spiral: Spiral, found: Row, on.close) {
  var dates: List<time.Date?> =
    List.filled_by(coils, coil => (found.get(coil) else none).map(day => labels.date_of(day)))
  live row: Row = @dates.map(date => date?.day_number())

  fn save() {
    (corrected, packs) = (spiral, @row)
    store.prepare(prep => prep.correct(corrected, packs))
    on.close()
  }

  <dialog.Dialog aria-label="Dates in {spiral.label}" on.close={on.close()}>
    <form on.submit={save()}>
      <h2>"What's really in {spiral.label}?"</h2>
      <p class="muted">
        "Enter each coil's use-by date, even if they're out of order. Leave an empty coil blank."
      </p>
      <Cutaway spiral={spiral} packs={scenes.standing(@row)}/>
      <div class="coils">
        for coil in 0..coils {
          <div>
            <label>"Coil {coil + 1}" <DateField value={edit @dates[coil]}/></label>
            if @row[coil] is some(use_by) { <LongLifeWarning days={use_by - clock.today}/> }
          </div>
        }
      </div>
      <footer>
        <button type="button" on.click={on.close()}>"Cancel"</button>
        <button class="primary">"Save"</button>
      </footer>
    </form>
  </dialog.Dialog>
}
