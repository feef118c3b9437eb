import widgets/dialog
import ./limits { Celsius, Limits, Seconds }
import ./store

pub view LimitsDialog(on.close) {
  var allowance: Seconds? = store.book.limits.allowance
  var wait: Seconds? = store.book.limits.wait
  var warmest: Celsius? = store.book.limits.warmest
  live is_locked = store.book.is_under_way()

  fn entered() -> Limits? {
    Limits { allowance: try @allowance, wait: try @wait, warmest: try @warmest }
  }

  fn save() {
    chosen = entered() else return
    store.set_limits(chosen)
    on.close()
  }

  <dialog.Dialog aria-label="The operator's limits" on.close={on.close()}>
    <form on.submit={save()}>
      <h2>"The operator's limits"</h2>
      if @is_locked {
        <p class="alert warning">"These are locked until this visit ends."</p>
      } else {
        <p class="muted">
          "These start out as samples. Enter the ones in your own food safety plan."
        </p>
      }
      <label>
        "Door allowance, in seconds"
        <input inputmode="numeric" required disabled={@is_locked} value={edit @allowance}/>
      </label>
      <label>
        "Closed-door wait, in seconds"
        <input inputmode="numeric" required disabled={@is_locked} value={edit @wait}/>
      </label>
      <label>
        "Warmest reading allowed, in °C"
        <input inputmode="decimal" required disabled={@is_locked} value={edit @warmest}/>
      </label>
      <footer>
        <button type="button" on.click={on.close()}>"Cancel"</button>
        <button class="primary" disabled={@is_locked}>"Save"</button>
      </footer>
    </form>
  </dialog.Dialog>
}
