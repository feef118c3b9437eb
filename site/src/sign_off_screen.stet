// The two ways in which a visit ends.
import icons { Icon }
import widgets/dialog
import ./clock
import ./door_screens { CheckScreen, StepQuestion }
import ./labels
import ./limits { Celsius }
import ./parts { Heading }
import ./store
import ./visit { Visit }

pub view SignOffScreen(reading: Celsius, limit: Celsius, is_too_old: Bool) {
  var driver = ""
  var is_retaking = false

  if @is_retaking or is_too_old {
    <CheckScreen limit={limit} is_closing={true} is_last_too_old={is_too_old}/>
  } else {
    <form class="panel stack" on.submit={store.apply(:sign_off(@driver.trim()))}>
      <Heading title="Sign off the visit">
        "The closing temperature is {labels.celsius(reading)}, within the limit of {labels.celsius(limit)}. "
        <button type="button" class="link" on.click={@is_retaking = true}>"Take it again"</button>
      </Heading>
      <label>
        "Your name" <input autocomplete="name" maxlength="60" autofocus value={edit @driver}/>
      </label>
      <button class="primary large" disabled={@driver.is_blank()}>
        <Icon name={icons.signature}/>"Sign the record"
      </button>
    </form>
  }
}

// A machine that won't cool down can never be signed off, and she still has to be able to leave.
pub view AbandonButton(visit: Visit) {
  var shows_dialog = false
  var reason = ""

  <p><button class="link" on.click={@shows_dialog = true}>"Can't finish this visit?"</button></p>
  if @shows_dialog {
    <dialog.Dialog aria-label="End without signing off" on.close={@shows_dialog = false}>
      if visit.is_asking(clock.today) {
        <div class="stack">
          <h2>"Before you end the visit"</h2>
          <StepQuestion visit={visit}/>
          <button autofocus on.click={@shows_dialog = false}>"Carry on"</button>
        </div>
      } else {
        <form on.submit={store.apply(:abandon(@reason.trim()))}>
          <h2>"End without signing off"</h2>
          <p>
            "The record will say that this visit wasn't signed off. If the machine is too warm, or "
            "still holds food that had to be pulled, take it out of service and tell the operator."
          </p>
          <label>"What went wrong?" <input maxlength="200" autofocus value={edit @reason}/></label>
          <footer>
            <button type="button" on.click={@shows_dialog = false}>"Carry on"</button>
            <button class="danger" disabled={@reason.is_blank()}>"End the visit"</button>
          </footer>
        </form>
      }
    </dialog.Dialog>
  }
}
