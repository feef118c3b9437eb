// The two ways in which a visit ends.
import icons { Icon }
import widgets/dialog
import ./door_screens { CheckScreen }
import ./labels
import ./limits { Celsius }
import ./parts { Heading }
import ./store

pub view SignOffScreen(reading: Celsius, limit: Celsius, is_too_old: Bool) {
  var driver = ""
  var is_retaking = false

  if @is_retaking or is_too_old {
    <CheckScreen limit={limit} is_closing={true} is_last_too_old={is_too_old}/>
  } else {
    <form class="panel stack" on.submit={store.apply(:sign_off(@driver.trim()))}>
      <Heading title="Sign off the visit">
        "The closing temperature is {labels.celsius(reading)}, within the limit of {labels.celsius(limit)}. "
        <button type="button" class="link" on.click={@is_retaking = true}>"Take it again"</button>
      </Heading>
      <label>
        "Your name" <input autocomplete="name" maxlength="60" autofocus value={edit @driver}/>
      </label>
      <button class="primary large" disabled={@driver.is_blank()}>
        <Icon name={icons.signature}/>"Sign the record"
      </button>
    </form>
  }
}

// A machine that won't cool down can never be signed off, and she still has to be able to leave.
pub view AbandonButton() {
  var is_asking = false
  var reason = ""

  <p><button class="link" on.click={@is_asking = true}>"Can't finish this visit?"</button></p>
  if @is_asking {
    <dialog.Dialog aria-label="End without signing off" on.close={@is_asking = false}>
      <form on.submit={store.apply(:abandon(@reason.trim()))}>
        <h2>"End without signing off"</h2>
        <p>
          "The record will say that this visit wasn't signed off. If the machine is too warm, or "
          "still holds food that had to be pulled, take it out of service and tell the operator."
        </p>
        <label>"What went wrong?" <input maxlength="200" value={edit @reason}/></label>
        <footer>
          <button type="button" on.click={@is_asking = false}>"Carry on"</button>
          <button class="danger" disabled={@reason.is_blank()}>"End the visit"</button>
        </footer>
      </form>
    </dialog.Dialog>
  }
}
