// What she sees between the steps: shutting the door, waiting, and taking a temperature.
import icons { Icon }
import ./door { Door, minutes_a_reading_lasts }
import ./double_tap { OnceButton }
import ./instructions
import ./labels
import ./limits { Celsius }
import ./parts { Heading, MainButton, NoSalesNote }
import ./store
import ./visit { Visit }

// Its button is well away from Done, which she may be about to press when this appears.
pub view ShutScreen(is_all_done: Bool) {
  <article class="panel notice" class.urgent={not is_all_done} role="alert">
    <div class="emblem"><Icon name={icons.door_closed}/></div>
    <div class="stack">
      if is_all_done {
        <Heading title="All loaded. Shut the door">
          "The timer runs until you say that it's shut."
        </Heading>
      } else {
        <Heading title="Shut the door now">
          "Your allowance is spent. Slide the shelf in first. You'll be asked about this step."
        </Heading>
      }
      <MainButton on.press={store.apply(:shut_door)}>"The door is shut"</MainButton>
    </div>
  </article>
}

pub view StepQuestion(visit: Visit) {
  fn answer(is_finished: Bool) { store.apply_to_step(:answer(is_finished)) }

  step = visit.steps().get(visit.done) else return
  title = instructions.title(step, visit.plan[Int(step.spiral)])

  <section class="panel question" role="alert">
    <h2>"Did you finish step {visit.done + 1}, “{title}”?"</h2>
    <div class="answers">
      <OnceButton on.press={answer(true)}>"Yes, I finished it"</OnceButton>
      <OnceButton on.press={answer(false)}>"No, it's still to do"</OnceButton>
    </div>
  </section>
}

// `length` is the whole wait, in milliseconds.
pub view WaitScreen(door: Door, length: Int) {
  <article class="panel notice">
    <svg
      class="ring"
      viewBox="0 0 120 120"
      role="timer"
      aria-label="{labels.countdown(door.wait_left)} to wait"
    >
      <circle cx="60" cy="60" r="54"/>
      <circle
        class="remaining"
        cx="60"
        cy="60"
        r="54"
        pathLength="1000"
        stroke-dasharray="{door.wait_left * 1000 / length} 1000"
      />
      <text x="60" y="71">{labels.countdown(door.wait_left)}</text>
    </svg>
    <div class="stack" role="status">
      <Heading title="Keep the door shut">
        "The machine is getting its cold back. You'll check the temperature when the wait is over."
      </Heading>
      <NoSalesNote/>
      if door.reading is some(celsius) {
        <p class="alert danger">
          "{labels.celsius(celsius)} is above the limit of {labels.celsius(door.limits.warmest)}."
        </p>
      }
    </div>
  </article>
}

pub view CheckScreen(limit: Celsius, is_closing: Bool, is_last_too_old: Bool = false) {
  var reading: Celsius? = none

  fn record() {
    if @reading is some(celsius) { store.apply(:record(celsius)) }
  }

  <article class="panel notice">
    <div class="emblem"><Icon name={icons.thermometer_snowflake}/></div>
    <form class="stack" on.submit={record()}>
      <Heading
        title={if is_closing { "Take the closing temperature" } else { "Check the temperature" }}
      >
        "Read the machine's display, with the door shut. It has to be {labels.celsius(limit)} or colder."
      </Heading>
      if is_last_too_old {
        <p class="alert warning" role="alert">
          "The last reading is over {minutes_a_reading_lasts} minutes old, so you can't sign for it."
        </p>
      }
      <label>
        "Temperature in °C"
        <input inputmode="decimal" autocomplete="off" required autofocus value={edit @reading}/>
      </label>
      <button class="primary">"Record it"</button>
    </form>
  </article>
}
