// The door timer, which stays at the top of the screen for the whole visit.
import icons { Icon }
import ./door { Door }
import ./labels
import ./store

pub view DoorBar(door: Door, offers_pause: Bool) {
  live left = door.allowance_left()

  <section
    class="door-bar dark phase-{door.phase().name}"
    class.low={door.is_running_low()}
    aria-label="Door"
  >
    <div>
      <p class="caption">"Door timer"</p>
      <p class="timer" role="timer">{labels.stopwatch(door.total_open)}</p>
    </div>
    <div class="allowance">
      <p>
        <b class="door-state">
          if door.is_open {
            <Icon name={icons.door_open}/>"Open"
          } else {
            <Icon name={icons.door_closed}/>"Shut"
          }
        </b>
        <span class="time-left">
          if @left > 0 {
            "{labels.countdown(@left)} left"
          } else {
            "{labels.stopwatch(-@left)} over"
          }
        </span>
      </p>
      <div class="gauge"><div style.width="{max(@left, 0) * 100 / door.allowance()}%"></div></div>
    </div>
    if offers_pause {
      <button on.click={store.apply(:shut_door)}>"Shut it early"</button>
    }
  </section>
}
