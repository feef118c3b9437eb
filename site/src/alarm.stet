// Her eyes and hands are in the machine, so the door's warnings can be sounded too.
import browser
import ./door { Door }

var audio: AudioContext? = none

// A browser allows sound only after a press, so the switch starts out off whenever the page loads.
var is_on = false

fn switch_sound(wanted: Bool) {
  @is_on = wanted
  if @audio is none and window.supports("AudioContext") { @audio = AudioContext() }
  beep(660.0, 1)
}

fn beep(frequency: F64, times: Int) {
  if not @is_on { return }
  context = @audio else return
  for count in 0..times {
    start = context.current_time + F64(count) * 0.3
    tone = OscillatorNode(context, frequency: frequency, type: :triangle)
    volume = GainNode(context)
    volume.gain.set_value_at_time(0.4, start)
    volume.gain.exponential_ramp_to_value_at_time(0.01, start + 0.25)
    tone.connect(volume)
    volume.connect(context.destination)
    tone.start(start)
    tone.stop(start + 0.25)
  }
}

pub view Alarm(door: Door) {
  live phase = door.phase()
  live is_running_low = door.is_running_low()

  task sound {
    restart on @phase, @is_running_low

    if @is_running_low { beep(660.0, 2) }
    if @phase == :overdue { beep(990.0, 8) }
    if @phase == :check_due { beep(520.0, 3) }
  }

  <label>
    <input type="checkbox" role="switch" checked={@is_on} on.change={switch_sound(checked)}/>
    "Beep when time is running out"
  </label>
}
