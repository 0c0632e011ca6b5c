// A few notes for each play and each ending.
import browser
import icons { Icon }
import storage
import ./game { Game, Side }

const seconds_between_notes = 0.11

live is_muted = storage.slot("muted", false)

// A browser allows sound only after a click or a key press, so this is made for your first play.
var audio: AudioContext? = none

pub view MuteButton() {
  <button
    class="small icon"
    aria-label="Mute"
    aria-pressed={@is_muted.value}
    on.click={@is_muted.set(not @is_muted.value)}
  >
    <Icon name={if @is_muted.value { icons.volume_x } else { icons.volume_2 }}/>
  </button>
}

// Sounds the play that this side has just made.
pub fn announce_play(game: Game, side: Side) {
  if @is_muted.value { return }
  if @audio is none and side == :you and window.supports("AudioContext") { @audio = AudioContext() }
  context = @audio else return
  for i, frequency in tune(game, side) {
    ring(context, frequency, context.current_time + F64(i) * seconds_between_notes)
  }
}

// A play's note is higher for a higher flag, so two flags that agree sound the same.
fn tune(game: Game, side: Side) -> List<F64> {
  scale = [262.0, 294.0, 330.0, 392.0, 440.0, 523.0, 587.0, 659.0, 784.0]
  lowered = 196.0
  fanfare = [392.0, 523.0, 659.0, 784.0, 1047.0]
  match game.ending() {
    some(:tipped(_)) => [311.0, 262.0, 220.0, 185.0, 156.0, 110.0]
    some(ending) if ending.stars() == 0 => [330.0, 262.0]
    some(ending) => fanfare[..ending.stars() + 2]
    none => [if game.half(side).flag() is some(height) { scale[height - 1] } else { lowered }]
  }
}

fn ring(context: AudioContext, frequency: F64, time: F64) {
  tone = OscillatorNode(context, frequency: frequency, type: :triangle)
  volume = GainNode(context)
  volume.gain.set_value_at_time(0.14, time)
  volume.gain.exponential_ramp_to_value_at_time(0.001, time + 0.7)
  tone.connect(volume)
  volume.connect(context.destination)
  tone.start(time)
  tone.stop(time + 0.7)
}
