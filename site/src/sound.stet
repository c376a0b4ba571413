// The game's sounds, which follow its state. Each is a short tone that's made on the spot.
import browser
import icons { Icon }
import ./game
import ./geometry { distance_squared }
import ./midnight
import ./saved

// A browser allows sound only after a click or a key press, so this is made for the first tone.
var audio: AudioContext? = none

// A pentatonic scale, from high to low, so that any name is a tune.
const notes: List<F64> = [784.0, 659.3, 587.3, 523.3, 440.0, 392.0, 329.6, 293.7, 261.6, 220.0]

live falls = if game.is_night { midnight.poses.sum(pose => pose.falls) } else { 0 }

live safe_arrivals = if game.is_night {
  midnight.poses.count(pose => pose.stage == :arrived and pose.falls == 0)
} else {
  0
}

// The longer a rope is, the lower it sounds.
task pluck_newest_rope {
  restart on game.draft

  attempt = game.attempt else return
  if attempt.flaw is some(:no_peg(_)) { return play(130.0, seconds: 0.15, slides_to: 110.0) }
  peg = attempt.tent.pegs.last() else return
  length = F64(distance_squared(game.site.ground.pitches[game.selected].center, peg)).sqrt()
  play(notes[((length - 2.0) / 1.5).to_int_clamped(0, notes.size - 1)], seconds: 0.5)
}

task thud {
  restart on @falls

  if @falls > 0 { play(190.0, seconds: 0.35, slides_to: 50.0) }
}

task chime {
  restart on @safe_arrivals

  if @safe_arrivals > 0 { play(notes[max(5 - @safe_arrivals, 0)] * 2.0, seconds: 0.9) }
}

fn play(frequency: F64, seconds: F64, slides_to: F64? = none) {
  if saved.is_muted { return }
  if @audio is none and window.supports("AudioContext") { @audio = AudioContext() }
  context = @audio else return
  (start, end) = (context.current_time, context.current_time + seconds)
  tone = OscillatorNode(context, frequency: frequency, type: :triangle)
  tone.frequency.set_value_at_time(frequency, start)
  tone.frequency.exponential_ramp_to_value_at_time(slides_to else frequency, end)
  volume = GainNode(context)
  volume.gain.set_value_at_time(0.12, start)
  volume.gain.exponential_ramp_to_value_at_time(0.001, end)
  tone.connect(volume)
  volume.connect(context.destination)
  tone.start(start)
  tone.stop(end)
}

pub view SoundSwitch() {
  <button
    class="ghost icon"
    aria-label="Sound"
    aria-pressed={not saved.is_muted}
    on.click={saved.keep_muted(not saved.is_muted)}
  >
    <Icon name={if saved.is_muted { icons.volume_x } else { icons.volume_2 }}/>
  </button>
}
