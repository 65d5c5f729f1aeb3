// The web as a harp. Sound is off until someone asks for it.
import browser
import ./event { Event }
import ./geometry { Point, height }

// A pentatonic scale, from the top of the picture to the bottom, so that any notes go together.
const scale: List<F64> = [880.0, 784.0, 659.3, 587.3, 523.3, 440.0, 392.0, 329.6, 293.7, 261.6]

pub var is_on = false

// A browser allows sound only after a click, so this is made when it's first turned on.
var audio: AudioContext? = none

pub fn toggle() {
  @is_on = not @is_on
  if @audio is none and window.supports("AudioContext") { @audio = AudioContext() }
  pluck(440.0, 0.8)
}

pub fn play(happening: Event) {
  match happening {
    :stuck(spot, _) => pluck(note_at(spot), 1.4)
    :reworked(_, spot, _) => pluck(note_at(spot), 0.5, slide: 1.5)
    :undone(spot) => pluck(1.5 * note_at(spot), 0.5, slide: 1.0 / 1.5)
    :eaten(_, spot) => pluck(2.0 * note_at(spot), 0.7)
    :missed(_, _) => pluck(220.0, 0.6, slide: 0.7)
    :torn(_, _) => pluck(1400.0, 0.15, slide: 0.1)
    :caught(:beetle) => pluck(110.0, 1.2)
    :dusk_fell | :night_fell => for note in [220.0, 329.6] { pluck(note, 3.0) }
    :caught(_) | :broke_free | :cannot_tighten(_) | :job_dropped => return
  }
}

fn note_at(spot: Point) -> F64 {
  scale[(spot.y / height * F64(scale.size)).to_int_clamped(0, scale.size - 1)]
}

// The pitch ends at `slide` times where it began.
fn pluck(frequency: F64, seconds: F64, slide: F64 = 1.0) {
  if not @is_on { return }
  context = @audio else return
  now = context.current_time
  tone = OscillatorNode(context, type: :triangle)
  tone.frequency.set_value_at_time(frequency, now)
  tone.frequency.exponential_ramp_to_value_at_time(frequency * slide, now + seconds)
  volume = GainNode(context)
  volume.gain.set_value_at_time(0.14, now)
  volume.gain.exponential_ramp_to_value_at_time(0.001, now + seconds)
  tone.connect(volume)
  volume.connect(context.destination)
  tone.start(now)
  tone.stop(now + seconds)
}
