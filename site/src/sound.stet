// Every sound is made of short, pure rings, much as china's own are.
import browser
import storage

live muted = storage.slot("is_muted", false)
pub live is_muted = @muted.value

// A browser allows sound only after a click or a key press, so this is made for the first toss.
var audio: AudioContext? = none

// Notes are handed to the browser ahead of time. They all go through this, so they can be cut off.
var outlet: GainNode? = none

pub fn toggle() { @muted.set(not @is_muted) }

// Silences the notes that are ringing, and those that are still to come.
pub fn hush() {
  if @outlet is some(outlet) { outlet.disconnect() }
  @outlet = none
}

// Another tab can turn the sound off too.
task hush_when_muted {
  run while @is_muted

  hush()
}

pub fn lift() { ring(330.0, volume: 0.04, seconds: 0.15) }

pub fn thud() { ring(110.0, volume: 0.35, seconds: 0.2, delay: 0.1) }

pub fn crash(shard_count: Int) {
  ring(190.0, volume: 0.25, seconds: 0.09)
  for _ in 0..16 + 2 * shard_count {
    // The clatter is thickest at first, and dies away.
    lateness = chance().powi(3)
    ring(
      1500.0 + 5500.0 * chance(),
      volume: 0.05 - 0.035 * lateness,
      seconds: 0.04 + 0.2 * chance(),
      delay: 0.7 * lateness,
    )
  }
}

// A rising note for each shard that's set.
pub fn chimes(count: Int, delay: F64) {
  pentatonic = [0, 2, 4, 7, 9]
  for note in 0..count {
    semitones = 12 * (note / 5) + pentatonic[note % 5]
    ring(
      523.25 * (F64(semitones) / 12.0).exp2(),
      volume: 0.1,
      seconds: 0.7,
      delay: delay + 0.12 * F64(note),
    )
  }
}

fn chance() -> F64 { F64(Random.below(1000)) / 1000.0 }

fn ring(frequency: F64, volume: F64, seconds: F64, delay: F64 = 0.0) {
  if @is_muted { return }
  if @audio is none and window.supports("AudioContext") { @audio = AudioContext() }
  context = @audio else return
  start = context.current_time + delay
  tone = OscillatorNode(context, frequency: frequency)
  fade = GainNode(context)
  fade.gain.set_value_at_time(volume, start)
  fade.gain.exponential_ramp_to_value_at_time(0.0005, start + seconds)
  tone.connect(fade)
  fade.connect(outlet_of(context))
  tone.start(start)
  tone.stop(start + seconds)
}

fn outlet_of(context: AudioContext) -> GainNode {
  if @outlet is some(outlet) { return outlet }
  opened = GainNode(context)
  opened.connect(context.destination)
  @outlet = opened
  opened
}
