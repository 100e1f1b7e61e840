// The game's sounds, which are all made on the spot.
import browser
import storage
import ./coach
import ./heist { Heist, Stage }
import ./ringing { Ringing }
import ./tremor { Region }

live saved_muting = storage.slot("muted", false)

pub live is_muted = @saved_muting.value

// A browser allows sound only after a press, so this is made for the first step.
var audio: AudioContext? = none

pub fn toggle() { @saved_muting.set(not @is_muted) }

// On a touch screen, sound is only allowed once the finger has lifted, which is after the step.
pub action wake() {
  overlap if running

  context = @audio else return
  if context.state != :running {
    await context.resume() catch e { Log.line("no sound: {e}") }
  }
}

table pitch(region: Region) -> F64 {
  :belly      => 131.0
  :ribs       => 196.0
  :collarbone => 294.0
}

// The thud of the latest step, with a chime if it hushed him.
pub fn play_step(heist: Heist) {
  tremor = heist.tremors.last() else return
  note = pitch(tremor.region)
  play(:sine, note * 1.5, note * 0.6, volume: F64(tremor.force) / 4000.0, seconds: 0.16)
  match coach.last_verdict(heist) {
    some(:hushed) => play(:sine, note * 6.0, note * 6.0, volume: 0.07, seconds: 0.6)
    some(:doubled) | some(:louder) => play(:sawtooth, 70.0, 50.0, volume: 0.1, seconds: 0.4)
    else => {}
  }
}

// A region that's ringing gives a soft note each time that it passes through level, so the beat can
// be heard. The note is high half a wobble on, when a step would cancel, and low at a whole one.
pub fn play_wobbles(heist: Heist, since: Int) {
  for region in Region.all {
    ringing = Ringing(heist.tremors, region, heist.time)
    if ringing.size < coach.stillness { continue }
    was_sinking = Ringing(heist.tremors, region, since).swing() > 0.0
    if was_sinking == (ringing.swing() > 0.0) or since <= heist.last_step_time() { continue }

    note = pitch(region) * if was_sinking { 2.0 } else { 1.0 }
    play(:triangle, note, note, volume: min(ringing.size, 3.0) * 0.06, seconds: 0.25)
  }
}

pub fn play_ending(stage: Stage) {
  match stage {
    :escaped => for beat, note in [392.0, 523.0, 659.0, 784.0] {
      play(:triangle, note, note, volume: 0.14, seconds: 0.7, delay: F64(beat) * 0.13)
    }
    :woken => for note in [98.0, 104.0, 147.0] {
      play(:sawtooth, note, note * 0.45, volume: 0.12, seconds: 1.5)
    }
    else => play(:triangle, 330.0, 165.0, volume: 0.14, seconds: 1.0)
  }
}

// Plays a note that slides from one pitch to another as it dies away.
fn play(
  wave: OscillatorType,
  from: F64,
  to: F64,
  volume: F64 = 0.1,
  seconds: F64 = 0.3,
  delay: F64 = 0.0,
) {
  if @is_muted { return }
  if @audio is none and window.supports("AudioContext") {
    // If the browser's refusal were left to panic, it would undo the step that this note is for.
    @audio = AudioContext() catch e {
      Log.line("no sound: {e}")
      return
    }
  }

  context = @audio else return
  start = context.current_time + delay
  tone = OscillatorNode(context, type: wave)
  tone.frequency.set_value_at_time(from, start)
  tone.frequency.exponential_ramp_to_value_at_time(to, start + seconds)
  level = GainNode(context, gain: 0)
  level.gain.set_value_at_time(0, start)
  level.gain.linear_ramp_to_value_at_time(volume, start + 0.008)
  level.gain.exponential_ramp_to_value_at_time(0.0005, start + seconds)
  tone.connect(level)
  level.connect(context.destination)
  tone.start(start)
  tone.stop(start + seconds)
}
