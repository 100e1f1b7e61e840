// When to step next, and how a step turned out. This only advises, and changes nothing.
import math { tau }
import ./heist { Heist }
import ./night { Foothold, plain_force }
import ./ringing { Ringing }

// Ringing that's smaller than this many plain steps isn't worth timing a step by.
pub const stillness = 0.3

// A step is on the beat if it's within this much of a wobble of where it should be.
pub const leeway = 0.07

// The ringing that a step will land on, and the phase at which it should land. There's no `aim` if
// the region is still, since any moment will do.
pub data Cue { foothold: Foothold, ringing: Ringing, aim: F64? }

fn cue_for(heist: Heist, step: Int, time: Int) -> Cue {
  foothold = heist.route[step]
  ringing = Ringing(heist.tremors[..step], foothold.region, time)
  if ringing.size < stillness { return Cue { foothold, ringing, aim: none } }

  // A figure's last step should leave nothing, and the others just enough for that one to cancel.
  last = step - foothold.place + foothold.figure.size - 1
  wanted = if step == last { 0.0 } else { weight(heist, last) }
  Cue { foothold, ringing, aim: phase_that_leaves(wanted, ringing.size, weight(heist, step)) }
}

fn weight(heist: Heist, step: Int) -> F64 {
  F64(heist.choice.force_on(heist.route[step])) / F64(plain_force)
}

// Two wobbles add as arrows do, so this is the law of cosines.
fn phase_that_leaves(wanted: F64, ringing: F64, step: F64) -> F64 {
  cosine = (wanted * wanted - ringing * ringing - step * step) / (2.0 * ringing * step)
  cosine.clamp(-1.0, 1.0).acos() / tau
}

pub fn next_cue(heist: Heist) -> Cue? {
  if not heist.stage.takes_steps() { return none }
  cue_for(heist, heist.steps_taken(), heist.time)
}

pub table Verdict | words: Str | is_good: Bool {
  hushed          | "Hushed!"  | true
  on_the_beat     | "Good…"    | true
  early           | "Early"    | false
  late            | "Late"     | false
  doubled         | "Doubled!" | false
  louder          | "Louder!"  | false
}

// There's no verdict on a step that landed where all was still.
pub fn last_verdict(heist: Heist) -> Verdict? {
  tremor = try heist.tremors.last()
  cue = cue_for(heist, heist.steps_taken() - 1, tremor.at)
  miss = cue.ringing.phase - try cue.aim
  growth = Ringing(heist.tremors, tremor.region, tremor.at).size / cue.ringing.size
  if miss.abs() <= leeway {
    return if growth < 0.55 { :hushed } else { :on_the_beat }
  }

  if (cue.ringing.phase - 0.5).abs() > 0.38 {
    return if growth > 1.8 { :doubled } else { :louder }
  }

  if miss < 0.0 { :early } else { :late }
}
