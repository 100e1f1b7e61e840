// The heist that's being played, and whose it is. clock.stet passes its time, and its moves come
// from input.stet or show_me.stet.
import ./choice { Choice }
import ./heist { Heist, tick_time }
import ./saves
import ./sound
import ./treasury { Receipt }

// The outcome waits this long, so that a press that was meant as a step can't dismiss it.
const outcome_delay = 1400

pub var heist = Heist(:night(saves.record.first_unwon() else :spoon))

// Whose heist it is: all the player's own, one that the page is playing by itself to show how it's
// done, or one that the page began and the player has taken over.
pub type Control = own | shown | taken_over

pub var control = Control.own

pub live is_showing = @control == :shown

// What this heist added to the winnings, once she has escaped from the Hoard.
pub var receipt: Receipt? = none

// How many milliseconds ago the heist ended.
var time_since_end = 0

pub live shows_outcome = @time_since_end >= outcome_delay

// An escape that was only watched doesn't lead on to another night.
pub live next_night = match @heist.choice {
  :night(night) if @heist.stage == :escaped and not @is_showing => night.next()
  else => none
}

// The heist's own time stops when it ends, but its tremors ring on. This is the time that they
// keep.
pub live ringing_time = @heist.time + @time_since_end

// What the needle shows, during a heist and after it.
pub live motion_at_head = @heist.meter(since_end: @time_since_end)

pub fn begin(choice: Choice, control: Control = :own) {
  @heist = Heist(choice)
  @control = control
  @receipt = none
  @time_since_end = 0
}

pub fn start_over() { begin(@heist.choice) }

// The first button of the outcome, or of the card after Show me, does this.
pub fn go_on() {
  if @next_night is some(night) { begin(:night(night)) } else { start_over() }
}

pub fn hand_over(control: Control) { @control = control }

pub fn step() {
  if not @heist.stage.takes_steps() { return }
  @heist.step()
  sound.play_step(@heist)
}

// Only this file can change the heist, so the player and Show me both climb through here.
pub fn climb() { @heist.climb() }

pub fn tick() {
  if @heist.stage.is_over() { @time_since_end += tick_time } else { tick_heist() }
}

fn tick_heist() {
  @heist.tick()
  sound.play_wobbles(@heist, @heist.time - tick_time)
  if @heist.stage.is_over() { finish() }
}

fn finish() {
  sound.play_ending(@heist.stage)
  if @control == :own { @receipt = saves.keep(@heist) }
}
