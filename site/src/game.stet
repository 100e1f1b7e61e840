// The heist that's being played, and the clock that drives it.
import browser
import storage
import ./choice { Choice }
import ./heist { Heist, tick_time }
import ./night { Night }
import ./rehearsal
import ./sound
import ./stars { Record }
import ./treasury { Haul, Receipt, Treasury, haul_of }

// A player can keep the beat through a stall of the screen, so that counts as time. A longer gap
// than this, as when the computer sleeps, counts as none.
const longest_stall = 2000.0

// The outcome waits this long, so that a press that was meant as a step can't dismiss it.
const outcome_delay = 1400

live saved = storage.slot("stars", Record())

pub live record = @saved.value

live saved_gold = storage.slot("hoard", Treasury())

pub live winnings = @saved_gold.value

// What this heist added to the winnings, once she has escaped from the Hoard.
pub var receipt: Receipt? = none

pub var heist = Heist(:night(@record.first_unwon() else :spoon))

// Whose heist it is: all the player's own, one that the page is playing by itself to show how it's
// done, or one that the page began and the player has taken over.
pub type Control = own | shown | taken_over

pub var control = Control.own

pub live is_showing = @control == :shown

pub live can_take_over = @is_showing and @heist.stage.takes_steps()

var is_paused = false

// How many milliseconds ago the heist ended.
var time_since_end = 0

// The browser's time, up to which the heist has been run.
var clock = 0.0

// Whether the tab was hidden at that time.
var was_hidden = false

pub live shows_outcome = @time_since_end >= outcome_delay

// An escape that was only watched doesn't lead on to another night.
pub live next_night = match @heist.choice {
  :night(night) if @heist.stage == :escaped and not @is_showing => night.next()
  else => none
}

// The heist's own time stops when it ends, but its tremors ring on. This is the time that they
// keep.
pub live ringing_time = @heist.time + @time_since_end

// What the needle shows, during a heist and after it.
pub live motion_at_head = @heist.meter(since_end: @time_since_end)

pub fn begin(choice: Choice) {
  @heist = Heist(choice)
  @control = :own
  @receipt = none
  @time_since_end = 0
}

pub fn start_over() { begin(@heist.choice) }

// The first button of the outcome, or of the card after Show me, does this.
pub fn go_on() {
  if @next_night is some(night) { begin(:night(night)) } else { start_over() }
}

pub fn show_how() {
  start_over()
  @control = :shown
}

pub fn set_paused(paused: Bool) {
  catch_up(window.performance.now())
  @is_paused = paused
}

// The screen's frames come through a port so that a test can hold them back. The test browser runs
// one just before each press, which would hide whether the press keeps time for itself.
pub port Frames {
  next() within forever -> frame(F64)
}

pub data ScreenFrames {}

pub ScreenFrames is Frames {
  fn next(self) -> Frames.next { :frame(await Window.next_frame()) }
}

task keep_time {
  loop {
    if await Frames.next() is :frame(now) { catch_up(now) }
  }
}

// A hidden tab gets no frames, so this tells the clock when the tab goes and when it comes back.
task follow_visibility {
  loop {
    await Window.wait_for(["visibilitychange"])
    catch_up(window.performance.now())
  }
}

fn catch_up(now: F64) {
  if @is_paused or @was_hidden or now - @clock > longest_stall { @clock = max(@clock, now) }
  @was_hidden = not Window.is_visible()
  while @clock + F64(tick_time) <= now {
    @clock += F64(tick_time)
    if @heist.stage.is_over() { @time_since_end += tick_time } else { tick() }
  }
}

fn tick() {
  if @is_showing and rehearsal.is_climb_due(@heist) { start_climb() }
  if @is_showing and rehearsal.is_step_due(@heist) { step() }
  @heist.tick()
  sound.play_wobbles(@heist, @heist.time - tick_time)
  if @heist.stage.is_over() { sound.play_ending(@heist.stage) }
  if @heist.stage == :escaped and @control == :own and @heist.choice is :night(night) {
    save_stars(night, stars.earned_by(@heist))
  }

  if @control == :own and haul_of(@heist) is some(haul) { save_haul(haul) }
}

fn step() {
  if not @heist.stage.takes_steps() { return }
  @heist.step()
  sound.play_step(@heist)
}

fn start_climb() { @heist.climb() }

fn save_stars(night: Night, earned: stars.Stars) { @saved.change(it => it.add(night, earned)) }

fn save_haul(haul: Haul) { @receipt = @saved_gold.change(it => it.add(haul)) }

// A press is timed by when it happened, and not by the last frame, so a slow screen is no handicap.
pub fn press(time_stamp: F64) {
  catch_up(time_stamp)
  if @can_take_over { take_over() } else if not @is_showing { step() }
}

// If Show me hasn't taken a step yet, every step will be the player's own.
fn take_over() {
  // It's just one step, and Show me has let go by then.
  claim step.calls.size == 1
  claim before step() { @control != :shown }

  // None of Show me's steps can pass for the player's own, and so be saved.
  claim before step() { (@control == :own) == (@heist.steps_taken() == 0) }

  @control = if @heist.stage == :waiting { :own } else { :taken_over }
  step()
}

// Show me makes its own choice at the rope.
pub fn climb(time_stamp: F64) {
  catch_up(time_stamp)
  if not @is_showing { start_climb() }
}
