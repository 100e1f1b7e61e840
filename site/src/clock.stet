// Runs the game on, a tick at a time, to keep up with the browser's time.
import browser
import ./game
import ./heist { tick_time }
import ./show_me

// A player can keep the beat through a stall of the screen, so that counts as time. A longer gap
// than this, as when the computer sleeps, counts as none.
const longest_stall = 2000.0

// The browser's time, up to which the game has been run.
var run_until = 0.0

// Whether the tab was hidden at that time.
var was_hidden = false

var is_paused = false

pub fn catch_up(now: F64) {
  if @is_paused or @was_hidden or now - @run_until > longest_stall {
    @run_until = max(@run_until, now)
  }

  @was_hidden = not Window.is_visible()
  while @run_until + F64(tick_time) <= now {
    @run_until += F64(tick_time)
    show_me.play()
    game.tick()
  }
}

pub fn set_paused(paused: Bool) {
  catch_up(window.performance.now())
  @is_paused = paused
}

// The screen's frames come through a port so that a test can hold them back. The test browser runs
// one just before each press, which would hide whether the press keeps time for itself.
pub port Frames {
  next() within forever -> frame(F64)
}

pub data ScreenFrames {}

pub ScreenFrames is Frames {
  fn next(self) -> Frames.next { :frame(await Window.next_frame()) }
}

task keep_time {
  loop {
    if await Frames.next() is :frame(now) { catch_up(now) }
  }
}

// A hidden tab gets no frames, so this tells the clock when the tab goes and when it comes back.
task follow_visibility {
  loop {
    await Window.wait_for(["visibilitychange"])
    catch_up(window.performance.now())
  }
}
