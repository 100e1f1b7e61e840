// Ways for a page test to play the game.
import test_tabs { BrowserTab, css, open_tab, wait }
import ./heist { Heist }
import ./night { Night }
import ./rehearsal { pause_before }
import ./thieves { pass_time }

// These are small phones less their browser's bars, and windows on each side of where the layout
// changes.
pub const small_windows = [
  (320, 460), (320, 568), (375, 553), (500, 400), (568, 320), (640, 280), (576, 512), (576, 513),
  (577, 513), (833, 513),
]

// Few frames make a long test quick, and steps are timed just as finely without them.
pub fn open_game() -> BrowserTab {
  tab = open_tab("/")
  tab.set_frame_rate(5)
  tab
}

pub fn progress(tab: BrowserTab) -> Text { tab.texts(css("#progress")).join("") }

pub fn button(tab: BrowserTab) -> Text {
  "{tab.texts(css("#step strong")).join("")}: {progress(tab)}"
}

pub fn briefing(tab: BrowserTab) -> Text { tab.texts(css(".briefing h2")).join("") }

pub fn advice(tab: BrowserTab) -> Text { tab.texts(css("#advice")).join("") }

pub fn gauges(tab: BrowserTab) -> List<Text> { tab.texts(css(".gauge")) }

pub fn outcome(tab: BrowserTab) -> List<Text> { tab.texts(css(".outcome > :is(h2, p)")) }

pub fn night_stars(tab: BrowserTab) -> List<Text> { tab.texts(css(".night:not(.hoard) small")) }

// Crosses on the first night, with this long a rest between pairs, and waits for the outcome.
pub fn steal_spoon(tab: BrowserTab, rest: Duration) {
  for index, gap in [750ms, 750ms, 540ms, 540ms, 360ms, 360ms, 540ms, 540ms, 750ms, 750ms] {
    if index > 0 { wait(rest) }
    tab.press("space")
    wait(gap)
    tab.press("space")
  }

  wait(3700ms)
}

pub fn stamp(tab: BrowserTab) {
  for _ in 0..8 { tab.press("space") }
}

// A night that's played on the page and by the rules side by side, so that `heist` says what the
// page should be showing.
pub data Twins { tab: BrowserTab, heist: Heist }

pub fn Twins.new(night: Night) -> Twins {
  tab = open_game()
  tab.click("Night {night.number()}")
  Twins { tab, heist: Heist(:night(night)) }
}

pub fn Twins.hoard(take tab: BrowserTab) -> Twins {
  tab.click("The Hoard")
  Twins { tab, heist: Heist(:hoard) }
}

// Watches Show me for this long after its first step. The rules' side takes the same steps as a
// player would. Show me has to be still on foot or at the rope by then.
pub fn Twins.watch(edit self, milliseconds: Int) {
  @tab.click("Show me")
  wait(Duration.from_ms(milliseconds))
  @heist.step()
  while @heist.time < milliseconds {
    pause = pause_before(@heist.route[@heist.steps_taken()])
    if @heist.time == @heist.last_step_time() + pause { @heist.step() }
    @heist.tick()
  }
}

pub fn Twins.pass(edit self, milliseconds: Int) {
  wait(Duration.from_ms(milliseconds))
  pass_time(edit @heist, milliseconds)
}

pub fn Twins.step(edit self) {
  @tab.press("space")
  @heist.step()
}

// Takes the next step on its beat, or after this long a rest if it begins a figure.
pub fn Twins.step_in_time(edit self, rest: Int, late_by: Int = 0) {
  foothold = @heist.route[@heist.steps_taken()]
  gap = if foothold.place == 0 { rest } else { pause_before(foothold) }
  if @heist.stage != :waiting { @pass(@heist.last_step_time() + gap + late_by - @heist.time) }
  @step()
}

// Plays in time until she has taken this many steps in all.
pub fn Twins.play_to(edit self, steps: Int, rest: Int = 1400) {
  for _ in @heist.steps_taken()..steps { @step_in_time(rest) }
}

pub fn Twins.climb(edit self) {
  @tab.press("c")
  @heist.climb()
}
