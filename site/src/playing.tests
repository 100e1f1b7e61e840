// Ways for a page test to open the game, read it and play it.
import test_tabs { BrowserTab, css, open_blank_tab, open_tab, wait }
import ./heist { Heist }
import ./night { Night }
import ./rehearsal { pause_before }
import ./thieves { pass_time, pause_in_time, usual_rest }

// These are small phones less their browser's bars, and windows on each side of where the layout
// changes.
pub const small_windows = [
  (320, 460), (320, 568), (375, 553), (500, 400), (568, 320), (640, 280), (576, 512), (576, 513),
  (577, 513), (833, 513),
]

// How many milliseconds the card takes to come: from the end of a night, and from the start of the
// climb.
pub const end_to_card = 1400
pub const climb_to_card = 3400

pub fn wait_out_climb() { wait(Duration.from_ms(climb_to_card)) }

// Few frames make a long test quick, and steps are timed just as finely without them.
pub fn open_game(frame_rate: Int = 5) -> BrowserTab {
  tab = open_tab("/")
  tab.set_frame_rate(frame_rate)
  tab
}

// Opens the game in a browser that has this text saved under this key.
pub fn open_with(key: Str, saved: Str, frame_rate: Int = 5) -> BrowserTab {
  tab = open_blank_tab()
  tab.store(:local, key, saved)
  tab.visit("/")
  tab.set_frame_rate(frame_rate)
  tab
}

pub fn progress(tab: BrowserTab) -> Text { tab.texts(css("#progress")).join("") }

pub fn button(tab: BrowserTab) -> Text {
  "{tab.texts(css("#step strong")).join("")}: {progress(tab)}"
}

pub fn briefing(tab: BrowserTab) -> Text { tab.texts(css(".briefing h2")).join("") }

pub fn advice(tab: BrowserTab) -> Text { tab.texts(css("#advice")).join("") }

pub fn gauges(tab: BrowserTab) -> List<Text> { tab.texts(css(".gauge")) }

pub fn outcome(tab: BrowserTab) -> List<Text> { tab.texts(css(".outcome > :is(h2, p)")) }

pub fn night_stars(tab: BrowserTab) -> List<Text> { tab.texts(css(".night:not(.hoard) small")) }

// A key that's pressed with nothing focused reaches the page as a copy, whose time stamp says when
// it was handled. The test browser is never busy, so the focus is all that a test can see of that.
pub fn has_focus(tab: BrowserTab) -> Bool { tab.count(css("main:focus-within")) == 1 }

// Crosses on the first night, with this long a rest between pairs, and waits for the outcome.
pub fn steal_spoon(tab: BrowserTab, rest: Duration) {
  for index, gap in [750ms, 750ms, 540ms, 540ms, 360ms, 360ms, 540ms, 540ms, 750ms, 750ms] {
    if index > 0 { wait(rest) }
    tab.press("space")
    wait(gap)
    tab.press("space")
  }

  wait(3700ms)
}

// Takes these steps all at once. Eight are enough to wake him.
pub fn stamp(tab: BrowserTab, steps: Int = 8) {
  for _ in 0..steps { tab.press("space") }
}

pub fn press_steadily(tab: BrowserTab, presses: Int, beat: Duration) {
  for press in 0..presses {
    if press > 0 { wait(beat) }
    tab.press("space")
  }
}

// A night that's played on the page and by the rules side by side, so that `heist` says what the
// page should be showing.
pub data Twins { tab: BrowserTab, heist: Heist }

pub fn Twins.new(night: Night, frame_rate: Int = 5) -> Twins {
  tab = open_game(frame_rate: frame_rate)
  tab.click("Night {night.number()}")
  Twins { tab, heist: Heist(:night(night)) }
}

// Begins the Hoard afresh in this tab, and plays in time up to this step.
pub fn Twins.hoard(take tab: BrowserTab, steps: Int = 0, rest: Int = usual_rest) -> Twins {
  tab.click("The Hoard")
  var twins = Twins { tab, heist: Heist(:hoard) }
  twins.play_to(steps, rest: rest)
  twins
}

// Watches Show me for this long after its first step. The rules' side takes the same steps as a
// player would. Show me has to be still on foot or at the rope by then.
pub fn Twins.watch(edit self, milliseconds: Int) {
  @tab.click("Show me")
  wait(Duration.from_ms(milliseconds))
  @heist.step()
  while @heist.time < milliseconds {
    pause = pause_before(@heist.route[@heist.steps_taken()])
    if @heist.time == @heist.last_step_time() + pause { @heist.step() }
    @heist.tick()
  }
}

pub fn Twins.pass(edit self, milliseconds: Int) {
  wait(Duration.from_ms(milliseconds))
  pass_time(edit @heist, milliseconds)
}

pub fn Twins.step(edit self) {
  @tab.press("space")
  @heist.step()
}

// Takes the next step on its beat, or after this long a rest if it begins a figure.
pub fn Twins.step_in_time(edit self, rest: Int, late_by: Int = 0) {
  foothold = @heist.route[@heist.steps_taken()]
  gap = pause_in_time(foothold, rest)
  if @heist.stage != :waiting { @pass(@heist.last_step_time() + gap + late_by - @heist.time) }
  @step()
}

// Plays in time until she has taken this many steps in all.
pub fn Twins.play_to(edit self, steps: Int, rest: Int = usual_rest) {
  for _ in @heist.steps_taken()..steps { @step_in_time(rest) }
}

pub fn Twins.climb(edit self) {
  @tab.press("c")
  @heist.climb()
}
