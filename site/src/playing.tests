// Ways for a page test to play the game.
import test_tabs { BrowserTab, css, open_tab, wait }

// Few frames make a long test quick, and steps are timed just as finely without them.
pub fn open_game() -> BrowserTab {
  tab = open_tab("/")
  tab.set_frame_rate(5)
  tab
}

pub fn progress(tab: BrowserTab) -> Text { tab.texts(css("#progress")).join("") }

pub fn outcome(tab: BrowserTab) -> List<Text> { tab.texts(css(".outcome > :is(h2, p)")) }

// Crosses on the first night, with this long a rest between pairs, and waits for the outcome.
pub fn steal_spoon(tab: BrowserTab, rest: Duration) {
  for index, gap in [750ms, 750ms, 540ms, 540ms, 360ms, 360ms, 540ms, 540ms, 750ms, 750ms] {
    if index > 0 { wait(rest) }
    tab.press("space")
    wait(gap)
    tab.press("space")
  }

  wait(3700ms)
}

pub fn stamp(tab: BrowserTab) {
  for _ in 0..8 { tab.press("space") }
}
